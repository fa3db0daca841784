// Takes a history through generated steps, and checks the rules in NOTES.md after each one against
// a plain record of what has happened.
import failure_groups { Group, History, Options, Percent, Report, Status }
import random

// With few names, generated stacks overlap and recurse.
type Name = a | b | c | d | e | f
type Kind = error | timeout
type Failure { kind: Kind, message: Name, stack: List<Name> }

// A `u8` picks one of the failures so far.
type Step =
  | add(List<Failure>, Percent)
  | fix(u8)
  | keep_apart(u8, u8)
  | recur(u8, u8, u8)
  | rename(Name, Name)
  | reload

fn Failure.report(self) -> Report {
  Report { kind: @kind.name, message: @message.name, stack: @stack.map(name => "{name.name}") }
}

type Model {
  seen: List<(Report, Int)> = [],
  decisions: List<(Report, Report)> = [],
  fixed: Set<Int> = Set(),
}

fn Model.pick(self, choice: u8) -> (Report, Int)? {
  if @seen.is_empty() { none } else { @seen[Int(choice) % @seen.size] }
}

fn Model.status(self, id: Int) -> Status {
  if @fixed.has(id) { return :back }
  if @seen.any(((_, known)) => known == id) { :continuing } else { :new }
}

fn Model.add(edit self, edit history: History, run: [Report], options: Options) -> List<Group> {
  groups = history.add_run(run, options)
  expect groups.flat_map(group => group.members).sorted() == List<Size>.filled_by(run.size, n => n)
  expect Set.of(groups.map(group => group.id)).size == groups.size

  for group in groups {
    members = group.members.map(member => run[member])
    expect group.status == @status(group.id)
    expect members.has(group.representative)
    expect members.all(member => member.kind == history.groups[group.id - 1].example.kind)

    shared = members[0].stack.filter(frame => members.all(member => member.stack.has(frame)))
    expect group.shared_frames.map(frame => frame.name).sorted() == Set.of(shared).keys().sorted()

    @fixed.swap_remove(group.id)
    for member in members { @seen.push((member, group.id)) }
  }

  groups
}

fn Model.keep_apart(edit self, edit history: History, first: Report, second: Report) {
  (before, group_count) = (copy history, history.groups.size)
  history.keep_apart(first, second) catch e {
    expect e == :same_but_for_recursion and Set.of(first.stack) == Set.of(second.stack)
    expect history == before
    return
  }

  @decisions.push((first, second))

  // Failures may only move out of the group that the two shared, and into one new group.
  for edit entry in @seen {
    (report, id) = copy entry
    if history.group_of(report) == id { continue }
    expect before.group_of(first) == id and before.group_of(second) == id
    entry = (report, group_count + 1)
    if @fixed.has(id) { @fixed.add(group_count + 1) }
  }
}

fn respelled(report: Report, from: Str, to: Str) -> Report {
  Report { ..report, stack: report.stack.map(frame => "{if frame == from { to } else { frame }}") }
}

// Every failure keeps its number, however it's spelled afterwards.
fn Model.rename(edit self, edit history: History, from: Str, to: Str) {
  before = copy history
  history.rename_frame(from, to) catch _ {
    expect history == before
    return
  }

  @seen = @seen.map(((report, id)) => (respelled(report, from, to), id))
  @decisions = @decisions.map(((a, b)) => (respelled(a, from, to), respelled(b, from, to)))
}

// Repeats a part of the stack, as one more turn of a recursion would.
fn deepened(report: Report, from: u8, to: u8) -> Report {
  end = Int(to) % (report.stack.size + 1)
  start = Int(from) % (end + 1)
  Report { ..report, stack: report.stack[..end] + report.stack[start..] }
}

test "the rules hold after any steps" (first_run: List<Failure>, steps: List<Step>) {
  var history = History.new(), model = Model {}
  _ = model.add(edit history, first_run.map(failure => failure.report()), Options {})

  for step in steps {
    match step {
      :add(failures, min_similarity) => {
        run = failures.map(failure => failure.report())
        _ = model.add(edit history, run, Options { min_similarity })
      }
      :fix(choice) => if model.pick(choice) is some((_, id)) {
        history.mark_fixed(id)
        model.fixed.add(id)
      }
      :keep_apart(one, other) => {
        (first, _) = model.pick(one) else continue
        (second, _) = model.pick(other) else continue
        model.keep_apart(edit history, first, second)
      }
      :recur(choice, from, to) => if model.pick(choice) is some((report, id)) {
        run = [deepened(report, from, to)]
        expect model.add(edit history, run, Options { min_similarity: 100 })[0].id == id
      }
      :rename(from, to) => model.rename(edit history, from.name, to.name)
      :reload => {
        loaded = History.from_json(history.to_json())
        expect loaded == history
        history = loaded
      }
    }

    expect model.seen.all(((report, id)) => history.group_of(report) == id)
    expect history.groups.all(group => history.group_of(group.example) == group.id)
    expect model.decisions.all(((a, b)) => history.group_of(a) != history.group_of(b))
  }
}

test "the order of a run's reports changes nothing but their positions" (
  earlier: List<Failure>,
  failures: List<Failure>,
  seed: u8,
) {
  var history = History.new()
  _ = history.add_run(earlier.map(failure => failure.report()))

  run = failures.map(failure => failure.report())
  var other_history = copy history, shuffled = copy run, rng = random.new(seed)
  rng.shuffle(edit shuffled)

  groups = history.add_run(run).map(group => Group { ..group, members: [] })
  expect other_history.add_run(shuffled).map(group => Group { ..group, members: [] }) == groups
  expect other_history == history
}

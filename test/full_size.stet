// Groups runs as large as SPEC.md speaks of, checks the answers, and prints how long each took.
import failure_groups { Group, History, Report, Status }
import random

const run_size = 4000

data WrongGroups { run_name: Text }

fn methods_of(class: Str, count: Int) -> List<Text> {
  List.filled_by(count, n => "org.example.{class}.method{n}")
}

// The message names the bug, which the grouping doesn't look at.
fn failure(bug: Int, depth: Int, edit rng: random.Rng) -> Report {
  var stack = methods_of("assert", 5)
  if rng.chance(0.05) { stack.push("org.example.inlined{rng.below(20)}") }
  stack += methods_of("bug{bug}", 4)
  for _ in 0..rng.below(depth) { stack += methods_of("bug{bug}", 4)[2..] }
  for _ in 0..2 + rng.below(10) { stack.push("org.example.app{rng.below(500)}") }
  stack.push("org.example.test{rng.below(100_000)}")
  Report { kind: "AssertionError", message: "{bug}", stack: stack + methods_of("runner", 40) }
}

fn skewed_night(depth: Int, edit rng: random.Rng) -> List<Report> {
  List.filled_by(run_size, _ => {
    bug = rng.weighted([70.0, 15.0, 8.0, 4.0, 2.0, 1.0]) else panic("the weights are positive")
    failure(bug, depth, edit rng)
  })
}

fn check(name: Str, edit history: History, run: [Report], bug_count: Int, status: Status) {
  start = Clock.monotonic()
  groups = history.add_run(run)
  Console.print("{name}: {groups.size} groups in {Clock.monotonic() - start}")

  is_right = groups.all(group => group.status == status and has_one_cause(group, run))
  if groups.size != bug_count or not is_right { fail WrongGroups { run_name: name } }
}

fn has_one_cause(group: Group, run: [Report]) -> Bool {
  group.members.all(member => run[member].message == group.representative.message)
}

// Two bugs that fail under one recursion share a group, until a person keeps them apart.
fn check_division(edit rng: random.Rng) {
  run = List.filled_by(run_size, n => {
    var stack = methods_of("tree", 2)
    for _ in 0..rng.below(3) * 250 { stack += methods_of("visit", 2) + [stack[1]] }
    stack += ["org.example.bug{n % 2}", "org.example.test{n}"]
    Report { kind: "AssertionError", message: "{n % 2}", stack: stack + methods_of("runner", 40) }
  })

  var history = History.new()
  if history.add_run(run).size != 1 { fail WrongGroups { run_name: "before a division" } }

  start = Clock.monotonic()
  history.keep_apart(run[0], run[1])
  Console.print("divided a group in {Clock.monotonic() - start}")
  check("after a division", edit history, run, 2, :continuing)
}

// `history` has a group for each failure of the run. They're joined one at a time, and parted
// again.
fn check_joins(edit history: History, run: [Report]) {
  var start = Clock.monotonic()
  for id in reverse 1..run.size { _ = history.join([id, id + 1]) }
  history.mark_fixed(run.size)
  Console.print("joined {run.size} groups in {Clock.monotonic() - start}")

  history = History.from_json(history.to_json())
  start = Clock.monotonic()
  [group] = history.add_run(run) else fail WrongGroups { run_name: "after the joins" }
  Console.print("after the joins: 1 group in {Clock.monotonic() - start}")
  if group.status != :back or group.parts.size != run.size or group.members.size != run.size {
    fail WrongGroups { run_name: "after the joins" }
  }

  start = Clock.monotonic()
  for id in 1..=run.size { history.take_out(id) }
  Console.print("took out {run.size} parts in {Clock.monotonic() - start}")
  check("after the parts were taken out", edit history, run, run.size, :continuing)
}

// Renames a frame of the largest bug, and then one that's in every stack.
fn check_renames(take history: History, take run: List<Report>, bug_count: Int) {
  for old_name in ["org.example.bug0.method0", "org.example.runner.method7"] {
    new_name = "{old_name}_renamed"
    start = Clock.monotonic()
    history.rename_frame(old_name, new_name)
    Console.print("renamed {old_name} in {Clock.monotonic() - start}")

    for edit report in run {
      for edit frame in report.stack {
        if frame == old_name { frame = new_name }
      }
    }
  }

  if run.any(report => history.group_of(report) is none) {
    fail WrongGroups { run_name: "before a renamed run" }
  }

  check("after the renames", edit history, run, bug_count, :continuing)
}

fn main() {
  var rng = random.new(1), history = History.new()
  check("six bugs", edit history, skewed_night(10, edit rng), 6, :new)

  start = Clock.monotonic()
  saved = history.to_json()
  history = History.from_json(saved)
  Console.print("saved and read {saved.size.with_commas()} bytes in {Clock.monotonic() - start}")

  check("the next night", edit history, skewed_night(10, edit rng), 6, :continuing)
  deep = skewed_night(500, edit rng)
  check("deep recursion", edit history, deep, 6, :continuing)
  check_renames(history, deep, 6)

  check_division(edit rng)

  // With the default options this is the slowest run, since each failure is compared with every
  // group.
  history = History.new()
  unrelated = List.filled_by(run_size, bug => failure(bug, 10, edit rng))
  check("a bug for each failure", edit history, unrelated, run_size, :new)
  check_joins(edit history, unrelated)
  check_renames(history, unrelated, run_size)
}

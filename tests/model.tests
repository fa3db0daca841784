// Compares the package with a slow, plain model of where each stack goes, which shares no code with
// it. The model doesn't guess at frameworks, so each step declares what every frame is.
import failure_groups { CantJoin, CantRename, History, Options, Percent, Report }
import random
import ../samples { without_fields }

// With few names and short stacks, generated stacks overlap, recurse and tie.
type Name = a | b | c | d | e | f
type Kind = error | timeout
type Stack = List<Name> where it.size <= 6
type Failure { kind: Kind, message: Name, stack: Stack }
type Run = List<Failure> where it.size <= 8
type Rules { min_similarity: Percent, framework: List<Name> }

// A `u8` picks one of the stacks or numbers so far.
type Step =
  | add(Run, Rules)
  | keep_apart(u8, u8, Rules)
  | join(List<u8>)
  | take_out(u8)
  | rename(Name, Name)
  | load_older_format(Lacking)

// What an older history lacks. Its joins are kept, so that they're tried without outlines too.
type Lacking = outlines | outlines_and_already_apart

type Steps = List<Step> where it.size <= 12

fn Failure.report(self) -> Report {
  Report { kind: @kind.name, message: @message.name, stack: @stack.map(name => "{name.name}") }
}

fn Rules.options(self) -> Options {
  Options {
    min_similarity: @min_similarity,
    framework_prefixes: [""],
    application_prefixes: Name.all.filter(name => not @framework.has(name)).map(n => "{n.name}"),
  }
}

fn Rules.is_framework(self, frame: Str) -> Bool { @framework.any(name => name.name == frame) }

// Keeps only the outermost call of each function.
fn without_recursion(report: Report) -> Report {
  var stack = List<Text>()
  for at, frame in report.stack {
    if not report.stack[at + 1..].has(frame) { stack.push(frame) }
  }

  Report { kind: report.kind, message: "", stack }
}

fn weight_at(depth: Int) -> Int {
  if depth == 0 { 1 << 36 } else { weight_at(depth - 1) * 3 / 5 }
}

// Each function of a stack once, from the innermost, with its weight.
fn Rules.weights(self, stack: [Text]) -> List<(Text, Int)> {
  var weights = List<(Text, Int)>(), own_above = 0, full_above = 0
  for at, frame in stack {
    if stack[..at].has(frame) { continue }

    if @is_framework(frame) {
      weights.push((frame, weight_at(weights.size).ceil_div(1000)))
      continue
    }

    if stack[..at].any(inner => not @is_framework(inner) and stack[at + 1..].has(inner)) {
      weights.push((frame, weight_at(own_above).ceil_div(8)))
    } else {
      weights.push((frame, weight_at(full_above)))
      full_above += 1
    }

    own_above += 1
  }

  weights
}

// The least weight that has to be left out of two stacks to make them the same.
fn unmatched(first: [(Text, Int)], second: [(Text, Int)]) -> Int {
  if first.is_empty() { return second.sum(entry => entry.1) }

  skipping = first[0].1 + unmatched(first[1..], second)
  at = second.find_where(entry => entry.0 == first[0].0) else return skipping
  min(skipping, second[..at].sum(entry => entry.1) + unmatched(first[1..], second[at + 1..]))
}

fn Rules.distance(self, first: Report, second: Report) -> F64 {
  (mine, theirs) = (@weights(first.stack), @weights(second.stack))
  meet = first.stack.any(frame => not @is_framework(frame) and second.stack.has(frame))
  whole = max((mine + theirs).sum(entry => entry.1), if meet { 5 << 36 } else { 1 })
  F64(unmatched(mine, theirs)) / F64(whole)
}

// Whether a call to one of the program's own functions is at or above a position, and again below.
fn Rules.cycle_goes_past(self, stack: [Text], at: Size) -> Bool {
  stack[..at + 1].any(frame => not @is_framework(frame) and stack[at + 1..].has(frame))
}

fn Rules.is_in_cycle(self, frame: Text, stack: [Text]) -> Bool {
  stack.find(frame) is some(at) and @cycle_goes_past(stack, at)
}

// A stack failed in the innermost of its own functions, or in the whole cycle that that's in.
fn Rules.where_it_failed(self, stack: [Text]) -> List<Text> {
  start = stack.find_where(frame => not @is_framework(frame)) else return []
  var end = start
  while @cycle_goes_past(stack, end) { end += 1 }
  stack[start..end + 1].filter(frame => not @is_framework(frame))
}

fn Rules.count_on_top(self, stack: [Text], other: [Text]) -> Int {
  end = stack.find_where(frame => @where_it_failed(other).has(frame)) else return 0
  stack[..end].count(frame => {
    not (@is_framework(frame) or @is_in_cycle(frame, stack) or @is_in_cycle(frame, other))
  })
}

fn Rules.are_near(self, first: Report, second: Report) -> Bool {
  on_top = max(@count_on_top(first.stack, second.stack), @count_on_top(second.stack, first.stack))
  if @min_similarity >= 62 and on_top >= 2 { return false }

  folded_distance = @distance(without_recursion(first), without_recursion(second))
  least = min(@distance(first, second), folded_distance)
  first.kind == second.kind and least <= F64(100 - @min_similarity) / 100.0
}

fn shallowest_first(reports: [Report]) -> List<Report> {
  reports.sorted_by(
    report => (report.stack.size, report.stack.join(" "), report.kind[..], report.message[..])
  )
}

fn Rules.most_typical_first(self, reports: [Report]) -> List<Report> {
  shallowest_first(reports).sorted_by(report => {
    -@weights(report.stack).sum(((frame, weight)) => {
      weight * (reports.count(other => other.stack.has(frame)) - 1)
    })
  })
}

fn Rules.representative(self, members: [Report]) -> Report {
  alike = members.filter(member => member.stack == @most_typical_first(members)[0].stack)
  shallowest_first(alike).sorted_by(member => -alike.count(other => other == member))[0]
}

type Model {
  group_examples: List<Report> = [],
  decided: List<Report> = [],
  homes: Map<Report, Int> = Map(),            // Its keys have no recursion.
  first_shapes: Map<Report, Report> = Map(),  // Nor do these keys.
  seen: List<Report> = [],
  current: List<List<Int>> = [],  // Each group's parts.
}

fn Model.part_of(self, report: Report) -> Int { @homes[without_recursion(report)] }

fn Model.parts_with(self, id: Int) -> List<Int> {
  (@current.first_where(parts => parts.has(id)) else panic("it was given out")).sorted()
}

fn Model.group_of(self, report: Report) -> Int { @parts_with(@part_of(report))[0] }

fn Model.start_group(edit self, example: Report) {
  @group_examples.push(example)
  @homes[without_recursion(example)] = @group_examples.size
  @current.push([@group_examples.size])
}

fn Model.near_examples(self, report: Report, rules: Rules) -> List<Report> {
  (@group_examples + @decided).filter(example => rules.are_near(report, example))
}

fn Model.add(edit self, run: [Report], rules: Rules) {
  var unseen = List<Report>()
  for report in shallowest_first(run) {
    plain = without_recursion(report)
    if not @first_shapes.has(plain) { @first_shapes[plain] = report }
    if @homes.has(plain) or unseen.any(other => without_recursion(other) == plain) { continue }
    unseen.push(report)
  }

  for report in rules.most_typical_first(unseen) {
    if @near_examples(report, rules).is_empty() { @start_group(report) }
  }

  for report in unseen {
    choices = @near_examples(report, rules)
      .map(example => { (rules.distance(report, example), @part_of(example)) })

    (_, id) = choices.min_by(choice => choice) else panic("a founder is near to itself")
    @homes[without_recursion(report)] = id
  }

  @seen.extend(run)
}

// A known stack takes sides as a new one would, in the shape that it was first seen in. An older
// history has no shapes, so there all three are compared without their recursion.
fn Model.prefers(self, member: Report, chosen: Report, other: Report, rules: Rules) -> Bool {
  plain = without_recursion(member)
  if plain == without_recursion(chosen) { return true }
  if plain == without_recursion(other) { return false }

  (shape, one, another) = match @first_shapes.get(plain) {
    some(first_shape) => (first_shape, chosen, other)
    none => (plain, without_recursion(chosen), without_recursion(other))
  }

  (not rules.are_near(shape, one), rules.distance(shape, one))
    < (not rules.are_near(shape, another), rules.distance(shape, another))
}

fn Model.keep_apart(edit self, first: Report, second: Report, rules: Rules) {
  @decided += [first, second]
  (id, second_id) = (@part_of(first), @part_of(second))
  if second_id != id {
    if @parts_with(id).has(second_id) { @take_out(max(id, second_id)) }
    return
  }

  is_first_leaving = @prefers(@group_examples[id - 1], second, first, rules)
  (leaving, staying) = if is_first_leaving { (first, second) } else { (second, first) }
  @start_group(leaving)
  for member, home in copy @homes {
    if home == id and @prefers(member, leaving, staying, rules) {
      @homes[member] = @group_examples.size
    }
  }
}

fn Model.join(edit self, ids: [Int]) -> Int fails CantJoin {
  if ids.is_empty() { fail :no_groups }
  for id in ids.sorted() {
    if not @current.any(parts => parts.has(id)) { fail :unknown_group(id) }
  }

  joined = Set.of(ids.flat_map(id => @parts_with(id))).keys().sorted()
  if Set.of(joined.map(id => @group_examples[id - 1].kind)).size > 1 { fail :different_kinds }
  for pair in @decided.chunks(2) {
    if pair.all(report => joined.has(@part_of(report))) { fail :kept_apart(pair[0], pair[1]) }
  }

  @current.retain(parts => not joined.has(parts[0]))
  @current.push(joined)
  joined[0]
}

fn Model.take_out(edit self, id: Int) {
  for edit parts in @current { parts.retain(other => other != id) }
  @current.retain(parts => not parts.is_empty())
  @current.push([id])
}

fn respelled(report: Report, from: Str, to: Str) -> Report {
  var stack = List<Text>()
  for frame in report.stack {
    stack.push(if frame == from { to } else { frame })
  }

  Report { ..report, stack }
}

// Each function's innermost and outermost call, as the number of functions entered before it.
fn outline_of(report: Report) -> List<Int> {
  (stack, calls) = (report.stack, without_recursion(report).stack.reversed())
  var outline = List<Int>()
  for at, frame in stack {
    if stack[..at].has(frame) and stack[at + 1..].has(frame) { continue }
    outline.push(calls.find(frame) else panic("folding keeps every function"))
  }

  outline
}

fn Model.rename(edit self, from: Str, to: Str) fails CantRename {
  if not @seen.any(report => report.stack.has(from)) { fail :unknown_frame(from) }

  known = @homes.map((plain, id) => (without_recursion(respelled(plain, from, to)), id))
  var clashes = List<(Int, Int)>()
  for (plain, id) in known {
    for (other, other_id) in known {
      if plain == other and id < other_id { clashes.push((id, other_id)) }
    }
  }

  if clashes.min() is some((first, second)) { fail :same_stack(first, second) }

  // Of the shapes that now fold alike, one that hasn't changed comes first, and then the shortest.
  shapes = @first_shapes.values().sorted_by(shape => {
    outline = outline_of(respelled(shape, from, to))
    (shape.stack.has(from), outline.size, outline)
  })

  @first_shapes.clear()
  for shape in shapes.map(shape => respelled(shape, from, to)) {
    if not @first_shapes.has(without_recursion(shape)) {
      @first_shapes[without_recursion(shape)] = shape
    }
  }

  @homes = Map.of_pairs(known)
  @group_examples = @group_examples.map(report => respelled(report, from, to))
  @decided = @decided.map(report => respelled(report, from, to))
  @seen = @seen.map(report => respelled(report, from, to))
}

fn expect_agreement(steps: [Step]) {
  var history = History.new(), model = Model {}
  for step in steps {
    match step {
      :add(failures, rules) => {
        run = failures.map(failure => failure.report())
        model.add(run, rules)
        for group in history.add_run(run, rules.options()) {
          members = run.filter(report => model.group_of(report) == group.id)
          expect group.members.map(member => run[member]) == members
          expect group.parts.map(id => Int(id)) == model.parts_with(group.id)
          expect group.representative == rules.representative(members)
          expect group.shared_frames.map(frame => (frame.name, frame.is_framework))
            == rules.weights(group.representative.stack)
              .filter(((frame, _)) => members.all(member => member.stack.has(frame)))
              .map(((frame, _)) => (frame, rules.is_framework(frame)))
        }
      }
      :keep_apart(one, other, rules) => {
        if model.seen.is_empty() { continue }
        (first, second) =
          (model.seen[Int(one) % model.seen.size], model.seen[Int(other) % model.seen.size])
        if without_recursion(first) == without_recursion(second) { continue }
        model.keep_apart(first, second, rules)
        history.keep_apart(first, second, rules.options())
      }
      :join(choices) => {
        // A few of the numbers are just outside those that were given out.
        count = model.group_examples.size
        ids = choices.map(n => if n < 248 {
          Int(n) % max(count, 1) + 1
        } else {
          Int(n) % (count + 2)
        })

        expected = model.join(ids) catch reason {
          before = copy history
          expect history.join(ids) fails reason
          expect history == before
          continue
        }

        expect history.join(ids) == expected
      }
      :take_out(choice) => {
        if model.group_examples.is_empty() { continue }
        id = Int(choice) % model.group_examples.size + 1
        model.take_out(id)
        history.take_out(id)
      }
      :rename(from, to) => {
        (before, old_spellings) = (copy history, copy model.seen)
        model.rename(from.name, to.name) catch reason {
          expect history.rename_frame(from.name, to.name) fails reason
          expect history == before
          continue
        }

        history.rename_frame(from.name, to.name)
        expect history.kept_apart.all(
          ((one, other)) => model.decided.chunks(2).any(pair => pair == [one, other])
        )
        expect history.kept_apart.size == before.kept_apart.size
        for report in old_spellings {
          if from != to and report.stack.has(from.name) { expect history.group_of(report) is none }
        }
      }
      :load_older_format(lacking) => {
        history = match lacking {
          :outlines => without_fields(history, ["outlines"])
          :outlines_and_already_apart => without_fields(history, ["outlines", "already_apart"])
        }

        model.first_shapes.clear()
      }
    }

    expect history.groups.map(group => group.example) == model.group_examples
    for report in model.seen { expect history.group_of(report) == model.group_of(report) }
    expect history.current_groups().map(group => group.parts.map(id => Int(id)))
      == model.current.map(parts => parts.sorted()).sorted()
    for id in 1..=model.group_examples.size {
      expect history.current_id(id) == model.parts_with(id)[0]
    }
  }
}

test "each stack goes where the model puts it" (steps: Steps) { expect_agreement(steps) }

// Generated steps seldom divide a large group and then add to it, so these favor that.
fn busy_step(edit rng: random.Rng) -> Step {
  rules = Rules {
    min_similarity: [0, 0, 40, 62, 62, 80][rng.below(6)],
    framework: Name.all.filter(_ => rng.chance(0.15)),
  }

  if rng.chance(0.05) { return :load_older_format(Lacking.all[rng.below(2)]) }
  if rng.chance(0.4) {
    return :keep_apart(u8(rng.below(256)), u8(rng.below(256)), rules)
  }

  run = List.filled_by(1 + rng.below(4), _ => Failure {
    kind: if rng.chance(0.1) { :timeout } else { :error },
    message: Name.all[rng.below(2)],
    stack: List.filled_by(rng.below(6), _ => Name.all[rng.below(Name.all.size)]),
  })

  :add(run, rules)
}

test "each stack goes where the model puts it, after many decisions" (seed: u32) {
  var rng = random.new(seed)
  expect_agreement(List.filled_by(16, _ => busy_step(edit rng)))
}

test "each stack goes where the model puts it, after many joins" (seed: u32) {
  var rng = random.new(seed)
  expect_agreement(List.filled_by(32, _ => match rng.below(8) {
    0..=2 => :join(List.filled_by(2 + rng.below(2), _ => u8(rng.below(256))))
    3 => :take_out(u8(rng.below(256)))
    else => busy_step(edit rng)
  }))
}

test "each stack goes where the model puts it, after many renames" (seed: u32) {
  var rng = random.new(seed)
  expect_agreement(List.filled_by(24, _ => match rng.below(8) {
    0..=2 => :rename(Name.all[rng.below(Name.all.size)], Name.all[rng.below(Name.all.size)])
    3 => :join(List.filled_by(2, _ => u8(rng.below(256))))
    else => busy_step(edit rng)
  }))
}

test "an empty history can be loaded in the older format" {
  expect_agreement([:load_older_format(each(Lacking.all))])
}

// Checks how a group is divided when its stacks recurse.
import failure_groups { History, Options, Percent, Report }
import random
import ../samples { failure, ids_of, lumped, run_of, without_fields }

const deep_load = "leaf walk v w walk load t1"
const shallow_save = "leaf walk save t2"
const deep_save = "leaf walk v w walk save t2"

fn one_group_of(run: [Report], options: Options = Options {}) -> History {
  var history = History.new()
  expect history.add_run(run, options).size == 1
  history
}

test "a failure's deeper copy goes with it, and stays there" {
  run = run_of([deep_load, shallow_save, deep_save])
  var history = one_group_of(run)
  if each(false, true) { history = History.from_json(history.to_json()) }
  (first, second) = each((0, 1), (1, 0))
  history.keep_apart(run[first], run[second])

  ids = ids_of(history, run)
  expect ids[2] == ids[1] and ids[2] != ids[0]
  _ = history.add_run(run)
  expect ids_of(history, run) == ids
}

test "two bugs under one recursion are divided by bug, and not by depth" {
  loads = run_of([deep_load, "leaf walk load t1", "leaf walk load t3"])
  saves = run_of([shallow_save, deep_save, "leaf walk v w walk v w walk save t4"])
  options = Options { application_prefixes: ["leaf", "walk"] }
  var history = one_group_of(loads + saves, options)
  history.keep_apart(loads[0], saves[0], options)
  expect ids_of(history, loads + saves) is [1, 1, 1, 2, 2, 2] | [2, 2, 2, 1, 1, 1]
}

test "a stack that went round can be kept apart from one that didn't, and takes its deeper copies" {
  run = run_of(["leaf walk main", "leaf walk a b c walk main"])
  var history = one_group_of(run)
  history.keep_apart(run[0], run[1])
  deeper = run_of(["leaf walk a b c walk a b c walk main"])
  _ = history.add_run(deeper)
  expect ids_of(history, run + deeper) == [1, 2, 2]
}

test "what's between two calls of a dispatcher decides, if it's named as a framework" {
  run = run_of([
    "boom raise call parse call main t1",
    "boom raise call print call main t2",
    "boom raise call parse call main t2",
    "boom raise call print call main t1",
  ])

  options = Options { framework_prefixes: ["call"] }
  var history = one_group_of(run, options)
  history.keep_apart(run[0], run[1], options)
  expect ids_of(history, run) == [1, 2, 1, 2]
}

// With few names, generated stacks overlap and recurse.
type Name = a | b | c | d | e | f

fn report_of(names: [Name]) -> Report {
  Report { kind: "Error", message: "", stack: names.map(name => "{name.name}") }
}

// Every frame is declared, since the guess at frameworks depends on which stacks have been seen.
fn declaring(framework: [Name], min_similarity: Percent) -> Options {
  Options {
    min_similarity,
    framework_prefixes: [""],
    application_prefixes: Name.all.filter(name => not framework.has(name)).map(n => "{n.name}"),
  }
}

fn expect_side_of_new_stack(first: Report, second: Report, other: Report, options: Options) {
  var seen_after = lumped([first, second])
  seen_after.keep_apart(first, second, options) catch :same_but_for_recursion { return }
  _ = seen_after.add_run([other], options)

  // A new stack that's near to neither starts a group, where a known one has to take the nearer
  // side.
  var id = seen_after.group_of(other)
  if id == 3 {
    seen_after = lumped([first, second])
    seen_after.keep_apart(first, second, options)
    _ = seen_after.add_run([other], Options { ..options, min_similarity: 0 })
    id = seen_after.group_of(other)
  }

  var seen_before = History.from_json(lumped([first, second, other]).to_json())
  seen_before.keep_apart(first, second, options)
  expect seen_before.group_of(other) == id
}

test "a known stack takes the side that it would if it were first seen after the decision" (
  first: List<Name>,
  second: List<Name>,
  other: List<Name>,
  framework: Name?,
  min_similarity: Percent,
) {
  options = declaring(if framework is some(name) { [name] } else { [] }, min_similarity)
  expect_side_of_new_stack(report_of(first), report_of(second), report_of(other), options)
}

type CycleSize = Int where 2 <= it <= 6
type FailureCount = Int where 10 <= it <= 40

// Each failure goes round the cycle up to three times, and is run by one of a few tests.
fn recursing_bug(name: Str, cycle_size: Int, count: Int, edit rng: random.Rng) -> List<Report> {
  turn = List.filled_by(cycle_size - 1, n => "visit{n} ").join("") + "walk "
  List.filled_by(count, _ => {
    failure("leaf walk {turn.repeat(rng.below(4))}{name} test{rng.below(20)} run", message: name)
  })
}

test "a division parts two bugs that share a recursion, whatever the depths of the two it's given" (
  cycle_size: CycleSize,
  counts: (FailureCount, FailureCount),
  seed: u8,
) {
  var rng = random.new(seed)
  loads = recursing_bug("load", cycle_size, counts.0, edit rng)
  saves = recursing_bug("save", cycle_size, counts.1, edit rng)
  options = Options { application_prefixes: ["leaf", "walk"] }
  var history = one_group_of(loads + saves, options)
  history.keep_apart(loads[0], saves[0], options)
  expect Set.of(ids_of(history, loads)).size == 1 and Set.of(ids_of(history, saves)).size == 1
}

// Folded, the stacks that went round would make `leaf` look like a helper over another cause.
test "a division guesses at frameworks from the stacks as they were seen" {
  var rng = random.new(each(0..60))
  cycle_size = 2 + rng.below(5)
  loads = recursing_bug("load", cycle_size, 3 + rng.below(40), edit rng)
  saves = recursing_bug("save", cycle_size, 3 + rng.below(40), edit rng)
  others = List.filled_by(rng.below(60), n => failure("x{n % 3} y{n % 3} test{rng.below(20)} run"))
  var history = History.new()
  _ = history.add_run(loads + saves + others)
  expect Set.of(ids_of(history, loads + saves)).size == 1

  history.keep_apart(loads[0], saves[0])
  expect Set.of(ids_of(history, loads)).size == 1 and Set.of(ids_of(history, saves)).size == 1
}

// Returns the groups of the stacks, once the first two are kept apart.
fn sides_of(stacks: [Str], options: Options = Options {}) -> List<Int> {
  run = run_of(stacks)
  var history = lumped(run)
  history.keep_apart(run[0], run[1], options)
  ids_of(history, run)
}

test "a stack goes with the failure that's near enough, even if the other is nearer" {
  // The overflows are only near enough once they're folded, since their callers count for more.
  stacks: List<Str> = ["a b c d a b c d p q r", "other x y z", "a b c d a b c d x y z"]
  options = Options { application_prefixes: [""] }
  expect sides_of(stacks, options) == [1, 2, 1]
  expect sides_of(stacks, Options { ..options, min_similarity: each(0, 100) }) == [1, 2, 2]
}

test "of stacks that fold alike, the shallowest in the first run that had one stands for all" {
  (first, second) = (failure("leaf v w walk load t1"), failure(shallow_save))
  (round, straight) = (failure(deep_save), failure("leaf v w walk save t2"))
  options = Options { min_similarity: 0, application_prefixes: [""] }
  (one_night, next_night, id) = each(([round, round], straight, 2), ([round, straight], round, 1))
  var history = lumped([first, second])
  _ = history.add_run(one_night, options)
  _ = history.add_run([next_night], options)
  history.keep_apart(first, second, options)
  expect ids_of(history, [round, straight]) == [id, id]
}

test "an older history's stacks are divided without their recursion, until they fail again" {
  run = run_of([deep_load, shallow_save, deep_save])
  var history = without_fields(lumped(run), ["outlines"])
  has_failed_again = each(false, true)
  if has_failed_again { _ = history.add_run(run) }
  history.keep_apart(run[0], run[1])
  expect ids_of(history, run) == [1, 2, if has_failed_again { 2 } else { 1 }]
}

test "what's between two calls of a dispatcher counts for little, unless it's a framework's" {
  stacks: List<Str> = [
    "boom raise call parse call main t1",
    "boom raise call print call main t2",
    "boom raise call parse call main t2",
  ]

  expect sides_of(stacks, Options { application_prefixes: ["call"] }) == [1, 2, 2]
}

test "a division can still part two depths, in the ways that README.md gives" {
  // The two failures only differ far under the cycle.
  expect sides_of(
    [
      "leaf walk v w walk a b c d e load",
      "leaf walk a b c d e save",
      "leaf walk v w walk a b c d e save",
    ],
    Options { application_prefixes: [""] },
  ) == [1, 2, 1]

  // These two are otherwise as much like one failure as the other.
  expect sides_of([shallow_save, deep_load, "leaf walk draw t3", "leaf walk v w walk draw t3"])
    == [1, 2, 1, 2]

  // Here the recursive function is discounted, so the frames under it aren't taken for a cycle.
  expect sides_of([deep_load, shallow_save, deep_save], Options { framework_prefixes: ["walk"] })
    == [1, 2, 1]
}

// Checks keeping two failures apart: first plain divisions, then those of stacks that recurse, and
// then what a decision means for the frames that later runs discount.
import failure_groups { History, Options, Percent, Report, Status }
import random
import ../samples {
  bugs_in, failure, failures, history_of, ids_after, ids_of, lumped, run_of, several_bugs, statuses,
  without_fields,
}

const load_bug = "get lookup load open test_1"
const save_bug = "get lookup save close test_2"

const mixed_bugs =
  run_of([load_bug, save_bug, "get lookup load open test_3", "get lookup save close test_4"])

test "keeping two failures apart divides their group, and the example's side keeps the number" {
  var history = lumped(mixed_bugs)
  (load, save) = (mixed_bugs[each(0, 2)], mixed_bugs[each(1, 3)])
  if each(true, false) { history.keep_apart(load, save) } else { history.keep_apart(save, load) }
  expect ids_of(history, mixed_bugs) == [1, 2, 1, 2]
  expect history.groups.map(group => group.example) == [failure(load_bug), save]
}

test "later stacks take sides after a division, however loosely they're matched" {
  var history = lumped(mixed_bugs)
  history.keep_apart(failure(load_bug), failure(save_bug))

  later = [save_bug, load_bug, "get lookup save close test_5", "get lookup load open test_6"]
  expect ids_after(edit history, later, Options { min_similarity: each(0, 62) }) == [2, 1, 2, 1]
}

test "a stack like the failure that stayed stays too, even if the group's example is less like it" {
  var history = lumped(run_of(["a b c", "a b c x y p", "a b d x y p"]))
  history.keep_apart(failure("a b c x y p"), failure("a b d x y p"))
  expect ids_after(edit history, ["a b c x y q", "a b d x y q"]) == [1, 2]
}

test "a stack that's equally near to both failures of a decision lands in the older part" {
  var history = lumped(run_of(["a", "a b c", "a b d"]))
  history.keep_apart(failure("a b c"), failure("a b d"))
  expect ids_of(history, run_of(["a b c", "a b d"])) == [1, 2]
  expect ids_after(edit history, ["a b e"]) == [1]
}

test "a framework's frame is discounted even if only a decision's failure has it" {
  var history = lumped(run_of(["a b", "junit.check x y", "p q"]))
  options = Options { framework_prefixes: ["junit."], min_similarity: 90 }
  history.keep_apart(failure("junit.check x y"), failure("p q"), options)
  expect ids_after(edit history, ["x y"], options) == [1]
}

test "failures that are already apart stay where they are, and a decision is recorded once" {
  var history = History.new()
  _ = history.add_run([failure("a"), failure("b")])
  for _ in 0..2 { history.keep_apart(failure("a"), failure("b")) }
  expect history.groups.size == 2 and history.kept_apart == [(failure("a"), failure("b"))]
}

test "both sides of a divided group keep its label" {
  var history = lumped(mixed_bugs)
  is_fixed = each(true, false)
  if is_fixed { history.mark_fixed(1) }
  history.keep_apart(failure(load_bug), failure(save_bug))

  status: Status = if is_fixed { :back } else { :continuing }
  expect statuses(edit history, run_of([load_bug, save_bug])) == [(1, status), (2, status)]
}

test "a division doesn't bring back a mark as fixed that the other bug cleared" {
  (fixed, other) = (failure("h1 h2 a t1"), failure("h1 h2 b t2"))
  var history = history_of([fixed])
  history.mark_fixed(1)
  expect statuses(edit history, [other]) == [(1, :back)]
  history.keep_apart(fixed, other)
  expect statuses(edit history, [fixed]) == [(1, :continuing)]
}

fn bug_with_four_callers(k: Int) -> List<Report> {
  List.filled_by(100, i => failure("h1 h2 a{k} p{i % 4} q{i % 4} r{i % 4} t{k}_{i} main"))
}

test "a division of two bugs is only exact if its two failures have the same callers" {
  (one, other) = (bug_with_four_callers(0), bug_with_four_callers(1))
  options = Options { application_prefixes: ["h"] }
  var history = one_group_of(one + other, options)
  (chosen, misplaced) = each((0, 0), (1, 25))
  history.keep_apart(one[0], other[chosen], options)
  expect history.groups.size == 2
  expect ids_of(history, one).count(id => id == 2) == misplaced
  expect ids_of(history, other).count(id => id == 1) == misplaced
}

test "failures can't be kept apart if they're unknown, or differ only in recursion depth" {
  var history = lumped(run_of(["a b"]))
  expect history.keep_apart(failure("a b"), failure("a c")) fails :never_seen
  expect history.keep_apart(failure("a b", kind: "Timeout"), failure("a b")) fails :never_seen
  expect history.keep_apart(failure("a b"), failure("a b b")) fails :same_but_for_recursion
  expect history == lumped(run_of(["a b"]))
}

const deep_load = "leaf walk v w walk load t1"
const shallow_save = "leaf walk save t2"
const deep_save = "leaf walk v w walk save t2"

fn one_group_of(run: [Report], options: Options = Options {}) -> History {
  var history = History.new()
  expect history.add_run(run, options).size == 1
  history
}

test "a failure's deeper copy goes with it in a division, and stays there" {
  run = run_of([deep_load, shallow_save, deep_save])
  var history = one_group_of(run)
  if each(false, true) { history = History.from_json(history.to_json()) }
  (first, second) = each((0, 1), (1, 0))
  history.keep_apart(run[first], run[second])

  ids = ids_of(history, run)
  expect ids[2] == ids[1] and ids[2] != ids[0]
  _ = history.add_run(run)
  expect ids_of(history, run) == ids
}

test "two bugs under one recursion are divided by bug, and not by depth" {
  loads = run_of([deep_load, "leaf walk load t1", "leaf walk load t3"])
  saves = run_of([shallow_save, deep_save, "leaf walk v w walk v w walk save t4"])
  options = Options { application_prefixes: ["leaf", "walk"] }
  var history = one_group_of(loads + saves, options)
  history.keep_apart(loads[0], saves[0], options)
  expect ids_of(history, loads + saves) is [1, 1, 1, 2, 2, 2] | [2, 2, 2, 1, 1, 1]
}

test "a stack that went round can be kept apart from one that didn't, and takes its deeper copies" {
  run = run_of(["leaf walk main", "leaf walk a b c walk main"])
  var history = one_group_of(run)
  history.keep_apart(run[0], run[1])
  deeper = run_of(["leaf walk a b c walk a b c walk main"])
  _ = history.add_run(deeper)
  expect ids_of(history, run + deeper) == [1, 2, 2]
}

test "what's between two calls of a dispatcher decides a division, if it's named as a framework" {
  run = run_of([
    "boom raise call parse call main t1",
    "boom raise call print call main t2",
    "boom raise call parse call main t2",
    "boom raise call print call main t1",
  ])

  options = Options { framework_prefixes: ["call"] }
  var history = one_group_of(run, options)
  history.keep_apart(run[0], run[1], options)
  expect ids_of(history, run) == [1, 2, 1, 2]
}

// With few names, generated stacks overlap and recurse.
type Name = a | b | c | d | e | f

fn report_of(names: [Name]) -> Report {
  Report { kind: "Error", message: "", stack: names.map(name => "{name.name}") }
}

// Every frame is declared, since the guess at frameworks depends on which stacks have been seen.
fn declaring(framework: [Name], min_similarity: Percent) -> Options {
  Options {
    min_similarity,
    framework_prefixes: [""],
    application_prefixes: Name.all.filter(name => not framework.has(name)).map(n => "{n.name}"),
  }
}

fn expect_side_of_new_stack(first: Report, second: Report, other: Report, options: Options) {
  var seen_after = lumped([first, second])
  seen_after.keep_apart(first, second, options) catch :same_but_for_recursion { return }
  _ = seen_after.add_run([other], options)

  // A new stack that's near to neither starts a group, where a known one has to take the nearer
  // side.
  var id = seen_after.group_of(other)
  if id == 3 {
    seen_after = lumped([first, second])
    seen_after.keep_apart(first, second, options)
    _ = seen_after.add_run([other], Options { ..options, min_similarity: 0 })
    id = seen_after.group_of(other)
  }

  var seen_before = History.from_json(lumped([first, second, other]).to_json())
  seen_before.keep_apart(first, second, options)
  expect seen_before.group_of(other) == id
}

test "a known stack takes the side that it would if it were first seen after the decision" (
  first: List<Name>,
  second: List<Name>,
  other: List<Name>,
  framework: Name?,
  min_similarity: Percent,
) {
  options = declaring(if framework is some(name) { [name] } else { [] }, min_similarity)
  expect_side_of_new_stack(report_of(first), report_of(second), report_of(other), options)
}

type CycleSize = Int where 2 <= it <= 6
type FailureCount = Int where 10 <= it <= 40

// Each failure goes round the cycle up to three times, and is run by one of a few tests.
fn recursing_bug(name: Str, cycle_size: Int, count: Int, edit rng: random.Rng) -> List<Report> {
  turn = List.filled_by(cycle_size - 1, n => "visit{n} ").join("") + "walk "
  List.filled_by(count, _ => {
    failure("leaf walk {turn.repeat(rng.below(4))}{name} test{rng.below(20)} run", message: name)
  })
}

test "a division parts two bugs that share a recursion, whatever the depths of the two it's given" (
  cycle_size: CycleSize,
  counts: (FailureCount, FailureCount),
  seed: u8,
) {
  var rng = random.new(seed)
  loads = recursing_bug("load", cycle_size, counts.0, edit rng)
  saves = recursing_bug("save", cycle_size, counts.1, edit rng)
  options = Options { application_prefixes: ["leaf", "walk"] }
  var history = one_group_of(loads + saves, options)
  history.keep_apart(loads[0], saves[0], options)
  expect Set.of(ids_of(history, loads)).size == 1 and Set.of(ids_of(history, saves)).size == 1
}

// Folded, the stacks that went round would make `leaf` look like a helper over another cause.
test "a division guesses at frameworks from the stacks as they were seen" {
  var rng = random.new(each(0..60))
  cycle_size = 2 + rng.below(5)
  loads = recursing_bug("load", cycle_size, 3 + rng.below(40), edit rng)
  saves = recursing_bug("save", cycle_size, 3 + rng.below(40), edit rng)
  others = List.filled_by(rng.below(60), n => failure("x{n % 3} y{n % 3} test{rng.below(20)} run"))
  var history = History.new()
  _ = history.add_run(loads + saves + others)
  expect Set.of(ids_of(history, loads + saves)).size == 1

  history.keep_apart(loads[0], saves[0])
  expect Set.of(ids_of(history, loads)).size == 1 and Set.of(ids_of(history, saves)).size == 1
}

// Returns the groups of the stacks, once the first two are kept apart.
fn sides_of(stacks: [Str], options: Options = Options {}) -> List<Int> {
  run = run_of(stacks)
  var history = lumped(run)
  history.keep_apart(run[0], run[1], options)
  ids_of(history, run)
}

test "a stack goes with the failure that's near enough, even if the other is nearer" {
  // The overflows are only near enough once they're folded, since their callers count for more.
  stacks: List<Str> = ["a b c d a b c d p q r", "other x y z", "a b c d a b c d x y z"]
  options = Options { application_prefixes: [""] }
  expect sides_of(stacks, options) == [1, 2, 1]
  expect sides_of(stacks, Options { ..options, min_similarity: each(0, 100) }) == [1, 2, 2]
}

test "of stacks that fold alike, the shallowest in the first run that had one stands for all" {
  (first, second) = (failure("leaf v w walk load t1"), failure(shallow_save))
  (round, straight) = (failure(deep_save), failure("leaf v w walk save t2"))
  options = Options { min_similarity: 0, application_prefixes: [""] }
  (one_night, next_night, id) = each(([round, round], straight, 2), ([round, straight], round, 1))
  var history = lumped([first, second])
  _ = history.add_run(one_night, options)
  _ = history.add_run([next_night], options)
  history.keep_apart(first, second, options)
  expect ids_of(history, [round, straight]) == [id, id]
}

test "an older history's stacks are divided without their recursion, until they fail again" {
  run = run_of([deep_load, shallow_save, deep_save])
  var history = without_fields(lumped(run), ["outlines"])
  has_failed_again = each(false, true)
  if has_failed_again { _ = history.add_run(run) }
  history.keep_apart(run[0], run[1])
  expect ids_of(history, run) == [1, 2, if has_failed_again { 2 } else { 1 }]
}

test "what's between two calls of a dispatcher counts for little, unless it's a framework's" {
  stacks: List<Str> = [
    "boom raise call parse call main t1",
    "boom raise call print call main t2",
    "boom raise call parse call main t2",
  ]

  expect sides_of(stacks, Options { application_prefixes: ["call"] }) == [1, 2, 2]
}

test "a division can still part two depths, in the ways that README.md gives" {
  // The two failures only differ far under the cycle.
  expect sides_of(
    [
      "leaf walk v w walk a b c d e load",
      "leaf walk a b c d e save",
      "leaf walk v w walk a b c d e save",
    ],
    Options { application_prefixes: [""] },
  ) == [1, 2, 1]

  // These two are otherwise as much like one failure as the other.
  expect sides_of([shallow_save, deep_load, "leaf walk draw t3", "leaf walk v w walk draw t3"])
    == [1, 2, 1, 2]

  // Here the recursive function is discounted, so the frames under it aren't taken for a cycle.
  expect sides_of([deep_load, shallow_save, deep_save], Options { framework_prefixes: ["walk"] })
    == [1, 2, 1]
}

fn odd_failure(j: Int) -> Report { failure("b1 b2 b3 x{j} y{j} u{j} main", message: "odd{j}") }

test "a fixed bug is back after two odd failures were kept apart from it" {
  first = failures("bug", 2000, "b1 b2 b3 t# main")
  var history = History.new()
  expect history.add_run(first + [odd_failure(0), odd_failure(1)]).size == 1
  for j in 0..2 { history.keep_apart(first[0], odd_failure(j)) }
  expect [first[0], odd_failure(0), odd_failure(1)].map(report => history.group_of(report))
    == [1, 2, 3]

  history.mark_fixed(1)
  if each(false, true) { history = History.from_json(history.to_json()) }
  groups = history.add_run(failures("bug", 2000, "b1 b2 b3 t# main", first: 2000))
  expect groups.map(group => (Int(group.id), group.status, group.members.size))
    == [(1, :back, 2000)]
}

test "a fixed bug is back after the groups that were divided from it are joined, and a rename" {
  first = failures("bug", 20, "b1 b2 b3 t# main")
  var history = one_group_of(first + [odd_failure(0), odd_failure(1)])
  for j in 0..2 { history.keep_apart(first[0], odd_failure(j)) }
  expect history.join([2, 3]) == 2
  history.rename_frame("b2", "c2")
  history.mark_fixed(1)
  history = History.from_json(history.to_json())
  expect statuses(edit history, failures("bug", 20, "b1 c2 b3 t# main", first: 20)) == [(1, :back)]
}

test "three bugs that were divided each keep their group" {
  pattern = "h1 h2 a@ p# t@_# main"
  (first, next) = (several_bugs(3, 100, pattern), several_bugs(3, 100, pattern, first: 100))
  var history = History.new()
  expect history.add_run(first).size == 1
  for k in 1..3 { history.keep_apart(first[0], first[100 * k]) }

  expect bugs_in(history.add_run(next), next)
    == [("bug0", 100, "continuing"), ("bug1", 100, "continuing"), ("bug2", 100, "continuing")]
  for at in 0..300 {
    expect history.group_of(next[at]) == history.group_of(first[at])
  }
}

type Callers = List<Name> where it.size <= 4
type Run = List<Callers> where 1 <= it.size <= 8

fn under_one_helper(run: Run, night: Int) -> List<Report> {
  List.filled_by(run.size, n => {
    failure("h1 h2 {run[n].map(name => name.name).join(" ")} t{night}_{n} main")
  })
}

// Returns the frames that a run discounts in a stack that's added to it, and has a kind of its own.
fn discounted_in(take history: History, run: [Report]) -> List<Text> {
  probe = failure("h1 h2 probe a b c d e f main", kind: "Probe")
  groups = history.add_run(run + [probe])
  group = groups.first_where(group => group.representative == probe) else panic("it has a group")
  group.shared_frames.filter(frame => frame.is_framework).map(frame => frame.name)
}

// A decision that divides nothing mustn't take away the evidence of the groups that a run made.
test "no decisions change which frames a later run discounts" (
  first: Run,
  is_lumped: Bool,
  decisions: List<(u8, u8)>,
  next: Run,
) {
  run = under_one_helper(first, 1)
  var plain = History.new()
  _ = plain.add_run(run, Options { min_similarity: if is_lumped { 0 } else { 90 } })

  var decided = copy plain
  for (one, other) in decisions {
    decided.keep_apart(
      run[Int(one) % run.size],
      run[Int(other) % run.size],
    ) catch :same_but_for_recursion {}
  }

  decided = History.from_json(decided.to_json())
  expect discounted_in(decided, under_one_helper(next, 2))
    == discounted_in(plain, under_one_helper(next, 2))
}

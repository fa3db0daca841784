// Checks what README.md says of stacks that differ in depth and aren't the same once they're
// folded: when they land together, and each way that they can be parted.
import failure_groups { History, Options, Percent, Report }
import ../samples { failure, ids_after, numbered }

type FewFrames = Int where 0 <= it <= 12
type CycleSize = Int where 1 <= it <= 12
type Depth = Int where 1 <= it <= 40

// A recursion, with the frames above it in which it fails, and the callers under it.
type Recursion { above: FewFrames, cycle_size: CycleSize, callers: FewFrames }

// How many calls were made in the cycle. A stack that's cut off has lost the callers, and some of
// those calls, but still shows every function of the cycle twice.
type Descent { depth: Depth, is_cut_off: Bool }

fn Recursion.report(self, descent: Descent) -> Report {
  (lost, depth) = if descent.is_cut_off {
    (descent.depth / 2, descent.depth + 2 * @cycle_size)
  } else {
    (0, descent.depth)
  }

  calls = List.filled_by(depth - lost, at => "cycle{(depth - 1 - at) % @cycle_size}")
  callers = numbered("caller", if descent.is_cut_off { 0 } else { @callers })
  Report { kind: "Error", message: "", stack: numbered("above", @above) + calls + callers }
}

// Four other bugs under one runner, so that a history has groups and frames that it discounts.
fn with_other_bugs() -> History {
  var history = History.new()
  _ = history.add_run(List.filled_by(4, n => failure("bug{n} under{n} caller10 caller11")))
  history
}

fn group_count(take history: History, nights: [List<Report>], options: Options) -> Int {
  var ids = Set<Int>()
  for run in nights {
    ids.extend(history.add_run(run, options).map(group => Int(group.id)))
  }

  ids.size
}

// Tries them as one run and as a run each, with and without earlier groups. Two stacks are too few
// to guess a framework from, so it's only with more that the recursion's frames have to be named.
fn expect_together(recursion: Recursion, descents: [Descent]) {
  reports = descents.map(descent => recursion.report(descent))
  options = Options {
    application_prefixes: if descents.size > 2 { ["above", "cycle"] } else { [] },
  }

  for history in [History.new(), with_other_bugs()] {
    expect group_count(history, [reports], options) == 1
    expect group_count(history, reports.map(report => List.filled(1, report)), options) == 1
  }
}

test "depths of a recursion that fail in the same function land together" (
  recursion: Recursion,
  first: Descent,
  others: List<Descent>,
) {
  innermost = recursion.report(first).stack[0]
  alike = others.filter(other => recursion.report(other).stack[0] == innermost)
  expect_together(recursion, [first] + alike)
  for other in alike { expect_together(recursion, [first, other]) }
}

test "stacks that were all cut off land together, wherever they fail" (
  recursion: Recursion,
  first: Depth,
  others: List<Depth>,
) {
  expect_together(recursion, ([first] + others).map(depth => Descent { depth, is_cut_off: true }))
}

test "two depths of a recursion are only too far apart in the ways that README.md gives" (
  recursion: Recursion,
  first: (Depth, Depth?),
  second: (Depth, Depth?),
) {
  // Each has a depth, and may keep only so many of its calls in the cycle.
  [a, b] = [first, second].map(((depth, kept)) => {
    var report = recursion.report(Descent { depth, is_cut_off: false })
    if kept is some(count) { report.stack.truncate(recursion.above + min(count, depth)) }
    report
  }) else panic("there are two")

  one_went_round = [a, b].any(report => Set.of(report.stack).size < report.stack.size)
  is_just_one_cut_off = (first.1 is none) != (second.1 is none)
  stop_alike = a.stack[recursion.above] == b.stack[recursion.above]
  if not one_went_round or (is_just_one_cut_off and not stop_alike) { return }

  for history in [History.new(), with_other_bugs()] {
    expect group_count(history, [[a, b]], Options {}) == 1
    expect group_count(history, [[a], [b]], Options {}) == 1
  }
}

test "a whole stack lands with a whole one that went round, wherever they fail" (
  recursion: Recursion,
  shallow: Depth,
  deep: Depth,
) {
  depths = [shallow, max(deep, recursion.cycle_size + 1)]
  expect_together(recursion, depths.map(depth => Descent { depth, is_cut_off: false }))
}

// With few names, generated stacks overlap and recurse.
type Name = a | b | c | d

// Keeps only the outermost call of each function.
fn without_recursion(report: Report) -> Report {
  Report { ..report, stack: Set.of(report.stack.reversed()).keys().reversed() }
}

test "recursion never parts two stacks that would land together without it" (
  shared_calls: List<Name>,
  inner_calls: (List<Name>, List<Name>),
  callers: (FewFrames, FewFrames),
  min_similarity: Percent?,
) {
  run = [
    (inner_calls.0, numbered("one", callers.0)),
    (inner_calls.1, numbered("other", callers.1)),
  ].map(((inner, outer)) => {
    stack = (inner + shared_calls).map(name => "{name.name}") + outer
    Report { kind: "Error", message: "", stack }
  })

  options = Options { min_similarity: min_similarity else Options {}.min_similarity }
  if group_count(History.new(), [run.map(without_recursion)], options) == 1 {
    expect group_count(History.new(), [run], options) == 1
  }
}

// Adds the nights to a new history, and returns the groups of the last one's stacks.
fn last_ids(nights: [List<Str>], options: Options = Options {}) -> List<Int> {
  var history = History.new(), ids = List<Int>()
  for night in nights { ids = ids_after(edit history, night, options) }
  ids
}

const never_entered = "leaf walk main"
const went_round = "leaf walk a b c walk main"

test "stacks that fail in different functions may be parted if just one is cut off" {
  expect last_ids([["a b c d a b c d"], ["c d a b c d a b", "c d a b c d a b w x y z"]]) == [1, 2]
  expect last_ids([["a b c a b c a"], ["b c a b c a", "b c a b c a w x y z"]]) == [1, 1]
  expect last_ids([["a b c a b c a"], ["b c a b c a", "a b c a w x y z"]]) == [1, 1]
}

test "two depths of a recursion may be parted if neither went round" {
  expect last_ids([["a main"], ["a main", "e d c b a main"]]) == [1, 2]
}

test "a higher similarity parts a stack that went round from one that never entered the cycle" {
  nights: List<List<Str>> = [[never_entered], [never_entered, went_round]]
  expect last_ids(nights, Options { min_similarity: 98 }) == [1, 1]
  expect last_ids(nights, Options { min_similarity: 99 }) == [1, 2]
}

test "discounting the recursive function parts two depths, whether it's declared or guessed" {
  nights: List<List<Str>> = [["walk main"], ["walk main", "walk a b c walk main"]]
  expect last_ids(nights) == [1, 1]
  expect last_ids(nights, Options { framework_prefixes: ["walk"] }) == [1, 2]

  // Here `a` looks like a helper above two causes, `x y` and `c b`.
  run: List<Str> = ["a c b a c b a", "a c b a c b a c", "a x y"]
  expect last_ids([run]) == [1, 1, 2]
  expect last_ids([run], Options { application_prefixes: ["a"] }) == [1, 1, 1]
}

test "an older group's example can be near enough to just one of two depths" {
  run: List<Str> = ["walk w x y z", "walk walk walk"]
  expect last_ids([run]) == [1, 1]
  expect last_ids([["w x y z"], run]) == [1, 2]
}

test "two depths of a recursion can each be nearest to a different group" {
  run: List<Str> = ["a b a b", "b a b a"]
  expect last_ids([run]) == [1, 1]
  expect last_ids([["a x", "b y"], run]) == [1, 2]
}

test "a person can keep a stack that went round apart from one that never entered the cycle" {
  var history = History.new()
  (first, second) = (failure(never_entered), failure(went_round))
  expect history.add_run([first, second]).size == 1
  history.keep_apart(first, second)
  expect history.add_run([first, second]).size == 2
}

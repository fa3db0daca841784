// Checks that a bug keeps its innermost frames when other failures go through them.
import failure_groups { History, Report }
import ../samples {
  Callers, HelperDepth, bugs_in, called_by, failure, failures, frames, new_groups, numbered,
  own_frames, several_bugs, sizes_by_bug,
}

fn five_bugs() -> List<Report> { several_bugs(5, 680, "a@ b@ c@ d1 d2 d3 t@_# main") }

test "a bug in code that five others pass through has one group" {
  kind = each("Error", "Timeout")
  sixth = failures("sixth", 600, "d1 d2 d3 t# main").map(report => Report { ..report, kind })
  run = five_bugs() + sixth
  var history = History.new()
  expect bugs_in(history.add_run(run), run) == new_groups(5, 680) + [("sixth", 600, "new")]
}

test "a fixed bug in code that five others pass through is back" {
  var history = History.new()
  _ = history.add_run(failures("sixth", 600, "d1 d2 d3 t# main"))
  history.mark_fixed(1)

  run = five_bugs() + failures("sixth", 600, "d1 d2 d3 t# main", first: 600)
  expect bugs_in(history.add_run(run), run) == new_groups(5, 680) + [("sixth", 600, "back")]
  expect history.group_of(run[run.size - 1]) == 1
}

type LayerDepth = Int where 2 <= it <= 5
type FewFailures = Int where 2 <= it <= 30
type OtherBugs = List<OtherBug> where 3 <= it.size <= 6
type OtherBug { depth: OtherDepth, count: OtherCount, has_own_callers: Bool }
type OtherDepth = Int where 3 <= it <= 6
type OtherCount = Int where 11 <= it <= 30

test "a bug's innermost frames count for it, however many others are called through them" (
  helper_depth: HelperDepth,
  has_leaf: Bool,
  layer_depth: LayerDepth,
  callers: Callers,
  count: FewFailures,
  others: OtherBugs,
  is_fixed: Bool,
) {
  (helper, layer) = (numbered("assert", helper_depth), numbered("d", layer_depth))
  top = if has_leaf { frames("leaf") + layer } else { layer }
  var run = called_by(callers, "layer", count, helper + top)
  for k, other in others {
    own_callers = numbered("caller{k}_", if other.has_own_callers { 2 } else { 0 })
    stack = helper + numbered("a{k}_", other.depth) + layer + own_callers
    run += failures("bug{k}", other.count, "{stack.join(" ")} t{k}_# main")
  }

  var history = History.new()
  if is_fixed {
    _ = history.add_run([failure("{(helper + top).join(" ")} old_test main")])
    history.mark_fixed(1)
  }

  groups = history.add_run(run)
  var expected = List<(Text, Int, Text)>()
  for k, other in others { expected.push(("bug{k}", other.count, "new")) }
  expected.push(("layer", count, if is_fixed { "back" } else { "new" }))
  expect bugs_in(groups, run) == expected

  group = groups.first_where(group => group.members.has(0)) else panic("it has a group")
  expect own_frames(group) == top
}

test "two failures under a helper and a leaf are enough to keep a layer" {
  others = several_bugs(3, 20, "assert a@ b@ c@ d1 d2 t@_# main")
  run = others + failures("layer", 2, "assert leaf d1 d2 p# q# t# main")
  expect sizes_by_bug(run) == [20, 20, 20, 2]
}

test "a flood that passes through a layer doesn't make it a helper" {
  flood = failures("flood", 50, "a b c d1 d2 e f t# main")
  expect sizes_by_bug(flood + failures("layer", 2, "d1 d2 p# q# u# main")) == [50, 2]
}

test "the callers of bugs that are just two calls further in don't make a layer a helper" {
  others = several_bugs(3, 20, "a@ b@ d1 d2 d3 p@ q@ t@_# main")
  expect sizes_by_bug(others + failures("layer", 5, "d1 d2 d3 t# main")) == [20, 20, 20, 5]
}

test "a layer is still discounted for the bugs that pass through it" {
  run = several_bugs(3, 20, "a@ b@ c@ d1 d2 d3 t@_# main")
    + failures("layer", 5, "d1 d2 d3 t# main")
  var history = History.new()
  expect history.add_run(run).map(group => own_frames(group).join(" "))
    == ["a0 b0 c0", "a1 b1 c1", "a2 b2 c2", "d1 d2 d3"]
}

test "a failure in the test runner doesn't draw the tests that it runs into one group" {
  run = failures("test", 5, "t# run call main") + [failure("run call main", message: "runner")]
  expect sizes_by_bug(several_bugs(3, 20, "a@ b@ c@ t@_# run call main") + run)
    == [20, 20, 20, 1, 1, 1, 1, 1, 1]
}

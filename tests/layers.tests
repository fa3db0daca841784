// Checks that a bug keeps its innermost frames when other failures go through them.
import failure_groups { Group, History, Report }
import ../samples { bugs_in, failure, failures, frames, new_groups, numbered, several_bugs }

fn five_bugs() -> List<Report> { several_bugs(5, 680, "a@ b@ c@ d1 d2 d3 t@_# main") }

test "a bug in code that five others pass through has one group" {
  kind = each("Error", "Timeout")
  sixth = failures("sixth", 600, "d1 d2 d3 t# main").map(report => Report { ..report, kind })
  run = five_bugs() + sixth
  var history = History.new()
  expect bugs_in(history.add_run(run), run) == new_groups(5, 680) + [("sixth", 600, "new")]
}

test "and it's back if it was fixed" {
  var history = History.new()
  _ = history.add_run(failures("sixth", 600, "d1 d2 d3 t# main"))
  history.mark_fixed(1)

  run = five_bugs() + failures("sixth", 600, "d1 d2 d3 t# main", first: 600)
  expect bugs_in(history.add_run(run), run) == new_groups(5, 680) + [("sixth", 600, "back")]
  expect history.group_of(run[run.size - 1]) == 1
}

// What's between a bug's frames and its tests.
type Callers = no_callers | varied | few_chains | private_chains

fn Callers.of_failure(self, i: Int) -> Text {
  match self {
    :no_callers => ""
    :varied => "p{i % 7} q{i % 11}"
    :few_chains => "p{i % 3} q{i % 3}"
    :private_chains => "p{i} q{i}"
  }
}

fn called_by(callers: Callers, bug: Str, count: Int, top: [Text]) -> List<Report> {
  List.filled_by(count, i => {
    failure("{top.join(" ")} {callers.of_failure(i)} {bug}_t{i} main", message: bug)
  })
}

// The frames that all of a group's members have, and that aren't marked as a framework's.
fn own_frames(group: Group) -> List<Text> {
  group.shared_frames.filter(frame => not frame.is_framework).map(frame => frame.name)
}

type HelperDepth = Int where 0 <= it <= 3
type LayerDepth = Int where 2 <= it <= 5
type FewFailures = Int where 2 <= it <= 30
type OtherBugs = List<OtherBug> where 3 <= it.size <= 6
type OtherBug { depth: OtherDepth, count: OtherCount, has_own_callers: Bool }
type OtherDepth = Int where 3 <= it <= 6
type OtherCount = Int where 11 <= it <= 30

test "a bug's innermost frames count for it, however many others are called through them" (
  helper_depth: HelperDepth,
  has_leaf: Bool,
  layer_depth: LayerDepth,
  callers: Callers,
  count: FewFailures,
  others: OtherBugs,
  is_fixed: Bool,
) {
  (helper, layer) = (numbered("assert", helper_depth), numbered("d", layer_depth))
  top = if has_leaf { frames("leaf") + layer } else { layer }
  var run = called_by(callers, "layer", count, helper + top)
  for k, other in others {
    own_callers = numbered("caller{k}_", if other.has_own_callers { 2 } else { 0 })
    stack = helper + numbered("a{k}_", other.depth) + layer + own_callers
    run += failures("bug{k}", other.count, "{stack.join(" ")} t{k}_# main")
  }

  var history = History.new()
  if is_fixed {
    _ = history.add_run([failure("{(helper + top).join(" ")} old_test main")])
    history.mark_fixed(1)
  }

  groups = history.add_run(run)
  var expected = List<(Text, Int, Text)>()
  for k, other in others { expected.push(("bug{k}", other.count, "new")) }
  expected.push(("layer", count, if is_fixed { "back" } else { "new" }))
  expect bugs_in(groups, run) == expected

  group = groups.first_where(group => group.members.has(0)) else panic("it has a group")
  expect own_frames(group) == top
}

// Returns the size of each bug's groups, by bug.
fn sizes_by_bug(run: [Report]) -> List<Int> {
  var history = History.new()
  bugs_in(history.add_run(run), run).map(((_, size, _)) => size)
}

test "two failures under a helper and a leaf are enough to keep a layer" {
  others = several_bugs(3, 20, "assert a@ b@ c@ d1 d2 t@_# main")
  run = others + failures("layer", 2, "assert leaf d1 d2 p# q# t# main")
  expect sizes_by_bug(run) == [20, 20, 20, 2]
}

test "a flood that passes through a layer doesn't make it a helper" {
  flood = failures("flood", 50, "a b c d1 d2 e f t# main")
  expect sizes_by_bug(flood + failures("layer", 2, "d1 d2 p# q# u# main")) == [50, 2]
}

test "nor do the callers of bugs that are just two calls further in" {
  others = several_bugs(3, 20, "a@ b@ d1 d2 d3 p@ q@ t@_# main")
  expect sizes_by_bug(others + failures("layer", 5, "d1 d2 d3 t# main")) == [20, 20, 20, 5]
}

test "a layer is still discounted for the bugs that pass through it" {
  run = several_bugs(3, 20, "a@ b@ c@ d1 d2 d3 t@_# main")
    + failures("layer", 5, "d1 d2 d3 t# main")
  var history = History.new()
  expect history.add_run(run).map(group => own_frames(group).join(" "))
    == ["a0 b0 c0", "a1 b1 c1", "a2 b2 c2", "d1 d2 d3"]
}

test "a failure in the test runner doesn't join the tests that it runs" {
  run = failures("test", 5, "t# run call main") + [failure("run call main", message: "runner")]
  expect sizes_by_bug(several_bugs(3, 20, "a@ b@ c@ t@_# run call main") + run)
    == [20, 20, 20, 1, 1, 1, 1, 1, 1]
}

fn largest_bug(first: Int, end: Int) -> List<Report> {
  List.filled_by(end - first, n => {
    i = first + n
    failure("b1 b2 b3 p{i % 200} q{i % 199} t{i} main", message: "largest")
  })
}

fn other_route() -> List<Report> { failures("other", 2, "b1 b2 x1 x2 u# main") }

test "two failures that come by another route don't scatter the largest bug" {
  run = largest_bug(0, 3998) + other_route()
  expect sizes_by_bug(run) == [3998, 2]
}

test "nor do they on its second night" {
  var history = History.new()
  _ = history.add_run(largest_bug(0, 2000))
  run = largest_bug(2000, 3998) + other_route()
  expect bugs_in(history.add_run(run), run)
    == [("largest", 1998, "continuing"), ("other", 2, "new")]
  expect history.group_of(run[0]) == 1
}

type BugDepth = Int where 2 <= it <= 5
type LargeCount = Int where 80 <= it <= 160
type Routes = List<Route> where 1 <= it.size <= 4

// Some failures that have only so many of the larger bug's frames, and then two of their own.
type Route { shared_count: u8, count: RouteCount, is_large: Bool }
type RouteCount = Int where 1 <= it <= 5

test "failures that branch off inside a larger bug's frames leave it two, and one group" (
  helper_depth: HelperDepth,
  depth: BugDepth,
  count: LargeCount,
  routes: Routes,
  nights: (Bool, Bool),
) {
  helper = numbered("assert", helper_depth)
  var others = List<Report>()
  for k, route in routes {
    shared = numbered("b", 1 + Int(route.shared_count) % (depth - 1))
    size = if route.is_large { 70 } else { route.count }
    others += failures("other{k}", size, "{(helper + shared).join(" ")} x{k} y{k} u{k}_# main")
  }

  // The others may come in the bug's first run or before it, and it's seen again with them or
  // alone.
  (are_others_first, do_others_last) = nights
  bug = called_by(:varied, "bug", 2 * count, helper + numbered("b", depth))
  var history = History.new(), own_id: Int? = none
  if are_others_first { _ = history.add_run(others) }
  for run in [bug[..count] + others, bug[count..] + if do_others_last { others } else { [] }] {
    groups = history.add_run(run).filter(group => group.members[0] < count)
    [group] = groups else panic("the bug has {groups.size} groups")
    if group.members.size == count {
      expect own_frames(group).count(frame => frame.starts_with("b")) >= 2
    }

    // The bug may share a group with the others. It's only sure to keep one that was made for it.
    if own_id is some(id) { expect group.id == id }
    if history.groups[group.id - 1].example.message == "bug" { own_id = group.id }
  }
}

test "the largest bug keeps two frames even if the others together are more" {
  run = several_bugs(3, 20, "b1 b2 x@ y@ u@_# main")
    + called_by(:varied, "largest", 40, frames("b1 b2 b3"))
  expect sizes_by_bug(run) == [20, 20, 20, 40]
}

test "or if most of its failures have the same caller" {
  usual = failures("largest", 160, "b1 b2 b3 p q# t# main", first: 1000)
  expect sizes_by_bug(usual + called_by(:varied, "largest", 40, frames("b1 b2 b3")) + other_route())
    == [200, 2]
}

test "the frame that it keeps is still discounted for the others" {
  direct = failures("test", 2, "b1 b2 t# main", first: 1000)
  run = several_bugs(3, 20, "b1 b2 x@ y@ u@_# main") + largest_bug(0, 400) + direct
  expect sizes_by_bug(run) == [20, 20, 20, 400, 1, 1]
}

test "a function that a helper is entered by isn't taken for a bug with one frame" {
  run = several_bugs(3, 20, "assert equal a@ b@ t@_# main")[5..]
    + several_bugs(3, 20, "assert true a@ b@ u@_# main")[10..]
    + several_bugs(3, 20, "assert none a@ b@ v@_# main")[15..]
  var history = History.new()
  expect bugs_in(history.add_run(run), run).size == 9
}

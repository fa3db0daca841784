// Checks that a large bug keeps two frames when other failures branch off inside its own.
import failure_groups { History, Report }
import ../samples {
  HelperDepth, bugs_in, called_by, failure, failures, frames, numbered, own_frames, several_bugs,
  sizes_by_bug,
}

fn largest_bug(first: Int, end: Int) -> List<Report> {
  List.filled_by(end - first, n => {
    i = first + n
    failure("b1 b2 b3 p{i % 200} q{i % 199} t{i} main", message: "largest")
  })
}

fn other_route() -> List<Report> { failures("other", 2, "b1 b2 x1 x2 u# main") }

test "two failures that come by another route don't scatter the largest bug" {
  run = largest_bug(0, 3998) + other_route()
  expect sizes_by_bug(run) == [3998, 2]
}

test "two failures by another route don't scatter the largest bug on its second night" {
  var history = History.new()
  _ = history.add_run(largest_bug(0, 2000))
  run = largest_bug(2000, 3998) + other_route()
  expect bugs_in(history.add_run(run), run)
    == [("largest", 1998, "continuing"), ("other", 2, "new")]
  expect history.group_of(run[0]) == 1
}

type BugDepth = Int where 2 <= it <= 5
type LargeCount = Int where 80 <= it <= 160
type Routes = List<Route> where 1 <= it.size <= 4

// Some failures that have only so many of the larger bug's frames, and then two of their own.
type Route { shared_count: u8, count: RouteCount, is_large: Bool }
type RouteCount = Int where 1 <= it <= 5

test "failures that branch off inside a larger bug's frames leave it two, and one group" (
  helper_depth: HelperDepth,
  depth: BugDepth,
  count: LargeCount,
  routes: Routes,
  nights: (Bool, Bool),
) {
  helper = numbered("assert", helper_depth)
  var others = List<Report>()
  for k, route in routes {
    shared = numbered("b", 1 + Int(route.shared_count) % (depth - 1))
    size = if route.is_large { 70 } else { route.count }
    others += failures("other{k}", size, "{(helper + shared).join(" ")} x{k} y{k} u{k}_# main")
  }

  // The others may come in the bug's first run or before it, and it's seen again with them or
  // alone.
  (are_others_first, do_others_last) = nights
  bug = called_by(:varied, "bug", 2 * count, helper + numbered("b", depth))
  var history = History.new(), own_id: Int? = none
  if are_others_first { _ = history.add_run(others) }
  for run in [bug[..count] + others, bug[count..] + if do_others_last { others } else { [] }] {
    groups = history.add_run(run).filter(group => group.members[0] < count)
    [group] = groups else panic("the bug has {groups.size} groups")
    if group.members.size == count {
      expect own_frames(group).count(frame => frame.starts_with("b")) >= 2
    }

    // The bug may share a group with the others. It's only sure to keep one that was made for it.
    if own_id is some(id) { expect group.id == id }
    if history.groups[group.id - 1].example.message == "bug" { own_id = group.id }
  }
}

test "the largest bug keeps two frames even if the others together are more" {
  run = several_bugs(3, 20, "b1 b2 x@ y@ u@_# main")
    + called_by(:varied, "largest", 40, frames("b1 b2 b3"))
  expect sizes_by_bug(run) == [20, 20, 20, 40]
}

test "the largest bug keeps two frames even if most of its failures have the same caller" {
  usual = failures("largest", 160, "b1 b2 b3 p q# t# main", first: 1000)
  expect sizes_by_bug(usual + called_by(:varied, "largest", 40, frames("b1 b2 b3")) + other_route())
    == [200, 2]
}

test "the frame that the largest bug keeps is still discounted for the others" {
  direct = failures("test", 2, "b1 b2 t# main", first: 1000)
  run = several_bugs(3, 20, "b1 b2 x@ y@ u@_# main") + largest_bug(0, 400) + direct
  expect sizes_by_bug(run) == [20, 20, 20, 400, 1, 1]
}

test "a function that a helper is entered by isn't taken for a bug with one frame" {
  run = several_bugs(3, 20, "assert equal a@ b@ t@_# main")[5..]
    + several_bugs(3, 20, "assert true a@ b@ u@_# main")[10..]
    + several_bugs(3, 20, "assert none a@ b@ v@_# main")[15..]
  var history = History.new()
  expect bugs_in(history.add_run(run), run).size == 9
}

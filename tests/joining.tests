// Checks how groups are joined, and how their parts are taken out.
import failure_groups { CantJoin, CurrentGroup, History, Report, Status, UnknownGroup }
import random
import ../samples { failure, history_of, ids_of, statuses }

const a = failure("a1 a2 a3 t1")
const b = failure("b1 b2 b3 t2")
const c = failure("c1 c2 c3 t3")

fn parts_of(history: History) -> List<List<Int>> {
  history.current_groups().map(group => group.parts.map(id => Int(id)))
}

test "a run returns a joined group once, under its lowest number" {
  var history = history_of([a, b, c])
  expect history.join([3, 1]) == 1
  if each(false, true) { history = History.from_json(history.to_json()) }
  expect history.current_id(3) == 1 and history.group_of(c) == 1
  expect history.current_groups() == [
    CurrentGroup { id: 1, is_fixed: false, parts: [1, 3] },
    CurrentGroup { id: 2, is_fixed: false, parts: [2] },
  ]

  [joined, other] = history.add_run([b, c, a, c]) else panic("there are two groups")
  expect joined.id == 1 and joined.status == :continuing and joined.members == [1, 2, 3]
  expect joined.parts == [1, 3] and joined.shared_frames.is_empty() and joined.representative == c
  expect other.id == 2 and other.members == [0] and other.parts == [2]
  expect history.add_run([c])[0].parts == [1, 3]
  expect statuses(edit history, [failure("d1 d2 d3 t4")]) == [(4, :new)]
}

test "joining a joined group brings all of its parts, and naming one group changes nothing" {
  var history = history_of([a, b, c])
  expect history.join([2, 3]) == 2
  expect history.join([3, 1]) == 1 and parts_of(history) == [[1, 2, 3]]

  saved = history.to_json()
  expect history.join([3, 2, 3]) == 1 and history.join([2]) == 1 and history.to_json() == saved
}

test "the numbers that a run returns can be joined as they are" {
  var history = History.new()
  groups = history.add_run([a, b, c])
  expect history.join(groups.map(group => group.id)) == 1
  expect history.join(history.current_groups()[0].parts) == 1
}

test "a joined group has one mark" {
  var history = history_of([a, b, c])
  history.mark_fixed(3)
  expect history.join([1, 3]) == 1
  expect history.current_groups().map(group => group.is_fixed) == [true, false]
  expect statuses(edit history, [a]) == [(1, :back)]
  expect statuses(edit history, [c]) == [(1, :continuing)]

  history.mark_fixed(each(1, 3))
  expect history.groups.map(group => group.is_fixed) == [true, false, true]
  expect statuses(edit history, [c]) == [(1, :back)]
  expect statuses(edit history, [a]) == [(1, :continuing)]
}

test "a join is refused whole, for the first reason that applies" {
  var history = history_of([a, b, c, Report { ..c, kind: "Timeout" }])
  history.keep_apart(b, c)
  expect history.join([1, 2]) == 1
  history.mark_fixed(3)

  saved = history.to_json()
  expect history.join([1, 3]) fails CantJoin.kept_apart(b, c)
  expect history.join([1, 3, 4]) fails :different_kinds
  expect history.join([1, 4, 9]) fails :unknown_group(9)
  expect history.take_out(9) fails UnknownGroup { id: 9 }
  expect history.join([]) fails :no_groups
  expect history.to_json() == saved
}

test "a refused join names the earliest decision or the lowest unknown number, in any order" {
  d = failure("d1 d2 d3 t4")
  var history = history_of([a, b, c, d])
  for (first, second) in [(d, a), (c, b), (a, b), (b, c)] { history.keep_apart(first, second) }
  expect history.join(each([1, 2, 3], [3, 2, 1])) fails CantJoin.kept_apart(c, b)
  expect history.join(each([9, 1, 5], [5, 1, 9])) fails :unknown_group(5)
}

test "a number that was never given out leads nowhere" {
  var history = history_of([a, b, c])
  id = each(Int.min_value(), 0, 4, Int.max_value())
  expect history.current_id(id) is none
  expect history.join([1, id]) fails :unknown_group(id)
  expect history.take_out(id) fails UnknownGroup { id }
}

test "a tie goes to the older part, even if the other is in a group with a lower number" {
  var history = history_of([failure("x y z"), failure("a c d"), failure("b c d")])
  if each(false, true) { history.keep_apart(failure("a c d"), failure("b c d")) }
  expect history.join([1, 3]) == 1
  expect statuses(edit history, [failure("c d")]) == [(2, :continuing)]
}

test "a division only divides one part, and the side with the new number isn't joined" {
  var history = history_of([a, b, c])
  other_b = failure("b1 b2 b3 t4")
  expect statuses(edit history, [other_b]) == [(2, :continuing)]
  expect history.join([1, 2]) == 1
  history.mark_fixed(1)
  history.keep_apart(b, other_b)
  expect ids_of(history, [a, b, c, other_b]) == [1, 1, 3, 4]
  expect parts_of(history) == [[1, 2], [3], [4]]
  expect statuses(edit history, [a, b, other_b]) == [(1, :back), (4, :back)]
}

test "a part is taken out with the stacks that came after the join, and can be joined again" {
  var history = history_of([a, b, c])
  later_c = failure("c1 c2 c3 t4")
  expect history.join([1, 3]) == 1
  expect statuses(edit history, [later_c]) == [(1, :continuing)]

  history.take_out(3)
  groups = history.add_run([a, c, later_c])
  expect groups.map(group => (Int(group.id), group.status, group.members))
    == [(3, :continuing, [1, 2]), (1, :continuing, [0])]
  expect history.kept_apart.is_empty() and history.join([1, 3]) == 1
}

test "when the lowest part is taken out, the others stay together under the next" {
  var history = history_of([a, b, c])
  expect history.join([2, 3]) == 2 and history.join([3, 1]) == 1 and history.join([3, 2, 3]) == 1
  history.take_out(1)
  expect ids_of(history, [a, b, c]) == [1, 2, 2] and history.current_id(3) == 2
  expect parts_of(history) == [[1], [2, 3]]
}

test "taking out a part that's alone changes nothing" {
  var history = history_of([a, b, c])
  expect history.join([1, 3]) == 1
  saved = history.to_json()
  history.take_out(2)
  expect history.to_json() == saved
}

test "both sides have the mark that the group had when a part was taken out" {
  var history = history_of([a, b, c])
  history.mark_fixed(3)
  expect history.join([1, 3]) == 1
  expect statuses(edit history, [a]) == [(1, :back)]
  expect statuses(edit history, [c]) == [(1, :continuing)]

  is_fixed = each(true, false)
  if is_fixed { history.mark_fixed(3) }
  history.take_out(each(3, 1))
  status: Status = if is_fixed { :back } else { :continuing }
  expect statuses(edit history, [a, c]) == [(1, status), (3, status)]
}

test "keeping apart failures of two parts takes the higher one out, whole" {
  var history = history_of([a, b, c])
  expect history.join([1, 2, 3]) == 1
  later_c = failure("c1 c2 c3 t4")
  _ = history.add_run([later_c])

  (first, second) = each((c, b), (b, c))
  history.keep_apart(first, second)
  expect ids_of(history, [a, b, c, later_c]) == [1, 1, 3, 3] and history.current_id(4) is none
  expect history.join([1, 3]) fails CantJoin.kept_apart(first, second)
}

test "keeping apart failures of two groups takes no part out of either" {
  var history = history_of([a, b, c])
  expect history.join([1, 3]) == 1
  history.keep_apart(b, c)
  expect parts_of(history) == [[1, 3], [2]]
}

// With few names, drawn stacks overlap and recurse, and some frames are taken for a framework's.
fn drawn_failure(edit rng: random.Rng) -> Report {
  top = if rng.chance(0.7) { "check " } else { "" }
  own = List.filled_by(1 + rng.below(4), _ => "f{rng.below(8)}").join(" ")
  failure("{top}{own} main", kind: if rng.chance(0.1) { "Timeout" } else { "Error" })
}

// Two histories that get the same runs and decisions, though only one gets the joins.
type Twins {
  joined: History = History.new(),
  plain: History = History.new(),
  seen: List<Report> = [],
  fixed_parts: Set<Int> = Set(),
}

fn Twins.parts_with(self, id: Int) -> List<Int> {
  [parts] = parts_of(@joined).filter(parts => parts.has(id)) else panic("it's in just one group")
  parts
}

fn Twins.add(edit self, run: [Report]) {
  known_count = @plain.groups.size
  plain_frames = @plain.add_run(run).flat_map(group => group.shared_frames)
  for group in @joined.add_run(run) {
    expect group.shared_frames.all(frame => plain_frames.has(frame))

    is_back = group.parts.any(id => @fixed_parts.has(id))
    expect group.status
      == if group.id > known_count { :new } else if is_back { :back } else { :continuing }
    for id in group.parts { @fixed_parts.swap_remove(id) }
  }

  @seen.extend(run)
}

fn Twins.keep_apart(edit self, first: Report, second: Report) {
  ids = ids_of(@plain, [first, second])
  @plain.keep_apart(first, second) catch :same_but_for_recursion { return }
  @joined.keep_apart(first, second)
  if ids[0] == ids[1] and @fixed_parts.has(ids[0]) { @fixed_parts.add(@plain.groups.size) }
}

test "joins never move a stack or change what's discounted, and a group always has one mark" (
  seed: u32,
) {
  var rng = random.new(seed), twins = Twins {}
  twins.add(List.filled_by(6, _ => drawn_failure(edit rng)))
  for _ in 0..24 {
    (id, other_id) =
      (1 + rng.below(twins.plain.groups.size), 1 + rng.below(twins.plain.groups.size))
    match rng.below(9) {
      0 | 1 => twins.add(List.filled_by(rng.below(4), _ => drawn_failure(edit rng)))
      2..=4 => {
        parts = twins.parts_with(id) + twins.parts_with(other_id)
        _ = twins.joined.join([id, other_id]) catch _ { continue }
        if parts.any(one => twins.fixed_parts.has(one)) { twins.fixed_parts.extend(parts) }
      }
      5 => twins.joined.take_out(id)
      6 => {
        twins.joined.mark_fixed(id)
        twins.fixed_parts.extend(twins.parts_with(id))
      }
      7 => {
        (one, other) = (rng.below(twins.seen.size), rng.below(twins.seen.size))
        twins.keep_apart(twins.seen[one], twins.seen[other])
      }
      else => twins.joined = History.from_json(twins.joined.to_json())
    }

    history = twins.joined
    expect ids_of(history, twins.seen)
      == ids_of(twins.plain, twins.seen).map(one => twins.parts_with(one)[0])
    expect history.groups.map(group => group.example)
      == twins.plain.groups.map(group => group.example)
    expect history.groups.all(group => group.is_fixed == twins.fixed_parts.has(group.id))
    expect history.kept_apart.all(
      ((one, other)) => history.group_of(one) != history.group_of(other)
    )
  }
}

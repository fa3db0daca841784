// Checks how a frame is renamed.
import failure_groups { CantJoin, CantRename, History, Options, Report }
import json
import ../samples { failure, history_of, run_of, statuses }

const a = failure("a1 a2 a3 t1")
const b = failure("b1 b2 b3 t2")

// With these, stacks that are much alike still get a group each.
const strict = Options { min_similarity: 100 }

test "a fixed bug is back under its new name" {
  var history = history_of([a, b])
  history.mark_fixed(1)
  history.rename_frame("a1", "z1")
  if each(false, true) { history = History.from_json(history.to_json()) }

  renamed = failure("z1 a2 a3 t1")
  expect history.group_of(renamed) == 1
  expect history.groups.map(group => group.example) == [renamed, b]
  expect statuses(edit history, [renamed]) == [(1, :back)]
}

test "later stacks are compared with the new name, and the old one is forgotten" {
  var history = history_of([a, b])
  history.rename_frame("a1", "z1")
  expect history.group_of(a) is none
  expect statuses(edit history, [failure("z1 a2 a3 t9")]) == [(1, :continuing)]
  expect statuses(edit history, [a]) == [(3, :new)]
}

test "every call in a recursion is renamed" {
  var history = history_of([a, b])
  expect statuses(edit history, [failure("r1 r2 r3 r2 r3 t3")]) == [(3, :new)]
  history.rename_frame("r2", "s2")
  expect history.groups[2].example == failure("r1 s2 r3 s2 r3 t3")
  expect history.group_of(failure("r1 s2 r3 s2 r3 s2 r3 t3")) == 3
}

test "joins and decisions outlast a rename, and decisions show the new name" {
  var history = history_of([a, b])
  expect statuses(edit history, [failure("a1 a2 a3 t4")]) == [(1, :continuing)]
  history.keep_apart(a, failure("a1 a2 a3 t4"))
  expect history.join([1, 2]) == 1
  history.rename_frame("a2", "z2")

  (first, second) = (failure("a1 z2 a3 t1"), failure("a1 z2 a3 t4"))
  expect [first, b, second].map(report => history.group_of(report)) == [1, 1, 3]
  expect history.current_groups().map(group => group.parts) == [[1, 2], [3]]
  expect history.join([1, 3]) fails CantJoin.kept_apart(first, second)
}

test "only frames that are spelled exactly so are renamed, in every kind" {
  var history = history_of([a, b])
  expect statuses(edit history, [failure("a10 c2 a1 t3", kind: "a1", message: "a1")]) == [(3, :new)]
  history.rename_frame("a1", "z1")

  renamed = failure("a10 c2 z1 t3", kind: "a1", message: "a1")
  expect history.groups.map(group => group.example) == [failure("z1 a2 a3 t1"), b, renamed]
  expect history.group_of(renamed) == 3
}

test "a frame can be renamed to a name that's in use" {
  var history = history_of([a, b])
  history.rename_frame("a3", "b3")
  groups = history.add_run([failure("a1 a2 b3 t1"), b])
  expect groups.map(group => (Int(group.id), group.status, group.members))
    == [(1, :continuing, [0]), (2, :continuing, [1])]
}

test "a name that no stack has can't be renamed, even if it's a kind or a message" {
  var history = history_of([a, Report { ..b, message: "oops" }])
  saved = history.to_json()
  name = each("q1", "a", "A1", "", "Error", "oops")
  expect history.rename_frame(name, each("z1", name)) fails CantRename.unknown_frame(name)
  expect history.to_json() == saved
}

test "renaming a frame to its own name, or there and back, changes nothing" {
  var history = history_of([a, b])
  history.rename_frame("a1", "a1")
  expect history.to_json() == history_of([a, b]).to_json()

  history.rename_frame("a1", "z1")
  expect history.rename_frame("a1", "z1") fails CantRename.unknown_frame("a1")
  history.rename_frame("z1", "a1")
  expect history.groups[0].example == a and history.group_of(a) == 1
  expect history == history_of([a, b])
}

test "a frame that's in no example can be renamed" {
  var history = history_of([a, b])
  _ = history.add_run([failure("a1 a2 a3 t4")])
  history.rename_frame("t4", "u4")
  expect history.group_of(failure("a1 a2 a3 u4")) == 1
  expect history.group_of(failure("a1 a2 a3 t4")) is none
}

test "a rename that would put one stack in two parts is refused" {
  // The last pair both have the old name, and are only alike once they're renamed and folded.
  (first, second) =
    each(("f x t", "g x t"), ("g x t", "f x t"), ("f g x t", "g x t"), ("g x f t", "x f t"))
  var history = history_of([failure("f y z"), failure(first), failure(second)], strict)
  match each(0..3) {
    0 => history.mark_fixed(2)
    1 => history.keep_apart(failure(first), failure(second))
    else => _ = history.join([2, 3])
  }

  saved = history.to_json()
  expect history.rename_frame("f", "g") fails CantRename.same_stack(2, 3)
  expect history.to_json() == saved
}

test "a rename can't put one stack in two parts, even if neither stack is an example" {
  var history = history_of([failure("f x t1"), failure("g x t2")])
  expect statuses(edit history, [failure("f x t3"), failure("g x t3")])
    == [(1, :continuing), (2, :continuing)]
  expect history.rename_frame("f", "g") fails CantRename.same_stack(1, 2)
}

test "a refused rename says why, and names the lowest pair of parts" {
  var history = history_of(run_of(["f x", "f y", "g y", "g x", "g f x"]), strict)
  expect history.rename_frame("f", "g") fails CantRename.same_stack(1, 4)
  expect "{CantRename.same_stack(1, 4)}" == "groups 1 and 4 would have the same stack"
  expect "{CantRename.unknown_frame("q1")}" == "no remembered stack has the frame q1"
}

test "a rename never makes one stack of two that differ in kind" {
  var history = history_of([failure("f x t"), failure("g x t", kind: "Timeout")])
  history.rename_frame("f", "g")
  expect history.group_of(failure("g x t")) == 1
  expect history.group_of(failure("g x t", kind: "Timeout")) == 2
}

test "a rename can make two stacks of a part alike, and both of their decisions are still listed" {
  var history = history_of([a, b])
  _ = history.add_run([failure("a1 a2 a3 t4")])
  history.keep_apart(a, b)
  history.keep_apart(failure("a1 a2 a3 t4"), b)
  history.rename_frame("t4", "t1")
  expect history.group_of(a) == 1 and history.kept_apart == [(a, b), (a, b)]
  expect History.from_json(history.to_json()) == history
}

fn outlines_of(history: History) -> json.Tree {
  saved = json.parse(history.to_json()).tree()
  saved.get("outlines") else panic("it has had a run")
}

test "stacks that become one keep the outline that the new name had, or else the shortest" {
  (one, other, kept) = each(
    ("x f t", "x x g t", "x x g t"),
    ("x x f t", "x x g f t", "x x g t"),
    ("x f t", "x g f t", "x g t"),
  )
  (first, second) = each((one, other), (other, one))
  var history = history_of([failure(first)])
  _ = history.add_run([failure(second)], Options { min_similarity: 0 })
  history.rename_frame("f", "g")
  expect outlines_of(history) == outlines_of(history_of([failure(kept)]))
}

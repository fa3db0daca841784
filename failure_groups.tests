import ./samples { failure, ids_after, statuses }

fn memberships(groups: [Group]) -> List<(Int, List<Size>)> {
  groups.map(group => (Int(group.id), group.members))
}

test "an empty run has no groups" {
  var history = History.new()
  expect history.add_run([]).is_empty() and history.groups.is_empty()
}

test "the depth of recursion doesn't part failures, and their kinds do" {
  var history = History.new()
  groups = history.add_run([
    failure("leaf walk main"),
    failure("leaf walk main", kind: "Timeout"),
    failure("leaf walk walk walk main"),
  ])

  expect memberships(groups) == [(1, [0, 2]), (2, [1])]
}

test "a group keeps its number in later runs" {
  var history = History.new()
  _ = history.add_run([failure("parse main")])
  expect memberships(history.add_run([failure("draw main")])) == [(2, [0])]
  expect memberships(history.add_run([failure("parse parse main")])) == [(1, [0])]
  expect history.group_of(failure("draw main")) == 2
  expect history.group_of(failure("save main")) is none
}

fn land_together(first: Str, second: Str, options: Options = Options {}) -> Bool {
  var history = History.new()
  ids = ids_after(edit history, [first, second], options)
  ids[0] == ids[1]
}

test "the frames near the failure decide whether two stacks land together" {
  expect land_together("a b c d e f g h i main", "a b c p q r s t u v w start")
  expect land_together("a b c main", "helper a b c main")
  expect land_together("a b c d e f g h i main", "helper a b c p q r s t u v w start")
  expect land_together("a test_one main", "a test_two main")
  expect not land_together("a b c d e f g h i main", "x b c d e f g h i main")
  expect not land_together("a b c d e", "e d c b a")
  expect not land_together("", "a")
}

test "a stack that never entered a cycle, or was cut off inside it, lands with the others" {
  expect land_together("leaf walk main", "leaf walk a b c d walk a b c d walk main")
  expect land_together("walk main", "walk visit walk main")
  expect land_together("a b c a b c a", each("b c a b c a b", "c a b c a b c"))
}

test "the caller can ask for more or less similarity" {
  expect not land_together("a b c d", "a b c x", Options { min_similarity: 100 })
  expect land_together("a b b b", "a b", Options { min_similarity: 100 })
  expect land_together("a b c", "x b c", Options { min_similarity: 60 })
  expect not land_together("a b c", "x b c", Options { min_similarity: 61 })
  expect land_together("a", "", Options { min_similarity: 0 })
}

test "a stack between two groups lands in the nearer, or else the older, and they aren't merged" {
  var history = History.new()
  expect ids_after(edit history, ["a c d", "b c d"]) == [1, 2]
  expect ids_after(edit history, ["b a c d"]) == [2]
  expect ids_after(edit history, ["c d"]) == [1]
  expect ids_after(edit history, ["a c d", "b c d"], Options { min_similarity: 0 }) == [1, 2]
}

test "a group is built around a typical stack" {
  var history = History.new()
  stacks = ["alloc a b c t1", "copy a b c t2", "a b c t3"]
  expect ids_after(edit history, stacks) == [1, 1, 1]
  expect history.groups[0].example == failure("a b c t3")
}

test "small changes don't add up to carry a group away" {
  var history = History.new()
  expect ids_after(edit history, ["a b c"]) == [1]
  expect ids_after(edit history, ["x a b c"]) == [1]
  expect ids_after(edit history, ["y x a b c"]) == [2]
  expect ids_after(edit history, ["z y x a b c"]) == [2]
}

test "a group is new, then continuing, and back once after it's fixed" {
  var history = History.new()
  expect statuses(edit history, [failure("a b c")]) == [(1, :new)]
  expect statuses(edit history, [failure("x y")]) == [(2, :new)]
  expect statuses(edit history, [failure("a b c")]) == [(1, :continuing)]

  history.mark_fixed(1)
  expect statuses(edit history, [failure("x y")]) == [(2, :continuing)]
  expect history.groups[0].is_fixed
  expect statuses(edit history, [failure(each("a b c", "a b d"))]) == [(1, :back)]
  expect statuses(edit history, [failure("a b c")]) == [(1, :continuing)]
}

test "only a group that exists can be fixed" {
  var history = History.new()
  _ = history.add_run([failure("a")])
  id = each(Int.min_value(), 0, 2)
  expect history.mark_fixed(id) fails UnknownGroup { id }
}

test "the largest group comes first, and then the oldest" {
  var history = History.new()
  _ = history.add_run([failure("a"), failure("b"), failure("c")])
  groups = history.add_run([failure("b"), failure("c"), failure("a"), failure("c")])
  expect memberships(groups) == [(3, [1, 3]), (1, [2]), (2, [0])]
}

test "a group shows its most typical failure, and the frames that all of them have" {
  var history = History.new()
  typical = failure("check a b b c run main", message: "index 3")
  run = [
    failure("check a b x run main", message: "index 1"),
    failure("check a b b b b c run main", message: "index 2"),
    typical,
    failure("check helper a b c main", message: "index 4"),
  ]

  [group] = history.add_run(run, Options { framework_prefixes: ["check", "run", "main"] }) else {
    panic("the failures have one cause")
  }

  expect group.representative == typical
  expect group.shared_frames.map(frame => (frame.name, frame.is_framework))
    == [("check", true), ("a", false), ("b", false), ("main", true)]
}

test "a group is described by this run's failures, and keeps its first example" {
  var history = History.new()
  _ = history.add_run([failure("a b c")])
  group = history.add_run([failure("a b d")])[0]
  expect group.id == 1 and group.representative == failure("a b d")
  expect group.shared_frames.map(frame => frame.name) == ["a", "b", "d"]
  expect history.groups[0].example == failure("a b c")
}

test "failures with no stack have one group for each kind" {
  var history = History.new()
  run = [failure("", message: "b"), failure("", kind: "Timeout"), failure("", message: "a")]
  groups = history.add_run(run)
  expect memberships(groups) == [(1, [0, 2]), (2, [1])]
  expect groups[0].representative.message == "a" and groups[0].shared_frames.is_empty()
}

test "a prefix only names the frames that start with it, and the application's list wins" {
  var history = History.new()
  options = Options { framework_prefixes: ["lib."], application_prefixes: ["lib.mine", "own"] }
  [group] = history.add_run([failure("lib.a my.lib.b lib.mine.c lib.own")], options) else {
    panic("one failure has one group")
  }

  expect group.shared_frames.map(frame => frame.is_framework) == [true, false, false, true]
}

fn saying(messages: [Str], stack: Str = "connect send t main") -> List<Report> {
  messages.map(message => failure(stack, message: message))
}

fn shown_message(run: [Report]) -> Text {
  var history = History.new()
  [group] = history.add_run(run) else panic("the failures have one cause")
  group.representative.message
}

test "a freak message isn't the one that's shown" {
  var messages = List<Str>.filled(3999, "connection refused")
  messages.insert(each(0, 2000, 3999), "(no message)")
  expect shown_message(saying(messages)) == "connection refused"
}

test "of messages that are equally common, the first in order is shown" {
  expect shown_message(saying(["x", "x", "m", "m", "a"])) == "m"
}

test "only the members with exactly the representative's stack decide which message is shown" {
  usual = saying(["usual"], "a b c t2") + saying(["usual"], "a b c t3")
  expect shown_message(saying(["odd"], "a b c t1") + usual) == "odd"
  expect shown_message(saying(["once"], "a b t") + saying(["often"; 3], "a a b t")) == "once"
}

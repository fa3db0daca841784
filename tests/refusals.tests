// Checks the words in which a user is shown a refusal.
import failure_groups { History, Options, Report }
import ../samples { failure, statuses }

// These fail in different functions, and are still the same once they're folded.
const in_log = failure("log a b log main")
const under_log = failure("a b log main")

fn with_one_group() -> History {
  var history = History.new()
  expect history.add_run([in_log, under_log], Options { min_similarity: 100 }).size == 1
  history
}

fn shown<E: Shown>(call: fn() fails E) -> Text {
  call() catch e { return "{e}" }
  "accepted"
}

test "a refusal to keep two failures apart says why" {
  var history = with_one_group()
  expect shown(() => history.keep_apart(in_log, under_log))
    == "the stacks are the same, or differ only in recursion depth"
  expect shown(() => history.keep_apart(in_log, failure("z")))
    == "one of the failures hasn't been in any run"
}

test "a refusal to mark a group as fixed says why" {
  var history = with_one_group()
  expect shown(() => history.mark_fixed(9)) == "there's no group 9"
}

test "a refusal to join groups says why" {
  var history = with_one_group()
  expect shown(() => { _ = history.join([9]) }) == "there's no group 9"
  expect shown(() => { _ = history.join([]) }) == "no group was named"
  expect statuses(edit history, [Report { ..in_log, kind: "Timeout" }]) == [(2, :new)]
  expect shown(() => { _ = history.join([1, 2]) }) == "the groups are of different kinds"
}

test "a refusal to load a history says that it can't be read" {
  expect shown(() => { _ = History.from_json("") }).starts_with("the saved history can't be read: ")
}

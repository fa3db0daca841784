import failure_groups { History, UnreadableHistory }
import ../samples { failure }

// This is the format that users have on disk, so later versions have to go on reading it.
const saved = `{"groups":[`
  + `{"id":1,"example":{"kind":"Error","message":"","stack":["a","b","c"]},"is_fixed":false},`
  + `{"id":2,"example":{"kind":"Error","message":"","stack":["a","b","d"]},"is_fixed":true}],`
  + `"kept_apart":[[{"kind":"Error","message":"","stack":["a","b","c"]},`
  + `{"kind":"Error","message":"","stack":["a","b","d"]}]],`
  + `"homes":[[{"kind":"Error","calls":["c","b","a"]},1],`
  + `[{"kind":"Error","calls":["d","b","a"]},2]]}`

test "a history is saved with its groups, fixes and decisions" {
  var history = History.new()
  _ = history.add_run([failure("a b c"), failure("a b d")])
  history.keep_apart(failure("a b c"), failure("a b d"))
  history.mark_fixed(2)
  expect history.to_json() == saved

  var loaded = History.from_json(saved)
  groups = loaded.add_run([failure("a b c"), failure("a b d")])
  expect groups.map(group => (Int(group.id), group.status)) == [(1, :continuing), (2, :back)]
}

fn refusal(text: Str) -> Text {
  _ = History.from_json(text) catch e { return e.reason }
  "accepted"
}

test "a history that's cut short is refused" {
  expect History.from_json(saved[..each(0..saved.size)]) fails UnreadableHistory { .. }
}

test "a history that contradicts itself is refused" {
  expect refusal(saved.replace(`"id":2`, `"id":3`)).contains("must number its groups from 1")
  expect refusal(saved.replace(`]},2]`, `]},3]`)).contains("in a group of its kind")
  expect refusal(saved.replace(`"Error","calls"`, `"Other","calls"`)).contains("of its kind")
  expect refusal(saved.replace(`]},2]`, `]},1]`)) == "must have each group's example in that group"
  expect refusal(saved.replace(`"d"]}]]`, `"c"]}]]`)).contains("kept apart")
  expect refusal(saved.replace(`"d"]}]]`, `"x"]}]]`)).contains("kept apart")
}

test "a field from a later version is refused, since saving would erase it" {
  expect refusal(saved.replace(`"id":2`, `"id":2,"owner":"ann"`)).contains("isn't known")
}

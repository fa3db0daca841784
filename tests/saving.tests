import failure_groups { History, UnreadableHistory }
import ../samples { failure }

const first_fields = `"groups":[`
  + `{"id":1,"example":{"kind":"Error","message":"","stack":["a","b","c"]},"is_fixed":false},`
  + `{"id":2,"example":{"kind":"Error","message":"","stack":["a","b","d"]},"is_fixed":true}],`
  + `"kept_apart":[[{"kind":"Error","message":"","stack":["a","b","c"]},`
  + `{"kind":"Error","message":"","stack":["a","b","d"]}]],`
  + `"homes":[[{"kind":"Error","calls":["c","b","a"]},1],`
  + `[{"kind":"Error","calls":["d","b","a"]},2]]`

const outlines = `"outlines":[[{"kind":"Error","calls":["c","b","a"]},[2,1,0]],`
  + `[{"kind":"Error","calls":["d","b","a"]},[2,1,0]]]`

// These are the formats that users have on disk, so later versions have to go on reading them.
const saved = `{` + first_fields + `,` + outlines + `}`
const saved_without_outlines = `{` + first_fields + `}`

test "a history is saved with its groups, fixes and decisions" {
  var history = History.new()
  _ = history.add_run([failure("a b c"), failure("a b d")])
  history.keep_apart(failure("a b c"), failure("a b d"))
  history.mark_fixed(2)
  expect history.to_json() == saved

  var loaded = History.from_json(each(saved, saved_without_outlines))
  groups = loaded.add_run([failure("a b c"), failure("a b d")])
  expect groups.map(group => (Int(group.id), group.status)) == [(1, :continuing), (2, :back)]
}

test "an older history gets its outlines as its stacks fail again" {
  var history = History.from_json(saved_without_outlines)
  _ = history.add_run([failure("a b c"), failure("a b d")])
  history.mark_fixed(2)
  expect history.to_json() == saved
}

// The version before outlines saved this, after a division that parted two depths of one bug.
const wrongly_divided = `{"groups":[{"id":1,"example":{"kind":"Error","message":"",`
  + `"stack":["leaf","walk","v","w","walk","save","t2"]},"is_fixed":false},`
  + `{"id":2,"example":{"kind":"Error","message":"",`
  + `"stack":["leaf","walk","save","t2"]},"is_fixed":true}],`
  + `"kept_apart":[[{"kind":"Error","message":"",`
  + `"stack":["leaf","walk","v","w","walk","load","t1"]},`
  + `{"kind":"Error","message":"","stack":["leaf","walk","save","t2"]}]],`
  + `"homes":[[{"kind":"Error","calls":["t2","save","walk","w","v","leaf"]},1],`
  + `[{"kind":"Error","calls":["t1","load","walk","w","v","leaf"]},1],`
  + `[{"kind":"Error","calls":["t2","save","walk","leaf"]},2]]}`

test "an older history keeps every number, mark and decision" {
  run = ["leaf walk v w walk load t1", "leaf walk save t2", "leaf walk v w walk save t2"].map(
    stack => failure(stack)
  )
  var history = History.from_json(wrongly_divided)
  if each(false, true) { history = History.from_json(history.to_json()) }
  expect run.map(report => history.group_of(report)) == [1, 2, 1]
  expect history.kept_apart == [(run[0], run[1])]
  expect history.add_run(run).map(group => (Int(group.id), group.status, group.members))
    == [(1, :continuing, [0, 2]), (2, :back, [1])]
}

fn saved_size(turns: Int) -> Int {
  cycle = "v w walk ".repeat(turns)
  var history = History.new()
  _ = history.add_run(List.filled_by(200, n => failure("leaf walk {cycle}load t{n}")))
  history.to_json().size
}

test "what's saved for a known stack doesn't grow with its depth" {
  expect saved_size(500) < 2 * saved_size(2)

  // The only difference is the group's example, which is kept whole.
  expect saved_size(500) - saved_size(2) == 498 * `"v","w","walk",`.size
}

fn refusal(text: Str) -> Text {
  _ = History.from_json(text) catch e { return e.reason }
  "accepted"
}

test "a history that's cut short is refused" {
  text = each(saved, saved_without_outlines)
  expect History.from_json(text[..each(0..text.size)]) fails UnreadableHistory { .. }
}

test "a history that contradicts itself is refused" {
  text = each(saved, saved_without_outlines)
  expect refusal(text.replace(`"id":2`, `"id":3`)).contains("must number its groups from 1")
  expect refusal(text.replace(`]},2]`, `]},3]`)).contains("in a group of its kind")
  expect refusal(text.replace(`"Error","calls"`, `"Other","calls"`)).contains("of its kind")
  expect refusal(text.replace(`]},2]`, `]},1]`)) == "must have each group's example in that group"
  expect refusal(text.replace(`"d"]}]]`, `"c"]}]]`)).contains("kept apart")
  expect refusal(text.replace(`"d"]}]]`, `"x"]}]]`)).contains("kept apart")
}

test "an outline of an unknown stack, or with a call that its stack lacks, is refused" {
  damaged = each(saved.replace(`"a"]},[`, `"x"]},[`), saved.replace("[2,1,0]", "[3,1,0]"))
  expect refusal(damaged) == "must have each outline fit a known stack"
}

test "a field from a later version is refused, since saving would erase it" {
  text = each(saved, saved_without_outlines)
  expect refusal(text.replace(`"id":2`, `"id":2,"owner":"ann"`)).contains("isn't known")
}

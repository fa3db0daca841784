import failure_groups { CantJoin, History, UnreadableHistory }
import ../samples { failure, run_of }

const first_fields = `"groups":[`
  + `{"id":1,"example":{"kind":"Error","message":"","stack":["a","b","c"]},"is_fixed":false},`
  + `{"id":2,"example":{"kind":"Error","message":"","stack":["a","b","d"]},"is_fixed":true}],`
  + `"kept_apart":[[{"kind":"Error","message":"","stack":["a","b","c"]},`
  + `{"kind":"Error","message":"","stack":["a","b","d"]}]],`
  + `"homes":[[{"kind":"Error","calls":["c","b","a"]},1],`
  + `[{"kind":"Error","calls":["d","b","a"]},2]]`

const outlines = `"outlines":[[{"kind":"Error","calls":["c","b","a"]},[2,1,0]],`
  + `[{"kind":"Error","calls":["d","b","a"]},[2,1,0]]]`

// These are the formats that users have on disk, so later versions have to go on reading them.
const saved = `{` + first_fields + `,` + outlines + `}`
const saved_without_outlines = `{` + first_fields + `}`

test "a history is saved with its groups, fixes and decisions" {
  var history = History.new()
  _ = history.add_run([failure("a b c"), failure("a b d")])
  history.keep_apart(failure("a b c"), failure("a b d"))
  history.mark_fixed(2)
  expect history.to_json() == saved

  var loaded = History.from_json(each(saved, saved_without_outlines))
  groups = loaded.add_run([failure("a b c"), failure("a b d")])
  expect groups.map(group => (Int(group.id), group.status)) == [(1, :continuing), (2, :back)]
}

test "an older history gets its outlines as its stacks fail again" {
  var history = History.from_json(saved_without_outlines)
  _ = history.add_run([failure("a b c"), failure("a b d")])
  history.mark_fixed(2)
  expect history.to_json() == saved
}

// The version before outlines saved this, after a division that parted two depths of one bug.
const wrongly_divided = `{"groups":[{"id":1,"example":{"kind":"Error","message":"",`
  + `"stack":["leaf","walk","v","w","walk","save","t2"]},"is_fixed":false},`
  + `{"id":2,"example":{"kind":"Error","message":"",`
  + `"stack":["leaf","walk","save","t2"]},"is_fixed":true}],`
  + `"kept_apart":[[{"kind":"Error","message":"",`
  + `"stack":["leaf","walk","v","w","walk","load","t1"]},`
  + `{"kind":"Error","message":"","stack":["leaf","walk","save","t2"]}]],`
  + `"homes":[[{"kind":"Error","calls":["t2","save","walk","w","v","leaf"]},1],`
  + `[{"kind":"Error","calls":["t1","load","walk","w","v","leaf"]},1],`
  + `[{"kind":"Error","calls":["t2","save","walk","leaf"]},2]]}`

test "an older history keeps every number, mark and decision" {
  run = run_of(["leaf walk v w walk load t1", "leaf walk save t2", "leaf walk v w walk save t2"])
  var history = History.from_json(wrongly_divided)
  if each(false, true) { history = History.from_json(history.to_json()) }
  expect run.map(report => history.group_of(report)) == [1, 2, 1]
  expect history.kept_apart == [(run[0], run[1])]
  expect history.add_run(run).map(group => (Int(group.id), group.status, group.members))
    == [(1, :continuing, [0, 2]), (2, :back, [1])]
}

// The version before joins saved this, after it kept 1 and 2 apart and marked 3 as fixed.
const fields_before_joins = `"groups":[`
  + `{"id":1,"example":{"kind":"Error","message":"","stack":["a1","a2","a3","t1"]},`
  + `"is_fixed":false},`
  + `{"id":2,"example":{"kind":"Error","message":"","stack":["b1","b2","b3","t2"]},`
  + `"is_fixed":false},`
  + `{"id":3,"example":{"kind":"Error","message":"","stack":["c1","c2","c3","t3"]},`
  + `"is_fixed":true}],`
  + `"kept_apart":[[{"kind":"Error","message":"","stack":["a1","a2","a3","t1"]},`
  + `{"kind":"Error","message":"","stack":["b1","b2","b3","t2"]}]],`
  + `"homes":[[{"kind":"Error","calls":["t1","a3","a2","a1"]},1],`
  + `[{"kind":"Error","calls":["t2","b3","b2","b1"]},2],`
  + `[{"kind":"Error","calls":["t3","c3","c2","c1"]},3]],`
  + `"outlines":[[{"kind":"Error","calls":["t1","a3","a2","a1"]},[3,2,1,0]],`
  + `[{"kind":"Error","calls":["t2","b3","b2","b1"]},[3,2,1,0]],`
  + `[{"kind":"Error","calls":["t3","c3","c2","c1"]},[3,2,1,0]]]`

test "an older history's groups can be joined" {
  (a, b) = (failure("a1 a2 a3 t1"), failure("b1 b2 b3 t2"))
  var history = History.from_json(`{` + fields_before_joins + `}`)
  expect history.current_groups().map(group => group.parts) == [[1], [2], [3]]
  expect history.to_json() == `{` + fields_before_joins + `}`
  expect history.join([1, 2]) fails CantJoin.kept_apart(a, b)
  expect history.join([2, 3]) == 2
  expect history.add_run([b]).map(group => (Int(group.id), group.status)) == [(2, :back)]
}

// The same history with no marks, and these joins.
fn saved_with(joins: Str) -> Text {
  `{` + fields_before_joins.replace("true", "false") + `,"joins":` + joins + `}`
}

test "a join is saved as each other part's number, beside the lowest" {
  var history = History.from_json(saved_with("[]"))
  expect history.join([3, 2]) == 2
  expect history.to_json() == saved_with("[[3,2]]")
  expect History.from_json(saved_with("[[3,2]]")) == history
}

// The version before renames saved this, after it marked 2 as fixed.
const fields_before_renames = `"groups":[`
  + `{"id":1,"example":{"kind":"Error","message":"","stack":["a1","a2","a3","t1"]},`
  + `"is_fixed":false},`
  + `{"id":2,"example":{"kind":"Error","message":"","stack":["b1","b2","b3","t2"]},`
  + `"is_fixed":true}],`
  + `"kept_apart":[],`
  + `"homes":[[{"kind":"Error","calls":["t1","a3","a2","a1"]},1],`
  + `[{"kind":"Error","calls":["t2","b3","b2","b1"]},2]]`

const outlines_before_renames = `,"outlines":[`
  + `[{"kind":"Error","calls":["t1","a3","a2","a1"]},[3,2,1,0]],`
  + `[{"kind":"Error","calls":["t2","b3","b2","b1"]},[3,2,1,0]]]`

test "a frame can be renamed in an older history, which gets no outlines by that" {
  text = `{` + fields_before_renames + each(outlines_before_renames, "") + `}`
  var history = History.from_json(text)
  history.rename_frame("b1", "y1")
  expect history == History.from_json(text.replace("b1", "y1"))
  expect history.add_run([failure("y1 b2 b3 t2")]).map(group => (Int(group.id), group.status))
    == [(2, :back)]
}

test "a decision that divided nothing is saved as that, once" {
  var history = History.new()
  _ = history.add_run([failure("a"), failure("b")])
  for _ in 0..2 { history.keep_apart(failure("a"), failure("b")) }
  text = history.to_json()
  expect text.ends_with(`,"already_apart":[0]}`) and History.from_json(text) == history
}

// An earlier version saved this, after it kept `b1 b2 t` apart from each of two odd failures.
const twice_divided = `{"groups":[{"id":1,"example":{"kind":"Error","message":"","stack":["b1","b2","t"]},"is_fixed":true},`
  + `{"id":2,"example":{"kind":"Error","message":"","stack":["b1","b2","x"]},"is_fixed":false},`
  + `{"id":3,"example":{"kind":"Error","message":"","stack":["b1","b2","y"]},"is_fixed":false}],`
  + `"kept_apart":[[{"kind":"Error","message":"","stack":["b1","b2","t"]},`
  + `{"kind":"Error","message":"","stack":["b1","b2","x"]}],`
  + `[{"kind":"Error","message":"","stack":["b1","b2","t"]},`
  + `{"kind":"Error","message":"","stack":["b1","b2","y"]}]],`
  + `"homes":[[{"kind":"Error","calls":["t","b2","b1"]},1],`
  + `[{"kind":"Error","calls":["x","b2","b1"]},2],[{"kind":"Error","calls":["y","b2","b1"]},3]],`
  + `"outlines":[[{"kind":"Error","calls":["t","b2","b1"]},[2,1,0]],`
  + `[{"kind":"Error","calls":["x","b2","b1"]},[2,1,0]],`
  + `[{"kind":"Error","calls":["y","b2","b1"]},[2,1,0]]]}`

test "the groups that an earlier version's divisions made don't scatter their bug" {
  var history = History.from_json(twice_divided)
  groups = history.add_run([failure("b1 b2 t1"), failure("b1 b2 t2"), failure("b1 b2 t3")])
  expect groups.map(group => (Int(group.id), group.status, group.members))
    == [(1, :back, [0, 1, 2])]
}

fn saved_size(turns: Int) -> Int {
  cycle = "v w walk ".repeat(turns)
  var history = History.new()
  _ = history.add_run(List.filled_by(200, n => failure("leaf walk {cycle}load t{n}")))
  history.to_json().size
}

test "what's saved for a known stack doesn't grow with its depth" {
  expect saved_size(500) < 2 * saved_size(2)

  // The only difference is the group's example, which is kept whole.
  expect saved_size(500) - saved_size(2) == 498 * `"v","w","walk",`.size
}

fn refusal(text: Str) -> Text {
  _ = History.from_json(text) catch e { return e.reason }
  "accepted"
}

test "a history that's cut short is refused" {
  text = each(saved, saved_without_outlines)
  expect History.from_json(text[..each(0..text.size)]) fails UnreadableHistory { .. }
}

test "a history that contradicts itself is refused" {
  text = each(saved, saved_without_outlines)
  expect refusal(text.replace(`"id":2`, `"id":3`)).contains("must number its groups from 1")
  expect refusal(text.replace(`]},2]`, `]},3]`)).contains("in a group of its kind")
  expect refusal(text.replace(`"Error","calls"`, `"Other","calls"`)).contains("of its kind")
  expect refusal(text.replace(`]},2]`, `]},1]`)) == "must have each group's example in that group"
  expect refusal(text.replace(`"d"]}]]`, `"c"]}]]`)).contains("kept apart")
  expect refusal(text.replace(`"d"]}]]`, `"x"]}]]`)).contains("kept apart")
}

test "an outline of an unknown stack, or with a call that its stack lacks, is refused" {
  damaged = each(saved.replace(`"a"]},[`, `"x"]},[`), saved.replace("[2,1,0]", "[3,1,0]"))
  expect refusal(damaged) == "must have each outline fit a known stack"
}

test "a join that couldn't have been made is refused" {
  expect refusal(saved_with(each("[[2,3]]", "[[3,3]]", "[[4,1]]")))
    == "must have each joined group go by its lowest part"
  expect refusal(saved_with("[[3,0]]")).contains("at least 1")
  expect refusal(saved_with("[[2,1]]")).contains("kept apart")

  joined = saved_with("[[3,2]]")
  other_mark = joined.replace(`"is_fixed":false}],`, `"is_fixed":true}],`)
  other_kind = joined
    .replace(`"Error","message":"","stack":["c1"`, `"Other","message":"","stack":["c1"`)
    .replace(`"Error","calls":["t3"`, `"Other","calls":["t3"`)
  expect refusal(each(other_mark, other_kind))
    == "must have one kind and one mark for each joined group"
}

test "a part that's joined to one that isn't its group's lowest is refused" {
  var history = History.new()
  _ = history.add_run([failure("a"), failure("b"), failure("c")])
  expect history.join([1, 2, 3]) == 1
  expect refusal(history.to_json().replace("[3,1]", "[3,2]")).contains("by its lowest part")
}

test "a field from a later version is refused, since saving would erase it" {
  text = each(saved, saved_without_outlines)
  expect refusal(text.replace(`"id":2`, `"id":2,"owner":"ann"`)).contains("isn't known")
}

// Checks that a failure in a function isn't taken for one in the code that it calls.
import failure_groups { History, Options, Report, Status }
import ../samples {
  bugs_in, failure, frames, history_of, new_groups, numbered, run_of, several_bugs, statuses,
}

fn six_bugs(count: Int) -> List<Report> { several_bugs(6, count, "a@ b@ d1 d2 d3 t@_# main") }

fn stray() -> Report { failure("d1 d2 d3 u main", message: "stray") }

test "a stray failure in the code that calls six bugs doesn't draw them into one group" {
  options = each(
    Options {},
    Options { framework_prefixes: ["main"], application_prefixes: ["a", "b", "d", "t", "u"] },
  )

  count = each(1, 666)
  run = six_bugs(count) + [stray()]
  var history = History.new()
  expect bugs_in(history.add_run(run, options), run) == new_groups(6, count) + [("stray", 1, "new")]
}

test "an earlier run's failure in the code that calls six bugs doesn't draw them into its group" {
  var history = History.new()
  _ = history.add_run([stray()])
  run = six_bugs(666)
  expect bugs_in(history.add_run(run), run) == new_groups(6, 666)
}

// Returns the group and label of a stack that fails after another was fixed.
fn after_fixing(fixed: Str, stack: Str, options: Options = Options {}) -> (Int, Status) {
  var history = History.new()
  _ = history.add_run([failure(fixed)], options)
  history.mark_fixed(1)
  group = history.add_run([failure(stack)], options)[0]
  (group.id, group.status)
}

test "a failure two frames further in or out isn't a fixed bug that's back" {
  expect after_fixing("f g t main", "a1 a2 f g t main") == (2, :new)
  expect after_fixing("a1 a2 f g t main", "f g t main") == (2, :new)
}

test "one frame on top doesn't part two stacks, nor do those that are discounted or in a cycle" {
  expect after_fixing("f g t main", "a1 f g t main") == (1, :back)
  expect after_fixing("f g t main", "a1 a2 f a1 a2 f g t main") == (1, :back)
  expect after_fixing("f g t main", "h1 h2 f g t main", Options { framework_prefixes: ["h"] })
    == (1, :back)
}

test "two frames on top don't part stacks below the default similarity" {
  expect after_fixing("f g t main", "a1 a2 f g t main", Options { min_similarity: 61 })
    == (1, :back)
}

test "a stack fails in its first frame that isn't discounted, or in all of that one's cycle" {
  options = Options { framework_prefixes: ["h"] }
  expect after_fixing("h1 f g t main", "h1 a1 a2 f g t main", options) == (2, :new)
  expect after_fixing("f f g t main", "a1 a2 f g t main") == (2, :new)
  expect after_fixing("f g f t main", "g a1 a2 f t main") == (1, :back)
}

test "two frames on top don't part stacks that are both near enough to an earlier example" {
  run = run_of(["a b f g", "f g"])
  var history = History.new()
  expect statuses(edit history, run) == [(1, :new), (2, :new)]

  history = history_of([failure("b f g")])
  expect statuses(edit history, run) == [(1, :continuing)]
}

// A frame on top of where the other stack failed.
type Extra = plain | discounted | recursive
type Extras = List<Extra> where it.size <= 5
type FrameCount = Int where 0 <= it <= 8
type Similarity = Int where 62 <= it <= 100

test "two stacks are parted by two frames on top, whatever is around them and whichever is first" (
  extras: Extras,
  helper_depth: FrameCount,
  shared_callers: FrameCount,
  own_callers: (FrameCount, FrameCount),
  min_similarity: Similarity?,
) {
  top = List
    .filled_by(extras.size, n => match extras[n] {
      :plain => "a{n} "
      :discounted => "lib.{n} "
      :recursive => "r{n} r{n} "
    })
    .join("")

  (helper, shared) = (numbered("lib.", helper_depth), frames("f") + numbered("g", shared_callers))
  inner = failure(top + (shared + numbered("p", own_callers.0)).join(" "))
  outer = failure((helper + shared + numbered("q", own_callers.1)).join(" "))
  options = Options { min_similarity: min_similarity else 62, framework_prefixes: ["lib."] }

  var history = History.new()
  nights: List<List<Report>> = each([[inner, outer]], [[inner], [outer]], [[outer], [inner]])
  for run in nights { _ = history.add_run(run, options) }
  if extras.count(extra => extra == :plain) >= 2 { expect history.groups.size == 2 }

  // The rule mustn't part stacks that only differ in a frame or in what doesn't count.
  counted = extras.count(extra => extra != :discounted)
  if min_similarity is none and own_callers == (0, 0) and counted <= 2 {
    expect history.groups.size == if extras.count(extra => extra == :plain) == 2 { 2 } else { 1 }
  }
}

// Makes up runs whose causes are known, and checks that the groups are exactly those causes.
import failure_groups { Group, History, Options, Report }
import random
import ../samples { failure, failures, numbered, run_of, several_bugs }

// What's between a bug's own frames and the test runner.
type Callers = one_test | helper_and_test | shared_code | private_code

type Bug {
  name: Text,
  count: Int,
  kind: Text = "Error",
  helper_depth: Int = 0,        // How many frames of an assertion helper are on top.
  entry: Text? = none,          // The function that the helper was entered by.
  outer_helper_depth: Int = 0,  // How many more of the helper's frames are under that.
  leaf_count: Int = 0,          // If it fails in any of several functions that it calls, how many.
  callers: Callers = :one_test,
}

// The message names the bug, which the grouping doesn't look at.
fn Bug.report(self, serial: Int, edit rng: random.Rng) -> Report {
  var stack = numbered("assert.", @helper_depth)
  if @entry is some(entry) { stack.push(entry) }
  stack += numbered("assert.outer", @outer_helper_depth)
  if @leaf_count > 0 { stack.push("{@name}.leaf{serial % @leaf_count}") }
  if rng.chance(0.05) { stack.push("inlined{rng.below(20)}") }
  stack += numbered("{@name}.", 3)
  for _ in 0..rng.below(4) { stack.push("{@name}.2") }

  test_name = "test_{@name}_{serial}"
  match @callers {
    :one_test => {}
    :helper_and_test => stack.push("{@name}.caller{rng.below(5)}")
    :shared_code => for _ in 0..2 + rng.below(6) { stack.push("app{rng.below(200)}") }
    :private_code => stack += numbered("{test_name}.step", 3)
  }

  Report { kind: @kind, message: @name, stack: stack + [test_name] + numbered("runner.", 12) }
}

fn night(bugs: [Bug], seed: Int = 1) -> List<Report> {
  var rng = random.new(seed), run = List<Report>()
  for bug in bugs {
    for serial in 0..bug.count { run.push(bug.report(seed * 10_000 + serial, edit rng)) }
  }

  rng.shuffle(edit run)
  run
}

fn bugs_of(counts: [Int], helper_depth: Int, callers: Callers = :one_test) -> List<Bug> {
  List.filled_by(counts.size, n => Bug { name: "bug{n}", count: counts[n], helper_depth, callers })
}

fn expect_causes(edit history: History, bugs: [Bug], seed: Int, options: Options = Options {}) {
  run = night(bugs, seed)
  groups = history.add_run(run, options)
  causes = groups.map(group => Set.of(group.members.map(member => run[member].message)).keys())
  expect causes.sorted() == bugs.map(bug => List.filled(1, bug.name)).sorted()
}

fn expect_causes_at_first(bugs: [Bug], options: Options = Options {}) {
  var history = History.new()
  expect_causes(edit history, bugs, 1, options)
}

test "six bugs make six groups, with or without an assertion helper on top" {
  expect_causes_at_first(bugs_of([90, 60, 40, 20, 10, 1], each(0, 8), each(Callers.all)))
}

test "a bug that floods the run isn't taken for a framework" {
  expect_causes_at_first(bugs_of([300, 4, 3, 3, 2, 1], each(0, 8), each(Callers.all)))
}

test "a run with only one bug has one group" {
  // Callers that no other stack has would look exactly like separate bugs under a helper.
  callers: Callers = each(:one_test, :helper_and_test, :shared_code)
  expect_causes_at_first(bugs_of([200], each(0, 8), callers))
}

test "a few failures of one bug, from different tests, have one group" {
  expect_causes_at_first(bugs_of([each(2, 3, 15)], each(0, 8)))
}

test "a helper is found under which only a few, or very many, bugs failed once each" {
  expect_causes_at_first(bugs_of(List.filled(each(3, 150), 1), 8))
}

test "a helper is found that some bugs don't go through" {
  crashes = [Bug { name: "crash", count: 30 }, Bug { name: "hang", count: 30, kind: "Timeout" }]
  expect_causes_at_first(bugs_of([30, 30, 30, 30], 8) + crashes)
}

test "a helper is found that the bugs enter by different functions" {
  var bugs = bugs_of(List.filled(6, 30), 3, each(Callers.all))
  for at, edit bug in bugs {
    bug.entry = ["assertEquals", "assertTrue", "assertNull"][at % 3]
  }

  expect_causes_at_first(bugs)
}

test "a helper is found whose own frames vary in the middle" {
  var bugs = bugs_of(List.filled(6, 30), 1, each(Callers.all))
  for at, edit bug in bugs {
    bug.entry = ["compare_text", "compare_list", "compare_map"][at % 3]
    bug.outer_helper_depth = 2
  }

  expect_causes_at_first(bugs)
}

test "a few odd frames under the functions that a helper is entered by don't hide it" {
  var bugs = bugs_of([200, 10, 10], 1, :shared_code)
  for edit bug in bugs[1..] { bug.entry = "assert_true" }
  var history = History.new()
  expect_causes(edit history, bugs, 247)
}

test "a flood stays whole when its tests have several runners" {
  var run = night(bugs_of([200], 0, each(:one_test, :helper_and_test)))
  for at, edit report in run {
    report.stack = report.stack.map(frame => frame.replace("runner.", "runner{at % 3}."))
  }

  var history = History.new()
  expect history.add_run(run).size == 1
}

test "earlier nights show what's framework, when a night couldn't by itself" {
  var history = History.new()
  bugs = bugs_of([20, 20, 20, 20], 8)
  expect_causes(edit history, bugs, 1)

  flood = Bug { name: "flood", count: 200 }
  expect_causes(edit history, bugs[..2] + [flood, Bug { ..bugs[0], name: "fresh" }], 2)
  expect history.groups.size == 6
}

test "a helper that earlier nights showed is discounted even right above the tests" {
  var history = History.new()
  expect_causes(edit history, bugs_of([20, 20, 20, 20], 3), 1)
  for seed in 0..2 {
    run = List.filled_by(50, n => failure("assert.0 assert.1 assert.2 test{seed}_{n} runner.0"))
    expect history.add_run(run).count(group => group.status == :new) == 50
  }
}

test "a bug that has most of the groups keeps them on the next night" {
  flood = Bug { name: "bug0", count: 90, callers: :shared_code }
  bugs: List<Bug> = each(
    ["KeyError", "TypeError", "ValueError"].map(kind => Bug { ..flood, kind }),
    [Bug { ..flood, leaf_count: 3 }],
  )

  var history = History.new()
  for seed in 1..=2 { _ = history.add_run(night(bugs, seed)) }
  expect history.groups.size == 3
}

test "a bug that a small night parted isn't parted further when it floods" {
  var history = History.new()
  group_count = history.add_run(night(bugs_of([each(3, 10)], 0, :shared_code))).size
  _ = history.add_run(night(bugs_of([200], 0, :shared_code), 2))
  expect history.groups.size == group_count
}

test "the caller can name a helper that too few stacks have" {
  bugs = bugs_of([10, 10], 8) + [Bug { name: "crash", count: 50 }]
  expect_causes_at_first(bugs, Options { framework_prefixes: ["assert."] })
}

test "the caller can name code that looks like a helper" {
  bugs = bugs_of([50], 0, :private_code)
  expect_causes_at_first(bugs, Options { application_prefixes: ["bug"] })
  expect_causes_at_first(bugs, Options { framework_prefixes: [""], application_prefixes: ["bug"] })
}

test "a stray stack that branches off inside a bug's frames doesn't scatter the bug" {
  stray = Report { kind: "Error", message: "", stack: numbered("bug0.", 2) + numbered("stray", 2) }
  var history = History.new()
  expect history.add_run(night(bugs_of([200], 0, :shared_code)) + [stray]).size <= 2
}

test "one failure of another bug is noticed beside a flood under the same helper" {
  expect_causes_at_first(bugs_of([200, 1], 8, each(:one_test, :helper_and_test, :shared_code)))
}

test "a flood is still found under several helpers that the caller has named" {
  var run = night(bugs_of([200, 5, 5], 0, :shared_code))
  for at, edit report in run { report.stack.insert(0, "assert.variant{at % 5}") }

  var history = History.new()
  groups = history.add_run(run, Options { framework_prefixes: ["assert."] })
  expect groups.map(group => group.members.size) == [200, 5, 5]
}

test "a flood that fails in a few different functions has a group for each, and isn't scattered" {
  var run = night(bugs_of([200], 0, :shared_code))
  for at, edit report in run {
    report.stack.retain(frame => not frame.starts_with("inlined"))
    report.stack.insert(0, "leaf{at % 4}")
  }

  var history = History.new()
  expect history.add_run(run).map(group => group.members.size) == [50, 50, 50, 50]
}

test "a flood that calls a helper from a few different functions has a group for each" {
  var bugs = bugs_of([200, 20, 20, 10], each(1, 8), :shared_code)
  bugs[0].leaf_count = 2
  var history = History.new()
  expect history.add_run(night(bugs)).map(group => group.members.size) == [100, 100, 20, 20, 10]
}

test "the odd frames among a bug's leaves don't hide another bug" {
  (count, helper_depth, seed) = each((10, 2, 30), (200, 1, 0))
  var bugs = bugs_of([count, 10], helper_depth, each(:one_test, :shared_code))
  bugs[0].leaf_count = each(2, 3)
  for edit bug in bugs[..each(0..=2)] { bug.entry = "assert_none" }

  run = night(bugs, seed)
  var history = History.new()
  expect_whole_causes(history.add_run(run), run)
}

test "a flood's frames aren't discounted because it has leaves under its top" {
  flood = Bug { name: "bug0", count: 200, entry: "check", leaf_count: 2, callers: :shared_code }
  run = night([flood], 151)
  var history = History.new()
  expect_whole_causes(history.add_run(run), run)
}

test "a bug of two frames is noticed beside a flood, when one layer calls them both" {
  var bugs = bugs_of([200, 20], 8), history = History.new()
  bugs[0].leaf_count = each(0, 3)
  var run = night(bugs)
  for edit report in run {
    report.stack = report.stack.map(frame => if frame.ends_with(".2") and frame.starts_with("bug") {
      "layer"
    } else {
      frame
    })
  }

  expect_whole_causes(history.add_run(run), run)
}

test "a flood stays whole when only some of its stacks entered a cycle" {
  (route_count, entered_percent) = (each(1, 4), each(10, 50, 75, 95))
  callers: Callers = each(:one_test, :shared_code)
  var run = night(bugs_of([300, 70, 70, 60], each(0, 8), callers))
  for at, edit report in run {
    if report.message != "bug0" or at % 100 >= entered_percent { continue }
    walk = report.stack.find("bug0.2") else panic("it's one of the bug's frames")
    turn = ["bug0.2"] + numbered("route{at % route_count}.", 2)
    report.stack = report.stack[..walk] + turn + report.stack[walk..]
  }

  var history = History.new()
  expect history.add_run(run).map(group => group.members.size) == [300, 70, 70, 60]
}

test "a runaway recursion has one group, whatever called it and wherever in its cycle it stops" {
  (cycle, count) = (numbered("bug0.", each(3, 12)), each(30, 200))
  var run = night(bugs_of([count, 20, 20, 20], 0, :shared_code))
  for at, edit report in run {
    if report.message != "bug0" { continue }
    callers = report.stack.filter(frame => not cycle.has(frame) and not frame.starts_with("inl"))
    report.stack = cycle[at % cycle.size..] + cycle + cycle + callers
  }

  var history = History.new()
  expect history.add_run(run).map(group => group.members.size) == [count, 20, 20, 20]
}

test "a helper is still found if its last frame is a dispatcher that the runner uses too" {
  var run = night(bugs_of([30, 30, 30, 30], 8))
  for edit report in run { report.stack.push("assert.7") }
  if each(true, false) { run[0].stack.truncate(12) }

  var history = History.new()
  expect history.add_run(run).map(group => group.members.size) == [30, 30, 30, 30]
}

test "a recursive function isn't taken for a helper above its own cycle" {
  run = run_of(["a", "a c b a c b a", "a c b a c b a c"])
  var history = History.new()
  expect history.add_run(run).size == 1
}

// The shape of a night. Its bugs have at least ten failures each, since a few stacks can't show
// what's a helper, and their callers aren't private, since README.md says that those look like
// bugs.
type Plan {
  helper_depth: HelperDepth,
  outer_helper_depth: OuterDepth,
  has_shared_callers: Bool,
  bugs: BugPlans,
  seed: u8,
}

type HelperDepth = Int where 0 <= it <= 8
type OuterDepth = Int where 0 <= it <= 2
type BugPlans = List<BugPlan> where 1 <= it.size <= 6
type BugPlan { count: FailureCount, is_flood: Bool, entry: Entry?, leaf_count: LeafCount }
type KindCount = Int where 1 <= it <= 4
type LeafCount = Int where 0 <= it <= 3
type FailureCount = Int where 10 <= it <= 20
type Entry = assert_equal | assert_true | assert_none

fn Plan.to_bugs(self) -> List<Bug> {
  List.filled_by(@bugs.size, n => Bug {
    name: "bug{n}",
    count: if n == 0 and @bugs[n].is_flood { 200 } else { @bugs[n].count },
    helper_depth: @helper_depth,
    entry: @bugs[n].entry.map(entry => "{entry.name}"),
    outer_helper_depth: @outer_helper_depth,
    leaf_count: @bugs[n].leaf_count,
    callers: if @has_shared_callers { :shared_code } else { :one_test },
  })
}

test "no group has two causes, whatever is between the helper and the bugs" (plan: Plan) {
  run = night(plan.to_bugs(), plan.seed)
  var history = History.new()
  for group in history.add_run(run) {
    expect Set.of(group.members.map(member => run[member].message)).size == 1
  }
}

// A few failures seldom share any callers. So if they're most of the night, their bug looks like a
// helper, as README.md says, and has to be named.
fn options_for(bugs: [Bug]) -> Options {
  named = bugs.filter(bug => {
    count = bugs.sum(other => if other.name == bug.name { other.count } else { 0 })
    bug.callers == :shared_code and bug.count <= 20 and 2 * count > bugs.sum(other => other.count)
  })

  Options { application_prefixes: named.map(bug => bug.name) }
}

// No group has two causes, and a cause has one group at most for each kind and leaf.
fn expect_whole_causes(groups: [Group], run: [Report]) {
  var homes = Map<(Text, Text, Text), Int>()
  for group in groups {
    for member in group.members {
      Report { kind, message, stack } = run[member]
      leaf = stack.first_where(frame => frame.contains(".leaf")) else ""
      expect message == group.representative.message
      expect homes.get_or_insert((message, kind, leaf), group.id) == group.id
    }
  }
}

test "causes are neither mixed nor scattered, whatever is above them" (plan: Plan) {
  run = night(plan.to_bugs(), plan.seed)
  var history = History.new()
  expect_whole_causes(history.add_run(run, options_for(plan.to_bugs())), run)
}

test "causes stay whole on their second night, however many groups each has" (
  plan: Plan,
  kind_count: KindCount,
) {
  // The first bug has a group for each kind of error that it raises.
  var bugs = plan.to_bugs(), history = History.new()
  for n in 1..kind_count { bugs.push(Bug { ..bugs[0], kind: "Error{n}" }) }
  for seed in Int(plan.seed)..=Int(plan.seed) + 1 {
    run = night(bugs, seed)
    expect_whole_causes(history.add_run(run, options_for(bugs)), run)
  }
}

test "the caller can name a helper that a long history hides" {
  var history = History.new()
  _ = history.add_run(List.filled_by(200, n => failure("x{n} y{n} z{n} u{n} main", kind: "Other")))
  expect_causes(edit history, bugs_of([30, 30, 30], 3), 1, Options {
    framework_prefixes: ["assert."],
  })
}

test "the caller can name a helper that nights of one failure don't show" {
  var history = History.new()
  for bug in bugs_of([1, 1, 1], 3) {
    [group] = history.add_run(night([bug]), Options { framework_prefixes: ["assert."] }) else {
      panic("one failure has one group")
    }

    expect group.status == :new
    history.mark_fixed(group.id)
  }
}

fn group_sizes(run: [Report], options: Options = Options {}) -> List<Int> {
  var history = History.new()
  history.add_run(run, options).map(group => group.members.size)
}

test "a flood can hide another bug's only failure, unless their helper is named" {
  run = failures("flood", 200, "h1 h2 a1 a2 t# main") + [failure("h1 h2 b1 b2 u0 main")]
  expect group_sizes(run) == [201]
  expect group_sizes(run, Options { framework_prefixes: ["h"] }) == [200, 1]
  expect group_sizes(run + [failure("h1 h2 b1 b2 u1 main")]) == [200, 2]
}

test "two bugs that each repeat one stack share a group, unless their helper is named" {
  run = several_bugs(2, 2000, "h1 h2 a@ b@ t@ main")
  expect group_sizes(run) == [4000]
  expect group_sizes(run, Options { framework_prefixes: ["h"] }) == [2000, 2000]
}

test "naming a framework can scatter a bug, unless the program's own code is named too" {
  run = failures("bug", 50, "b1 b2 b3 lambda# junit.all t# junit.run")
  options = Options { framework_prefixes: ["junit."] }
  expect group_sizes(run) == [50]
  expect group_sizes(run, options) == List.filled(50, 1)
  expect group_sizes(run, Options { ..options, application_prefixes: ["b"] }) == [50]
}

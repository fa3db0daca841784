// Helpers that the other tests share.
import json
import ./failure_groups { Group, History, Options, Status }
import ./reports { Report }

pub fn frames(names: Str) -> List<Text> { names.words().map(name => "{name}") }

pub fn numbered(prefix: Str, count: Int) -> List<Text> { List.filled_by(count, n => "{prefix}{n}") }

pub fn failure(stack: Str, kind: Str = "Error", message: Str = "") -> Report {
  Report { kind, message, stack: frames(stack) }
}

pub fn run_of(stacks: [Str]) -> List<Report> { stacks.map(stack => failure(stack)) }

// Returns a bug's failures, each with its own number in place of the pattern's `#`. The message
// names the bug, which the grouping doesn't look at.
pub fn failures(bug: Str, count: Int, pattern: Str, first: Int = 0) -> List<Report> {
  List.filled_by(count, i => failure(pattern.replace("#", "{first + i}"), message: bug))
}

// Returns `count` failures of each of several bugs, with the bug's number in place of `@`.
pub fn several_bugs(bug_count: Int, count: Int, pattern: Str, first: Int = 0) -> List<Report> {
  var run = List<Report>()
  for k in 0..bug_count {
    run += failures("bug{k}", count, pattern.replace("@", "{k}"), first)
  }

  run
}

fn after_a_run_each(reports: [Report], options: Options) -> History {
  var history = History.new()
  for report in reports { _ = history.add_run([report], options) }
  history
}

// Returns a history with a group for each failure, numbered in this order.
pub fn history_of(reports: [Report], options: Options = Options {}) -> History {
  history = after_a_run_each(reports, options)
  expect history.groups.size == reports.size
  history
}

// Returns a history with all of the failures in group 1, and the first as its example.
pub fn lumped(reports: [Report]) -> History {
  after_a_run_each(reports, Options { min_similarity: 0 })
}

pub fn ids_of(history: History, reports: [Report]) -> List<Int> {
  reports.map(report => history.group_of(report) else panic("it was added"))
}

// Adds the stacks as one run, and returns the group of each.
pub fn ids_after(edit history: History, stacks: [Str], options: Options = Options {}) -> List<Int> {
  run = run_of(stacks)
  _ = history.add_run(run, options)
  ids_of(history, run)
}

// Adds a run, and returns the number and label of each of its groups.
pub fn statuses(edit history: History, run: [Report]) -> List<(Int, Status)> {
  history.add_run(run).map(group => (Int(group.id), group.status))
}

// Returns each group's bug, size and label, by bug. No group may have two bugs' failures.
pub fn bugs_in(groups: [Group], run: [Report]) -> List<(Text, Int, Text)> {
  for group in groups {
    expect group.members.all(member => run[member].message == group.representative.message)
  }

  groups
    .map(group => (group.representative.message, Int(group.members.size), "{group.status.name}"))
    .sorted()
}

// What `bugs_in` gives for `several_bugs`, if each has a new group to itself.
pub fn new_groups(bug_count: Int, count: Int) -> List<(Text, Int, Text)> {
  List.filled_by(bug_count, k => ("bug{k}", count, "new"))
}

// Returns the history as it loads from a version that didn't save these fields.
pub fn without_fields(history: History, names: [Str]) -> History {
  var saved = json.parse(history.to_json()).tree()
  for name in names { _ = saved.remove(name) }
  History.from_json(saved.json())
}

pub type HelperDepth = Int where 0 <= it <= 3

// What's between a bug's frames and its tests.
pub type Callers = no_callers | varied | few_chains | private_chains

fn Callers.of_failure(self, i: Int) -> Text {
  match self {
    :no_callers => ""
    :varied => "p{i % 7} q{i % 11}"
    :few_chains => "p{i % 3} q{i % 3}"
    :private_chains => "p{i} q{i}"
  }
}

pub fn called_by(callers: Callers, bug: Str, count: Int, top: [Text]) -> List<Report> {
  List.filled_by(count, i => {
    failure("{top.join(" ")} {callers.of_failure(i)} {bug}_t{i} main", message: bug)
  })
}

// The frames that all of a group's members have, and that aren't marked as a framework's.
pub fn own_frames(group: Group) -> List<Text> {
  group.shared_frames.filter(frame => not frame.is_framework).map(frame => frame.name)
}

// Returns the size of each bug's groups, by bug.
pub fn sizes_by_bug(run: [Report]) -> List<Int> {
  var history = History.new()
  bugs_in(history.add_run(run), run).map(((_, size, _)) => size)
}

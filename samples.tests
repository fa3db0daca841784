// Helpers that the other tests share.
import ./failure_groups { Group }
import ./reports { Report }

pub fn frames(names: Str) -> List<Text> { names.words().map(name => "{name}") }

pub fn failure(stack: Str, kind: Str = "Error", message: Str = "") -> Report {
  Report { kind, message, stack: frames(stack) }
}

// Returns a bug's failures, each with its own number in place of the pattern's `#`. The message
// names the bug, which the grouping doesn't look at.
pub fn failures(bug: Str, count: Int, pattern: Str, first: Int = 0) -> List<Report> {
  List.filled_by(count, i => failure(pattern.replace("#", "{first + i}"), message: bug))
}

// Returns each group's bug, size and label, by bug. No group may have two bugs' failures.
pub fn bugs_in(groups: [Group], run: [Report]) -> List<(Text, Int, Text)> {
  for group in groups {
    expect group.members.all(member => run[member].message == group.representative.message)
  }

  groups
    .map(group => (group.representative.message, Int(group.members.size), "{group.status.name}"))
    .sorted()
}

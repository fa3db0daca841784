// Writes a history as JSON, and reads it back for the next run.

part of failure_groups

// This line is private, so that every history that's read goes through the checks in `from_json`.
History is Json { is_saved = true }

pub data UnreadableHistory { reason: Text }

UnreadableHistory is Shown {
  fn text(self) -> Text { "the saved history can't be read: {@reason}" }
}

pub fn History.to_json(self) -> Text { json.encode(self) }

// Reads what `to_json` wrote. A history that contradicts itself is refused and not repaired, since
// a guess could renumber its groups.
pub fn History.from_json(saved: [u8]) -> History fails UnreadableHistory {
  history = json.decode_saved<History>(saved) catch e { fail UnreadableHistory { reason: "{e}" } }
  for group in history.groups {
    if history.group_of(group.example) != group.id {
      fail UnreadableHistory { reason: "group {group.id} doesn't hold its own example" }
    }
  }

  for (first, second) in history.kept_apart {
    if not history.are_apart(first, second) {
      fail UnreadableHistory { reason: "two failures that were kept apart aren't in two groups" }
    }
  }

  history
}

fn History.are_apart(self, first: Report, second: Report) -> Bool {
  @group_of(first) is some(first_id)
    and @group_of(second) is some(second_id)
    and first_id != second_id
}

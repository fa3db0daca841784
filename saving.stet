// Writes a history as JSON, and reads it back for the next run.

part of failure_groups

// The reader tests each history against the claims on its type. `outlines`, `joins` and
// `already_apart` are each left out when they're empty, and read as empty when they're missing. So
// an older history loads, and an older version only refuses one that uses a field that it lacks.
History is Json {
  is_saved = true
  omits_defaults = true
}

pub data UnreadableHistory { reason: Text }

UnreadableHistory is Shown {
  fn text(self) -> Text { "the saved history can't be read: {@reason}" }
}

pub fn History.to_json(self) -> Text {
  claim json.spells(result, self)

  json.encode(self)
}

// Reads what `to_json` wrote. A history that contradicts itself is refused and not repaired, since
// a guess could renumber its groups.
pub fn History.from_json(saved: [u8]) -> History fails UnreadableHistory {
  claim every history: History {
    if json.spells(saved, history) { succeeds and result == history }
  }

  json.decode_saved<History>(saved) catch e { fail UnreadableHistory { reason: "{e}" } }
}

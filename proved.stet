// The rules in NOTES.md that take more than one call to state. This file is only here for its
// proofs, and the package's users can't import it.
import ./failure_groups { GroupId, History, Options, Report }
import ./reports

pub proof fn kinds_never_share_a_group(history: History, a: Report, b: Report) {
  claim if history.group_of(a) is some(id) and history.group_of(b) == id { a.kind == b.kind }
}

// Calls to functions that are already on the stack make no difference, wherever they are. That
// covers one more turn of any cycle, or some of a turn. Nor does the message matter.
pub proof fn repeated_calls_never_part_stacks(
  history: History,
  shallow: Report,
  deep: Report,
  inner: [Text],
  repeats: [Text],
  outer: [Text],
) {
  require shallow.kind == deep.kind and every frame in repeats { outer.has(frame) }
  require shallow.stack == inner + outer, deep.stack == inner + repeats + outer

  claim history.group_of(shallow) == history.group_of(deep)

  reports.repeats_are_ignored(inner, repeats, outer)
}

pub data Night { run: List<Report>, options: Options }

pub fn add_nights(edit history: History, nights: [Night], report: Report) {
  // A failure that has a number keeps it.
  claim if (old history).group_of(report) is some(id) { history.group_of(report) == id }

  id = history.group_of(report) else return
  for night in nights {
    invariant history.group_of(report) == id

    _ = history.add_run(night.run, night.options)
  }
}

// Every change but a rename, which respells the failures. `rename_a_frame` covers that.
pub type Change =
  | add(Night)
  | mark_fixed(Int)
  | keep_apart(Report, Report, Options)
  | join(List<Int>)
  | take_out(Int)

pub fn keep_apart_then_change(
  edit history: History,
  a: Report,
  b: Report,
  options: Options,
  changes: [Change],
) {
  // No later change undoes a decision.
  claim if succeeds { are_apart(history, a, b) }

  history.keep_apart(a, b, options)
  for change in changes { apply(edit history, change) }
}

fn apply(edit history: History, change: Change) {
  match change {
    :add(night) => _ = history.add_run(night.run, night.options)
    :mark_fixed(id) => history.mark_fixed(id) catch _ {}
    :keep_apart(first, second, options) => history.keep_apart(first, second, options) catch _ {}
    :join(ids) => _ = history.join(ids) catch _ {}
    :take_out(id) => history.take_out(id) catch _ {}
  }
}

spec fn are_apart(history: History, a: Report, b: Report) -> Bool {
  history.group_of(a) is some(id) and history.group_of(b) is some(other) and id != other
}

pub fn change_a_joined_group(edit history: History, a: Int, b: Int, change: Change) {
  // Two parts stay together until a person takes one of those two out, or keeps apart two failures
  // of their group.
  spec earlier = old history
  spec may_part_them = match change {
    :take_out(id) => id == a or id == b
    :keep_apart(first, second, _) => earlier.group_of(first) == earlier.current_id(a)
      and earlier.group_of(second) == earlier.current_id(a)
    else => false
  }

  claim if are_joined(earlier, a, b) and not may_part_them { are_joined(history, a, b) } by {
    cases change
  }

  prove if are_joined(history, a, b) {
    history.groups[a - 1].id == a and history.groups[b - 1].id == b
  }

  apply(edit history, change)
}

pub fn change_and_keep_numbers(edit history: History, id: Int, change: Change) {
  // A number that has been given out never stops working, and is never reused.
  claim if (old history).current_id(id) is not none {
    history.current_id(id) is not none
      and history.groups[id - 1].example == (old history).groups[id - 1].example
  }

  apply(edit history, change)
}

spec fn are_joined(history: History, a: Int, b: Int) -> Bool {
  history.current_id(a) is some(id) and history.current_id(b) == id
}

pub proof fn each_number_leads_to_one_group(history: History, id: GroupId) {
  require id <= history.groups.size

  spec groups = history.current_groups()
  claim any group in groups { group.parts.has(id) and history.current_id(id) == group.id }
  claim every i, a in groups {
    every j, b in groups {
      if a.parts.has(id) and b.parts.has(id) { i == j }
    }
  }

  prove history.groups[id - 1].id == id
}

pub fn rename_a_frame(edit history: History, old_name: Text, new_name: Text, report: Report) {
  spec renamed = report.renamed(old_name, new_name)

  // A known failure has the number that it had, and is only known by the new name.
  claim if succeeds and (old history).group_of(report) is some(id) {
    history.group_of(renamed) == id
  }

  claim if succeeds and old_name != new_name and report.stack.has(old_name) {
    history.group_of(report) is none
  }

  // A frame of any known failure is accepted as the old name.
  claim if (old history).group_of(report) is not none and report.stack.has(old_name) {
    never fails :unknown_frame(_)
  }

  history.rename_frame(old_name, new_name)
}

// A history that was saved is never refused, and loads as it was.
pub fn save_and_load(history: History) -> History {
  claim succeeds and result == history

  History.from_json(history.to_json())
}

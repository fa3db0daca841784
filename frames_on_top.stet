// The rule that two stacks aren't near enough if one has two frames on top of where the other
// failed.
//
//   parse read load open main
//              load open main
//
// By distance alone, a failure in `load` is near to each bug that's two calls further in, and would
// draw them all into its group.

part of alignment

const most_frames_on_top = 1
const default_max_distance = Options {}.max_distance()

// A caller who has lowered the similarity wants looser groups, so the rule is off for them.
internal fn either_has_too_many_on_top(first: Profile, second: Profile, max_distance: F64) -> Bool {
  claim never panics
  claim terminates

  max_distance <= default_max_distance
    and max(first.count_on_top_of(second), second.count_on_top_of(first)) > most_frames_on_top
}

// Counts this stack's frames on top of where the other failed, if it was called from there. Those
// that are discounted don't count, nor do those that are in a cycle in either stack.
fn Profile.count_on_top_of(self, other: Profile) -> Int {
  claim never panics
  claim terminates

  failure_end = other.end_of_failure()
  var count = 0
  for at in 0..@frames.size {
    if other.frames.position(@frames.key_at(at)) is some(position) {
      their_role = other.frames.value_at(position).role
      if position < failure_end and their_role != :discounted { return count }
      if their_role is :starts_cycle | :in_cycle { continue }
    }

    if @frames.value_at(at).role == :plain { count += 1 }
  }

  0
}

// A stack failed in its innermost frame that isn't discounted. If that starts a cycle, it failed in
// all of the cycle, since where an overflow stops is chance. This returns the position of the next
// frame that counts, or the size if there's none.
fn Profile.end_of_failure(self) -> Size {
  claim never panics
  claim terminates

  var has_begun = false
  for at in 0..@frames.size {
    if @frames.value_at(at).role is :discounted | :in_cycle { continue }
    if has_begun { return at }
    has_begun = true
  }

  @frames.size
}

// Guesses that the frames which are in most of the stacks say nothing about a failure's cause.
//
//   assert parse read t1 main    (and most of the run like it)
//   assert draw paint t2 main    (and a few like it)
//
// If `assert` counted, these two bugs would look alike. But counting isn't enough to find it. The
// first bug's `parse read` is common too, and discounting that would leave a group for each test
// that it broke. So a common frame still counts if it's often in a top with no separate causes
// under it. Here `assert` and `main` are discounted.
import ./census { Census }
import ./forks { Fork, count_as_own, is_often_own }

pub fn frames_everywhere(census: Census, forks: Map<Str, Fork>) -> Set<Text> {
  own_counts = count_as_own(census.stacks.map(stack => census.top_past_leaf(stack.frames)), forks)

  var frames = Set<Text>()
  for frame in census.common {
    if not is_often_own(own_counts.get(frame) else 0, census.count(frame)) { frames.add(frame) }
  }

  frames
}

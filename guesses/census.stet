// Counts the frames of the stacks that the guesses are made from. Every guess uses these words,
// which are shown here on `alloc parse read load test_7 run main`, in a run where most stacks have
// `parse read` and `run main`.
//
// - A frame is *above* its callers, and they're *under* it.
// - A *common* frame is in most of the stacks, and a *rare* one is in too few to be common in any
//   run.
// - A stack's *top* is the common frames that it starts with, apart from a leaf or two. Here that's
//   `parse read`.
// - A *leaf* is a frame that isn't common, and is above the top or in the middle of it, as `alloc`
//   is. It's one of several functions that the same code may fail in.
// - A bug's *own* frames are those that its failures are known by.
// - A *helper* is code that separate bugs fail in, such as an assertion.
// - A *layer* is code that one bug fails in, and that others pass through on their way further in.
// - A *runner* is the common frames at the bottom, with nothing that varies under them, here
//   `run main`.
import ../options { Options }
import ../reports { Report, frame_counts }

// Two stacks that share a frame are more likely to share a bug than a framework.
pub const fewest_stacks_for_common = 3

// How many leaves there may be above a top.
pub const most_leaves = 2

// A frame in the middle of a top that's in fewer stacks than this is taken for a test's name.
const fewest_stacks_for_leaf = fewest_stacks_for_common

pub data Stack {
  // The stack as it was reported.
  whole: [Text],
  // Each frame once, without the leaves above the top, or those declared to be a framework's.
  frames: List<Text>,
  // How many leaves were left out.
  leaf_count: Int,
}

pub type Census {
  pub readonly stacks: List<Stack>,
  // How many of the stacks each frame is in.
  pub readonly counts: Map<Str, Int>,
  pub readonly common: Set<Str>,
}
  claim every stack in @stacks { are_counted(stack.frames, @counts) }
  claim every _, count in @counts { count >= 1 }

pub fn Census.new(reports: [Report], options: Options) -> Census {
  claim every report in reports { are_counted(report.stack, result.counts) }

  counts = frame_counts(reports)
  common = common_frames(counts, reports.size)
  stacks = reports.map(report => {
    frames = Set.of(report.stack).keys().filter(frame => not options.declares_framework(frame))
    prove every frame in frames { report.stack.has(frame) }
    rest = without_leaves(frames, common)
    Stack { whole: report.stack, frames: rest, leaf_count: frames.size - rest.size }
  })

  Census { stacks, counts, common }
}

// A bug may fail in any of several functions that it calls, so a frame or two above its own are
// passed over. That isn't done to reach a test runner, under which nothing varies.
fn without_leaves(stack: [Text], common: Set<Str>) -> [Text] {
  claim every frame in result { stack.has(frame) }

  start = stack.first_items(most_leaves + 1).find_where(frame => common.has(frame)) else 0
  if stack[start..].all(frame => common.has(frame)) { stack } else { stack[start..] }
}

// Returns the common frames that these start with.
pub fn Census.top(self, frames: [Text]) -> [Text] {
  claim result.is_prefix_of(frames)

  frames[..frames.find_where(frame => not @common.has(frame)) else frames.size]
}

// Returns the top, going on past one leaf in the middle of it, as in
// `assert check_size parse read`. A common bug may call a helper from any of several functions, and
// a helper may do so itself. A test's name isn't such a function, since it's in few stacks, and
// nothing varies under its runner.
pub fn Census.top_past_leaf(
  self,
  frames: [Text],
  fewest_stacks: Int = fewest_stacks_for_leaf,
) -> [Text] {
  claim result.is_prefix_of(frames)

  top = @top(frames)
  leaf = frames.get(top.size) else return top
  under = @top(frames[top.size + 1..])
  end = top.size + 1 + under.size
  is_test = @count(leaf) < fewest_stacks
  if under.is_empty() or end == frames.size or is_test { top } else { frames[..end] }
}

pub fn Census.count(self, frame: Str) -> Int { @counts.get(frame) else 0 }

pub fn Census.is_rare(self, frame: Str) -> Bool { @count(frame) < fewest_stacks_for_common }

// Whether `some_counts` has counted most of the stacks that the frame is in.
pub fn Census.is_mostly_in(self, some_counts: Map<Str, Int>, frame: Str) -> Bool {
  some_counts.get(frame) is some(count) and is_most_of(count, @count(frame))
}

pub fn common_frames(counts: Map<Str, Int>, stack_count: Int) -> Set<Str> {
  Set.of(counts.filter((_, count) => is_common(count, stack_count)).keys())
}

pub fn is_common(count: Int, stack_count: Int) -> Bool {
  count >= fewest_stacks_for_common and is_most_of(count, stack_count)
}

pub fn is_most_of(count: Int, whole: Int) -> Bool { count > whole / 2 }

spec fn are_counted(stack: [Text], counts: Map<Str, Int>) -> Bool {
  every frame in stack { counts.has(frame) }
}

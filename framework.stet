// Finds the frames that appear everywhere, and so say nothing about a failure's cause.
//
// Counting isn't enough. When one bug causes most of a night's failures, its own frames are in most
// of the stacks too, and discounting them would leave a group for each test that it broke. So for
// the common frames at the top of a stack, this also looks at what's under them. Under an assertion
// helper are the frames of separate bugs, and under a bug are just its many callers.
import ./options { Options }
import ./reports { Report, frame_counts }

// Two stacks that share a frame are more likely to share a bug than a framework.
const fewest_stacks_for_common = 3

// More paths than this under a frame are taken for the callers of one bug, provided that enough
// other stacks show that the frame isn't everywhere.
const most_likely_causes = 100
const enough_other_stacks = 10

// One stray stack can't leave a common bug with fewer frames than this to be known by.
const fewest_own_frames = 3

// How many varying frames there may be above a common bug's own.
const most_leaves = 2

// How the stacks go on from a frame that's the last of the common ones at their top.
type Fork {
  stack_count: Int = 0,
  paths: Map<(Str, Str), Int> = Map(),
  // The path of each stack that doesn't come back to the frame, or none if it ends too soon.
  outside_cycles: List<(Str, Str)?> = [],
}

// `reports` has one report for each signature, and `examples` has the known groups' examples. The
// failures that were `decided` on aren't counted, but their frames may be declared in the options.
internal fn find_framework(
  reports: [Report],
  examples: [Report],
  decided: [Report],
  options: Options,
) -> Set<Text> {
  // What the caller has declared always wins over the guesses.
  claim every frame in result { not options.declares_application(frame) }
  claim has_declared(result, reports, options) and has_declared(result, decided, options)

  counts = frame_counts(reports)
  common = Set.of(counts.filter((_, count) => is_common(count, reports.size)).keys())
  stacks = reports.map(report => {
    frames = Set.of(report.stack).keys().filter(frame => not options.declares_framework(frame))
    prove every frame in frames { report.stack.has(frame) }
    copy without_leaves(frames, common)
  })

  prove every stack in stacks { are_counted(stack, counts) }
  own_counts = own_top_frames(stacks, common, forks_into_causes(reports, stacks, common, counts))

  // A quarter is enough to spare a frame, since a bug often fails in some helper that it calls.
  var framework = Set<Text>()
  for frame, count in counts {
    if common.has(frame) and (own_counts.get(frame) else 0) < count.ceil_div(4) {
      framework.add(frame)
    }
  }

  // A group has one example however large it is, so here a plain count can be trusted.
  for frame, count in frame_counts(examples) {
    if is_common(count, examples.size) { framework.add(frame) }
  }

  add_declared(edit framework, counts, options)
  add_declared(edit framework, frame_counts(decided), options)

  prove has_declared(framework, reports, options) and has_declared(framework, decided, options)
  framework.retain(frame => not options.declares_application(frame))
  framework
}

fn add_declared(edit framework: Set<Text>, counts: Map<Str, Int>, options: Options) {
  claim every frame in old framework { framework.has(frame) }
  claim every frame, _ in counts {
    if options.declares_framework(frame) { framework.has(frame) }
  }

  for frame, _ in counts {
    if options.declares_framework(frame) { framework.add(frame) }
  }
}

fn is_common(count: Int, stack_count: Int) -> Bool {
  count >= fewest_stacks_for_common and is_most_of(count, stack_count)
}

fn is_most_of(part: Int, whole: Int) -> Bool { part > whole / 2 }

// A bug may fail in any of several functions that it calls, so a frame or two above its own are
// passed over. That isn't done to reach a test runner, under which nothing varies.
fn without_leaves(stack: [Text], common: Set<Str>) -> [Text] {
  claim every frame in result { stack.has(frame) }

  start = stack.first_items(most_leaves + 1).find_where(frame => common.has(frame)) else 0
  if stack[start..].all(frame => common.has(frame)) { stack } else { stack[start..] }
}

// Counts, for each common frame, the stacks in which it seems to be the bug's own: it's at the top,
// and separate causes don't branch off below it.
fn own_top_frames(stacks: [List<Text>], common: Set<Str>, forks: Map<Str, Fork>) -> Map<Str, Int> {
  var own = Map<Str, Int>()
  for stack in stacks {
    top = common_top(stack, common)
    for at, frame in reverse top {
      if forks.get(frame) is some(fork) and fork.ends_own_frames(top.size - at - 1) { break }
      own.increment(frame)
    }
  }

  own
}

// Returns the common frames right under which separate causes begin. `stacks` has each report's
// frames, once each.
fn forks_into_causes(
  reports: [Report],
  stacks: [List<Text>],
  common: Set<Str>,
  counts: Map<Str, Int>,
) -> Map<Str, Fork> {
  proved require stacks.size == reports.size
  proved require every stack in stacks { are_counted(stack, counts) }
  proved require every _, count in counts { count >= 1 }

  var top_counts = Map<Str, Int>()
  for stack in stacks {
    for frame in common_top(stack, common) { top_counts.increment(frame) }
  }

  var forks = Map<Str, Fork>()
  for done, stack in stacks {
    invariant every frame, fork in forks {
      counts.has(frame) and fork.is_counted(counts) and fork.stack_count <= done
    }

    top = common_top(stack, common)
    last = top.last() else continue
    edit fork = forks.get_or_insert(last, Fork {})
    if stack[top.size..] is [first, second, ..] {
      prove stack.has(first) and stack.has(second)
      prove counts.has(first) and counts.has(second)

      // One odd frame in the middle of the usual top isn't a branch.
      if is_most_of(top_counts.get(second) else 0, counts[second]) { continue }
      fork.paths.increment((first, second))
      if not comes_back_to(last, first, reports[done].stack) {
        fork.outside_cycles.push((first, second))
      }
    } else {
      fork.outside_cycles.push(none)
    }

    fork.stack_count += 1
  }

  forks.filter((frame, fork) => fork.leads_to_causes(counts, stacks.size - counts[frame]))
}

// Whether the frame is on the stack again, further out than one of its callers.
fn comes_back_to(frame: Text, caller: Text, stack: [Text]) -> Bool {
  stack.find(caller) is some(at) and stack[at..].has(frame)
}

fn common_top(stack: [Text], common: Set<Str>) -> [Text] {
  claim result.is_prefix_of(stack)

  stack[..stack.find_where(frame => not common.has(frame)) else stack.size]
}

// A cause shows as two frames that mostly go together. A test's name is only one frame, and a
// helper that many tests call is followed by a different frame each time.
fn Fork.leads_to_causes(self, counts: Map<Str, Int>, other_stack_count: Int) -> Bool {
  proved require @is_counted(counts)

  causes =
    @paths.filter(((first, second), count) => is_most_of(count, max(counts[first], counts[second])))

  if causes.size > most_likely_causes and other_stack_count >= enough_other_stacks { return false }

  // The ways round a cycle look like causes too, so the stacks that never entered it have to agree.
  agreeing = @outside_cycles.count(path => path is some(frames) and causes.has(frames))
  if not @outside_cycles.is_empty() and not is_most_of(agreeing, @outside_cycles.size) {
    return false
  }

  sizes = causes.values()
  prove every size in sizes { size >= 1 }
  prove sizes.sum() <= @paths.values().sum()
  prove every end in 0..=sizes.size { 0 <= sizes[..end].sum() <= @stack_count }
  is_most_of(sizes.sum(), @stack_count)
}

internal spec fn has_declared(framework: Set<Text>, reports: [Report], options: Options) -> Bool {
  every report in reports {
    every frame in report.stack {
      if options.declares_framework(frame) { framework.has(frame) }
    }
  }
}

spec fn are_counted(stack: [Text], counts: Map<Str, Int>) -> Bool {
  every frame in stack { counts.has(frame) }
}

spec fn Fork.is_counted(self, counts: Map<Str, Int>) -> Bool {
  @paths.values().sum() <= @stack_count
    and every path, count in @paths { count >= 1 and counts.has(path.0) and counts.has(path.1) }
}

fn Fork.ends_own_frames(self, common_frames_below: Int) -> Bool {
  @stack_count > 1 or common_frames_below >= fewest_own_frames
}

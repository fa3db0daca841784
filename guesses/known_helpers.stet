// Guesses at helpers from the parts that earlier runs made, since this run may not show them.
//
//   assert parse read t1 main    (the example of part 1)
//   assert draw paint t2 main    (of part 2)
//   assert send mail t3 main     (of part 3)
//   assert t4 main               (and all of this run like it)
//
// In this run only tests are under `assert`, so it looks like one bug's own frame. But it's in the
// top of most of the examples, so it's discounted, and each of the tests gets a group.
import ./census { Census, common_frames, is_common }
import ../options { Options }
import ../reports { Report, frame_counts }

// Being in the top of most examples isn't enough. One bug has a part for each kind, and a run that
// was too small to judge may have given it one for each caller.
pub fn find_known_helpers(census: Census, examples: [Report], options: Options) -> Set<Text> {
  example_counts = frame_counts(examples)
  common = common_frames(example_counts, examples.size)
  var under_top_counts = Map<Str, Int>()
  for stack in census.stacks {
    end = end_of_top(stack.whole, common, options) else continue
    under_top_counts.increment(stack.whole[end])
  }

  // A frame that's mostly found somewhere other than right under the top is just a caller.
  var tops_by_kind = Map<Str, List<Report>>()
  for example in examples {
    end = end_of_top(example.stack, common, options) else continue
    if not census.is_mostly_in(under_top_counts, example.stack[end]) { continue }
    top = Report { kind: example.kind, message: "", stack: example.stack[..end] }
    tops_by_kind.get_or_insert(example.kind, []).push(top)
  }

  // An example only counts if the frame is in the top of another of its kind.
  var helper_counts = Map<Text, Int>()
  for _, tops in tops_by_kind {
    in_kind = frame_counts(tops)
    for top in tops {
      for frame in Set.of(top.stack) {
        if in_kind.get(frame) != 1 { helper_counts.increment(frame) }
      }
    }
  }

  helper_counts.retain((frame, count) => is_common(count, example_counts.get(frame) else 0))
  Set.of(helper_counts.keys())
}

// Returns the position of the first frame that's neither common nor declared to be a framework's.
fn end_of_top(stack: [Text], common: Set<Str>, options: Options) -> Size? {
  stack.find_where(frame => not common.has(frame) and not options.declares_framework(frame))
}

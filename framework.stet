// Decides which frames are *discounted*, so that they count for almost nothing when stacks are
// compared. One that's discounted may still be *spared* in the stacks of a bug whose own it is.
//
// Each guess has a file in guesses/, with a sample that shows why it's there, and
// guesses/census.stet explains the words that they use. Where these disagree, the first wins:
//
// 1. A frame that's declared to be the application's counts.
// 2. One that's declared to be a framework's is discounted.
// 3. One that's right above a large bug's lone frame is spared there (lone_frames.stet).
// 4. A helper that earlier runs showed is discounted (known_helpers.stet).
// 5. A layer is spared for the bug that fails in it (layers.stet).
// 6. A common frame is discounted, unless it's often a bug's own (everywhere.stet).
import ./guesses/census { Census }
import ./guesses/everywhere { frames_everywhere }
import ./guesses/forks { forks_into_causes }
import ./guesses/known_helpers { find_known_helpers }
import ./guesses/layers { Layers, find_layers, is_in_layer, spared_by_layers }
import ./guesses/lone_frames { find_lone_frames }
import ./options { Options }
import ./reports { Report, frame_counts }

internal data Framework {
  // These are discounted, except where one of the other two fields spares them.
  frames: Set<Text>,
  layers: Layers = [],
  // Each key is spared right above its value.
  lone_frames: Map<Text, Text> = Map(),
}

// Whether a frame is discounted in a stack that has these frames spared.
internal fn Framework.discounts(self, frame: Str, spared: Set<Str>) -> Bool {
  @frames.has(frame) and (spared.is_empty() or not spared.has(frame))
}

// Returns the frames that count in this stack, though they're discounted in others.
internal fn Framework.spared_in(self, stack: [Text]) -> Set<Str> {
  claim every frame in result { @may_spare(frame) }

  var spared = spared_by_layers(@layers, stack, @frames)
  if @lone_frames.is_empty() { return spared }

  start = stack.find_where(frame => not @discounts(frame, spared)) else return spared
  for frame in stack[..start] {
    if @lone_frames.get(frame) == stack[start] { spared.add(frame) }
  }

  spared
}

spec fn Framework.may_spare(self, frame: Text) -> Bool {
  @lone_frames.has(frame) or is_in_layer(@layers, frame)
}

// `reports` has one report for each signature, and `examples` has the known parts' examples. The
// failures that were `decided` on aren't counted, but their frames may be declared in the options.
internal fn find_framework(
  reports: [Report],
  examples: [Report],
  decided: [Report],
  options: Options,
) -> Framework {
  // What the caller has declared always wins over the guesses.
  claim every frame in result.frames { not options.declares_application(frame) }
  claim has_declared(result.frames, reports, options)
  claim has_declared(result.frames, decided, options)
  claim every frame: Text {
    not (options.declares_framework(frame) and result.may_spare(frame))
  }

  census = Census(reports, options)
  forks = forks_into_causes(census)
  everywhere = frames_everywhere(census, forks)
  helpers = find_known_helpers(census, examples, options)

  var frames = everywhere.union(helpers)
  add_declared(edit frames, census.counts, options)
  add_declared(edit frames, frame_counts(decided), options)
  prove has_declared(frames, reports, options) and has_declared(frames, decided, options)
  frames.retain(frame => not options.declares_application(frame))

  var layers = find_layers(census, forks)
  for edit layer in layers {
    layer.retain(frame => {
      everywhere.has(frame) and not helpers.has(frame) and not options.declares_framework(frame)
    })
  }

  // This comes last, since it looks at what the others have left of each bug.
  so_far = Framework { frames, layers }
  var lone_frames = find_lone_frames(census, so_far)
  lone_frames.retain((above, _) => not options.declares_framework(above))
  Framework { ..so_far, lone_frames }
}

fn add_declared(edit framework: Set<Text>, counts: Map<Str, Int>, options: Options) {
  claim every frame in old framework { framework.has(frame) }
  claim every frame, _ in counts {
    if options.declares_framework(frame) { framework.has(frame) }
  }

  for frame, _ in counts {
    if options.declares_framework(frame) { framework.add(frame) }
  }
}

internal spec fn has_declared(framework: Set<Text>, reports: [Report], options: Options) -> Bool {
  every report in reports {
    every frame in report.stack {
      if options.declares_framework(frame) { framework.has(frame) }
    }
  }
}

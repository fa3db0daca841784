// Guesses that a discounted frame is still one bug's own, though other bugs pass through it.
//
//   round tax price query open t1 main    (and most of the run like it, from several bugs)
//   query open t2 main                    (and a few like it)
//
// `query open` is in every stack and in few tops, so it's discounted. That would leave the second
// bug nothing but its tests, and a group for each. So it's a layer, and is spared in the stacks
// that have it in their top.
import ./census { Census, is_common, is_most_of, most_leaves }
import ./forks { Fork, count_as_own, find_causes, is_often_own }

// A layer's bug may have only two failures, and so its leaf may be in only two stacks.
const fewest_stacks_for_layer_leaf = 2

// The frames of the layers, with a set for each number of leaves that may be above them.
pub type Layers = List<Set<Text>>

// Each frame is judged only by the stacks that have it in their top. Those that just pass through
// it don't make it a helper.
pub fn find_layers(census: Census, forks: Map<Str, Fork>) -> Layers {
  all_tops = census.stacks.map(stack => {
    (census.top_past_leaf(stack.frames, fewest_stacks_for_layer_leaf), stack.leaf_count)
  })

  all_top_counts = count_frames(all_tops.map(((top, _)) => top))
  List.filled_by(most_leaves + 1, leaf_count => {
    helper_forks = forks.filter((frame, fork) => {
      is_common(all_top_counts.get(frame) else 0, census.stacks.size)
        and has_causes_under(fork, leaf_count, census)
    })

    tops = all_tops.filter(((_, leaves)) => leaves <= leaf_count).map(((top, _)) => top)
    own_counts = count_as_own(tops, helper_forks)
    var layer = Set<Text>()
    for frame, count in count_frames(tops) {
      if is_often_own(own_counts.get(frame) else 0, count) { layer.add(frame) }
    }

    layer
  })
}

// The causes under a frame may all be the callers of bugs that are a frame or two further in. So
// this asks the stacks with no more than `leaf_count` leaves, and is false if most of them have
// none.
fn has_causes_under(fork: Fork, leaf_count: Int, census: Census) -> Bool {
  causes = find_causes(fork.branches, census)
  asked = fork.branches.filter(branch => branch.leaf_count <= leaf_count)
  not is_most_of(asked.count(branch => not branch.has_any(causes)), asked.size)
}

fn count_frames(tops: [[Text]]) -> Map<Str, Int> {
  var counts = Map<Str, Int>()
  for top in tops {
    for frame in top { counts.increment(frame) }
  }

  counts
}

// Returns the layers' frames that count in this stack.
pub fn spared_by_layers(layers: Layers, stack: [Text], discounted: Set<Text>) -> Set<Str> {
  claim every frame in result { is_in_layer(layers, frame) }

  if layers.all(layer => layer.is_empty()) { return Set() }

  var spared = Set<Str>(), top = Set<Str>(), seen = Set<Str>(), leaf_count = 0
  for frame in stack {
    invariant every name in top { is_in_layer(layers, name) }

    layer = layers.get(leaf_count) else break
    if not seen.add(frame) { continue }
    if layer.has(frame) { top.add(frame) }
    if discounted.has(frame) { continue }

    // A layer with nothing under it that counts is a runner, so it's only spared here.
    spared.add_all(top)
    leaf_count += 1
  }

  spared
}

pub spec fn is_in_layer(layers: Layers, frame: Text) -> Bool {
  any layer in layers { layer.has(frame) }
}

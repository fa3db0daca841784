// Measures how far apart two stacks are, by lining up their frames.

// The weight of the frame that failed. Weights are whole numbers so that their sums are exact.
const full_weight = 1 << 36

// What two endless stacks would weigh, since `faded` makes each of them add up to 2.5 full weights.
const endless_pair_weight = 5 * full_weight

// A frame that's only there because of recursion counts for an eighth, and a framework's for almost
// nothing. Neither is dropped, since it may be all that there is to tell two stacks apart.
const recursion_discount = 8
const framework_discount = 1000

type WeightedFrame { weight: Int, is_framework: Bool }

// A stack that's ready to compare. It has each frame once, starting with the one that failed.
internal type Profile {
  frames: Map<Str, WeightedFrame>,
  total: Int,
  heaviest: List<(Str, Int)>,  // A few frames and their weights, to rule out distant stacks by.
}

// Discounted frames fade among themselves, and don't make the frames under them count for less.
internal fn Profile.new(stack: [Text], framework: Set<Text>) -> Profile {
  var outermost = Map<Str, Size>()
  for at, frame in stack { outermost[frame] = at }

  var frames = Map<Str, WeightedFrame>(), total = 0, cycle_end = 0
  var next_own = full_weight, next_in_cycle = full_weight, next_any = full_weight
  for at, frame in stack {
    if frames.has(frame) { continue }

    is_framework = framework.has(frame)
    is_in_cycle = at < cycle_end
    weight = if is_framework {
      next_any.ceil_div(framework_discount)
    } else if is_in_cycle {
      next_in_cycle.ceil_div(recursion_discount)
    } else {
      next_own
    }

    frames[frame] = WeightedFrame { weight, is_framework }
    total += weight
    next_any = faded(next_any)

    // A dispatcher that's on the stack twice doesn't make what's between its calls a cycle.
    if is_framework { continue }
    cycle_end = max(cycle_end, outermost[frame])
    next_in_cycle = faded(next_in_cycle)
    if not is_in_cycle { next_own = faded(next_own) }
  }

  by_weight = frames.map((frame, weighted) => (frame, weighted.weight)).sorted_by(entry => -entry.1)
  Profile { frames, total, heaviest: by_weight.first_items(4) }
}

// Adds up a score for each frame, in proportion to its weight.
internal fn Profile.weighted_sum(self, score: fn(Str) -> Int) -> F64 {
  var sum = 0.0
  for frame, mine in @frames { sum += F64(mine.weight) * F64(score(frame)) }
  sum
}

// Each frame counts for three fifths of the one before it, and never for nothing.
fn faded(weight: Int) -> Int { max(weight * 3 / 5, 1) }

// Returns the share of two stacks' weight that can't be lined up, from 0 to 1.
internal fn Profile.distance(self, other: Profile) -> F64 {
  unmatched = @total + other.total - @aligned_weight(other)
  if unmatched == 0 { return 0.0 }

  // Stacks that meet in the program's own code are judged as if they went on alike for ever.
  // Otherwise a short one would be parted from its like by the name of the test that called it.
  shares_own_code = @frames.any((frame, mine) => not mine.is_framework and other.frames.has(frame))
  whole = if shares_own_code { @padded_total(other) } else { @total + other.total }
  F64(unmatched) / F64(whole)
}

// Returns the distance if it's no more than the limit. Most pairs are ruled out in a few frames.
internal fn Profile.distance_within(self, other: Profile, limit: F64) -> F64? {
  missing = @weight_missing_from(other) + other.weight_missing_from(self)
  if F64(missing) / F64(@padded_total(other)) > limit { return none }

  distance = @distance(other)
  if distance <= limit { distance } else { none }
}

// This only looks at the heaviest frames, so the true weight may be more.
fn Profile.weight_missing_from(self, other: Profile) -> Int {
  @heaviest.sum(((frame, weight)) => if other.frames.has(frame) { 0 } else { weight })
}

fn Profile.padded_total(self, other: Profile) -> Int {
  max(@total + other.total, endless_pair_weight)
}

// Returns the weight, in both stacks, of the heaviest run of frames that they have in the same
// order. No frame repeats, so that's a heaviest increasing subsequence of the positions in `other`.
fn Profile.aligned_weight(self, other: Profile) -> Int {
  var heaviest = PrefixMaximums(other.frames.size)
  for frame, mine in @frames {
    position = other.frames.position(frame) else continue
    pair_weight = mine.weight + other.frames.value_at(position).weight
    heaviest.raise(position, heaviest.before(position) + pair_weight)
  }

  heaviest.before(other.frames.size)
}

// A Fenwick tree that gives the largest value before a position, or 0 if there's none.
type PrefixMaximums { nodes: List<Int> }

fn PrefixMaximums.new(size: Size) -> PrefixMaximums {
  PrefixMaximums { nodes: List.filled(size, 0) }
}

fn PrefixMaximums.raise(edit self, position: Size, value: Int) {
  var at: Int = position
  while at < @nodes.size {
    @nodes[at] = max(@nodes[at], value)
    at |= at + 1
  }
}

fn PrefixMaximums.before(self, position: Size) -> Int {
  var largest = 0, end: Int = position
  while end > 0 {
    largest = max(largest, @nodes[end - 1])
    end &= end - 1
  }

  largest
}

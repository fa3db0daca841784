// Measures how far apart two stacks are, by lining up their frames.

part frames_on_top

import ./framework { Framework }
import ./options { Options }

// The weight of the frame that failed. Weights are whole numbers so that their sums are exact.
const full_weight = 1 << 36

// What two endless stacks would weigh, since `faded` makes each of them add up to 2.5 full weights.
const endless_pair_weight = 5 * full_weight

// A frame that's only there because of recursion counts for an eighth, and a framework's for almost
// nothing. Neither is dropped, since it may be all that there is to tell two stacks apart.
const recursion_discount = 8
const framework_discount = 1000

type Weight = Int where 1 <= it <= full_weight

// The weights fade, so even a stack that fills the memory adds up to less than this.
type Total = Int where 0 <= it <= 16 * full_weight

// What a function's innermost call is. It starts a cycle if the function is called again further
// out, and the calls between those two are in the cycle.
type Role = plain | starts_cycle | in_cycle | discounted

type WeightedFrame { weight: Weight, role: Role }
type Entry = MapEntry<Str, WeightedFrame>

// A stack that's ready to compare. It has each frame once, starting with the one that failed.
internal type Profile {
  frames: Map<Str, WeightedFrame>,
  total: Total,
  heaviest: List<Entry> where it.size <= 4,  // A few of the frames, to rule out distant stacks by.
  lighter: ProofOnly<List<Entry>>,
}
  claim @total == @frames.entry_list().sum(entry => entry.value.weight)
  claim is_permutation(@heaviest + @lighter, @frames.entry_list())

// Discounted frames fade among themselves, and don't make the frames under them count for less. A
// folded profile only has the outermost call of each function, so it has no cycles to discount.
internal fn Profile.new(stack: [Text], framework: Framework, is_folded: Bool = false) -> Profile {
  claim terminates
  claim every frame, _ in result.frames { stack.has(frame) }

  var outermost = Map<Str, Size>()
  for at, frame in stack { outermost[frame] = at }

  spared = framework.spared_in(stack)
  var frames = Map<Str, WeightedFrame>(), total = 0, cycle_end = 0
  var next_own: Weight = full_weight, next_in_cycle: Weight = full_weight
  var next_any: Weight = full_weight
  for at, frame in stack {
    invariant total >= 0 and total == frames.entry_list().sum(entry => entry.value.weight)
    invariant 2 * total + 5 * (next_own + next_in_cycle + next_any)
      <= 15 * full_weight + 5 * frames.size

    if frames.has(frame) or (is_folded and at < outermost[frame]) { continue }

    role: Role = if framework.discounts(frame, spared) {
      :discounted
    } else if at < cycle_end {
      :in_cycle
    } else if at < outermost[frame] {
      :starts_cycle
    } else {
      :plain
    }

    weight = match role {
      :plain | :starts_cycle => next_own
      :in_cycle => next_in_cycle.ceil_div(recursion_discount)
      :discounted => next_any.ceil_div(framework_discount)
    }

    frames[frame] = WeightedFrame { weight, role }
    total += weight
    next_any = faded(next_any)

    // A dispatcher that's on the stack twice doesn't make what's between its calls a cycle.
    if role == :discounted { continue }
    cycle_end = max(cycle_end, outermost[frame])
    next_in_cycle = faded(next_in_cycle)
    if role != :in_cycle { next_own = faded(next_own) }
  }

  by_weight = frames.entry_list().sorted_by(entry => -entry.value.weight)
  heaviest = by_weight.first_items(4)
  prove heaviest + by_weight[heaviest.size..] == by_weight
  Profile { frames, total, heaviest, lighter: proof_only(by_weight[heaviest.size..]) }
}

// Adds up each frame's weight, once for every other stack that has it. `counts` includes this one.
internal fn Profile.typicality(self, counts: Map<Str, Int>) -> F64 {
  proved require every frame, _ in @frames { counts.get(frame) is some(count) and count >= 1 }

  var sum = 0.0
  for frame, mine in @frames { sum += F64(mine.weight) * F64(counts[frame] - 1) }
  sum
}

// Each frame counts for three fifths of the one before it, and never for nothing.
fn faded(weight: Weight) -> Weight { max(weight * 3 / 5, 1) }

// Returns the share of two stacks' weight that can't be lined up, from 0 to 1.
internal fn Profile.distance(self, other: Profile) -> F64 {
  claim never panics
  claim terminates
  claim 0.0 <= result <= 1.0
  claim F64(@unshared_weight(other)) / F64(@padded_total(other)) <= result

  proof shared_and_missing(self, other)
  proof shared_and_missing(other, self)
  unmatched = @total + other.total - @aligned_weight(other)
  if unmatched == 0 { return 0.0 }

  // Stacks that meet in the program's own code are judged as if they went on alike for ever.
  // Otherwise a short one would be parted from its like by the name of the test that called it.
  shares_own_code = @frames.any((frame, mine) => {
    mine.role != :discounted
      and other.frames.get(frame) is some(theirs)
      and theirs.role != :discounted
  })

  whole = if shares_own_code { @padded_total(other) } else { @total + other.total }
  F64(unmatched) / F64(whole)
}

// Returns the distance if it's no more than `max_distance`. Most pairs are ruled out in a few
// frames.
internal fn Profile.distance_within(self, other: Profile, max_distance: F64) -> F64? {
  claim terminates
  claim identical(
    result,
    if @distance(other) <= max_distance { some(@distance(other)) } else { none },
  )

  at_least = @weight_missing_from(other) + other.weight_missing_from(self)
  proof rounding_keeps_order(at_least, @unshared_weight(other), @padded_total(other))
  if F64(at_least) / F64(@padded_total(other)) > max_distance { return none }

  distance = @distance(other)
  if distance <= max_distance { distance } else { none }
}

// This only looks at the heaviest frames, so the true weight may be more.
fn Profile.weight_missing_from(self, other: Profile) -> Int {
  claim 0 <= result <= missing(@frames.entry_list(), other)

  @heaviest.sum(entry => if other.frames.has(entry.key) { 0 } else { entry.value.weight })
}

fn Profile.padded_total(self, other: Profile) -> Int {
  max(@total + other.total, endless_pair_weight)
}

// Returns the weight, in both stacks, of the heaviest run of frames that they have in the same
// order. No frame repeats, so that's a heaviest increasing subsequence of the positions in `other`.
fn Profile.aligned_weight(self, other: Profile) -> Int {
  claim never panics
  claim terminates
  claim 0 <= result <= shared(@frames.entry_list(), other) + shared(other.frames.entry_list(), self)

  spec (ours, theirs) = (@frames.entry_list(), other.frames.entry_list())
  proof shared_and_missing(self, other)
  proof shared_and_missing(other, self)
  var heaviest = PrefixMaximums(other.frames.size)
  for at in 0..@frames.size {
    // A run can only use the shared frames that come before its end, in each stack.
    invariant every node, weight in heaviest.nodes {
      weight <= shared(ours[..at], other) + shared(theirs[..node + 1], self)
    }

    position = other.frames.position(@frames.key_at(at)) else continue
    pair_weight = @frames.value_at(at).weight + other.frames.value_at(position).weight
    earlier = heaviest.before(position)
    prove earlier <= shared(ours[..at], other) + shared(theirs[..position], self)
    prove earlier <= 32 * full_weight
    prove shared(theirs[..position + 1], self)
      == shared(theirs[..position], self) + theirs[position].value.weight
    prove every node in position..theirs.size {
      shared(theirs[..position + 1], self) <= shared(theirs[..node + 1], self)
    }

    heaviest.raise(position, earlier + pair_weight)
  }

  heaviest.before(other.frames.size)
}

// The weight of the frames that the other stack has too, and of those that it lacks.
spec fn shared(entries: [Entry], other: Profile) -> Int {
  entries.sum(entry => if other.frames.has(entry.key) { entry.value.weight } else { 0 })
}

spec fn missing(entries: [Entry], other: Profile) -> Int {
  entries.sum(entry => if other.frames.has(entry.key) { 0 } else { entry.value.weight })
}

spec fn Profile.unshared_weight(self, other: Profile) -> Int {
  missing(@frames.entry_list(), other) + missing(other.frames.entry_list(), self)
}

proof fn shared_and_missing(profile: Profile, other: Profile) {
  spec entries = profile.frames.entry_list()
  claim shared(entries, other) + missing(entries, other) == profile.total
  claim shared(entries, other) >= 0 and missing(entries, other) >= 0
}

proof fn rounding_keeps_order(less: Int, more: Int, whole: Int) {
  require 0 <= less <= more <= whole <= 32 * full_weight, whole > 0

  claim F64(less) / F64(whole) <= F64(more) / F64(whole)
}

// A Fenwick tree that gives the largest value before a position, or 0 if there's none.
type PrefixMaximums { nodes: List<Int> }

inline fn PrefixMaximums.new(size: Size) -> PrefixMaximums {
  PrefixMaximums { nodes: List.filled(size, 0) }
}

fn PrefixMaximums.raise(edit self, position: Size, value: Int) {
  claim terminates
  claim @nodes.size == old @nodes.size
  claim every node, now in @nodes {
    now == (old @nodes)[node] or (node >= position and now == value)
  }

  var at: Int = position
  while at < @nodes.size {
    @nodes[at] = max(@nodes[at], value)
    at |= at + 1
  }
}

fn PrefixMaximums.before(self, position: Size) -> Int {
  require position <= @nodes.size
  claim result >= 0 and (result == 0 or @nodes[..position].has(result))

  var largest = 0, end: Int = position
  while end > 0 {
    largest = max(largest, @nodes[end - 1])
    end &= end - 1
  }

  largest
}

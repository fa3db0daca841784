import ./framework { Framework }
import ./reports { Report }
import ./samples { frames }

fn discounting(names: [Text]) -> Framework { Framework { frames: Set.of(names) } }

fn percent_apart(first: Str, second: Str, framework: Str = "") -> Int {
  discounted = discounting(frames(framework))
  (a, b) = (frames(first), frames(second))
  distance = Profile(a, discounted).distance(Profile(b, discounted))
  (distance * 100.0).round().to_int() else panic("a distance is finite")
}

test "equal stacks are no distance apart, and unrelated ones are as far as can be" {
  expect percent_apart("a b c", "a b c") == 0 and percent_apart("", "") == 0
  expect percent_apart("a b c", "x y") == 100 and percent_apart("a", "") == 100
}

test "a difference counts for more the nearer it is to the failure" {
  expect percent_apart("a b c d", "x b c d") == 40
  expect percent_apart("a b c d", "a x c d") == 24
  expect percent_apart("a b c d", "a b x d") == 14
  expect percent_apart("a b c d", "a b c x") == 9
}

test "an extra frame doesn't put the rest out of line" {
  expect percent_apart("a b c d", "helper a b c d") == 20
}

test "the same frames in another order don't line up" {
  expect percent_apart("a b c d e", "e d c b a") == 70
}

test "framework frames neither bring stacks together nor set them apart" {
  framework = "raise check assert run main"
  expect percent_apart("raise check assert a b run main", "raise check assert x y run main") == 14
  expect percent_apart("raise check assert a b run", "raise check assert x y run", framework) == 100
  expect percent_apart("raise check assert a b run main", "a b", framework) == 0
}

test "stacks with nothing but framework frames are compared by those" {
  expect percent_apart("raise run main", "check run main", "raise check run main") == 51
}

test "the frames of a cycle count for little" {
  expect percent_apart("leaf walk main", "leaf walk a b c d walk main") == 2

  // These overflowed, and were cut off before their outer frames.
  expect percent_apart("a b c a b c a", "b c a b c a b") == 21
}

test "frames between two calls of a framework's dispatcher count in full" {
  expect percent_apart("invoke a b invoke main", "invoke x y invoke main", "invoke") == 64
}

test "a difference far from the failure still counts for something" {
  deep = List.filled_by(500, depth => "frame{depth}")
  (a, b) = (deep + frames("a"), deep + frames("b"))
  expect Profile(a, discounting([])).distance(Profile(b, discounting([]))) > 0.0
}

// With few names, generated stacks overlap and recurse.
type Name = a | b | c | d | e | f | g | h

fn stack_of(names: [Name]) -> List<Text> { names.map(name => "{name.name}") }

// The textbook table for aligning two sequences.
fn plain_aligned_weight(first: Profile, second: Profile) -> Int {
  var best = List.filled(first.frames.size + 1, List.filled(second.frames.size + 1, 0))
  for i, mine in first.frames.entry_list() {
    for j, theirs in second.frames.entry_list() {
      gain = if mine.key == theirs.key { mine.value.weight + theirs.value.weight } else { 0 }
      best[i + 1][j + 1] = max(best[i][j] + gain, max(best[i][j + 1], best[i + 1][j]))
    }
  }

  best[first.frames.size][second.frames.size]
}

test "the shortcuts in aligning two stacks give the plain answers" (
  first: [Name],
  second: [Name],
  discounted: Name,
) {
  framework = discounting(stack_of([discounted]))
  (first_stack, second_stack) = (stack_of(first), stack_of(second))
  (a, b) = (Profile(first_stack, framework), Profile(second_stack, framework))
  expect a.aligned_weight(b) == plain_aligned_weight(a, b)

  distance = a.distance(b)
  expect 0.0 <= distance <= 1.0 and distance == b.distance(a)
  for max_distance in [0.0, 0.1, 0.3, 0.6, 1.0, distance] {
    expect a.distance_within(b, max_distance)
      == if distance <= max_distance { some(distance) } else { none }
  }
}

test "a stack that's rebuilt from its outline weighs the same" (names: [Name], discounted: [Name]) {
  report = Report { kind: "Error", message: "", stack: stack_of(names) }
  signature = report.signature()
  outline = signature.outline(report.stack)
  rebuilt = signature.remembered_report(Map.of_pairs([(signature, outline)]))
  expect rebuilt.signature() == signature and outline.size <= 2 * signature.calls.size

  (framework, is_folded) = (discounting(stack_of(discounted.first_items(2))), each(false, true))
  expect Profile(rebuilt.stack, framework, is_folded).frames.entry_list()
    == Profile(report.stack, framework, is_folded).frames.entry_list()
}

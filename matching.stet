// Finds the part that a new stack lands in. It's compared with each part's examples and not with
// all of its stacks, so that a chain of small differences can't lead from one bug to another.
import ./framework { Framework }
import ./nearness { Criteria, Profiled, distance, is_near }
import ./reports { Report }

// A failure that new stacks are compared with, and the number of its part.
internal data Example { report: Report, part: Int }

// Returns, for each report, the part of the nearest example of its kind.
internal fn nearest_parts(reports: [Report], examples: [Example], criteria: Criteria) -> List<Int> {
  proved require every report in reports { is_near_example(report, examples, criteria) }

  claim result.size == reports.size
  claim every at, report in reports { is_nearest_part(result[at], report, examples, criteria) }

  known = profiles_of(examples, criteria.framework)
  var parts = List<Int>()
  for done, report in reports {
    invariant parts.size == done
    invariant every at in 0..done { is_nearest_part(parts[at], reports[at], examples, criteria) }

    parts.push(nearest_part(Profiled(report, criteria.framework), examples, known, criteria))
  }

  parts
}

fn nearest_part(
  candidate: Profiled,
  examples: [Example],
  known: [Profiled],
  criteria: Criteria,
) -> Int {
  spec report = candidate.report
  proved require candidate.is_profiled_with(criteria.framework)
    and are_profiles(known, examples, criteria.framework)
  proved require is_near_example(report, examples, criteria)
  claim is_nearest_part(result, report, examples, criteria)

  var nearest: Size? = none, least = 0.0
  for at, example in examples {
    invariant match nearest {
      none => every other in examples[..at] { not is_near(report, other.report, criteria) }
      some(best) => best < at
        and is_near(report, examples[best].report, criteria)
        and identical(least, distance(report, examples[best].report, criteria.framework))
        and every other in examples[..at] { not beats(other, examples[best], report, criteria) }
    }

    found = candidate.distance_if_near(known[at], criteria) else continue
    if nearest is some(best)
        and (least < found or (least == found and examples[best].part <= example.part)) {
      continue
    }

    (nearest, least) = (at, found)
  }

  examples[nearest else never].part
}

internal fn profiles_of(examples: [Example], framework: Framework) -> List<Profiled> {
  claim are_profiles(result, examples, framework)

  examples.map(example => Profiled(example.report, framework))
}

internal spec fn are_profiles(
  known: [Profiled],
  examples: [Example],
  framework: Framework,
) -> Bool {
  known.size == examples.size and every at, example in examples {
    known[at].report == example.report and known[at].is_profiled_with(framework)
  }
}

internal spec fn is_near_example(report: Report, examples: [Example], criteria: Criteria) -> Bool {
  any example in examples { is_near(report, example.report, criteria) }
}

// The part has an example that's near enough, and that no other example beats.
internal spec fn is_nearest_part(
  part: Int,
  report: Report,
  examples: [Example],
  criteria: Criteria,
) -> Bool {
  any example in examples {
    example.part == part
      and is_near(report, example.report, criteria)
      and every other in examples { not beats(other, example, report, criteria) }
  }
}

// An example that's near enough beats another if it's nearer, or as near and in an older part.
internal spec fn beats(
  rival: Example,
  example: Example,
  report: Report,
  criteria: Criteria,
) -> Bool {
  (to_rival, to_example) = (
    distance(report, rival.report, criteria.framework),
    distance(report, example.report, criteria.framework),
  )
  is_near(report, rival.report, criteria)
    and (to_rival < to_example or (to_rival == to_example and rival.part < example.part))
}

// Decides which failures belong together. A stack is compared with each group's examples and not
// with all of its members, so that a chain of small differences can't join two bugs.
import ./alignment { Profile, either_has_too_many_on_top }
import ./framework { Framework }
import ./reports { Outline, Report, Signature, all_fit, frame_counts }

// What one run or division judges its stacks by.
internal data Criteria { framework: Framework, max_distance: F64 }

// A failure that new stacks are compared with, and the number of its group.
internal data Example { report: Report, group: Int }

// A failure that's ready to compare.
type Profiled { report: read Report, profile: Profile, folded: Profile }

fn Profiled.new(report: Report, framework: Framework) -> Profiled {
  claim result.report == report and result.is_profiled_with(framework)

  Profiled {
    report,
    profile: Profile(report.stack, framework),
    folded: Profile(report.stack, framework, is_folded: true),
  }
}

// Returns the distance to a failure of the same kind, if it's near enough.
fn Profiled.distance_if_near(self, other: Profiled, criteria: Criteria) -> F64? {
  proved require @is_profiled_with(criteria.framework)
    and other.is_profiled_with(criteria.framework)
  claim (result is not none) == is_near(@report, other.report, criteria)
  claim if result is some(found) {
    identical(found, distance(@report, other.report, criteria.framework))
  }

  if @report.kind != other.report.kind { return none }
  found = @profile.distance_within(other.profile, criteria.max_distance)
  if found is none and @folded.distance_within(other.folded, criteria.max_distance) is none {
    return none
  }

  if either_has_too_many_on_top(@profile, other.profile, criteria.max_distance) { return none }
  found else @profile.distance(other.profile)
}

fn Profiled.is_near_any(self, others: [Profiled], criteria: Criteria) -> Bool {
  proved require @is_profiled_with(criteria.framework)
  proved require every other in others { other.is_profiled_with(criteria.framework) }
  claim result == any other in others { is_near(@report, other.report, criteria) }

  for other in others {
    if @distance_if_near(other, criteria) is not none { return true }
  }

  false
}

// Picks the reports that need groups of their own, and returns their positions.
internal fn founders(reports: [Report], examples: [Example], criteria: Criteria) -> List<Size> {
  claim every position in result { position < reports.size }

  // None of them is near an example, or an earlier one.
  claim every position in result { not is_near_example(reports[position], examples, criteria) }

  claim every i, earlier in result {
    every j, later in result {
      if i < j {
        earlier != later and not is_near(reports[later], reports[earlier], criteria)
      }
    }
  }

  // Every other report is near an example, or one of them.
  claim every position, report in reports {
    result.has(position)
      or is_near_example(report, examples, criteria)
      or any founder in result { is_near(report, reports[founder], criteria) }
  }

  known = profiles_of(examples, criteria.framework)
  var chosen = List<Size>(), founded = List<Profiled>()

  // A group that's built around an odd stack would leave out half of its bug's failures.
  order = most_typical_first(reports, criteria.framework)
  for done, position in order {
    invariant founded.size == chosen.size
    invariant every at, founder in chosen {
      founder < reports.size
        and order[..done].has(founder)
        and founded[at].report == reports[founder]
        and founded[at].is_profiled_with(criteria.framework)
    }

    invariant every founder in chosen { not is_near_example(reports[founder], examples, criteria) }

    invariant every i, earlier in chosen {
      every j, later in chosen {
        if i < j {
          earlier != later and not is_near(reports[later], reports[earlier], criteria)
        }
      }
    }

    invariant every seen in order[..done] {
      chosen.has(seen)
        or is_near_example(reports[seen], examples, criteria)
        or any founder in chosen { is_near(reports[seen], reports[founder], criteria) }
    }

    candidate = Profiled(reports[position], criteria.framework)
    if candidate.is_near_any(known, criteria) { continue }
    if candidate.is_near_any(founded, criteria) { continue }
    founded.push(candidate)
    chosen.push(position)
  }

  chosen
}

// Returns, for each report, the group of the nearest example of its kind.
internal fn nearest_groups(
  reports: [Report],
  examples: [Example],
  criteria: Criteria,
) -> List<Int> {
  proved require every report in reports { is_near_example(report, examples, criteria) }

  claim result.size == reports.size
  claim every at, report in reports { is_nearest_group(result[at], report, examples, criteria) }

  known = profiles_of(examples, criteria.framework)
  var groups = List<Int>()
  for done, report in reports {
    invariant groups.size == done
    invariant every at in 0..done {
      is_nearest_group(groups[at], reports[at], examples, criteria)
    }

    groups.push(nearest_group(Profiled(report, criteria.framework), examples, known, criteria))
  }

  groups
}

fn nearest_group(
  candidate: Profiled,
  examples: [Example],
  known: [Profiled],
  criteria: Criteria,
) -> Int {
  spec report = candidate.report
  proved require candidate.is_profiled_with(criteria.framework)
    and are_profiles(known, examples, criteria.framework)
  proved require is_near_example(report, examples, criteria)
  claim is_nearest_group(result, report, examples, criteria)

  var nearest: Size? = none, least = 0.0
  for at, example in examples {
    invariant match nearest {
      none => every other in examples[..at] { not is_near(report, other.report, criteria) }
      some(best) => best < at
        and is_near(report, examples[best].report, criteria)
        and identical(least, distance(report, examples[best].report, criteria.framework))
        and every other in examples[..at] { not beats(other, examples[best], report, criteria) }
    }

    found = candidate.distance_if_near(known[at], criteria) else continue
    if nearest is some(best)
        and (least < found or (least == found and examples[best].group <= example.group)) {
      continue
    }

    (nearest, least) = (at, found)
  }

  examples[nearest else never].group
}

fn profiles_of(examples: [Example], framework: Framework) -> List<Profiled> {
  claim are_profiles(result, examples, framework)

  examples.map(example => Profiled(example.report, framework))
}

spec fn Profiled.is_profiled_with(self, framework: Framework) -> Bool {
  opaque
  Profile(@report.stack, framework) returns _
    and identical(@profile, Profile(@report.stack, framework))
    and Profile(@report.stack, framework, is_folded: true) returns _
    and identical(@folded, Profile(@report.stack, framework, is_folded: true))
}

spec fn are_profiles(known: [Profiled], examples: [Example], framework: Framework) -> Bool {
  known.size == examples.size and every at, example in examples {
    known[at].report == example.report and known[at].is_profiled_with(framework)
  }
}

// Discounting a cycle keeps a stack near to one that never entered it. But two stacks may have
// nothing else in common, so they're also near if they would be without their recursion.
internal spec fn is_near(report: Report, other: Report, criteria: Criteria) -> Bool {
  report.kind == other.kind
    and (distance(report, other, criteria.framework) <= criteria.max_distance
      or folded_distance(report, other, criteria.framework) <= criteria.max_distance)
    and not differ_by_frames_on_top(report, other, criteria)
}

internal spec fn is_near_example(report: Report, examples: [Example], criteria: Criteria) -> Bool {
  any example in examples { is_near(report, example.report, criteria) }
}

// The group has an example that's near enough, and that no other example beats.
internal spec fn is_nearest_group(
  group: Int,
  report: Report,
  examples: [Example],
  criteria: Criteria,
) -> Bool {
  any example in examples {
    example.group == group
      and is_near(report, example.report, criteria)
      and every other in examples { not beats(other, example, report, criteria) }
  }
}

// An example that's near enough beats another if it's nearer, or as near and in an older group.
internal spec fn beats(
  rival: Example,
  example: Example,
  report: Report,
  criteria: Criteria,
) -> Bool {
  (to_rival, to_example) = (
    distance(report, rival.report, criteria.framework),
    distance(report, example.report, criteria.framework),
  )
  is_near(report, rival.report, criteria)
    and (to_rival < to_example or (to_rival == to_example and rival.group < example.group))
}

// Returns the known stacks that are more like `target` than `rival`. A tie goes to the rival.
internal fn nearer_to(
  candidates: [Signature],
  outlines: Map<Signature, Outline>,
  target: Report,
  rival: Report,
  criteria: Criteria,
) -> List<Signature> {
  proved require all_fit(outlines)
  claim every candidate: Signature {
    result.has(candidate)
      == (candidates.has(candidate) and prefers(candidate, outlines, target, rival, criteria))
  }

  (target_signature, rival_signature) = (target.signature(), rival.signature())
  (plain_target, plain_rival) = (target_signature.plain_report(), rival_signature.plain_report())
  whole = (Profiled(target, criteria.framework), Profiled(rival, criteria.framework))
  plain = (Profiled(plain_target, criteria.framework), Profiled(plain_rival, criteria.framework))
  var chosen = List<Signature>()
  for at, candidate in candidates {
    invariant every other: Signature {
      chosen.has(other)
        == (candidates[..at].has(other) and prefers(other, outlines, target, rival, criteria))
    }

    report = candidate.remembered_report(outlines)
    sides = if outlines.has(candidate) { whole } else { plain }
    is_nearer = Profiled(report, criteria.framework).is_more_like(sides.0, sides.1, criteria)
    is_chosen = candidate == target_signature or (candidate != rival_signature and is_nearer)
    if is_chosen { chosen.push(candidate) }
  }

  chosen
}

fn Profiled.is_more_like(self, target: Profiled, rival: Profiled, criteria: Criteria) -> Bool {
  proved require @is_profiled_with(criteria.framework)
  proved require target.is_profiled_with(criteria.framework)
    and rival.is_profiled_with(criteria.framework)
  claim result == would_choose(@report, target.report, rival.report, criteria)

  match (@distance_if_near(target, criteria), @distance_if_near(rival, criteria)) {
    (some(to_target), some(to_rival)) => to_target < to_rival
    (some(_), none) => true
    (none, some(_)) => false
    (none, none) => @profile.distance(target.profile) < @profile.distance(rival.profile)
  }
}

// A stack with no outline is only known folded, so the two failures are folded for it too.
internal spec fn prefers(
  candidate: Signature,
  outlines: Map<Signature, Outline>,
  target: Report,
  rival: Report,
  criteria: Criteria,
) -> Bool {
  opaque

  // A history's outlines always fit. A `require` would have the prover show that there's room for
  // each profile below, which it can't.
  if not all_fit(outlines) { return false }

  report = candidate.remembered_report(outlines)
  (one, other) = if outlines.has(candidate) {
    (target, rival)
  } else {
    (target.signature().plain_report(), rival.signature().plain_report())
  }

  candidate == target.signature()
    or (candidate != rival.signature() and would_choose(report, one, other, criteria))
}

// As for a new stack, a failure that's near enough beats one that isn't. Otherwise the nearer wins.
spec fn would_choose(report: Report, target: Report, rival: Report, criteria: Criteria) -> Bool {
  if is_near(report, target, criteria) == is_near(report, rival, criteria) {
    distance(report, target, criteria.framework) < distance(report, rival, criteria.framework)
  } else {
    is_near(report, target, criteria)
  }
}

internal spec fn distance(report: Report, other: Report, framework: Framework) -> F64 {
  opaque
  Profile(report.stack, framework).distance(Profile(other.stack, framework))
}

internal spec fn differ_by_frames_on_top(
  report: Report,
  other: Report,
  criteria: Criteria,
) -> Bool {
  opaque
  either_has_too_many_on_top(
    Profile(report.stack, criteria.framework),
    Profile(other.stack, criteria.framework),
    criteria.max_distance,
  )
}

internal spec fn folded_distance(report: Report, other: Report, framework: Framework) -> F64 {
  opaque
  Profile(report.stack, framework, is_folded: true)
    .distance(Profile(other.stack, framework, is_folded: true))
}

// Returns the reports' positions, starting with the one that has most in common with the others.
internal fn most_typical_first(reports: [Report], framework: Framework) -> List<Size> {
  claim result.size == reports.size and every position in 0..reports.size { result.has(position) }
  claim every i, a in result {
    a < reports.size and every j, b in result { i == j or a != b }
  }

  counts = frame_counts(reports)
  scores = reports.map(report => Profile(report.stack, framework).typicality(counts))
  var positions = List<Size>.filled_by(reports.size, position => position)
  positions.sort_with((a, b) => {
    if scores[a] == scores[b] { reports[a].comes_before(reports[b]) } else { scores[a] > scores[b] }
  })

  positions
}

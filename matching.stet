// Decides which failures belong together. A stack is compared with each group's examples and not
// with all of its members, so that a chain of small differences can't join two bugs.
import ./alignment { Profile }
import ./framework { Framework }
import ./options { Options }
import ./reports { Outline, Report, Signature, all_fit, frame_counts }

// How many frames a stack may have on top of where another failed, and still be near enough.
const most_frames_on_top = 1

const default_max_distance = Options {}.max_distance()

// A failure that new stacks are compared with, and the number of its group.
internal data Example { report: Report, group: Int }

// A failure that's ready to compare.
type Profiled { report: read Report, profile: Profile, folded: Profile }

fn Profiled.new(report: Report, framework: Framework) -> Profiled {
  claim result.report == report and result.is_profiled_with(framework)

  Profiled {
    report,
    profile: Profile(report.stack, framework),
    folded: Profile(report.stack, framework, is_folded: true),
  }
}

// Returns the distance to a failure of the same kind, if it's near enough.
fn Profiled.distance_if_near(self, other: Profiled, limit: F64, framework: Framework) -> F64? {
  proved require @is_profiled_with(framework) and other.is_profiled_with(framework)
  claim (result is not none) == is_near(@report, other.report, framework, limit)
  claim if result is some(found) { identical(found, distance(@report, other.report, framework)) }

  if @report.kind != other.report.kind { return none }
  found = @profile.distance_within(other.profile, limit)
  if found is none and @folded.distance_within(other.folded, limit) is none { return none }
  if fail_far_apart(@profile, other.profile, limit) { return none }
  found else @profile.distance(other.profile)
}

// A failure in a function is near by distance to each bug that's two calls further in, and would
// join them all. Only a caller who has lowered the similarity gets that.
fn fail_far_apart(first: Profile, second: Profile, limit: F64) -> Bool {
  claim never panics
  claim terminates

  limit <= default_max_distance
    and max(first.count_on_top_of(second), second.count_on_top_of(first)) > most_frames_on_top
}

fn Profiled.is_near_any(self, others: [Profiled], limit: F64, framework: Framework) -> Bool {
  proved require @is_profiled_with(framework)
  proved require every other in others { other.is_profiled_with(framework) }
  claim result == any other in others { is_near(@report, other.report, framework, limit) }

  for other in others {
    if @distance_if_near(other, limit, framework) is not none { return true }
  }

  false
}

// Picks the reports that need groups of their own, and returns their positions.
internal fn founders(
  reports: [Report],
  examples: [Example],
  framework: Framework,
  max_distance: F64,
) -> List<Size> {
  claim every position in result { position < reports.size }

  // None of them is near an example, or an earlier one.
  claim every position in result {
    not is_near_example(reports[position], examples, framework, max_distance)
  }

  claim every i, earlier in result {
    every j, later in result {
      if i < j {
        earlier != later and not is_near(reports[later], reports[earlier], framework, max_distance)
      }
    }
  }

  // Every other report is near an example, or one of them.
  claim every position, report in reports {
    result.has(position)
      or is_near_example(report, examples, framework, max_distance)
      or any founder in result { is_near(report, reports[founder], framework, max_distance) }
  }

  known = profiles_of(examples, framework)
  var chosen = List<Size>(), founded = List<Profiled>()

  // A group that's built around an odd stack would leave out half of its bug's failures.
  order = most_typical_first(reports, framework)
  for done, position in order {
    invariant founded.size == chosen.size
    invariant every at, founder in chosen {
      founder < reports.size
        and order[..done].has(founder)
        and founded[at].report == reports[founder]
        and founded[at].is_profiled_with(framework)
    }

    invariant every founder in chosen {
      not is_near_example(reports[founder], examples, framework, max_distance)
    }

    invariant every i, earlier in chosen {
      every j, later in chosen {
        if i < j {
          earlier != later
            and not is_near(reports[later], reports[earlier], framework, max_distance)
        }
      }
    }

    invariant every seen in order[..done] {
      chosen.has(seen)
        or is_near_example(reports[seen], examples, framework, max_distance)
        or any founder in chosen {
          is_near(reports[seen], reports[founder], framework, max_distance)
        }
    }

    candidate = Profiled(reports[position], framework)
    if candidate.is_near_any(known, max_distance, framework) { continue }
    if candidate.is_near_any(founded, max_distance, framework) { continue }
    founded.push(candidate)
    chosen.push(position)
  }

  chosen
}

// Returns, for each report, the group of the nearest example of its kind.
internal fn nearest_groups(
  reports: [Report],
  examples: [Example],
  framework: Framework,
  max_distance: F64,
) -> List<Int> {
  proved require every report in reports {
    is_near_example(report, examples, framework, max_distance)
  }

  claim result.size == reports.size
  claim every at, report in reports {
    is_nearest_group(result[at], report, examples, framework, max_distance)
  }

  known = profiles_of(examples, framework)
  var groups = List<Int>()
  for done, report in reports {
    invariant groups.size == done
    invariant every at in 0..done {
      is_nearest_group(groups[at], reports[at], examples, framework, max_distance)
    }

    groups.push(
      nearest_group(Profiled(report, framework), examples, known, framework, max_distance)
    )
  }

  groups
}

fn nearest_group(
  candidate: Profiled,
  examples: [Example],
  known: [Profiled],
  framework: Framework,
  max_distance: F64,
) -> Int {
  spec report = candidate.report
  proved require candidate.is_profiled_with(framework) and are_profiles(known, examples, framework)
  proved require is_near_example(report, examples, framework, max_distance)
  claim is_nearest_group(result, report, examples, framework, max_distance)

  var nearest: Size? = none, least = 0.0
  for at, example in examples {
    invariant match nearest {
      none => every other in examples[..at] {
        not is_near(report, other.report, framework, max_distance)
      }
      some(best) => best < at
        and is_near(report, examples[best].report, framework, max_distance)
        and identical(least, distance(report, examples[best].report, framework))
        and every other in examples[..at] {
          not beats(other, examples[best], report, framework, max_distance)
        }
    }

    found = candidate.distance_if_near(known[at], max_distance, framework) else continue
    if nearest is some(best)
        and (least < found or (least == found and examples[best].group <= example.group)) {
      continue
    }

    (nearest, least) = (at, found)
  }

  examples[nearest else never].group
}

fn profiles_of(examples: [Example], framework: Framework) -> List<Profiled> {
  claim are_profiles(result, examples, framework)

  examples.map(example => Profiled(example.report, framework))
}

spec fn Profiled.is_profiled_with(self, framework: Framework) -> Bool {
  opaque
  Profile(@report.stack, framework) returns _
    and identical(@profile, Profile(@report.stack, framework))
    and Profile(@report.stack, framework, is_folded: true) returns _
    and identical(@folded, Profile(@report.stack, framework, is_folded: true))
}

spec fn are_profiles(known: [Profiled], examples: [Example], framework: Framework) -> Bool {
  known.size == examples.size and every at, example in examples {
    known[at].report == example.report and known[at].is_profiled_with(framework)
  }
}

// Discounting a cycle keeps a stack near to one that never entered it. But two stacks may have
// nothing else in common, so they're also near if they would be without their recursion.
internal spec fn is_near(report: Report, other: Report, framework: Framework, limit: F64) -> Bool {
  report.kind == other.kind
    and (distance(report, other, framework) <= limit
      or folded_distance(report, other, framework) <= limit)
    and not reports_fail_far_apart(report, other, framework, limit)
}

internal spec fn is_near_example(
  report: Report,
  examples: [Example],
  framework: Framework,
  limit: F64,
) -> Bool {
  any example in examples { is_near(report, example.report, framework, limit) }
}

// The group has an example that's near enough, and that no other example beats.
internal spec fn is_nearest_group(
  group: Int,
  report: Report,
  examples: [Example],
  framework: Framework,
  limit: F64,
) -> Bool {
  any example in examples {
    example.group == group
      and is_near(report, example.report, framework, limit)
      and every other in examples { not beats(other, example, report, framework, limit) }
  }
}

// An example that's near enough beats another if it's nearer, or as near and in an older group.
internal spec fn beats(
  rival: Example,
  example: Example,
  report: Report,
  framework: Framework,
  limit: F64,
) -> Bool {
  (to_rival, to_example) =
    (distance(report, rival.report, framework), distance(report, example.report, framework))
  is_near(report, rival.report, framework, limit)
    and (to_rival < to_example or (to_rival == to_example and rival.group < example.group))
}

// Returns the known stacks that are more like `target` than `rival`. A tie goes to the rival.
internal fn nearer_to(
  candidates: [Signature],
  outlines: Map<Signature, Outline>,
  target: Report,
  rival: Report,
  framework: Framework,
  limit: F64,
) -> List<Signature> {
  proved require all_fit(outlines)
  claim every candidate: Signature {
    result.has(candidate)
      == (candidates.has(candidate)
        and prefers(candidate, outlines, target, rival, framework, limit))
  }

  (target_signature, rival_signature) = (target.signature(), rival.signature())
  (plain_target, plain_rival) = (target_signature.plain_report(), rival_signature.plain_report())
  whole = (Profiled(target, framework), Profiled(rival, framework))
  plain = (Profiled(plain_target, framework), Profiled(plain_rival, framework))
  var chosen = List<Signature>()
  for at, candidate in candidates {
    invariant every other: Signature {
      chosen.has(other)
        == (candidates[..at].has(other)
          and prefers(other, outlines, target, rival, framework, limit))
    }

    report = candidate.remembered_report(outlines)
    sides = if outlines.has(candidate) { whole } else { plain }
    is_nearer = Profiled(report, framework).is_more_like(sides.0, sides.1, limit, framework)
    is_chosen = candidate == target_signature or (candidate != rival_signature and is_nearer)
    if is_chosen { chosen.push(candidate) }
  }

  chosen
}

fn Profiled.is_more_like(
  self,
  target: Profiled,
  rival: Profiled,
  limit: F64,
  framework: Framework,
) -> Bool {
  proved require @is_profiled_with(framework)
  proved require target.is_profiled_with(framework) and rival.is_profiled_with(framework)
  claim result == would_choose(@report, target.report, rival.report, framework, limit)

  match (@distance_if_near(target, limit, framework), @distance_if_near(rival, limit, framework)) {
    (some(to_target), some(to_rival)) => to_target < to_rival
    (some(_), none) => true
    (none, some(_)) => false
    (none, none) => @profile.distance(target.profile) < @profile.distance(rival.profile)
  }
}

// A stack with no outline is only known folded, so the two failures are folded for it too.
internal spec fn prefers(
  candidate: Signature,
  outlines: Map<Signature, Outline>,
  target: Report,
  rival: Report,
  framework: Framework,
  limit: F64,
) -> Bool {
  opaque

  // A history's outlines always fit. A `require` would have the prover show that there's room for
  // each profile below, which it can't.
  if not all_fit(outlines) { return false }

  report = candidate.remembered_report(outlines)
  (one, other) = if outlines.has(candidate) {
    (target, rival)
  } else {
    (target.signature().plain_report(), rival.signature().plain_report())
  }

  candidate == target.signature()
    or (candidate != rival.signature() and would_choose(report, one, other, framework, limit))
}

// As for a new stack, a failure that's near enough beats one that isn't. Otherwise the nearer wins.
spec fn would_choose(
  report: Report,
  target: Report,
  rival: Report,
  framework: Framework,
  limit: F64,
) -> Bool {
  if is_near(report, target, framework, limit) == is_near(report, rival, framework, limit) {
    distance(report, target, framework) < distance(report, rival, framework)
  } else {
    is_near(report, target, framework, limit)
  }
}

internal spec fn distance(report: Report, other: Report, framework: Framework) -> F64 {
  opaque
  Profile(report.stack, framework).distance(Profile(other.stack, framework))
}

internal spec fn reports_fail_far_apart(
  report: Report,
  other: Report,
  framework: Framework,
  limit: F64,
) -> Bool {
  opaque
  fail_far_apart(Profile(report.stack, framework), Profile(other.stack, framework), limit)
}

internal spec fn folded_distance(report: Report, other: Report, framework: Framework) -> F64 {
  opaque
  Profile(report.stack, framework, is_folded: true)
    .distance(Profile(other.stack, framework, is_folded: true))
}

// Returns the reports' positions, starting with the one that has most in common with the others.
internal fn most_typical_first(reports: [Report], framework: Framework) -> List<Size> {
  claim result.size == reports.size and every position in 0..reports.size { result.has(position) }
  claim every i, a in result {
    a < reports.size and every j, b in result { i == j or a != b }
  }

  counts = frame_counts(reports)
  scores = reports.map(report => Profile(report.stack, framework).typicality(counts))
  var positions = List<Size>.filled_by(reports.size, position => position)
  positions.sort_with((a, b) => {
    if scores[a] == scores[b] { reports[a].comes_before(reports[b]) } else { scores[a] > scores[b] }
  })

  positions
}

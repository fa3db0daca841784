// Decides which failures belong together. A stack is compared with each group's examples and not
// with all of its members, so that a chain of small differences can't join two bugs.
import ./alignment { Profile }
import ./reports { Report, Signature, frame_counts }

// A failure that new stacks are compared with, and the number of its group.
internal data Example { report: Report, group: Int }

// Picks the reports that need groups of their own, so that every report is within `max_distance` of
// one of them or of an example. Returns their positions.
internal fn founders(
  reports: [Report],
  examples: [Example],
  framework: Set<Text>,
  max_distance: F64,
) -> List<Size> {
  var rivals = Map<Str, List<Profile>>(), chosen = List<Size>()
  for example in examples {
    rivals.get_or_insert(example.report.kind, []).push(Profile(example.report.stack, framework))
  }

  // A group that's built around an odd stack would leave out half of its bug's failures.
  for position in most_typical_first(reports, framework) {
    profile = Profile(reports[position].stack, framework)
    edit same_kind = rivals.get_or_insert(reports[position].kind, [])
    if same_kind.any(rival => profile.distance_within(rival, max_distance) is not none) { continue }
    same_kind.push(profile)
    chosen.push(position)
  }

  chosen
}

// Returns, for each report, the position of the nearest example of its kind. There has to be one
// within `max_distance`. A tie goes to the older group.
internal fn closest_examples(
  reports: [Report],
  examples: [Example],
  framework: Set<Text>,
  max_distance: F64,
) -> List<Size> {
  profiles = examples.map(example => Profile(example.report.stack, framework))
  reports.map(report => {
    profile = Profile(report.stack, framework)
    var closest: Size? = none, limit = max_distance
    for position, example in examples {
      if example.report.kind != report.kind { continue }
      distance = profile.distance_within(profiles[position], limit) else continue
      if closest is some(best) and distance == limit and examples[best].group <= example.group {
        continue
      }

      (closest, limit) = (position, distance)
    }

    closest else panic("each report is near an example")
  })
}

// Returns the candidates that are nearer to `target` than to `rival`. A tie goes to the rival.
internal fn nearer_to(
  candidates: [Signature],
  target: Signature,
  rival: Signature,
  framework: Set<Text>,
) -> List<Signature> {
  claim every candidate: Signature {
    result.has(candidate)
      == (candidates.has(candidate) and prefers(candidate, target, rival, framework))
  }

  (target_report, rival_report) = (target.plain_report(), rival.plain_report())
  (target_profile, rival_profile) =
    (Profile(target_report.stack, framework), Profile(rival_report.stack, framework))
  var chosen = List<Signature>()
  for at, candidate in candidates {
    invariant every other: Signature {
      chosen.has(other)
        == (candidates[..at].has(other) and prefers(other, target, rival, framework))
    }

    report = candidate.plain_report()
    profile = Profile(report.stack, framework)
    is_nearer = profile.distance(target_profile) < profile.distance(rival_profile)
    is_chosen = candidate == target or (candidate != rival and is_nearer)
    prove is_chosen == prefers(candidate, target, rival, framework)
    if is_chosen { chosen.push(candidate) }
  }

  chosen
}

internal spec fn prefers(
  candidate: Signature,
  target: Signature,
  rival: Signature,
  framework: Set<Text>,
) -> Bool {
  opaque
  report = candidate.plain_report()
  candidate == target
    or (candidate != rival
      and distance(report, target.plain_report(), framework)
        < distance(report, rival.plain_report(), framework))
}

internal spec fn distance(report: Report, other: Report, framework: Set<Text>) -> F64 {
  opaque
  Profile(report.stack, framework).distance(Profile(other.stack, framework))
}

// Returns the reports' positions, starting with the one that has most in common with the others.
internal fn most_typical_first(reports: [Report], framework: Set<Text>) -> List<Size> {
  counts = frame_counts(reports)
  scores = reports.map(report => {
    Profile(report.stack, framework).weighted_sum(frame => counts[frame] - 1)
  })

  var positions = List<Size>.filled_by(reports.size, position => position)
  positions.sort_with((a, b) => {
    if scores[a] == scores[b] { reports[a].comes_before(reports[b]) } else { scores[a] > scores[b] }
  })

  positions
}

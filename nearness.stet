// Judges whether two failures are near enough to have the same cause.
import ./alignment { Profile, either_has_too_many_on_top }
import ./framework { Framework }
import ./reports { Report }

// What one run or division judges its stacks by.
internal data Criteria { framework: Framework, max_distance: F64 }

// A failure that's ready to compare.
internal type Profiled {
  internal readonly report: read Report,
  internal readonly profile: Profile,
  folded: Profile,
}

internal fn Profiled.new(report: Report, framework: Framework) -> Profiled {
  claim result.report == report and result.is_profiled_with(framework)

  Profiled {
    report,
    profile: Profile(report.stack, framework),
    folded: Profile(report.stack, framework, is_folded: true),
  }
}

// Returns the distance to a failure of the same kind, if it's near enough.
internal fn Profiled.distance_if_near(self, other: Profiled, criteria: Criteria) -> F64? {
  proved require @is_profiled_with(criteria.framework)
    and other.is_profiled_with(criteria.framework)
  claim (result is not none) == is_near(@report, other.report, criteria)
  claim if result is some(found) {
    identical(found, distance(@report, other.report, criteria.framework))
  }

  if @report.kind != other.report.kind { return none }
  found = @profile.distance_within(other.profile, criteria.max_distance)
  if found is none and @folded.distance_within(other.folded, criteria.max_distance) is none {
    return none
  }

  if either_has_too_many_on_top(@profile, other.profile, criteria.max_distance) { return none }
  found else @profile.distance(other.profile)
}

internal fn Profiled.is_near_any(self, others: [Profiled], criteria: Criteria) -> Bool {
  proved require @is_profiled_with(criteria.framework)
  proved require every other in others { other.is_profiled_with(criteria.framework) }
  claim result == any other in others { is_near(@report, other.report, criteria) }

  for other in others {
    if @distance_if_near(other, criteria) is not none { return true }
  }

  false
}

internal spec fn Profiled.is_profiled_with(self, framework: Framework) -> Bool {
  opaque
  Profile(@report.stack, framework) returns _
    and identical(@profile, Profile(@report.stack, framework))
    and Profile(@report.stack, framework, is_folded: true) returns _
    and identical(@folded, Profile(@report.stack, framework, is_folded: true))
}

// Discounting a cycle keeps a stack near to one that never entered it. But two stacks may have
// nothing else in common, so they're also near if they would be without their recursion.
internal spec fn is_near(report: Report, other: Report, criteria: Criteria) -> Bool {
  report.kind == other.kind
    and (distance(report, other, criteria.framework) <= criteria.max_distance
      or folded_distance(report, other, criteria.framework) <= criteria.max_distance)
    and not differ_by_frames_on_top(report, other, criteria)
}

internal spec fn distance(report: Report, other: Report, framework: Framework) -> F64 {
  opaque
  Profile(report.stack, framework).distance(Profile(other.stack, framework))
}

internal spec fn folded_distance(report: Report, other: Report, framework: Framework) -> F64 {
  opaque
  Profile(report.stack, framework, is_folded: true)
    .distance(Profile(other.stack, framework, is_folded: true))
}

internal spec fn differ_by_frames_on_top(
  report: Report,
  other: Report,
  criteria: Criteria,
) -> Bool {
  opaque
  either_has_too_many_on_top(
    Profile(report.stack, criteria.framework),
    Profile(other.stack, criteria.framework),
    criteria.max_distance,
  )
}

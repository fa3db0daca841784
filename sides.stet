// Decides which of a division's two failures each known stack goes with.
import ./nearness { Criteria, Profiled, distance, is_near }
import ./reports { Outline, Report, Signature, all_fit }

// Returns the known stacks that are more like `target` than `rival`. A tie goes to the rival.
internal fn nearer_to(
  candidates: [Signature],
  outlines: Map<Signature, Outline>,
  target: Report,
  rival: Report,
  criteria: Criteria,
) -> List<Signature> {
  proved require all_fit(outlines)
  claim every candidate: Signature {
    result.has(candidate)
      == (candidates.has(candidate) and prefers(candidate, outlines, target, rival, criteria))
  }

  (target_signature, rival_signature) = (target.signature(), rival.signature())
  (plain_target, plain_rival) = (target_signature.plain_report(), rival_signature.plain_report())
  whole = (Profiled(target, criteria.framework), Profiled(rival, criteria.framework))
  plain = (Profiled(plain_target, criteria.framework), Profiled(plain_rival, criteria.framework))
  var chosen = List<Signature>()
  for at, candidate in candidates {
    invariant every other: Signature {
      chosen.has(other)
        == (candidates[..at].has(other) and prefers(other, outlines, target, rival, criteria))
    }

    report = candidate.remembered_report(outlines)
    sides = if outlines.has(candidate) { whole } else { plain }
    is_nearer = is_more_like(Profiled(report, criteria.framework), sides.0, sides.1, criteria)
    is_chosen = candidate == target_signature or (candidate != rival_signature and is_nearer)
    if is_chosen { chosen.push(candidate) }
  }

  chosen
}

fn is_more_like(known: Profiled, target: Profiled, rival: Profiled, criteria: Criteria) -> Bool {
  proved require known.is_profiled_with(criteria.framework)
  proved require target.is_profiled_with(criteria.framework)
    and rival.is_profiled_with(criteria.framework)
  claim result == would_choose(known.report, target.report, rival.report, criteria)

  match (known.distance_if_near(target, criteria), known.distance_if_near(rival, criteria)) {
    (some(to_target), some(to_rival)) => to_target < to_rival
    (some(_), none) => true
    (none, some(_)) => false
    (none, none) => known.profile.distance(target.profile) < known.profile.distance(rival.profile)
  }
}

// A stack with no outline is only known folded, so the two failures are folded for it too.
internal spec fn prefers(
  candidate: Signature,
  outlines: Map<Signature, Outline>,
  target: Report,
  rival: Report,
  criteria: Criteria,
) -> Bool {
  opaque

  // A history's outlines always fit. A `require` would have the prover show that there's room for
  // each profile below, which it can't.
  if not all_fit(outlines) { return false }

  report = candidate.remembered_report(outlines)
  (one, other) = if outlines.has(candidate) {
    (target, rival)
  } else {
    (target.signature().plain_report(), rival.signature().plain_report())
  }

  candidate == target.signature()
    or (candidate != rival.signature() and would_choose(report, one, other, criteria))
}

// As for a new stack, a failure that's near enough beats one that isn't. Otherwise the nearer wins.
spec fn would_choose(report: Report, target: Report, rival: Report, criteria: Criteria) -> Bool {
  if is_near(report, target, criteria) == is_near(report, rival, criteria) {
    distance(report, target, criteria.framework) < distance(report, rival, criteria.framework)
  } else {
    is_near(report, target, criteria)
  }
}

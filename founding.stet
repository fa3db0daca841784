// Picks which of a run's new stacks start parts, and so become their examples.
import ./matching { Example, is_near_example, profiles_of }
import ./nearness { Criteria, Profiled, is_near }
import ./ranking { most_typical_first }
import ./reports { Report }

// Picks the reports that need parts of their own, and returns their positions.
internal fn founders(reports: [Report], examples: [Example], criteria: Criteria) -> List<Size> {
  claim every position in result { position < reports.size }

  // None of them is near an example, or an earlier one.
  claim every position in result { not is_near_example(reports[position], examples, criteria) }

  claim every i, earlier in result {
    every j, later in result {
      if i < j {
        earlier != later and not is_near(reports[later], reports[earlier], criteria)
      }
    }
  }

  // Every other report is near an example, or one of them.
  claim every position, report in reports {
    result.has(position)
      or is_near_example(report, examples, criteria)
      or any founder in result { is_near(report, reports[founder], criteria) }
  }

  known = profiles_of(examples, criteria.framework)
  var chosen = List<Size>(), founded = List<Profiled>()

  // A part that's built around an odd stack would leave out half of its bug's failures.
  order = most_typical_first(reports, criteria.framework)
  for done, position in order {
    invariant founded.size == chosen.size
    invariant every at, founder in chosen {
      founder < reports.size
        and order[..done].has(founder)
        and founded[at].report == reports[founder]
        and founded[at].is_profiled_with(criteria.framework)
    }

    invariant every founder in chosen { not is_near_example(reports[founder], examples, criteria) }

    invariant every i, earlier in chosen {
      every j, later in chosen {
        if i < j {
          earlier != later and not is_near(reports[later], reports[earlier], criteria)
        }
      }
    }

    invariant every seen in order[..done] {
      chosen.has(seen)
        or is_near_example(reports[seen], examples, criteria)
        or any founder in chosen { is_near(reports[seen], reports[founder], criteria) }
    }

    candidate = Profiled(reports[position], criteria.framework)
    if candidate.is_near_any(known, criteria) { continue }
    if candidate.is_near_any(founded, criteria) { continue }
    founded.push(candidate)
    chosen.push(position)
  }

  chosen
}

// Finds a part for each stack that a run has and the history hasn't seen.

part of failure_groups

// Finds a part for each stack that hasn't been seen before.
fn History.place(edit self, distinct: Map<Signature, Report>, criteria: Criteria) {
  proved require every signature, report in distinct { report.signature() == signature }
  claim @only_adds_to(old self) and @has_fixes_of(old self)
  claim every signature, _ in @homes { (old @homes).has(signature) or distinct.has(signature) }
  claim every signature, report in distinct {
    @homes.has(signature) and ((old @homes).has(signature) or @is_well_placed(report, criteria))
  }

  claim @starts_only_needed_parts(old self, criteria)
  claim every part in @groups[old @groups.size..] {
    distinct.get(part.example.signature()) == part.example
  }

  unseen = distinct.filter((signature, _) => not @homes.has(signature)).values()
  prove every report in unseen { distinct.get(report.signature()) == report }
  prove every signature, report in distinct { @homes.has(signature) or unseen.has(report) }
  prove have_own_signatures(unseen)
  @start_parts(unseen, criteria)

  spec founded = self
  others = unseen.filter(report => @part_of(report) is none)
  prove every report in others { unseen.has(report) }
  prove have_own_signatures(others)
  @add_to_nearest(others, criteria)
  prove every report in unseen { others.has(report) or founded.is_part_example(report) }
  prove every report in unseen { others.has(report) or @is_part_example(report) }
  prove every report in unseen { @is_well_placed(report, criteria) } by {
    either_is_well_placed(self, report, criteria)
  }

  prove every report in unseen { @homes.has(report.signature()) }
  prove every signature, _ in distinct { @homes.has(signature) }
  prove every signature, report in distinct { (old @homes).has(signature) or unseen.has(report) }
  prove every signature, report in distinct {
    (old @homes).has(signature) or @is_well_placed(report, criteria)
  }
}

// Starts parts for some of the reports, so that each of the others is near an example.
fn History.start_parts(edit self, unseen: [Report], criteria: Criteria) {
  proved require have_own_signatures(unseen) and every report in unseen { @part_of(report) is none }
  claim @only_adds_to(old self) and @has_fixes_of(old self)
  claim every signature, _ in @homes {
    (old @homes).has(signature) or any report in unseen { report.signature() == signature }
  }

  claim @starts_only_needed_parts(old self, criteria)
  claim every part in @groups[old @groups.size..] { unseen.has(part.example) }
  claim every report in unseen {
    if @part_of(report) is none {
      @has_example_near(report, criteria)
    } else {
      @is_part_example(report)
    }
  }

  examples = @examples()
  founders = founding.founders(unseen, examples, criteria)
  for done, founder in founders {
    invariant @groups.size == old @groups.size + done
    invariant every at in 0..done {
      @groups[old @groups.size + at].example == unseen[founders[at]]
    }

    invariant every signature, _ in @homes {
      (old @homes).has(signature)
        or any at in 0..done { unseen[founders[at]].signature() == signature }
    }

    @start_part(unseen[founder])
  }

  prove every example in examples { @has_example(example) }
  prove every at, founder in founders {
    @has_example(Example { report: unseen[founder], part: old @groups.size + at + 1 })
  }

  prove every founder in founders {
    @is_part_example(unseen[founder]) and @part_of(unseen[founder]) is not none
  }

  prove every position, report in unseen {
    founders.has(position) or @has_example_near(report, criteria)
  }
}

fn History.start_part(edit self, example: Report) {
  proved require @part_of(example) is none
  claim @groups == old @groups + [KnownGroup { id: @groups.size, example }]
  claim @kept_apart == old @kept_apart
  claim every signature: Signature {
    @homes.get(signature)
      == if signature == example.signature() {
        some(@groups.size)
      } else {
        (old @homes).get(signature)
      }
  }

  id = @groups.size + 1
  @groups.push(KnownGroup { id, example })
  @homes[example.signature()] = id
}

// Puts each report in the part of the nearest example.
fn History.add_to_nearest(edit self, others: [Report], criteria: Criteria) {
  proved require have_own_signatures(others)
  proved require every report in others {
    @part_of(report) is none and @has_example_near(report, criteria)
  }

  claim @only_adds_to(old self) and @groups == old @groups
  claim every signature, _ in @homes {
    (old @homes).has(signature) or any report in others { report.signature() == signature }
  }

  claim every report in others { @is_in_nearest_part(report, criteria) }

  examples = @examples()
  ids = matching.nearest_parts(others, examples, criteria)
  for done, report in others {
    invariant @only_adds_to(old self) and @groups == old @groups
    invariant every at in 0..done { @part_of(others[at]) == ids[at] }
    invariant every signature, _ in @homes {
      (old @homes).has(signature) or any at in 0..done { others[at].signature() == signature }
    }

    prove any example in examples {
      example.part == ids[done] and example.report.kind == report.kind
    }

    prove 1 <= ids[done] <= @groups.size and @groups[ids[done] - 1].example.kind == report.kind
    @add_stack(report, ids[done])
  }

  prove every example: Example { @has_example(example) == (old self).has_example(example) }
}

fn History.add_stack(edit self, report: Report, id: GroupId) {
  proved require @part_of(report) is none
  proved require id <= @groups.size and @groups[id - 1].example.kind == report.kind
  claim @groups == old @groups and @kept_apart == old @kept_apart
  claim every signature: Signature {
    @homes.get(signature)
      == if signature == report.signature() { some(id) } else { (old @homes).get(signature) }
  }

  @homes[report.signature()] = id
}

// The failures that a stack is compared with when it's first seen.
fn History.examples(self) -> List<Example> {
  claim every example: Example { result.has(example) == @has_example(example) }

  var examples = @groups.map(part => Example { report: part.example, part: part.id })
  for done, (first, second) in @kept_apart {
    invariant every example: Example {
      examples.has(example)
        == ((any part in @groups { part.example == example.report and part.id == example.part })
          or (is_in_pairs(example.report, @kept_apart[..done])
            and @part_of(example.report) == example.part))
    }

    examples.push(Example { report: first, part: @part_of(first) else never })
    examples.push(Example { report: second, part: @part_of(second) else never })
  }

  examples
}

// The examples are the failures that parts were made for, and both failures of each decision.
spec fn History.has_example(self, example: Example) -> Bool {
  opaque
  (any part in @groups { part.example == example.report and part.id == example.part })
    or (is_in_pairs(example.report, @kept_apart) and @part_of(example.report) == example.part)
}

spec fn History.is_part_example(self, report: Report) -> Bool {
  any part in @groups { part.example == report }
}

spec fn is_in_pairs(report: Report, pairs: [(Report, Report)]) -> Bool {
  any pair in pairs { pair.0 == report or pair.1 == report }
}

spec fn History.has_example_near(self, report: Report, criteria: Criteria) -> Bool {
  any example: Example {
    @has_example(example) and nearness.is_near(report, example.report, criteria)
  }
}

spec fn History.is_well_placed(self, report: Report, criteria: Criteria) -> Bool {
  opaque
  @is_part_example(report) or @is_in_nearest_part(report, criteria)
}

proof fn either_is_well_placed(history: History, report: Report, criteria: Criteria) {
  require history.is_part_example(report) or history.is_in_nearest_part(report, criteria)

  claim history.is_well_placed(report, criteria)
}

// The report's part has an example that's near enough, and that no other example beats.
spec fn History.is_in_nearest_part(self, report: Report, criteria: Criteria) -> Bool {
  any example: Example {
    @has_example(example)
      and @part_of(report) == example.part
      and nearness.is_near(report, example.report, criteria)
      and every other: Example {
        not (@has_example(other) and matching.beats(other, example, report, criteria))
      }
  }
}

// No new part's example is near an example that there was before, or that of an older part.
spec fn History.starts_only_needed_parts(self, earlier: History, criteria: Criteria) -> Bool {
  every at in earlier.groups.size..@groups.size {
    not earlier.has_example_near(@groups[at].example, criteria)
      and every older in earlier.groups.size..at {
        not nearness.is_near(@groups[at].example, @groups[older].example, criteria)
      }
  }
}

spec fn have_own_signatures(reports: [Report]) -> Bool {
  every i, a in reports {
    every j, b in reports { i == j or a.signature() != b.signature() }
  }
}

spec fn History.has_fixes_of(self, earlier: History) -> Bool {
  every at, part in @groups {
    part.is_fixed == (at < earlier.groups.size and earlier.groups[at].is_fixed)
  }
}

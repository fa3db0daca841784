// Records a person's decisions to keep two failures apart.

part of failure_groups

// All that a decision records. It divided nothing if its failures were in two parts already.
//
// A history keeps these in two fields, since `kept_apart` is public and earlier versions saved only
// that. It has every decision's failures, and `already_apart` has the positions in it of those that
// divided nothing. Only `record` and `decisions` use those positions.
//
// The part that a division made isn't recorded. The histories that are already saved don't have it,
// so it has to be worked out for them anyway, and a new field would make earlier versions refuse
// every history with a division. `parts_made_by_divisions` works it out.
type Decision { first: read Report, second: read Report, divided_a_part: Bool }

// Why two failures can't be kept apart.
pub type CantKeepApart = never_seen | same_but_for_recursion

CantKeepApart is Shown {
  fn text(self) -> Text {
    match self {
      :never_seen => "one of the failures hasn't been in any run"
      :same_but_for_recursion => "the stacks are the same, or differ only in recursion depth"
    }
  }
}

// Records a person's decision that two failures have different causes. If they share a part, each
// of its stacks goes with the one that it's more like, judged as a new stack would be, and the side
// that lacks the part's example becomes a group with a new number. If they're in two parts of one
// group, the higher-numbered is taken out. From then on, both failures are examples for stacks that
// are yet to be seen.
pub fn History.keep_apart(edit self, first: Report, second: Report, options: Options = Options {})
    fails CantKeepApart {
  claim fails
    == ((old self).group_of(first) is none
      or (old self).group_of(second) is none
      or first.signature() == second.signature())
  claim if fails { identical(self, old self) } else { @are_apart(first, second) }
  claim if (old self).part_of(first) is some(id) { @only_divides(old self, id) }
  spec share_a_part = (old self).part_of(first) == (old self).part_of(second)
  claim if not share_a_part { identical(@homes, old @homes) and @groups == old @groups }
  claim (old @groups).is_prefix_of(@groups) and identical(@outlines, old @outlines)

  // A join is only undone to keep the two apart, and then just the higher of their parts is taken
  // out.
  claim match ((old self).part_of(first), (old self).part_of(second)) {
    (some(a), some(b)) if a != b and (old self).current_id(a) == (old self).current_id(b) =>
      @takes_out(old self, max(a, b))
    else => identical(@joins, old @joins)
  }

  // The decision is recorded once, beside the earlier ones.
  claim if succeeds {
    @kept_apart
      == old @kept_apart
        + if (old @kept_apart).has((first, second)) { [] } else { [(first, second)] }
  }

  claim if succeeds and share_a_part {
    framework = (old self).framework_of_all_stacks(options)
    criteria = Criteria { framework, max_distance: options.max_distance() }
    @divides(old self, first, second, criteria) or @divides(old self, second, first, criteria)
  }

  first_id = @part_of(first) else fail :never_seen
  second_id = @part_of(second) else fail :never_seen
  if first.signature() == second.signature() { fail :same_but_for_recursion }

  if first_id == second_id {
    framework = @framework_of_all_stacks(options)
    @divide(first_id, first, second, Criteria { framework, max_distance: options.max_distance() })
  } else if not @are_apart(first, second) {
    @separate(max(first_id, second_id))
  }

  @record(Decision { first, second, divided_a_part: first_id == second_id })
}

// A decision that's made again stays as it was first recorded.
fn History.record(edit self, decision: Decision) {
  spec pair = (decision.first, decision.second)
  proved require @are_apart(decision.first, decision.second)
  claim @kept_apart == old @kept_apart + if (old @kept_apart).has(pair) { [] } else { [pair] }

  if @kept_apart.has((decision.first, decision.second)) { return }

  @kept_apart.push((decision.first, decision.second))
  if not decision.divided_a_part { @already_apart.add(@kept_apart.size - 1) }
}

// Returns the decisions, oldest first. Those from a version that didn't save `already_apart` are
// all taken for divisions.
fn History.decisions(self) -> List<Decision> {
  var decisions = List<Decision>()
  for position, (first, second) in @kept_apart {
    decisions.push(Decision { first, second, divided_a_part: not @already_apart.has(position) })
  }

  decisions
}

// A division makes one part, whose example is the failure that left. The one that stayed may be an
// example too, in either of two ways:
//
// - Of the part that was divided. That's older, so the higher number is the one that was made.
// - Of a part that a later division made. The newest decision is taken first, so that's been found.
//
// Say that part 1 has `a`, `b` and `c`. One decision has `c` leave `b` for part 2, and the next has
// `b` leave `a` for part 3. The second made 3 and not 1, which leaves 2 for the first.
fn History.parts_made_by_divisions(self) -> Set<GroupId> {
  var made = Set<GroupId>()
  for decision in reverse @decisions() {
    if not decision.divided_a_part { continue }

    parts = [decision.first, decision.second].filter_map(report => @part_made_for(report))
    if parts.filter(id => not made.has(id)).max() is some(id) { made.add(id) }
  }

  made
}

fn History.part_made_for(self, report: Report) -> GroupId? {
  id = try @part_of(report)
  if @groups[id - 1].example == report { id } else { none }
}

fn History.are_apart(self, first: Report, second: Report) -> Bool {
  have_two_groups(@homes, @joins, first, second)
}

fn have_two_groups(
  homes: Map<Signature, GroupId>,
  joins: Joins,
  first: Report,
  second: Report,
) -> Bool {
  homes.get(first.signature()) is some(first_id)
    and homes.get(second.signature()) is some(second_id)
    and group_of_part(joins, first_id) != group_of_part(joins, second_id)
}

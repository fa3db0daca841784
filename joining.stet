// Joins the groups that a person knows to be one bug, and takes parts out again. The stacks and
// examples stay with their parts, so a join has no effect on where later stacks land.

part of failure_groups

// A group as it stands, with the numbers of all its parts in rising order. It goes by the first.
pub data CurrentGroup { id: GroupId, is_fixed: Bool, parts: List<GroupId> }

// Why groups can't be joined. If there are several reasons, the first here is given.
pub type CantJoin = no_groups | unknown_group(Int) | different_kinds | kept_apart(Report, Report)

CantJoin is Shown {
  fn text(self) -> Text {
    match self {
      :no_groups => "no group was named"
      :unknown_group(id) => "there's no group {id}"
      :different_kinds => "the groups are of different kinds"
      :kept_apart(_, _) => "the groups have two failures that were kept apart"
    }
  }
}

// Returns the group that a number now leads to, or none if it was never given out.
pub fn History.current_id(self, id: Int) -> GroupId? {
  if 1 <= id <= @groups.size { group_of_part(@joins, id) } else { none }
}

// Lists each group once, by number.
pub fn History.current_groups(self) -> List<CurrentGroup> {
  parts = @parts_by_group()
  @groups
    .filter(group => not @joins.has(group.id))
    .map(group => CurrentGroup { id: group.id, is_fixed: group.is_fixed, parts: parts[group.id] })
}

// Makes one group of those that the numbers lead to, and returns its number, which is its lowest
// part's. It's marked as fixed if any of them was.
pub fn History.join(edit self, ids: [Int]) -> GroupId fails CantJoin {
  if ids.filter(id => @current_id(id) is none).min() is some(id) { fail :unknown_group(id) }
  named = Set.of(ids.filter_map(id => @current_id(id)))
  lowest = named.keys().min() else fail :no_groups

  kind = @groups[lowest - 1].example.kind
  if named.any(id => @groups[id - 1].example.kind != kind) { fail :different_kinds }
  if @decision_within(named) is some((first, second)) { fail :kept_apart(first, second) }

  parts = @groups.map(group => group.id).filter(id => named.has(group_of_part(@joins, id)))
  @groups[lowest - 1].is_fixed = named.any(id => @groups[id - 1].is_fixed)
  put_under(edit @joins, parts, lowest)
  share_marks(edit @groups, @joins)
  lowest
}

// Makes a part a group by itself again, with all the stacks that it now has. The other parts stay
// together under the lowest of their numbers, and both sides keep the group's mark.
pub fn History.take_out(edit self, id: Int) fails UnknownGroup {
  if @current_id(id) is none { fail UnknownGroup { id } }
  @separate(id)
}

fn History.separate(edit self, id: GroupId) {
  @joins.swap_remove(id)

  // If it was the lowest part, the others need another number to go by.
  others = @joins.filter((_, lowest) => lowest == id).keys()
  if others.min() is some(lowest) { put_under(edit @joins, others, lowest) }
}

// Returns the earliest decision whose failures are both in these groups.
fn History.decision_within(self, ids: Set<GroupId>) -> (Report, Report)? {
  @kept_apart.first_where(((first, second)) => {
    ids.has(@group_of(first) else never) and ids.has(@group_of(second) else never)
  })
}

fn History.parts_by_group(self) -> Map<GroupId, List<GroupId>> {
  var parts = Map<GroupId, List<GroupId>>()
  for group in @groups {
    parts.get_or_insert(group_of_part(@joins, group.id), []).push(group.id)
  }

  parts
}

fn group_of_part(joins: Joins, id: GroupId) -> GroupId { joins.get(id) else id }

// Makes these parts a group that goes by `lowest`.
fn put_under(edit joins: Joins, parts: [GroupId], lowest: GroupId) {
  for id in parts { joins[id] = lowest }
  joins.swap_remove(lowest)
}

// Gives every part the mark of its group's lowest part.
fn share_marks(edit groups: List<KnownGroup>, joins: Joins) {
  for id, lowest in joins { groups[id - 1].is_fixed = groups[lowest - 1].is_fixed }
}

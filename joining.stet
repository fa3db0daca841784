// Joins the groups that a person knows to be one bug, and takes parts out again. The stacks and
// examples stay with their parts, so a join has no effect on where later stacks land.

part of failure_groups

// A group as it stands, with the numbers of all its parts in rising order. It goes by the first.
pub data CurrentGroup { id: GroupId, is_fixed: Bool, parts: List<GroupId> }

// Why groups can't be joined. If there are several reasons, the first here is given.
pub type CantJoin = no_groups | unknown_group(Int) | different_kinds | kept_apart(Report, Report)

CantJoin is Shown {
  fn text(self) -> Text {
    match self {
      :no_groups => "no group was named"
      :unknown_group(id) => "there's no group {id}"
      :different_kinds => "the groups are of different kinds"
      :kept_apart(_, _) => "the groups have two failures that were kept apart"
    }
  }
}

// Returns the group that a number now leads to, or none if it was never given out.
pub fn History.current_id(self, id: Int) -> GroupId? {
  claim (result is not none) == (1 <= id <= @groups.size)
  claim if result is some(lowest) { lowest <= id and not @joins.has(lowest) }

  if 1 <= id <= @groups.size { group_of_part(@joins, id) } else { none }
}

// Lists each group once, by number.
pub fn History.current_groups(self) -> List<CurrentGroup> {
  claim every known in @groups {
    any group in result { group.id == @current_id(known.id) }
  }

  claim every i, a in result {
    every j, b in result {
      if i < j { a.id < b.id }
    }
  }

  claim every group in result {
    @current_id(group.id) == group.id
      and group.is_fixed == @groups[group.id - 1].is_fixed
      and @has_parts(group.id, group.parts)
  }

  parts = @parts_by_group()
  @groups
    .filter(part => not @joins.has(part.id))
    .map(part => CurrentGroup { id: part.id, is_fixed: part.is_fixed, parts: parts[part.id] })
}

// Makes one group of those that the numbers lead to, and returns its number, which is its lowest
// part's. It's marked as fixed if any of them was.
pub fn History.join(edit self, ids: [Int]) -> GroupId fails CantJoin {
  spec earlier = old self
  spec are_known = every id in ids { 1 <= id <= earlier.groups.size }
  claim fails
    == (ids.is_empty()
      or not are_known
      or earlier.mixes_kinds(ids)
      or any pair in earlier.kept_apart { earlier.overrides(ids, pair) })
  claim if fails { identical(self, earlier) }

  // The reason is the first that applies.
  claim (fails :no_groups) == ids.is_empty()
  claim (fails :unknown_group(_)) == not are_known
  claim if fails :unknown_group(lowest) {
    ids.has(lowest)
      and earlier.current_id(lowest) is none
      and every id in ids { lowest <= id or earlier.current_id(id) is not none }
  }

  claim (fails :different_kinds) == (are_known and earlier.mixes_kinds(ids))
  claim if fails :kept_apart(first, second) {
    earlier.kept_apart.first_where(pair => earlier.overrides(ids, pair)) == (first, second)
  }

  // Just the parts of the named groups get the new number and mark.
  claim if succeeds {
    earlier.is_named(ids, result) and every known in earlier.groups {
      if earlier.is_named(ids, known.id) {
        @current_id(known.id) == result
          and @groups[known.id - 1].is_fixed == any id in ids { earlier.groups[id - 1].is_fixed }
      } else {
        @current_id(known.id) == earlier.current_id(known.id)
          and @groups[known.id - 1].is_fixed == known.is_fixed
      }
    }
  }

  claim identical(self, History { ..earlier, groups: @groups, joins: @joins })
  claim have_same_examples(@groups, earlier.groups)

  if ids.is_empty() { fail :no_groups }
  if ids.filter(id => @current_id(id) is none).min() is some(id) { fail :unknown_group(id) }

  kind = @groups[ids[0] - 1].example.kind
  if ids.any(id => @groups[id - 1].example.kind != kind) { fail :different_kinds }

  parts = @named_parts(ids)
  if @kept_apart.first_where(pair => @is_within(pair, parts)) is some((first, second)) {
    fail :kept_apart(first, second)
  }

  @unite(parts, ids.any(id => @groups[id - 1].is_fixed))
}

// Returns all the parts of the groups that the numbers lead to.
fn History.named_parts(self, ids: [Int]) -> Set<GroupId> {
  proved require every id in ids { 1 <= id <= @groups.size }
  claim every id: GroupId { result.has(id) == @is_named(ids, id) }

  named = Set.of(ids.map(id => group_of_part(@joins, id)))
  prove every id in ids { named.has(group_of_part(@joins, id)) }
  prove every lowest in named {
    any id in ids { group_of_part(@joins, id) == lowest }
  }

  var parts = Set<GroupId>()
  for done, part in @groups {
    invariant every id: GroupId {
      parts.has(id) == (id <= done and named.has(group_of_part(@joins, id)))
    }

    if named.has(group_of_part(@joins, part.id)) { parts.add(part.id) }
  }

  parts
}

fn History.is_within(self, pair: (Report, Report), parts: Set<GroupId>) -> Bool {
  @part_of(pair.0) is some(first)
    and @part_of(pair.1) is some(second)
    and parts.has(first)
    and parts.has(second)
}

// Makes one group of the parts of some whole groups, and returns its number.
fn History.unite(edit self, parts: Set<GroupId>, is_fixed: Bool) -> GroupId {
  proved require not parts.is_empty() and every id in parts { id <= @groups.size }
  proved require every id, lowest in @joins { parts.has(id) == parts.has(lowest) }
  proved require every a in parts {
    every b in parts { @groups[a - 1].example.kind == @groups[b - 1].example.kind }
  }

  proved require every pair in @kept_apart { not @is_within(pair, parts) }
  claim parts.has(result) and have_same_examples(@groups, old @groups)
  claim identical(self, History { ..old self, groups: @groups, joins: @joins })
  claim every known in old @groups {
    if parts.has(known.id) {
      @current_id(known.id) == result and @groups[known.id - 1].is_fixed == is_fixed
    } else {
      @current_id(known.id) == (old self).current_id(known.id)
        and @groups[known.id - 1].is_fixed == known.is_fixed
    }
  }

  ids = parts.keys()
  lowest = ids.min() else never
  prove every id: GroupId { ids.has(id) == parts.has(id) }
  prove every id in parts { lowest <= id }
  put_under(edit @joins, ids, lowest)
  @groups[lowest - 1].is_fixed = is_fixed
  share_marks(edit @groups, @joins)
  lowest
}

// Makes a part a group by itself again, with all the stacks that it now has. The other parts stay
// together under the lowest of their numbers, and both sides keep the group's mark.
pub fn History.take_out(edit self, id: Int) fails UnknownGroup {
  claim fails == (id < 1 or id > @groups.size)
  claim if fails { identical(self, old self) } else { @takes_out(old self, id) }
  claim identical(self, History { ..old self, joins: @joins })

  if @current_id(id) is none { fail UnknownGroup { id } }
  @separate(id)
}

fn History.separate(edit self, id: GroupId) {
  proved require id <= @groups.size
  claim @takes_out(old self, id)
  claim identical(self, History { ..old self, joins: @joins })

  @joins.swap_remove(id)

  // If it was the lowest part, the others need another number to go by.
  others = @joins.filter((_, lowest) => lowest == id).keys()
  prove every other: GroupId { others.has(other) == ((old @joins).get(other) == id) }
  if others.min() is some(lowest) {
    prove others.has(lowest) and every other in others { lowest <= other }
    put_under(edit @joins, others, lowest)
    prove every other in 1..=@groups.size {
      group_of_part(@joins, other)
        == if other == id {
          id
        } else if others.has(other) {
          lowest
        } else {
          group_of_part(old @joins, other)
        }
    }
  }
}

fn History.parts_by_group(self) -> Map<GroupId, List<GroupId>> {
  claim every part in @groups { result.has(group_of_part(@joins, part.id)) }
  claim every id, parts in result { @has_parts(id, parts) }

  var parts = Map<GroupId, List<GroupId>>()
  for done, part in @groups {
    invariant every known in @groups[..done] {
      parts.get(group_of_part(@joins, known.id)) is some(so_far) and so_far.has(known.id)
    }

    invariant every id, so_far in parts {
      (every at in 1..so_far.size { so_far[at - 1] < so_far[at] })
        and every one in so_far { one <= done and group_of_part(@joins, one) == id }
    }

    parts.get_or_insert(group_of_part(@joins, part.id), []).push(part.id)
  }

  parts
}

fn group_of_part(joins: Joins, id: GroupId) -> GroupId { joins.get(id) else id }

// Makes these parts a group that goes by `lowest`.
fn put_under(edit joins: Joins, parts: [GroupId], lowest: GroupId) {
  claim every id: GroupId {
    joins.get(id)
      == if id == lowest {
        none
      } else if parts.has(id) {
        some(lowest)
      } else {
        (old joins).get(id)
      }
  }

  for id in parts { joins[id] = lowest }
  joins.swap_remove(lowest)
}

// Gives every part the mark of its group's lowest part.
fn share_marks(edit groups: List<KnownGroup>, joins: Joins) {
  proved require every id, lowest in joins { lowest < id <= groups.size and not joins.has(lowest) }
  claim have_same_examples(groups, old groups)
  claim every at in 0..groups.size {
    groups[at].is_fixed == (old groups)[group_of_part(joins, at + 1) - 1].is_fixed
  }

  for id, lowest in joins {
    invariant every at in 0..groups.size {
      source = if _rest.has(at + 1) { at + 1 } else { group_of_part(joins, at + 1) }
      groups[at].is_fixed == (old groups)[source - 1].is_fixed
    }

    groups[id - 1].is_fixed = groups[lowest - 1].is_fixed
  }
}

// These are all the numbers that lead to the group, in rising order.
spec fn History.has_parts(self, id: Int, parts: [GroupId]) -> Bool {
  (every at in 1..parts.size { parts[at - 1] < parts[at] })
    and (every one in parts { @current_id(one) == id })
    and every known in @groups {
      if @current_id(known.id) == id { parts.has(known.id) }
    }
}

// The part is in a group that one of the numbers leads to.
spec fn History.is_named(self, ids: [Int], id: Int) -> Bool {
  any named in ids { @current_id(named) == @current_id(id) }
}

spec fn History.mixes_kinds(self, ids: [Int]) -> Bool {
  any a in ids {
    any b in ids {
      1 <= a <= @groups.size
        and 1 <= b <= @groups.size
        and @groups[a - 1].example.kind != @groups[b - 1].example.kind
    }
  }
}

// Joining these groups would put together the two failures of a decision.
spec fn History.overrides(self, ids: [Int], pair: (Report, Report)) -> Bool {
  @part_of(pair.0) is some(first)
    and @part_of(pair.1) is some(second)
    and @is_named(ids, first)
    and @is_named(ids, second)
}

// The part is alone, and any other two are together just if they were.
spec fn History.takes_out(self, earlier: History, id: Int) -> Bool {
  every a in 1..=earlier.groups.size {
    every b in 1..=earlier.groups.size {
      (@current_id(a) == @current_id(b))
        == (a == b or (a != id and b != id and earlier.current_id(a) == earlier.current_id(b)))
    }
  }
}

spec fn have_same_examples(groups: [KnownGroup], earlier: [KnownGroup]) -> Bool {
  groups.size == earlier.size and every at, part in groups {
    part.id == earlier[at].id and part.example == earlier[at].example
  }
}

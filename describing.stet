// Makes the groups that a run returns, once each of its failures has a number.

part of failure_groups

// `ids` has the group of each of the run's failures.
fn History.describe_groups(
  self,
  ids: [GroupId],
  known_count: Size,
  run: [Report],
  framework: Framework,
) -> List<Group> {
  proved require ids.size == run.size
    and every id in ids { id <= @groups.size and not @joins.has(id) }
  claim every position, id in ids {
    any group in result { group.id == id and group.members.has(position) }
  }

  claim every group in result {
    every member in group.members { member < ids.size and ids[member] == group.id }
  }

  claim every i, a in result {
    every j, b in result { i == j or a.id != b.id }
  }

  claim every group in result {
    not group.members.is_empty()
      and ids.has(group.id)
      and group.status == status_of(@groups[group.id - 1], known_count)
  }

  claim every group in result { group.describes(run) and @has_parts(group.id, group.parts) }
  claim are_largest_first(result)

  by_group = members_by_group(ids)
  parts = @parts_by_group()
  var groups = List<Group>()
  for id, members in by_group {
    // No number has two groups.
    invariant groups.all_distinct(group => group.id)
      and every group in groups { not _rest.has(group.id) }

    // Each number that has been visited has a group, with all of its members.
    invariant every done, its_members in by_group {
      _rest.has(done) or any group in groups { group.id == done and group.members == its_members }
    }

    prove ids[members[0]] == id and @groups[id - 1].id == id
    status = status_of(@groups[id - 1], known_count)
    groups.push(describe(id, parts[id], status, members, run, framework))
  }

  prove every position, id in ids {
    any group in groups { group.id == id and group.members.has(position) }
  }

  groups.sort_by(group => (-group.members.size, group.id))
  groups
}

fn members_by_group(ids: [GroupId]) -> Map<GroupId, List<Size>> {
  claim every position, id in ids { result.get(id) is some(members) and members.has(position) }
  claim every id, members in result {
    not members.is_empty() and every member in members { member < ids.size and ids[member] == id }
  }

  claim every _, members in result { are_rising(members) }

  var by_group = Map<GroupId, List<Size>>()
  for position, id in ids { by_group.get_or_insert(id, []).push(position) }
  by_group
}

fn status_of(part: KnownGroup, known_count: Size) -> Status {
  if part.id > known_count { :new } else if part.is_fixed { :back } else { :continuing }
}

fn describe(
  id: GroupId,
  parts: [GroupId],
  status: Status,
  members: [Size],
  run: [Report],
  framework: Framework,
) -> Group {
  proved require not members.is_empty() and every member in members { member < run.size }
  proved require are_rising(members)
  claim result.describes(run)
  claim result.id == id
    and result.parts == parts
    and result.status == status
    and result.members == members

  failures = members.map(member => run[member])
  representative = summary.representative(failures, framework)
  shared_frames = summary.shared_frames(representative.stack, failures, framework)
  Group { id, parts, status, members, representative, shared_frames }
}

// No member is listed twice, the representative is one of them and has its stack's commonest
// message, and the shared frames are just those that all of them have.
spec fn Group.describes(self, run: [Report]) -> Bool {
  opaque
  if not @members.all(member => member < run.size) { return false }

  failures = @members.map(member => run[member])
  are_rising(@members)
    and failures.has(@representative)
    and summary.has_commonest_message(@representative, failures)
    and summary.are_shared_frames(@shared_frames, @representative.stack, failures)
}

spec fn are_rising(members: [Size]) -> Bool {
  every at in 1..members.size { members[at - 1] < members[at] }
}

spec fn are_largest_first(groups: [Group]) -> Bool {
  every at in 1..groups.size {
    (before, after) = (groups[at - 1], groups[at])
    before.members.size > after.members.size
      or (before.members.size == after.members.size and before.id < after.id)
  }
}

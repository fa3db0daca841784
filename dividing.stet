// Divides a part between two failures that a person has chosen to keep apart.

part of failure_groups

// Divides a part between two of its failures.
fn History.divide(edit self, id: GroupId, first: Report, second: Report, criteria: Criteria) {
  proved require @part_of(first) == id and @part_of(second) == id
  proved require first.signature() != second.signature()
  claim @are_apart(first, second) and @only_divides(old self, id)
  claim (old @groups).is_prefix_of(@groups) and @kept_apart == old @kept_apart
  claim @divides(old self, first, second, criteria) or @divides(old self, second, first, criteria)

  example = @groups[id - 1].example.signature()
  is_second_staying = sides.nearer_to([example], @outlines, second, first, criteria).has(example)
  (staying, leaving) = if is_second_staying { (second, first) } else { (first, second) }

  // The example doesn't leave, so the part that keeps the number still holds it.
  prove not sides.prefers(example, @outlines, leaving, staying, criteria)

  @move_out(id, leaving, staying, criteria)
}

fn History.move_out(edit self, id: GroupId, leaving: Report, staying: Report, criteria: Criteria) {
  proved require @part_of(leaving) == id and @part_of(staying) == id
  proved require leaving.signature() != staying.signature()
  proved require not sides.prefers(
    @groups[id - 1].example.signature(),
    @outlines,
    leaving,
    staying,
    criteria,
  )
  claim @are_apart(leaving, staying) and @only_divides(old self, id)
  claim (old @groups).is_prefix_of(@groups) and @kept_apart == old @kept_apart
  claim @divides(old self, leaving, staying, criteria)

  members = @homes.filter((_, home) => home == id).keys()
  followers = sides.nearer_to(members, @outlines, leaving, staying, criteria)
  prove every signature: Signature { members.has(signature) == (@homes.get(signature) == id) }
  prove followers.has(leaving.signature()) and not followers.has(staying.signature())
  prove every part in @groups { not followers.has(part.example.signature()) }

  new_id = @groups.size + 1
  @groups.push(KnownGroup { id: new_id, example: leaving, is_fixed: @groups[id - 1].is_fixed })
  move_all(edit @homes, followers, new_id)
}

fn move_all(edit homes: Map<Signature, GroupId>, signatures: [Signature], id: GroupId) {
  claim every signature: Signature {
    homes.get(signature)
      == if signatures.has(signature) { some(id) } else { (old homes).get(signature) }
  }

  for signature in signatures { homes[signature] = id }
}

// The part that two failures shared has lost just the stacks that are more like `leaving` than
// `staying`, to one new part that has the same mark.
spec fn History.divides(
  self,
  earlier: History,
  leaving: Report,
  staying: Report,
  criteria: Criteria,
) -> Bool {
  earlier.part_of(staying) is some(id)
    and @groups.size == earlier.groups.size + 1
    and @groups[@groups.size - 1].example == leaving
    and @groups[@groups.size - 1].is_fixed == earlier.groups[id - 1].is_fixed
    and every signature: Signature {
      home = earlier.homes.get(signature)
      is_leaving =
        home == id and sides.prefers(signature, earlier.outlines, leaving, staying, criteria)
      if is_leaving { @homes.get(signature) == @groups.size } else { @homes.get(signature) == home }
    }
}

// A stack either has the part that it had, or has left part `id` for one that's new.
spec fn History.only_divides(self, earlier: History, id: Int) -> Bool {
  every signature, home in earlier.homes {
    @homes.get(signature) is some(now)
      and (now == home or (home == id and now == earlier.groups.size + 1))
  }
}

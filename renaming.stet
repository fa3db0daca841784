// Gives a frame a new name in all that the history remembers.

part of failure_groups

// Why a frame can't be renamed. `same_stack` has the lowest two parts that would share a stack.
pub type CantRename = unknown_frame(Text) | same_stack(GroupId, GroupId)

CantRename is Shown {
  fn text(self) -> Text {
    match self {
      :unknown_frame(name) => "no remembered stack has the frame {name}"
      :same_stack(first, second) => "groups {first} and {second} would have the same stack"
    }
  }
}

// Records that a function was renamed, so that its known failures keep their groups under the new
// name. That may be one that's in use, unless a stack would then be in two parts.
pub fn History.rename_frame(edit self, old_name: Str, new_name: Str) fails CantRename {
  spec earlier = old self
  spec is_known = any signature, _ in earlier.homes { signature.calls.has(old_name) }
  claim (fails :unknown_frame(_)) == not is_known
  claim if fails :unknown_frame(name) { name == old_name }
  claim (fails :same_stack(_, _))
    == (is_known and old_name != new_name and mixes_parts(earlier.homes, old_name, new_name))
  claim if fails :same_stack(first, second) {
    first < second and would_share(earlier.homes, first, second, old_name, new_name)
  }

  claim if fails or old_name == new_name { identical(self, earlier) }

  // Each stack is in the part that it was in, and the old name is gone.
  claim if succeeds and old_name != new_name {
    are_renamed(@homes, earlier.homes, old_name, new_name)
  }

  claim every signature, outline in earlier.outlines {
    signature.calls.has(old_name) or @outlines.get(signature) == outline
  }

  // The examples and decisions only change in their spelling.
  claim identical(@joins, earlier.joins)
  claim @groups.size == earlier.groups.size and @kept_apart.size == earlier.kept_apart.size
  claim if succeeds {
    every at, part in earlier.groups {
      @groups[at] == KnownGroup { ..part, example: part.example.renamed(old_name, new_name) }
    }
  }

  claim if succeeds {
    every at, pair in earlier.kept_apart {
      @kept_apart[at] == (pair.0.renamed(old_name, new_name), pair.1.renamed(old_name, new_name))
    }
  }

  if not @homes.any((signature, _) => signature.calls.has(old_name)) {
    fail :unknown_frame(old_name)
  }

  if old_name == new_name { return }

  rename_homes(edit @homes, old_name, new_name)
  rename_outlines(edit @outlines, old_name, new_name)
  for at, edit part in @groups {
    invariant every done in 0..at {
      earlier.groups[done].example.signature() returns _
        and @groups[done].example.signature() returns _
    }

    rename_example(edit part.example, old_name, new_name)
  }

  for at, edit pair in @kept_apart {
    invariant every done in 0..at {
      @kept_apart[done].0.signature() returns _ and @kept_apart[done].1.signature() returns _
    }

    rename_example(edit pair.0, old_name, new_name)
    rename_example(edit pair.1, old_name, new_name)
  }
}

fn rename_example(edit example: Report, old_name: Str, new_name: Str) {
  claim example == (old example).renamed(old_name, new_name)
  claim (old example).signature() returns _ and example.signature() returns _
  claim example.signature() == (old example).signature().renamed(old_name, new_name)

  // A history's claims fold each example. The prover only knows that there's room for that if the
  // code does it too, both before and after.
  if not example.signature().calls.has(old_name) { return }
  example = example.renamed(old_name, new_name)
  _ = example.signature()
}

// Two stacks that become one have to be in the same part. It isn't enough that their parts are
// joined, since either can be taken out with all of its stacks.
fn rename_homes(edit homes: Map<Signature, GroupId>, old_name: Str, new_name: Str)
    fails CantRename {
  proved require old_name != new_name
  claim fails == mixes_parts(old homes, old_name, new_name)
  claim if fails {
    identical(homes, old homes)
  } else {
    are_renamed(homes, old homes, old_name, new_name)
  }

  claim never fails :unknown_frame(_)
  claim if fails :same_stack(first, second) {
    first < second and would_share(old homes, first, second, old_name, new_name)
  }

  renamed = homes_with_new_name(homes, old_name, new_name)
  prove every signature, id in homes {
    renamed.has((signature.renamed(old_name, new_name), id))
      or (signature.renamed(old_name, new_name) == signature and not signature.calls.has(new_name))
  }

  prove every entry in renamed {
    entry.0.calls.has(new_name) and not entry.0.calls.has(old_name)
  }

  merged = one_home_each(renamed)
  homes.retain((signature, _) => not signature.calls.has(old_name))
  spec kept = homes
  for signature, id in merged {
    invariant every other: Signature {
      homes.get(other)
        == if merged.has(other) and not _rest.has(other) {
          merged.get(other)
        } else {
          kept.get(other)
        }
    }

    homes[signature] = id
  }
}

// Returns each stack that will have the new name, with its part. Only these can become one.
fn homes_with_new_name(
  homes: Map<Signature, GroupId>,
  old_name: Str,
  new_name: Str,
) -> List<(Signature, GroupId)> {
  claim every signature, id in homes {
    if signature.calls.has(old_name) or signature.calls.has(new_name) {
      result.has((signature.renamed(old_name, new_name), id))
    }
  }

  claim every entry in result {
    entry.0.calls.has(new_name)
      and any signature, id in homes { entry == (signature.renamed(old_name, new_name), id) }
  }

  var renamed = List<(Signature, GroupId)>()
  for signature, id in homes {
    if signature.calls.has(old_name) or signature.calls.has(new_name) {
      renamed.push((signature.renamed(old_name, new_name), id))
    }
  }

  renamed
}

fn one_home_each(entries: [(Signature, GroupId)]) -> Map<Signature, GroupId> fails CantRename {
  claim never fails :unknown_frame(_)
  claim if fails :same_stack(first, second) {
    first < second and any a in entries {
      any b in entries { a.0 == b.0 and a.1 == first and b.1 == second }
    }
  }

  claim if succeeds {
    (every entry in entries { result.get(entry.0) == entry.1 })
      and every signature, id in result { entries.has((signature, id)) }
  }

  var lowest = Map<Signature, GroupId>()
  for done, (signature, id) in entries {
    invariant every entry in entries[..done] {
      lowest.get(entry.0) is some(home) and home <= entry.1
    }

    invariant every known, home in lowest { entries.has((known, home)) }

    edit so_far = lowest.get_or_insert(signature, id)
    so_far = min(so_far, id)
  }

  clashes = entries.filter(((signature, id)) => lowest[signature] != id)
  if clashes.min_by(((signature, id)) => (lowest[signature], id)) is some((signature, id)) {
    prove entries.has((signature, id)) and entries.has((signature, lowest[signature]))
    fail :same_stack(lowest[signature], id)
  }

  lowest
}

// A stack that didn't have the old name keeps its outline. If several others become one, they get
// the shortest of theirs, so that the order in which they were reported doesn't matter.
fn rename_outlines(edit outlines: Map<Signature, Outline>, old_name: Str, new_name: Str) {
  proved require reports.all_fit(outlines)
  claim reports.all_fit(outlines)
  claim every signature, outline in old outlines {
    signature.calls.has(old_name) or outlines.get(signature) == outline
  }

  claim every signature, _ in outlines {
    ((old outlines).has(signature) and not signature.calls.has(old_name))
      or any earlier, _ in old outlines { earlier.renamed(old_name, new_name) == signature }
  }

  var shortest = Map<Signature, Outline>()
  for signature, outline in outlines {
    invariant reports.all_fit(shortest)
    invariant every known, _ in shortest {
      any earlier, _ in outlines { earlier.renamed(old_name, new_name) == known }
    }

    if not signature.calls.has(old_name) { continue }

    renamed = signature.renamed_outline(outline, old_name, new_name)
    edit kept = shortest.get_or_insert(signature.renamed(old_name, new_name), renamed)
    if (renamed.size, renamed[..]) < (kept.size, kept[..]) { kept = renamed }
  }

  outlines.retain((signature, _) => not signature.calls.has(old_name))
  for signature, outline in shortest {
    if not outlines.has(signature) { outlines[signature] = outline }
  }
}

// Every stack has its part under the new name, none has the old name, and none was made up.
spec fn are_renamed(
  homes: Map<Signature, GroupId>,
  earlier: Map<Signature, GroupId>,
  old_name: Text,
  new_name: Text,
) -> Bool {
  (every signature, id in earlier {
    homes.get(signature.renamed(old_name, new_name)) == id
      and (signature.calls.has(old_name) or homes.has(signature))
  })
    and every signature, id in homes {
      not signature.calls.has(old_name)
        and (earlier.get(signature) == id or any known, home in earlier {
          known.renamed(old_name, new_name) == signature and home == id
        })
    }
}

spec fn mixes_parts(homes: Map<Signature, GroupId>, old_name: Text, new_name: Text) -> Bool {
  any a, a_home in homes {
    any b, b_home in homes {
      a_home != b_home and a.renamed(old_name, new_name) == b.renamed(old_name, new_name)
    }
  }
}

// Each of the two parts has a stack that the rename would make the same as the other's.
spec fn would_share(
  homes: Map<Signature, GroupId>,
  first: Int,
  second: Int,
  old_name: Text,
  new_name: Text,
) -> Bool {
  any a, a_home in homes {
    any b, b_home in homes {
      a_home == first
        and b_home == second
        and a.renamed(old_name, new_name) == b.renamed(old_name, new_name)
    }
  }
}

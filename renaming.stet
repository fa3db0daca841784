// Gives a frame a new name in all that the history remembers.

part of failure_groups

// Why a frame can't be renamed. `same_stack` has the lowest two parts that would share a stack.
pub type CantRename = unknown_frame(Text) | same_stack(GroupId, GroupId)

CantRename is Shown {
  fn text(self) -> Text {
    match self {
      :unknown_frame(name) => "no remembered stack has the frame {name}"
      :same_stack(first, second) => "groups {first} and {second} would have the same stack"
    }
  }
}

// Records that a function was renamed, so that its known failures keep their groups under the new
// name. That may be one that's in use, unless a stack would then be in two parts.
pub fn History.rename_frame(edit self, old_name: Str, new_name: Str) fails CantRename {
  if not @homes.any((signature, _) => signature.calls.has(old_name)) {
    fail :unknown_frame(old_name)
  }

  if old_name == new_name { return }

  rename_homes(edit @homes, old_name, new_name)
  rename_outlines(edit @outlines, old_name, new_name)
  for edit group in @groups { group.example = group.example.renamed(old_name, new_name) }
  @kept_apart = @kept_apart.map(((first, second)) => {
    (first.renamed(old_name, new_name), second.renamed(old_name, new_name))
  })
}

// Two stacks that become one have to be in the same part. It isn't enough that their parts are
// joined, since either can be taken out with all of its stacks.
fn rename_homes(edit homes: Map<Signature, GroupId>, old_name: Str, new_name: Str)
    fails CantRename {
  renamed = homes.filter_map((signature, id) => {
    if signature.calls.has(old_name) or signature.calls.has(new_name) {
      some((signature.renamed(old_name, new_name), id))
    } else {
      none
    }
  })

  var lowest = Map<Signature, GroupId>()
  for (signature, id) in renamed {
    edit so_far = lowest.get_or_insert(signature, id)
    so_far = min(so_far, id)
  }

  pairs = renamed.map(((signature, id)) => (lowest[signature], id))
  if pairs.filter(pair => pair.0 != pair.1).min() is some((first, second)) {
    fail :same_stack(first, second)
  }

  homes.retain((signature, _) => not signature.calls.has(old_name))
  for signature, id in lowest { homes[signature] = id }
}

// A stack that didn't have the old name keeps its outline. If several others become one, they get
// the shortest of theirs, so that the order in which they were reported doesn't matter.
fn rename_outlines(edit outlines: Map<Signature, Outline>, old_name: Str, new_name: Str) {
  proved require reports.all_fit(outlines)

  var shortest = Map<Signature, Outline>()
  for signature, outline in outlines {
    if not signature.calls.has(old_name) { continue }

    renamed = signature.renamed_outline(outline, old_name, new_name)
    edit kept = shortest.get_or_insert(signature.renamed(old_name, new_name), renamed)
    if (renamed.size, renamed[..]) < (kept.size, kept[..]) { kept = renamed }
  }

  outlines.retain((signature, _) => not signature.calls.has(old_name))
  for signature, outline in shortest {
    if not outlines.has(signature) { outlines[signature] = outline }
  }
}

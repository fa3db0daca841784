// Describes a group of failures for a person to read.
import ./matching
import ./reports { Report, frame_counts }

pub data SharedFrame { name: Text, is_framework: Bool }

// Returns the failure that has most in common with the others.
internal fn representative(members: [Report], framework: Set<Text>) -> Report {
  require not members.is_empty()

  members[matching.most_typical_first(members, framework)[0]]
}

// Returns the frames of a stack that every member has, once each, in that stack's order.
internal fn shared_frames(
  stack: [Text],
  members: [Report],
  framework: Set<Text>,
) -> List<SharedFrame> {
  counts = frame_counts(members)
  shared = Set.of(stack).keys().filter(name => counts.get(name) == members.size)
  shared.map(name => SharedFrame { name, is_framework: framework.has(name) })
}

// Describes a group of failures for a person to read.
import ./framework { Framework }
import ./ranking
import ./reports { Report, frame_counts }

pub data SharedFrame { name: Text, is_framework: Bool }

// Returns a failure whose stack has most in common with the others, with that stack's usual
// message.
internal fn representative(members: [Report], framework: Framework) -> Report {
  require not members.is_empty()
  claim members.has(result) and has_commonest_message(result, members)

  stack = members[ranking.most_typical_first(members, framework)[0]].stack
  var counts = Map<Str, Int>()
  for done, member in members {
    invariant every message: Str {
      (counts.get(message) else 0) == count_saying(members[..done], stack, message)
    }

    if member.stack == stack { counts.increment(member.message) }
  }

  alike = members.filter(member => member.stack == stack)
  alike.min_by(member => (-counts[member.message], member.message[..])) else never
}

// Returns the frames of a stack that every member has, once each, in that stack's order.
internal fn shared_frames(
  stack: [Text],
  members: [Report],
  framework: Framework,
) -> List<SharedFrame> {
  proved require not members.is_empty()
  claim are_shared_frames(result, stack, members)

  counts = frame_counts(members)
  shared = Set.of(stack).keys().filter(name => counts.get(name) == members.size)
  prove every name in shared {
    stack.has(name) and every member in members { member.stack.has(name) }
  }

  prove every name in stack {
    if members.all(member => member.stack.has(name)) { shared.has(name) }
  }

  spared = framework.spared_in(stack)
  shared.map(name => SharedFrame { name, is_framework: framework.discounts(name, spared) })
}

// No message is more common than this one's, among the members that have exactly its stack.
internal spec fn has_commonest_message(shown: Report, members: [Report]) -> Bool {
  opaque
  every message: Text {
    count_saying(members, shown.stack, message) <= count_saying(members, shown.stack, shown.message)
  }
}

spec fn count_saying(members: [Report], stack: [Text], message: Str) -> Int {
  members.count(member => member.stack == stack and member.message == message)
}

internal spec fn are_shared_frames(
  shared: [SharedFrame],
  stack: [Text],
  members: [Report],
) -> Bool {
  opaque
  (every frame in shared { members.all(member => member.stack.has(frame.name)) })
    and every name in stack {
      if members.all(member => member.stack.has(name)) { shared.any(frame => frame.name == name) }
    }
}

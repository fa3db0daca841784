// A failure report, and the signature that identifies it whatever its depth of recursion.

// One failure. The stack starts with the frame that failed, and ends with the outermost caller.
// Kinds and frames are compared exactly as they're spelled.
pub data Report { kind: Text, message: Text, stack: List<Text> }

// Failures with the same signature are always in the same part. `calls` has each of the stack's
// frames once, in the order that they were first entered.
internal data Signature { kind: Text, calls: List<Text> }

internal fn Report.signature(self) -> Signature {
  claim result.kind == @kind and result.calls == folded(@stack)

  Signature { kind: @kind, calls: fold_recursion(@stack) }
}

internal fn Report.renamed(self, old_name: Str, new_name: Str) -> Report {
  claim result.kind == @kind and result.message == @message and result.stack.size == @stack.size
  claim folded(result.stack) == renamed_calls(folded(@stack), old_name, new_name)
  claim every at, frame in @stack {
    result.stack[at] == if frame == old_name { new_name } else { frame }
  }

  stack: List<Text> = @stack.map(frame => if frame == old_name { new_name } else { frame })
  proof renaming_keeps_folding(@stack, stack, old_name, new_name)
  Report { ..self, stack }
}

// Returns the signature that this one's reports have once they're renamed. If they had both names,
// the inner one's calls are now recursion.
internal fn Signature.renamed(self, old_name: Str, new_name: Str) -> Signature {
  claim result.kind == @kind and result.calls == renamed_calls(@calls, old_name, new_name)

  var calls = List<Text>()
  for frame in @calls {
    if frame == old_name or frame == new_name {
      calls.push_unique(new_name)
    } else {
      calls.push(frame)
    }
  }

  Signature { kind: @kind, calls }
}

// Returns a report that has this signature, and no recursion or message.
internal fn Signature.plain_report(self) -> Report {
  Report { kind: @kind, message: "", stack: @calls.reversed() }
}

// A stack with just the innermost and outermost call of each function, as positions in its
// signature's `calls`. Those show which frames are in a cycle, and don't grow with its depth.
internal type Outline = List<Size>

internal fn Signature.outline(self, stack: [Text]) -> Outline {
  proved require every frame in stack { @calls.has(frame) }
  claim @fits(result)

  var positions = Map<Str, Size>()
  for position, frame in @calls {
    invariant every name in @calls[..position] { positions.has(name) }
    invariant every _, known in positions { known < position }

    positions[frame] = position
  }

  whole = stack.map(frame => positions[frame])
  prove every position in whole { position < @calls.size }

  var outermost = List.filled(@calls.size, 0), is_met = List.filled(@calls.size, false)
  for at, position in whole { outermost[position] = at }

  var outline = Outline()
  for at, position in whole {
    if not is_met[position] or at == outermost[position] { outline.push(position) }
    is_met[position] = true
  }

  outline
}

// Returns a report that's compared just as the one that was outlined would be. If there's no
// outline, the folded stack is all that's known.
internal fn Signature.remembered_report(self, outlines: Map<Signature, Outline>) -> Report {
  proved require all_fit(outlines)

  outline = outlines.get(self) else return @plain_report()
  Report { kind: @kind, message: "", stack: outline.map(position => @calls[position]) }
}

// Returns the outline that a stack has once it's renamed.
internal fn Signature.renamed_outline(
  self,
  outline: Outline,
  old_name: Str,
  new_name: Str,
) -> Outline {
  proved require @fits(outline)
  claim @renamed(old_name, new_name).fits(result)

  report = Report { kind: @kind, message: "", stack: outline.map(position => @calls[position]) }
  @renamed(old_name, new_name).outline(report.renamed(old_name, new_name).stack)
}

internal fn Signature.fits(self, outline: Outline) -> Bool {
  outline.all(position => position < @calls.size)
}

internal spec fn all_fit(outlines: Map<Signature, Outline>) -> Bool {
  every signature, outline in outlines { signature.fits(outline) }
}

// Returns one report for each signature. Which one doesn't depend on the order of the run.
internal fn distinct_reports(run: [Report]) -> Map<Signature, Report> {
  claim every signature, report in result { report.signature() == signature and run.has(report) }
  claim every signature, report in result { signature.calls == folded(report.stack) }
  claim every report in run { result.has(report.signature()) }

  var distinct = Map<Signature, Report>()
  for report in run {
    edit kept = distinct.get_or_insert_by(report.signature(), () => report)
    if report.comes_before(kept) { kept = report }
  }

  distinct
}

// An order for breaking ties, which puts shallow stacks first since they're easier to read.
internal fn Report.comes_before(self, other: Report) -> Bool {
  (@stack.size, @stack[..], @kind[..], @message[..])
    < (other.stack.size, other.stack[..], other.kind[..], other.message[..])
}

// Each frame that's in some of the reports, and how many of them it's in.
internal fn frame_counts(reports: [Report]) -> Map<Str, Int> {
  claim every frame: Str { (result.get(frame) else 0) == count_having(reports, frame) }
  claim every _, count in result { 1 <= count <= reports.size }
  claim every report in reports {
    every frame in report.stack { result.has(frame) }
  }

  var counts = Map<Str, Int>(), counted = Set<Str>()
  for done, report in reports {
    invariant every name: Str {
      (counts.get(name) else 0) == count_having(reports[..done], name)
    }

    counted.clear()
    for at, frame in report.stack {
      invariant every name: Str { counted.has(name) == report.stack[..at].has(name) }
      invariant every name: Str {
        (counts.get(name) else 0) == count_having(reports[..done], name) + Int(counted.has(name))
      }

      if counted.add(frame) { counts.increment(frame) }
    }
  }

  counts
}

internal spec fn count_having(reports: [Report], frame: Str) -> Int {
  reports.count(report => report.stack.has(frame))
}

// Leaves out each call to a function that was already on the stack. Collapsing repeated blocks
// wouldn't do, since its answer depends on which block is collapsed first. The outermost call is
// the one that's kept, so it doesn't matter where in a cycle the stack overflowed.
fn fold_recursion(stack: [Text]) -> List<Text> {
  claim result == folded(stack)

  var calls = List<Text>(), entered = Set<Str>()
  for at, frame in reverse stack {
    invariant every name: Str { entered.has(name) == stack[at..].has(name) }

    if entered.add(frame) { calls.push(frame) }
  }

  calls
}

pub spec fn folded(stack: [Text]) -> [Text] {
  claim every frame in stack { result.has(frame) }

  frame = stack.first() else return []
  callers = stack[1..]
  if callers.has(frame) { folded(callers) } else { folded(callers) + [frame] }
}

// Frames that only repeat ones further out make no difference, wherever they are in a stack.
pub proof fn repeats_are_ignored(inner: [Text], repeats: [Text], outer: [Text]) {
  require every frame in repeats { outer.has(frame) }

  claim folded(inner + repeats + outer) == folded(inner + outer)

  // Take off one frame at a time, from the innermost.
  if inner.size > 0 {
    repeats_are_ignored(inner[1..], repeats, outer)
    prove (inner + repeats + outer)[1..] == inner[1..] + repeats + outer
    prove (inner + outer)[1..] == inner[1..] + outer
  } else if repeats.size > 0 {
    repeats_are_ignored(inner, repeats[1..], outer)
    prove (inner + repeats + outer)[1..] == inner + repeats[1..] + outer
  }
}

// Folding can't force together two stacks that went through different functions.
pub proof fn no_frame_is_lost(stack: [Text], frame: Text) {
  claim folded(stack).has(frame) == stack.has(frame)
}

internal spec fn renamed_calls(calls: [Text], old_name: Text, new_name: Text) -> [Text] {
  claim result.has(new_name) == (calls.has(old_name) or calls.has(new_name))
  claim every frame: Text {
    frame == new_name or result.has(frame) == (frame != old_name and calls.has(frame))
  }

  claim result.has(new_name) or result == calls

  frame = calls.last() else return []
  callers = renamed_calls(calls[..calls.size - 1], old_name, new_name)
  if frame != old_name and frame != new_name { return callers + [frame] }
  if callers.has(new_name) { callers } else { callers + [new_name] }
}

// A stack can be renamed before or after it's folded, so a history can do without the whole of it.
proof fn renaming_keeps_folding(stack: [Text], renamed: [Text], old_name: Text, new_name: Text) {
  require renamed.size == stack.size and every at, frame in stack {
    renamed[at] == if frame == old_name { new_name } else { frame }
  }

  claim folded(renamed) == renamed_calls(folded(stack), old_name, new_name)

  if stack.size > 0 {
    renaming_keeps_folding(stack[1..], renamed[1..], old_name, new_name)
    no_frame_is_lost(stack[1..], stack[0])
  }
}

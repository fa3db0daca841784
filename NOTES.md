# Notes

## Open questions about the spec
- **What differs "only in recursion depth"?** Taken to mean that two stacks are the same once every
  call to a function that was already on the stack is left out. That covers direct, mutual and nested
  recursion, and a cycle that stops partway round. So two failures in different functions of one cycle
  can be forced together, unless their frames carry line numbers: `log a b log main` and
  `a b log main` can't even be kept apart.
- **Must a stack that never entered a cycle, or was cut off inside it, always land with the others?**
  The spec can be read that way, but here it goes by similarity, and README.md lists when that parts
  them. Dropping whole cycles would force together different bugs between two calls of one dispatcher,
  and would regroup the stacks in saved histories. With the default options, two cases stand out:
  - An overflow through four or more functions can get a second group, if only some of its traces are
    cut off.
  - Keeping `leaf walk v w walk load t1` apart from `leaf walk save t2` sends a known
    `leaf walk v w walk save t2` with the first, since a history doesn't remember which frames were a
    cycle's. Remembering that would change what's saved.
- **Should a frame that's in every stack ever count in full?** The spec says to discount it, but then
  a night with one bug would have a group for each test. So it's a guess, which can be wrong either way,
  as README.md lists. Most of all, 50 tests that each fail in their own call of one assertion make one
  group, unless `framework_prefixes` names it. The alternative is to make the caller name frameworks.
- **Is one frame in common enough?** Not by default, so a function that calls itself for ever gets a
  group for each caller. A lower default would also join different failures that have the same caller.
- **Which "two" does a person keep apart?** Taken to mean two failures. Two groups need no decision,
  since groups are never merged.
- **What if a person wants to part two stacks that differ only in recursion depth?** The two rules
  can't both hold, so the request is refused.
- **Who says that a group is fixed?** A person does. A quiet night isn't taken for a fix.
- **Should dividing a group bring back its mark as fixed?** It doesn't. If a group held two bugs, and
  the unfixed one made it `back`, the fixed one is `continuing` when it returns, unless it's marked again.
- **Does the message affect grouping?** No. The spec groups by stacks, so it's only shown.

## Rules that must always hold
1. Every failure is in exactly one group.
2. Failures of different kinds never share a group.
3. Stacks that differ only in recursion depth always land together.
4. Adding reports never renumbers a group: a failure that I've seen before gets the number that it had.
5. Two failures that I chose to keep apart stay apart.
6. A bug that I marked as fixed is labeled as back when it fails again, and only a group that I
   haven't seen is labeled as new.
7. A new stack joins the nearest of the groups of its kind that are near enough, and starts one only
   if there are none.
8. A history that I saved can always be loaded again, with every number and decision.

## Other rules
- Failures with no stack make one group for each kind.
- A group's representative and shared frames come from the current run. Its example is the failure
  that it was made for, and never changes.
- A run's new groups are numbered starting with the most typical stack, which is usually the largest
  bug's. Groups of the same size are listed by number.
- A stack that's equally near to two groups' examples joins the older, even if a decision added one.
- When a group is divided, the side with its example keeps the number. Both sides keep its mark as
  fixed, and neither is labeled as new, since their failures have been seen before.
- A divided group's stacks are compared without their recursion, and one that's equally near to both
  failures stays. If the example is equally near to both, the first failure's side keeps the number.
- If a run has one new stack at several depths, the shallowest is the one that's compared.
- Both failures of a decision become examples for later stacks, even if they were already apart.
- A decision can't be taken back. A mark as fixed lasts until the group fails again.

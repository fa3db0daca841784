# Notes

## Open questions about the spec
- **What differs "only in recursion depth"?** Taken to mean that two stacks are the same once every
  call to a function that was already on the stack is left out. That covers direct, mutual and nested
  recursion, and a cycle that stops partway round. So two failures in different functions of one cycle
  can be forced together, unless their frames carry line numbers.
- **Must a stack that never entered a cycle, or was cut off inside it, always land with the others?**
  The spec can be read that way, but here it goes by similarity, and README.md lists when that parts
  them. Dropping whole cycles would force together different bugs between two calls of one dispatcher,
  and would regroup the stacks in saved histories.
- **Which "two" does a person keep apart?** Taken to mean two failures. Two groups need no decision,
  since groups are never merged.
- **What if a person wants to part two stacks that differ only in recursion depth?** The two rules
  can't both hold, so the request is refused.
- **Who says that a group is fixed?** A person does. A quiet night isn't taken for a fix.
- **Does the message affect grouping?** No. The spec groups by stacks, so it's only shown.

## Rules that must always hold
1. Every failure is in exactly one group.
2. Failures of different kinds never share a group.
3. Stacks that differ only in recursion depth always land together.
4. Adding reports never renumbers a group: a failure that I've seen before gets the number that it had.
5. Two failures that I chose to keep apart stay apart.
6. A bug that I marked as fixed is labeled as back when it fails again, and only a group that I
   haven't seen is labeled as new.
7. A new stack joins the nearest group of its kind, and starts one only if none is near enough.
8. A history that I saved can always be loaded again, with every number and decision.

## Other rules
- Failures with no stack make one group for each kind.
- A group's representative and shared frames come from the current run. Its example is the failure
  that it was made for, and never changes.
- A run's new groups are numbered starting with the most typical stack, which is usually the largest
  bug's. Groups of the same size are listed by number.
- A stack that's equally near to two groups' examples joins the older, even if a decision added one.
- When a group is divided, the side with its example keeps the number. Both sides keep its mark as
  fixed, and neither is labeled as new, since their failures have been seen before.
- A divided group's stacks are compared without their recursion, and one that's equally near to both
  failures stays. If the example is equally near to both, the first failure's side keeps the number.
- If a run has one new stack at several depths, the shallowest is the one that's compared.
- Both failures of a decision become examples for later stacks, even if they were already apart.
- A decision can't be taken back. A mark as fixed lasts until the group fails again.

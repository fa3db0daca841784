# Notes

## Open questions about the spec
None.

## Rules that must always hold
1. Every failure is in exactly one group.
2. Failures of different kinds never share a group, even by a join.
3. Stacks that differ only in recursion depth always land together.
4. A failure that I've seen before gets the number that it had, until I join, divide or take a part out
   of its group. If I rename one of its frames, it has that number under the new name.
5. Two failures that I chose to keep apart stay apart. No run or join overrides that.
6. A group that I marked as fixed is labeled as back when any of its parts fails again, and only a
   group that I haven't seen is labeled as new.
7. A new stack lands in the nearest of the parts of its kind that are near enough, just as it would
   with no join, and starts a group only if there are none.
8. A history that I saved, with this version or an earlier one, can always be loaded again, with every
   number, mark, decision and join.
9. When I divide a part, a stack goes with the failure that it's more like, judged as a new stack
   would be. So near enough beats nearer.
10. Groups that I joined stay one group, whatever is added, marked, saved or loaded, until I take a part
    out or keep two of their failures apart.
11. Every number that I've been given leads to exactly one current group, and none is ever reused.
12. A rename that's refused changes nothing.
13. At the default similarity or above, two stacks aren't near enough if one has two or more frames on
    top of where the other failed, whichever came first. A stack failed in its innermost frame that
    isn't discounted, or in the whole cycle if that's in one. A frame on top doesn't count if it's
    discounted, or in a cycle in either stack, even one in which it only calls itself.

## Other rules
- Stacks that fold alike can't be kept apart, even if they fail in different functions, as
  `log a b log main` and `a b log main` do.
- Failures with no stack make one group for each kind.
- Only a person marks a group as fixed. A quiet night isn't taken for a fix.
- A run's new groups are numbered starting with the most typical stack, which is usually the largest
  bug's.
- A frame may count for one bug and be discounted for those that pass through it, and each group's
  shared frames are marked accordingly. It counts for a stack with up to two other frames above it that
  count, unless nothing under it counts, as with a test runner.
- Where failures branch off inside a bug's frames, the bug is "larger" if it has three stacks or more,
  and more than any one other branch. The frame that it keeps by that is still discounted for the others.
- If a run has one new stack at several depths, the shallowest is the one that's compared. That one
  also stands for all that fold like it in every later division, except that the division's own two
  failures are compared as the person gives them. For a stack from a history without outlines, it's the
  shallowest in the first run in which it fails again.
- In a division, a stack that's equally near to both failures stays. If the example is equally near to
  both, the first failure's side keeps the number.
- Both failures of a decision become examples even if they were already apart.
- When a rename makes stacks of one part alike, and one of them didn't have the old name and has an
  outline, that stands for them in later divisions. Otherwise their shortest outline does.
- Two decisions that a rename makes alike are both still listed.

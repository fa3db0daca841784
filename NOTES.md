# Notes

## Open questions about the spec
None.

## Rules that must always hold
1. Every failure is in exactly one group.
2. Failures of different kinds never share a group.
3. Stacks that differ only in recursion depth always land together.
4. Adding reports never renumbers a group: a failure that I've seen before gets the number that it had,
   until I join, divide or take a part out of its group, or rename one of its frames (see 13).
5. Two failures that I chose to keep apart stay apart.
6. A group that I marked as fixed is labeled as back when any of its parts fails again, and only a
   group that I haven't seen is labeled as new.
7. A new stack lands in the nearest of the parts of its kind that are near enough, just as it would
   with no join, and starts a group only if there are none.
8. A history that I saved, with this version or an earlier one, can always be loaded again, with every
   number, mark, decision and join.
9. When I divide a part, a stack goes with the failure that it's more like, judged as a new stack
   would be. So near enough beats nearer.
10. Groups that I joined stay one group, whatever is added, marked, saved or loaded, until I part them.
11. Every number that I've been given leads to exactly one current group, and none is ever reused.
12. No join mixes kinds or overrides a decision to keep apart.
13. After I rename a frame, a known failure that's spelled with the new name is in the group that it
    was in under the old one.
14. A rename that's refused changes nothing.
15. At the default similarity, two stacks aren't near enough if one has two or more frames on top of
    where the other failed, whichever came first. Frames that are discounted or in a cycle don't count.

A group that was never joined has one part, which is itself.

## Other rules
- Stacks that fold alike can't be kept apart, even if they fail in different functions, as
  `log a b log main` and `a b log main` do.
- Rule 15 also holds at any higher similarity, and in a division.
  A stack failed in its innermost frame that isn't discounted, or in the whole cycle if that's in one.
  A frame on top doesn't count if it's in a cycle in either stack, even one that only calls itself.
- A frame may count for one bug and be discounted for those that pass through it, and each group's
  shared frames are marked accordingly. It counts for a stack with up to two other frames above it that
  count, unless nothing under it counts, as with a test runner.
- Where failures branch off inside a bug's frames, the bug is "larger" if it has three stacks or more,
  and more than any one other branch. The frame that it keeps by that is still discounted for the others.
- Only a person marks a group as fixed. A quiet night isn't taken for a fix.
- Failures with no stack make one group for each kind.
- A group's representative and shared frames come from the current run. Its example is the failure
  that it was made for, and only a rename changes it.
- A run's new groups are numbered starting with the most typical stack, which is usually the largest
  bug's. Groups of the same size are listed by number.
- A stack that's equally near to two parts' examples goes to the older part, whatever group that's in,
  and even if a decision added one.
- When a part is divided, the side with its example keeps the number. Both sides keep its mark as
  fixed, and neither is labeled as new, since their failures have been seen before.
- Dividing a group doesn't bring back a mark as fixed that one of its bugs cleared.
- In a division, a stack that's equally near to both failures stays. If the example is equally near to
  both, the first failure's side keeps the number.
- If a run has one new stack at several depths, the shallowest is the one that's compared. That one
  also stands for all that fold like it in every later division, whatever shapes are seen afterwards.
  For a stack from an older history, it's the shallowest in the first run in which it fails again.
- The two failures of a division are compared in the shapes that the person gives.
- Both failures of a decision become examples for later stacks, even if they were already apart.
- No decision changes which frames a later run discounts. The groups that a division makes don't count
  among the groups or the stacks for that, and the side that keeps its number counts as it did.
- A decision can't be taken back. A mark as fixed lasts until the group fails again.
- A joined group goes by its lowest part's number, and is marked as fixed if any that were joined was.
- A join is refused whole for the first of these: an empty list or an unknown number, different kinds,
  a decision to keep apart. It names the lowest unknown number, or the earliest decision.
- A part that's taken out has all of its stacks, and both sides have the mark that the group has then.
  That records no decision.
- Keeping apart two failures of different parts takes out the higher-numbered part, whole. If they're
  in one part, only that is divided, and the side with the new number leaves the joined group.
- Current groups are listed by number.
- A rename changes each frame that's spelled exactly as the old name, in every kind of failure, and no
  kind, message or prefix. It's done once, so the old name is unknown afterwards. It isn't a run.
- A rename is refused if no remembered stack has the old name. Otherwise a frame can be renamed to its
  own name, which changes nothing, or to one that's in use.
- A stack that had both names is recursive after a rename, and is folded like any other.
- A rename that would put one stack in two parts is refused, even if they're joined, and names the
  lowest such pair.
- Stacks of one part that a rename makes alike become one. If one of them didn't have the old name and
  has an outline, that stands for them in later divisions. Otherwise their shortest outline does.
- Two decisions that a rename makes alike are both still listed.

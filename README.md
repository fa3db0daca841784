# failure_groups

A night of tests can leave thousands of failures that come from a few bugs. This Stet package groups
the failures by their call stacks, and gives each group a number that it keeps from one night to the
next. It labels each group as new, continuing, or back after you fixed it.

## Grouping a night's failures
Add the package to your program with `stet add PATH/TO/THIS/FOLDER local/failure_groups`. Each night,
load the history, add all of the night's failures as one *run*, and save the history again.

```stet
import local/failure_groups { Group, History, Report }

fn show(night: Str, groups: [Group]) {
  for group in groups {
    message = group.representative.message
    Console.print("{night}: #{group.id} {group.status.name} {group.members} {message}")
  }
}

fn main() {
  // Each stack starts with the frame that failed.
  run = [
    Report { kind: "TypeError", message: "no name", stack: ["label", "draw", "test_menu"] },
    Report { kind: "TypeError", message: "no name", stack: ["label", "draw", "draw", "test_tree"] },
    Report { kind: "Timeout", message: "after 30s", stack: ["read", "send", "test_mail"] },
  ]

  var history = History.new()
  show("Monday", history.add_run(run))
  history.mark_fixed(2)      // Someone thinks that they've fixed the timeout.
  saved = history.to_json()  // Keep this text in a file or a database until the next night.

  history = History.from_json(saved)
  show("Tuesday", history.add_run(run))
}
```
It prints each group's number and label, the positions of its failures in the run, and a message:
```text
Monday: #1 new [0, 1] no name
Monday: #2 new [2] after 30s
Tuesday: #1 continuing [0, 1] no name
Tuesday: #2 back [2] after 30s
```
The groups are a guess, which you can correct by *joining* groups or by *keeping two failures apart*.
Groups that you join become the *parts* of one group, and any other group is its own only part. Each
part has an *example*, which is the failure that it was made for. A new stack *lands in* the part with
the nearest example, or starts a group if none is near enough. demo/main.stet is a longer program, in
which a person keeps two failures apart.

## What's proved
These hold for any reports, options and series of calls, unless memory runs out. They rely on Stet's
own libraries, such as its JSON reader. No rule is left to a check at run time, except that a history
is checked as it's loaded.

**Any call**
- No call panics or runs for ever.
- Failures of different kinds never share a group.
- Two failures of one kind are in the same group if one only adds calls to functions that are already
  further out on its stack, as deeper recursion does. Leaving those calls out is called *folding*.
- Every number that was given out is a part of exactly one current group, and keeps its example, which
  only a rename respells. A group lists exactly its own parts, in order.
- A history that this version saves always loads again, and is the same history.

**Adding a run**
- Each failure is listed once, in exactly one of the groups returned, and no group is empty.
- A run never changes the number of a failure that has one.
- A new stack starts a group only if no earlier example of its kind is near enough. Otherwise it lands
  in the part with the nearest such example, counting those that this run made, and a tie goes to the
  older part. Failures that were kept apart count as examples too.
- A group is labeled `new` exactly when this run made it. Any other is `back` if it was marked as
  fixed, and otherwise `continuing`. A run clears the marks of just the groups that it returns.
- Groups are listed largest first, and then by number. A group's representative is one of its
  members, and no message is more common than its own among those with exactly its stack. Its shared
  frames are just those that all of the members have.
- Each of the run's stacks has an *outline* afterwards, which is a short record of how it recursed.
  Only renaming one of its frames can change that.

**Keeping two failures apart**
- The decision is recorded, and the two stay in different groups, whatever you do later.
- It's refused only if one hasn't been seen, or the two are the same once they're folded. Then nothing
  changes.
- If they share a part, it's *divided*. Each other stack in it goes with the failure that's near
  enough, or with the nearer if both or neither are. The side with the part's example keeps the number,
  and the other becomes a group by itself, with the next number. Both keep its mark as fixed, and no
  other part or join changes.
- If they're in two parts of one group, the higher-numbered part is taken out. No other join is undone.

**Joining and taking out**
- A join puts all the parts of the named groups under their lowest number, and is marked as fixed just
  if one of them was. Nothing else changes. A group's parts always have the same mark.
- A join is refused exactly for the reasons under "Calls", and gives the first that applies. Then
  nothing changes.
- A part that's taken out is a group by itself. The other parts stay together, and no stack or mark
  changes. Only an unknown number is refused.
- Two joined parts stay together until you take one out, or keep apart two failures of their group.

**Renaming a frame**
- Each known failure, spelled with the new name and at any depth, is in the group that it was in. None
  is known by the old name any more.
- Examples and decisions only change in that frame, and no number, mark or join changes.
- A rename is refused exactly when no remembered stack has the old name, or two stacks in different
  parts would become one. Then nothing changes. Renaming a frame to its own name changes nothing either.

## What's only tested
**It isn't proved that a group is one bug, or that a bug gets one group.** So a `new` group may be an
old bug, and one that's `back` may be another bug. "Limits" says when. Where a rule above compares
stacks, the choice is proved, but the measurements that it's made from are not.

- **The measurements** are compared with a slow, plain model on generated runs and decisions. That
  covers the distance between stacks, what's near enough, the rule of two frames on top, which stacks
  start groups, and the shape in which a stack is compared and outlined. It also covers the
  representative's stack, ties between messages, and the order and marks of the shared frames.
- **The guess at which frames to discount** is tried on made-up nights of up to 4,000 failures with
  known causes, and on generated nights and pairs of nights, with up to six bugs of ten or more failures
  each. Other generated nights have bugs that pass through another's frames or branch off inside them.
  No test uses a real project's logs.
- **Recursion** is tried on generated cycles of up to 12 functions. It only separates two stacks in the
  five ways under "Limits", each of which has a test, and never if they'd land together without it.
- **Outlines** are tried on generated stacks. One has at most two calls of each function, weighs the
  same as its stack, and is renamed as its stack would be. So in a division, a known stack takes the
  side that a new one would, if the same frames are discounted.
- **Joins and decisions** don't change which frames a later run discounts, and **the order of a run's
  reports** doesn't change the groups or their numbers. Both are tried on generated runs.
- **A rename** is compared with the model for which outline it keeps when stacks become one, and for
  naming the lowest pair of parts when it's refused.
- **Loading** is tried on histories that earlier versions saved, which keep their numbers, marks and
  decisions, and on ones that are cut short or contradict themselves, which are refused.

## How it groups
1. Each stack is folded. One that has been seen before goes where it went then.
2. Frames that are in most of the stacks are *discounted*, so that they count for almost nothing, unless
   they look like one bug's own. So is a *helper*, such as an assertion, that's on top of most of the
   examples. A bug's innermost frames still count for it when other bugs are called through them, and
   failures that branch off inside a larger bug's frames leave it two.
3. A new stack is lined up with each example. A frame counts for three fifths of the one above it, so
   by default two innermost frames in common are about enough, and a different innermost frame is about
   too much. The frames of a cycle count for less, but two stacks are also near enough if they would be
   once they're folded.
4. Two stacks aren't near enough if one has two or more frames on top of where the other failed.
   Frames that are discounted or in a cycle don't count.

## Calls
| On a `History` | What it does |
|-|-|
| `add_run(reports, options)` | Groups a run's failures, and returns the groups that got any. |
| `mark_fixed(id)` | Records a fix. Any part's number stands for its whole group. |
| `join(ids)` | Makes one group of several, and returns its number. Each part keeps its stacks and examples. |
| `take_out(id)` | Makes a part a group again, with all of its stacks. You can join it again later. |
| `keep_apart(first, second, options)` | Records that two failures have different causes. |
| `rename_frame(old_name, new_name)` | Renames each frame that's spelled exactly so, in every kind of failure. Call it **before you add a run that has the new name.** |
| `group_of(report)` | Returns the current group of a failure that has been seen before. |
| `current_id(id)` | Returns the group that a number now leads to, or none if it was never given out. |
| `current_groups()` | Lists each group once, by number, with its `id`, `is_fixed` and `parts`. |
| `groups`, `kept_apart` | List every part, with its example and its group's mark, and every decision. |
| `to_json()`, `History.from_json(saved)` | Save and load the history. |

A `Group` has an `id`, the numbers of its `parts`, a `status`, its `members` as positions in the run, a
`representative`, and the `shared_frames`, each of which says whether it `is_framework`.

A join fails with the first `CantJoin` that applies: `no_groups`, `unknown_group(id)` with the lowest
such number, `different_kinds`, or `kept_apart(first, second)` with the earliest such decision. A rename
fails with a `CantRename`: `unknown_frame(name)`, or `same_stack(first, second)` with the lowest two
parts that would share a stack.

You can leave out the `Options`. They only affect where stacks go when they're first seen or divided.

| Option | Default | What it does |
|-|-|-|
| `min_similarity` | 62 | Says how alike, in percent, a stack and an example must be. Raise it for more groups. |
| `framework_prefixes` | none | Frames that start with one of these are always discounted, as in `["org.junit."]`. |
| `application_prefixes` | none | Frames that start with one of these never are. This list wins. |

## Limits
Stacks alone don't always show which frames are a framework's, so **name both your frameworks and your
own code in the options if you can.** A run never merges or divides the groups that you have. To try
some options first, add the run to a `copy` of the history.

### Different bugs share a group
**A helper may go unnoticed.** Name it in `framework_prefixes`, and keep apart the bugs that already
share a group. These are the known cases:
- The helper is on top of half of the stacks or fewer, even if the others pass through it further down.
- The failures have only one frame of their own under it, as when tests call an assertion directly.
- The largest bug has two varying frames between its own and the helper's.
- Over 100 bugs are under it, and ten or more stacks aren't.
- One bug floods the run, and another under the same helper has only one failure, which the flood hides.
- Two bugs under it each repeat just one stack, however often.
- The night is small and the history is long, since old examples count among the stacks. That also holds
  real bugs together: twenty one-bug nights of real tracebacks gave 30 groups with a long history, and
  78 without.
- Each night has one failure. Those never show a helper, so a new bug under it may be labeled `back`.
- You divided the bugs under it yourself. The parts that a division makes are left out of the guess,
  though their failures count in any run that has them. So the next bug may land in one of them.

**Failures that branch off inside a larger bug's frames may share its group.** If that was made for one
of them, a later run may give the bug its own. Keep them apart.

**A helper's last frame may be taken for the largest bug's.** If what's under it is really a function
that the helper is entered by, bugs with one frame of their own under that share a group. Name both the
helper and that function in `framework_prefixes`.

**A failure in a function may share a group with bugs in the code that it calls.** Keep them apart. The
rule of two frames on top misses these cases:
- With one frame on top, `a f g` lands with `f g`, and so can several such bugs.
- Frames in a cycle don't count, so `a a b f g` lands with `f g`, though `a b f g` doesn't.
- Only examples are compared, so `a b f g` and `f g` can both land with `b f g`.
- The rule is off if `min_similarity` is below the default.

### One bug has several groups
You can always join them. But **a join doesn't teach the grouping anything,** so a later stack that's
near no example still starts a group, and you have to join that one too. These are the known causes:

- **Kinds and frames are compared exactly as they're spelled.** Leave out addresses, and anything else
  that changes from build to build.
- **A bug that looks like a helper gets a group for each caller.** Name its frames in
  `application_prefixes`. These are the known cases:
  - It's in most of the stacks, and its callers each have frames of their own, as they often do in a
    run of ten failures or so. Other bugs' stacks count for that if they fail within two calls of it.
  - You named a framework but not your own code. Without the framework's frames between them, a lambda
    and its test can look like a bug's frames.
  - It has most of the parts, and three or more of them differ only in their callers, as after a run
    with a high `min_similarity`. Joining them doesn't end that.
  - Other failures branch off inside its frames. Only the largest bug there is left two frames, and
    only if it has three failures or more and its callers don't look like bugs of their own.
- **A bug with only one frame of its own gets a group for each caller,** as a function that calls itself
  for ever does. A `min_similarity` of 40 puts those together, but also different failures that have
  the same callers.
- **A bug that fails both in a function and two calls further in gets two groups.** Join them, or name
  what's on top in `framework_prefixes`.

### Two depths of a recursion are in different groups
Stacks that fold alike always land together. That covers whole stacks that have been through every
function of a cycle, however often, and wherever in it they stop. But a stack folds differently if it
never entered the cycle or stopped partway through its first turn, or if it was cut off inside the
cycle, as by a limit on a trace's length. Two such stacks that are otherwise alike can be separated in
five ways. Join their groups, unless another remedy is given.
1. Neither shows a function twice, or just one was cut off and they stop in different functions of the
   cycle. Only then can they be too far apart by default.
2. `min_similarity` is above the default. Leave it at the default.
3. A frame of the cycle or above it is discounted, whether you declared it or it was guessed. Name it
   in `application_prefixes`.
4. Another example is near enough to just one of them, or each is nearest to a different part's.
5. You kept them apart, or divided their part and they took different sides.

### A division doesn't give what you expected
A decision can't be taken back, so try it on a `copy` first. If a stack took the wrong side, keep it
apart from that side's failure, and join it to the right group.
- **A division works best from two failures with the same callers.** Otherwise some stacks may be
  sorted by their callers, and not by their bug. Pick such a pair.
- **A dispatcher that's on the stack twice looks like recursion,** so what's between its calls counts
  for little. If that's where your two failures differ, name the dispatcher in `framework_prefixes`.
- **A cycle can decide a stack's side** if it's otherwise about as near to both failures, as when those
  only differ far below the cycle. Pick two that recurse alike. The cycle counts in full if its
  function is discounted, which `application_prefixes` prevents.
- **A division may discount other frames than a run would,** since it guesses from every known stack.
  Give it your prefixes too.
- **A division doesn't bring back a mark as fixed** that the other bug cleared. Mark the group again.

### A group shows an odd message
Messages are only shown, and never move a failure. The representative has the stack that has most in
common with the others, and the commonest message of the members with exactly that stack. A tie goes to
the message that sorts first. So if each test has its own stack, an odd message can be shown. Read the
others through `members`.

### A rename is refused, or does more or less than you expected
- **Two stacks in different parts can't become one,** since one would lose its number. That includes
  stacks that would differ only in recursion depth, and parts that are joined. It happens if a run has
  already given the renamed failures new groups. Then rename in a history that you saved before that
  run, and add the run again. Or do without the rename, and join each new group to its old one.
- **Renaming to a name that's in use can't be undone,** since renaming it back also changes the frames
  that had it all along. Stacks of one part may become one, and a stack that had both names is now
  recursive. To swap two names, go through a third that isn't in use.
- **A rename isn't an alias.** If the old name turns up later, it's a frame that the history hasn't
  seen, so respell it in those reports. Update your lists of prefixes yourself too.

### It's slow, or the history is large
A run of 4,000 failures of six bugs takes under half a second. If all 4,000 are unrelated, they take
about three seconds, and longer once there are thousands of groups.
- **Adding failures one at a time is slow.** With 200 known groups, 4,000 failures took 46 s that way,
  and 0.6 s in one call. Add a run in one call.
- **Changing `min_similarity` can be slow.** If a higher one separates 4,000 alike failures, they take
  half a minute. A lower one can make thousands of unrelated failures take minutes. Leave it at the
  default for such runs, and join or divide groups instead.
- **A history never shrinks.** It remembers every distinct stack, in about 3.5 KB for 60 frames. Deeper
  recursion takes no more room, except in the examples, which are kept whole. Each division or rename
  reads every stack. After 30 full nights, a division takes about five seconds. A rename takes a fifth
  of a second for a rare frame, and two or three seconds for one that's in every stack. The only remedy
  is to start a new history, which numbers its groups from 1 again.

### A damaged history loads without a word
One that's cut short or contradicts itself is refused, but a changed frame, outline, mark or join may
go unnoticed. Keep a checksum of your own if that matters.

## Earlier versions
This version loads the histories of every earlier one, with these limits:
- **A history from before outlines has none.** Until one of its stacks fails again, a division compares
  that stack and the two failures folded, so a cycle's frames count in full. Earlier divisions stay as
  they were made.
- **Earlier versions didn't record when two failures were already apart.** In their histories, such a
  decision may leave one part that a run made out of the guess at helpers. Name the helper in
  `framework_prefixes`.
- **A bug that an earlier version scattered over most of the parts goes on scattering,** even if you
  join them. Name its frames in `application_prefixes`.

An earlier version refuses a history that has something it doesn't know: outlines, which any run adds,
a join, or a decision about two failures that were already apart. Keep the old file if you may go back.

# failure_groups

A Stet package that turns thousands of failure reports into the few bugs behind them, and gives each
bug a number that it keeps from one night to the next.

Add it to your program with `stet add PATH/TO/THIS/FOLDER local/failure_groups`.

```stet
import local/failure_groups { History, Report }

fn main() {
  // Each stack starts with the frame that failed.
  run = [
    Report { kind: "TypeError", message: "no name", stack: ["label", "draw", "test_menu"] },
    Report { kind: "TypeError", message: "no name", stack: ["label", "draw", "draw", "test_tree"] },
    Report { kind: "Timeout", message: "after 30s", stack: ["read", "send", "test_mail"] },
  ]

  var history = History.new()
  for group in history.add_run(run) {
    Console.print("#{group.id} {group.status.name} {group.members} {group.representative.message}")
  }

  history.mark_fixed(1)
  saved = history.to_json()  // Keep this for the next run.

  history = History.from_json(saved)
  Console.print("#1 is {history.add_run(run[..1])[0].status.name}")
}
```
```text
#1 new [0, 1] no name
#2 new [2] after 30s
#1 is back
```
demo/main.stet is a longer example, in which a person also keeps two failures apart.

## Calls
| On a `History` | What it does |
|-|-|
| `add_run(reports, options)` | Groups a run's failures, and returns the groups that got any, largest first. |
| `mark_fixed(id)` | Records a fix, so that the group is labeled `back` if it fails again. |
| `join(ids)` | Makes one group of several, which become its parts, and returns its number. |
| `take_out(id)` | Makes a part a group by itself again. |
| `keep_apart(first, second, options)` | Records that two failures have different causes. If they share a part, its stacks are divided between them, and one side gets a new number. If they're in two parts of one group, the higher-numbered is taken out. |
| `rename_frame(old_name, new_name)` | Gives a frame its new name in every stack, example and decision. |
| `group_of(report)` | Returns the current group of a failure that has been seen before. |
| `current_id(id)` | Returns the group that a number now leads to, or none if it was never given out. |
| `current_groups()` | Lists each group once, by number, with its `id`, `is_fixed` and `parts`. |
| `groups`, `kept_apart` | List every part, with its example and its group's mark, and every decision so far. |
| `to_json()`, `History.from_json(saved)` | Save and load. A history that's cut short or contradicts itself is refused. |

A `Group` has an `id`, the numbers of its `parts`, a `status` (`new`, `continuing` or `back`), its
`members` as positions in the run, a `representative`, and the `shared_frames`, each of which says
whether it `is_framework`. A group that was never joined is its own only part.

You can leave out the `Options`. They only affect where stacks go when they're first seen or divided.

| Option | Default | What it does |
|-|-|-|
| `min_similarity` | 62 | How alike, in percent, a stack and a group's example must be. Raise it for more groups. |
| `framework_prefixes` | none | Frames that start with one of these are always discounted, as in `["org.junit."]`. |
| `application_prefixes` | none | Frames that start with one of these never are. This list wins. |

Kinds and frames are compared exactly as they're spelled, so leave out addresses and anything else
that changes from build to build. Messages are only shown, and never move a failure.

The representative has the stack that has most in common with the others, and the commonest message of
the members with exactly that stack. A tie goes to the message that sorts first. Members with other
stacks aren't asked, so if each test has its own stack, an odd message can still be shown.

## Joining groups
One bug can get several groups. Join them once, and later runs return them as one.

```stet
import local/failure_groups { History, Report }

fn main() {
  run = [
    Report { kind: "KeyError", message: "'NZ'", stack: ["price", "test_cart"] },
    Report { kind: "KeyError", message: "'NZ'", stack: ["ship", "test_order"] },
  ]

  var history = History.new()
  Console.print("{history.add_run(run).size} groups")

  id = history.join([2, 1])
  history.mark_fixed(2)  // An old number stands for the whole group.
  group = history.add_run(run)[0]
  Console.print("#{id} is {group.status.name}, with parts {group.parts} and members {group.members}")

  history.take_out(2)  // They weren't one bug after all.
  Console.print("{history.current_groups().size} groups")
}
```
```text
2 groups
#1 is back, with parts [1, 2] and members [0, 1]
2 groups
```
A joined group goes by its lowest part's number, and is marked as fixed if any that you joined was.
Each part keeps its own number, stacks and examples. One that's taken out has all of its stacks, even
those that came after the join, and both sides have the group's mark. You can join them again.

A join that's refused changes nothing. It fails with the first `CantJoin` that applies: `no_groups`,
`unknown_group(id)` with the lowest such number, `different_kinds`, or `kept_apart(first, second)` with
the earliest such decision.

- **A join doesn't teach the grouping anything.** A new stack lands in the part where it would have
  landed with no join, and the same frames are discounted. So a stack that's near no example still
  starts a new group, even if it's the same bug, and you have to join that one too.
- **The versions before joins refuse a history that has one.**

## Renaming a function
When you rename a function, tell the history **before you add a run that has the new name.** Its
failures then keep their numbers, marks, joins and decisions.

```stet
import local/failure_groups { History, Report }

fn main() {
  var history = History.new()
  _ = history.add_run([Report { kind: "KeyError", message: "'NZ'", stack: ["price", "test_cart"] }])
  history.mark_fixed(1)

  history.rename_frame("price", "unit_price")
  run = [Report { kind: "KeyError", message: "'NZ'", stack: ["unit_price", "test_cart"] }]
  group = history.add_run(run)[0]
  Console.print("#{group.id} is {group.status.name}")
}
```
```text
#1 is back
```
Only frames that are spelled exactly as the old name change, in every kind of failure. Kinds and
messages don't, and your lists of prefixes are yours to update. It isn't an alias, so if the old name
turns up later, it's a frame that the history hasn't seen. The new name may be one that's in use.

A rename that's refused changes nothing. It fails with a `CantRename`: `unknown_frame(name)` if no
remembered stack has the old name, or `same_stack(first, second)` with the lowest two parts that would
have the same stack. Renaming a known frame to its own name succeeds, and changes nothing.

- **Two stacks in different parts can't become one,** since one would lose its number. That includes
  stacks that would differ only in recursion depth, and parts that are joined, since either can still
  be taken out. It's what happens if a run has already given the renamed failures new groups. Then
  rename in a history that you saved before that run, and add the run again. Or do without the rename,
  and join each new group to its old one.
- **Renaming to a name that's in use can't be undone,** since renaming it back changes the frames that
  had it all along too. Stacks of one part may become one, and a stack that had both names is now
  recursive. To swap two names, go through a third that isn't in use.
- **Each rename reads every stack.** After 30 full nights, it takes about a fifth of a second for a
  rare frame, and two or three seconds for one that's in every stack.

## How it groups
1. Recursion is folded out of each stack. A stack that has been seen before goes where it went then.
2. Frames that are in most of the stacks are discounted, unless they look like one bug's own. So is a
   helper that's on top of most of the groups. A bug's innermost frames still count for it when other
   bugs are called through them, and failures that branch off inside a larger bug's leave it two.
3. A new stack is aligned with each part's example. A frame counts for three fifths of the one
   above it, so by default two innermost frames in common are about enough, and a different innermost
   frame is about too much. The frames of a cycle count for less, but two stacks are also near enough
   if they would be once they're folded.
4. Two stacks aren't near enough if one has two or more frames on top of where the other failed.
   Frames that are discounted or in a cycle don't count.
5. A new stack lands in the nearest of the parts of its kind that are near enough, or starts a group if
   none is.

**Name your frameworks and your own code if you can.** Stacks alone don't always show which is which:
- **Different bugs may be joined** under a helper that isn't noticed. The known cases are when:
  - the helper is on top of half of the stacks or fewer, even if the others pass through it further
    down. It then looks like one bug in shared code
  - the failures have only one frame of their own under it, as when tests call an assertion directly
  - the largest bug has two varying frames between its own and the helper's
  - over 100 bugs are under it, and ten or more stacks aren't
  - the night is small and the history is long, since old groups count among the stacks. That also
    holds real bugs together: twenty one-bug nights of real tracebacks gave 31 groups with a long
    history, and 112 without
  - each night has one failure. Those never show a helper, so a new bug under it may be labeled as
    `back`.

  Name the helper in `framework_prefixes`, and keep apart any bugs that it has already joined.
- **One bug may get a group for each caller,** if it looks like a helper. The known cases are when:
  - it's in most of the stacks, and its callers each have frames of their own, as they often do in a
    run of ten failures or so. Other bugs' stacks count for that if they fail within two calls of it
  - it has most of the groups, and three or more of them differ only in their callers, as after a
    run with a high `min_similarity`, or if an earlier version scattered it. Joining them doesn't end
    that, and naming its frames in `application_prefixes` does.

**Failures that branch off inside a larger bug's frames** look just like other bugs under a helper. So:
- They may share its group, and if that was made for one of them, a later run may give the bug its own.
- Only the largest bug under those frames is left two, and only if it has three failures or more and
  its callers don't look like bugs of their own. Otherwise name it in `application_prefixes`.
- A helper's last frame then counts for that bug. If it's really a function that the helper is entered
  by, bugs with one frame of their own under it are joined. Name both in `framework_prefixes`.

A bug with only one frame of its own, such as a function that calls itself for ever, also gets a
group for each caller. A `min_similarity` of 40 joins those, but also different failures that have
the same callers.

**Two frames on top part two stacks,** but that can't tell every bug from its caller's:
- With one frame on top, `a f g` still joins `f g`. So a failure in `f` can join several bugs that are
  each one call further in. Keep those apart.
- Frames in a cycle don't count, so `a a b f g` joins `f g` too, though `a b f g` doesn't.
- One bug that fails both in a function and two calls further in gets two groups. Join them, or name
  what's on top in `framework_prefixes`.
- Only examples are compared, so `a b f g` and `f g` can both land in the group of `b f g`.
- The rule is off if `min_similarity` is below the default.

You can divide or join groups later, but a run never merges them. To try some options first, add the
run to a `copy` of the history.

4,000 failures of six bugs take under half a second. If all 4,000 are unrelated, they take about
three, and longer once there are thousands of groups. If they're all alike but `min_similarity` parts
them, they take half a minute. **A lower `min_similarity` can make thousands of unrelated failures
take minutes,** so leave it at the default for such runs, and join groups instead. A history remembers
every distinct stack, in about 3.5 KB for 60 frames, and never shrinks. Dividing a group reads them
all, and takes about five seconds after 30 full nights. Deeper recursion takes no more room, except in
the examples, which are kept whole.

## How it divides a group
The two failures that you name go to their own sides. Each other stack goes with the one that it would
join if it were new, or with the nearer if neither is near enough. For that, a history keeps an outline
of each stack, which has the innermost and outermost call of each function. In a joined group, only the
part that has both failures is divided. The side with the new number is a group by itself, and the
other stays joined.

- **A division doesn't show a helper.** The groups that it makes are left out when frameworks are
  guessed. If the frames that they share are a helper's, name it in `framework_prefixes`, or the next
  bug under it may land in one of them. Their failures still count in any run that has them.
- **Keeping apart two failures that were already apart is saved as that,** and earlier versions then
  refuse the history. They didn't record it, so in a history of theirs such a decision may have one
  group that a run made left out of the guess too.
- **A dispatcher that's on the stack twice looks like recursion,** so what's between its calls counts
  for little. If that's where your two failures differ, name the dispatcher in `framework_prefixes`.
- **An older history has no outlines.** Until one of its stacks fails again, a division compares that
  stack and the two failures folded, so a cycle's frames count in full. Earlier divisions stay as they
  were made. Once this version has saved a history, the versions before outlines refuse it.

## When recursion parts two stacks
Folding leaves out each call to a function that's already on the stack. Two failures of one kind
**always** land together exactly when their folded stacks are the same. That covers whole stacks that
have been through every function of a cycle, however often, and wherever in it they stop.

These differ once they're folded, so they only land together by similarity:
- A stack that **never entered** the cycle, or stopped partway through its first turn, has fewer functions.
- A stack that was **cut off** inside the cycle, as by a limit on a trace's length, has lost its callers,
  and may start its cycle at another function.

Like any two stacks, they're parted when they aren't near enough, or when something else draws one
away. With the same frames above the cycle, and the same callers where they have any, that's when:
1. Neither shows a function twice, or just one was cut off and they stop in different functions of
   the cycle. Only then can they be too far apart by default.
2. `min_similarity` is above the default.
3. A frame of the cycle or above it is discounted, whether you declared it or it was guessed.
   `application_prefixes` prevents that.
4. Another failure is an example, and it's near enough to just one of them, or each is nearest to a
   different group's.
5. A person kept them apart, or divided their group and they took different sides. A division weighs
   a cycle as it's weighed for a new stack, which is little but not nothing. So the cycle can decide if
   the stacks are otherwise about as near to one failure as to the other, as when those only differ far
   below it. It counts in full if the recursive function is discounted, or the stack has no outline.

## What's proved
These hold for any reports, options and series of calls, unless memory runs out. They rely on Stet's
own libraries, such as its JSON reader. No rule is left to a check at run time, except that a history
is checked as it's loaded.

**It isn't proved that a group is one bug, or that a bug gets one group.** So a `new` group may be an
old bug, and one that's `back` may be another bug. "How it groups" says when. Where a rule below
compares stacks, the choice is proved, but what it's made from is only tested: how near two stacks
are, what's near enough, which frames are discounted, and the shape in which a stack is compared.

**Any call**
- No call panics or runs for ever.
- Failures of different kinds never share a group.
- Two failures of one kind are in the same group if one only adds calls to functions that are already
  further out on its stack, as going round a cycle more often does.
- Every number that was given out is a part of exactly one current group, and keeps its example, which
  only a rename respells. A run and `current_groups` list just a group's own parts, all of them, in order.
- A history that this version saves always loads again, and is the same history.

**Adding a run**
- Each failure is listed once, in exactly one of the groups returned, and no group is empty.
- A run never changes the number of a failure that has one.
- A new stack starts a group only if no earlier example of its kind is near enough. Otherwise it lands
  in the part with the nearest such example, counting those that this run made, and a tie goes to the
  older part. The examples are each part's own, and both failures of each decision.
- A group is labeled `new` exactly when this run made it. Any other is `back` if it was marked as
  fixed, and otherwise `continuing`. A run clears the marks of just the groups that it returns.
- Groups are listed largest first, and then by number. A group's representative is one of its
  members, and no message is more common than its own among those with exactly its stack. Its shared
  frames are just those that all of them have.
- Each of the run's stacks has an outline afterwards. Only renaming one of its frames can change that.

**Keeping two failures apart**
- The decision is recorded, and the two stay in different groups, whatever you do later.
- It's refused only if one hasn't been seen, or the two are the same once they're folded. Then nothing
  changes.
- If they share a part, it's divided. Each other stack in it goes with the failure that's near enough,
  or with the nearer if both or neither are. The side with the part's example keeps the number, both
  sides keep its mark as fixed, and no other part or join changes.
- If they're in two parts of one group, the higher-numbered part is taken out. No other join is undone.

**Joining and taking out**
- A join puts all the parts of the named groups under their lowest number, and is marked as fixed just
  if one of them was. Nothing else changes. A group's parts always have the same mark.
- A join is refused exactly for the reasons in "Joining groups", and gives the first that applies. Then
  nothing changes.
- A part that's taken out is a group by itself. The other parts stay together, and no stack or mark
  changes. Only an unknown number is refused.
- Two joined parts stay together until you take one of them out, or keep apart two failures of their
  group.

**Renaming**
- Each known failure, spelled with the new name and at any depth, is in the group that it was in. None
  is known by the old name any more.
- Examples and decisions only change in that frame, and no number, mark or join changes.
- A rename is refused exactly when no remembered stack has the old name, or two stacks in different
  parts would become one. Then nothing changes. Nor does renaming a frame to its own name.

## What's only tested
- The distance between two stacks and its limit, which of a run's stacks start the groups, which stack
  the representative has and how a tie of messages goes, and the order and marks of the shared frames.
  Generated runs and decisions are compared with a plain model, in which every frame is declared as
  framework or not.
- That two frames on top part two stacks. The model has that rule, and it's tried on generated pairs.
- That a bug's innermost frames count for it when others pass through them or branch off inside them,
  and that no decision changes which frames a later run discounts. Each is tried on generated nights.
- That a stack which a run has at several depths is compared and outlined at its shallowest, and that
  a division compares a stack that has no outline, and the two failures, folded.
- That an outline weighs the same as its stack, and has at most two calls of each function. So it's
  also only tested, on generated stacks, that a known stack takes the side that a new one would. The
  guess at frameworks can still differ, since a division makes it from every known stack.
- Guessing which frames are a framework's: on made-up nights with known causes, up to 4,000 failures,
  and on generated nights and pairs of nights, with up to six bugs of ten or more failures each.
  No test uses a real project's logs.
- The five ways above that recursion can part two stacks. Each has an example. That they land
  together otherwise is tried on generated recursions, through one cycle of up to 12 functions.
- That recursion never parts a pair of stacks that would land together without it.
- That a join doesn't change which frames are discounted. Generated steps are given to two histories,
  of which only one gets the joins, and each stack has to land in the same part of both.
- That a renamed stack has the outline that it would have had under the new name, which outline is kept
  when stacks become one, and that a refused rename names the lowest of the pairs that would share a stack.
- That the order of a run's reports doesn't affect the groups or their numbers.
- That a history which an earlier version saved is read with its numbers, marks and decisions, and
  that one that's cut short or contradicts itself is refused. Other damage, such as a changed frame,
  outline, mark or join, may go unnoticed.

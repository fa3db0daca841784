# Reviews

## 2027-01-07, at dd2e2f5
I found five bugs. Four are wrong groups, given without warning, and one is a slow run. None is in
renaming, joining or saving, and none breaks a claim.

**What I tried,** from a separate program that imports the package:
- 10,000 drawn steps of every call, beside a twin history that renamed its frames and got its runs
  shuffled. The two always agreed.
- Empty stacks and runs, odd names (empty, NUL, quotes, emoji), and saved histories that were empty,
  cut short, doubled or had an entry twice. All were handled or refused as README.md says.
- 30 nights of 4,000 failures, then a save and load, renames, a division and a night of stacks that
  were 1,000 frames deep. The times were as README.md says.
- Made-up nights with known causes, and 640 nights of real stacks from the tests of eight Python 3.11
  library modules, in which six functions a night were taken as the bugs.

### Bugs, worst first
Stacks start with the frame that failed, `{n}` is a number, and counting starts at 0. Unless it says
otherwise, the history is new, the options are the defaults, and all failures are of one kind.

**1. A bug in code that the other bugs pass through gets a group for each test.**
- Input: one run of 4,000. Five bugs `k` have 680 failures each, `a{k} b{k} c{k} d1 d2 d3 t{k}_{i} main`.
  The sixth is in the shared layer itself, and has 600, `d1 d2 d3 t{i} main`.
- Right answer: six groups, as in SPEC.md's own example. The 600 have the same three innermost frames,
  and make one group in a run by themselves. They fit neither of README.md's cases of a bug that looks
  like a helper.
- It gave **605 groups,** even when the sixth bug had a kind of its own. Four failures each of two bugs,
  and two of the sixth, are enough to part those two.
- It also hides a regression. Add the 600 alone and mark group 1 as fixed. Then add the run above, with
  `i` from 600 for the sixth bug. Group 1 should be `back`, but it isn't returned, and all 605 are `new`.
- Real stacks do it too. A bug in argparse's `_Section.format_help` got 12 groups, with the frame that
  failed marked `is_framework`, and one group once the prefixes were named.

**2. Two failures that come by another route scatter the night's largest bug.**
- Input: 3,998 failures `b1 b2 b3 p{i % 200} q{i % 199} t{i} main`, and two `b1 b2 x1 x2 u{i} main`.
- Right answer: one group, or two if those two are another bug. The 3,998 have three frames in common
  and share their callers, and they make one group alone, or with just one of the two.
- It gave **192 groups.** With the first 2,000 added a night earlier, as group 1, the rest gave 184
  `new` groups of that known bug.

**3. Old groups that didn't fail make a night's six bugs into one.**
- Input: a run of 200 unrelated failures of another kind, `x{i} y{i} z{i} u{i} main`, to stand for a
  history about as large as TICKET.md's. Then a run in which six bugs `k` have 30 failures each under
  one helper, `h1 h2 h3 a{k} b{k} c{k} t{k}_{i} main`.
- Right answer: six groups, which a new history gives. The helper is on every stack of the run, and of
  its kind. README.md warns of a helper on half of the stacks or fewer, but not that old groups count.
- It gave **one group** of 180.

**4. With one failure a night, every new bug under a helper is the first one, `back`.**
- Input: six runs `k` of one failure each, `h1 h2 h3 a{k} b{k} c{k} t{k}_0 main`. Mark group 1 as fixed
  after each.
- Right answer: a `new` group each night, at least from the third. By then the helper is on all of
  three or more stacks, and README.md says that such frames are discounted. In one run they make six.
- It gave **group 1 as `back`** on all five later nights, and never made a second group.

**5. A slightly lower `min_similarity` turns seconds into minutes.**
- Input: two runs of 4,000 different tests that call an assertion directly. Each stack is the same four
  `org.junit.` frames, the test, and the same 60 `org.junit.` frames, with that prefix in
  `framework_prefixes`. `min_similarity` is 60, or the 40 that README.md suggests.
- Right answer: the same 8,000 groups in about the time that the default takes, which was 5 s for the
  first run and 14 s for the second. README.md only warns of alike stacks that the option parts.
- It took about **40 s and then 130 s,** at either value.

### For the owner to decide
I saw each of these. They're documented or may be deliberate, but could hurt a user.
- **Should a bug in a function share a group with a bug in one that it calls?** Fix `f g t main`, and
  `a1 a2 f g t main` is `back`, though README.md says that a different innermost frame is about too
  much. `a1 a2 t1 main` and `b1 b2 t1 main` both join a known `t1 main`. When real stacks could fail at
  either depth, over half of 320 nights had such a group, with or without prefixes.
- **Should callers have to name their frameworks and their own code?** That gave the right groups for
  bugs 1 to 3, and the guess fails silently in README.md's known cases:
  - Six bugs made one group when their helper was on half of the stacks, when tests called it directly,
    and when the largest had two varying frames under it. So did 101 bugs beside ten other stacks.
  - Two bugs under a helper made one group when each had 2,000 copies of one stack. That isn't listed.
  - 50 failures of one bug made 50 groups when each caller had frames of its own, and when the bug was
    a function that calls itself for ever.
- **Should a rename be allowed once the two groups are joined?** Add `o p t` and `n p t`, and renaming
  `o` to `n` is refused, even after a join. One such pair blocks the rename for every other stack. If
  both helpers were in use all along, as in TICKET.md's swap, an earlier save won't help.
- **Should a division bring back a mark as fixed?** Fix `h1 h2 a t1`, add `h1 h2 b t2`, and keep them
  apart. The other bug used up the mark, so the first one's real return is only `continuing`.
- **Is folding right in these cases?** `log a b log main` can't be kept apart from `a b log main`, though
  they fail in different functions. One overflow gets two groups if a trace is cut off, as with
  `a b c d a b c d` and `c d a b c d a b w x y z`. Dividing `l d a d t1` from `l d b d t2` sorts other
  stacks by their test, and not by `a` or `b`.
- **Should a saved history have a checksum?** One whose mark as fixed was changed loads without a word.

# Reviews

Each review describes the commit that it names. Bugs 1, 2, 6 and 7 have since been fixed, and so have
the representative's message and the join of `a1 a2 f g t main` with `f g t main`. The owner has kept
the rest as it is, and README.md lists bugs 3, 4 and 5 among its limits.

## 2027-01-07, at dd2e2f5
I found five bugs. Four are wrong groups, given without warning, and one is a slow run. None is in
renaming, joining or saving, and none breaks a claim.

**What I tried,** from a separate program that imports the package:
- 10,000 drawn steps of every call, beside a twin history that renamed its frames and got its runs
  shuffled. The two always agreed.
- Empty stacks and runs, odd names (empty, NUL, quotes, emoji), and saved histories that were empty,
  cut short, doubled or had an entry twice. All were handled or refused as README.md says.
- 30 nights of 4,000 failures, then a save and load, renames, a division and a night of stacks that
  were 1,000 frames deep. The times were as README.md says.
- Made-up nights with known causes, and 640 nights of real stacks from the tests of eight Python 3.11
  library modules, in which six functions a night were taken as the bugs.

### Bugs, worst first
Stacks start with the frame that failed, `{n}` is a number, and counting starts at 0. Unless it says
otherwise, the history is new, the options are the defaults, and all failures are of one kind.

**1. A bug in code that the other bugs pass through gets a group for each test.**
- Input: one run of 4,000. Five bugs `k` have 680 failures each, `a{k} b{k} c{k} d1 d2 d3 t{k}_{i} main`.
  The sixth is in the shared layer itself, and has 600, `d1 d2 d3 t{i} main`.
- Right answer: six groups, as in SPEC.md's own example. The 600 have the same three innermost frames,
  and make one group in a run by themselves. They fit neither of README.md's cases of a bug that looks
  like a helper.
- It gave **605 groups,** even when the sixth bug had a kind of its own. Four failures each of two bugs,
  and two of the sixth, are enough to part those two.
- It also hides a regression. Add the 600 alone and mark group 1 as fixed. Then add the run above, with
  `i` from 600 for the sixth bug. Group 1 should be `back`, but it isn't returned, and all 605 are `new`.
- Real stacks do it too. A bug in argparse's `_Section.format_help` got 12 groups, with the frame that
  failed marked `is_framework`, and one group once the prefixes were named.

**2. Two failures that come by another route scatter the night's largest bug.**
- Input: 3,998 failures `b1 b2 b3 p{i % 200} q{i % 199} t{i} main`, and two `b1 b2 x1 x2 u{i} main`.
- Right answer: one group, or two if those two are another bug. The 3,998 have three frames in common
  and share their callers, and they make one group alone, or with just one of the two.
- It gave **192 groups.** With the first 2,000 added a night earlier, as group 1, the rest gave 184
  `new` groups of that known bug.

**3. Old groups that didn't fail make a night's six bugs into one.**
- Input: a run of 200 unrelated failures of another kind, `x{i} y{i} z{i} u{i} main`, to stand for a
  history about as large as TICKET.md's. Then a run in which six bugs `k` have 30 failures each under
  one helper, `h1 h2 h3 a{k} b{k} c{k} t{k}_{i} main`.
- Right answer: six groups, which a new history gives. The helper is on every stack of the run, and of
  its kind. README.md warns of a helper on half of the stacks or fewer, but not that old groups count.
- It gave **one group** of 180.

**4. With one failure a night, every new bug under a helper is the first one, `back`.**
- Input: six runs `k` of one failure each, `h1 h2 h3 a{k} b{k} c{k} t{k}_0 main`. Mark group 1 as fixed
  after each.
- Right answer: a `new` group each night, at least from the third. By then the helper is on all of
  three or more stacks, and README.md says that such frames are discounted. In one run they make six.
- It gave **group 1 as `back`** on all five later nights, and never made a second group.

**5. A slightly lower `min_similarity` turns seconds into minutes.**
- Input: two runs of 4,000 different tests that call an assertion directly. Each stack is the same four
  `org.junit.` frames, the test, and the same 60 `org.junit.` frames, with that prefix in
  `framework_prefixes`. `min_similarity` is 60, or the 40 that README.md suggests.
- Right answer: the same 8,000 groups in about the time that the default takes, which was 5 s for the
  first run and 14 s for the second. README.md only warns of alike stacks that the option parts.
- It took about **40 s and then 130 s,** at either value.

### For the owner to decide
I saw each of these. They're documented or may be deliberate, but could hurt a user.
- **Should a bug in a function share a group with a bug in one that it calls?** Fix `f g t main`, and
  `a1 a2 f g t main` is `back`, though README.md says that a different innermost frame is about too
  much. `a1 a2 t1 main` and `b1 b2 t1 main` both join a known `t1 main`. When real stacks could fail at
  either depth, over half of 320 nights had such a group, with or without prefixes.
- **Should callers have to name their frameworks and their own code?** That gave the right groups for
  bugs 1 to 3, and the guess fails silently in README.md's known cases:
  - Six bugs made one group when their helper was on half of the stacks, when tests called it directly,
    and when the largest had two varying frames under it. So did 101 bugs beside ten other stacks.
  - Two bugs under a helper made one group when each had 2,000 copies of one stack. That isn't listed.
  - 50 failures of one bug made 50 groups when each caller had frames of its own, and when the bug was
    a function that calls itself for ever.
- **Should a rename be allowed once the two groups are joined?** Add `o p t` and `n p t`, and renaming
  `o` to `n` is refused, even after a join. One such pair blocks the rename for every other stack. If
  both helpers were in use all along, as in TICKET.md's swap, an earlier save won't help.
- **Should a division bring back a mark as fixed?** Fix `h1 h2 a t1`, add `h1 h2 b t2`, and keep them
  apart. The other bug used up the mark, so the first one's real return is only `continuing`.
- **Is folding right in these cases?** `log a b log main` can't be kept apart from `a b log main`, though
  they fail in different functions. One overflow gets two groups if a trace is cut off, as with
  `a b c d a b c d` and `c d a b c d a b w x y z`. Dividing `l d a d t1` from `l d b d t2` sorts other
  stacks by their test, and not by `a` or `b`.
- **Should a saved history have a checksum?** One whose mark as fixed was changed loads without a word.

## 2027-01-07, a second review, at 219f4d8
I found two more bugs. Both are wrong groups, given without warning, and neither breaks a claim. The
code hasn't changed since the review above, so its five bugs are still open.

**What I tried,** from a separate program that imports the package, looking where that review didn't:
- Adding one failure to a night with known causes, both made up and from the tests of seven Python 3.11
  library modules.
- Dividing groups whose causes I knew, and then adding the next night.
- 1,500 drawn histories that builds of five earlier commits had saved. Each loaded with the same groups,
  examples and marks, and kept them through a run. Renaming a frame moved no failure.
- A saved history of 4.6 GB, a run of 100,000 failures, stacks a million frames deep or with 20,000
  different frames, 4,000 kinds and 2,000 prefixes. No call took over ten seconds or panicked.
- Floods under several runners, suites and workers, a night added a bug at a time, and `min_similarity`
  at 0, 1, 99 and 100.

### Bugs, worst first
Stacks and options are written as above.

**6. One stray failure makes a night's six bugs into one, and is shown as its representative.**
- Input: one run, in which six bugs `k` have 666 failures each, `a{k} b{k} d1 d2 d3 t{k}_{i} main`. One
  more failure is in the layer that calls them, `d1 d2 d3 u main`.
- Right answer: six groups, or seven if the stray has its own. The bugs fail in different functions,
  and README.md says that a different innermost frame is about too much. They make six groups without
  the stray, and stay six if it comes a night later.
- It gave **one group of 3,997.** The stray is its representative and its example, though no other member
  fails in `d1`. Mark it as fixed, and a seventh bug, `a6 b6 d1 d2 d3 t6_{i} main`, is `back`.
- **Naming the framework and the program's own code doesn't help.** One failure of each bug is enough.
- Real stacks do it too, with both named. I added one failure, a frame or two out from one of six bugs,
  to each of 192 nights. In 18 it joined bugs that had been apart, and was their representative.
- The first question above asks whether a bug may share a group with its caller's. Whatever the answer,
  these six don't call each other.

**7. Keeping two odd failures apart from a bug gives it a new group for each new test.**
- Input: a run of 2,000 failures `b1 b2 b3 t{i} main`, and two `b1 b2 b3 x{j} y{j} u{j} main`. They make
  group 1. Keep `b1 b2 b3 t0 main` apart from each of the two, which rightly makes groups 2 and 3. Mark
  group 1 as fixed. Then add a run of `b1 b2 b3 t{i} main`, with `i` from 2,000 to 3,999.
- Right answer: group 1, as `back`, which is what it gives after one of those decisions or neither. The
  new stacks differ from its example only in their test, and no decision parted two such stacks.
  README.md warns of a bug that has most of the groups, but this one has one of three.
- It gave **2,000 `new` groups,** and didn't return group 1. A decision can't be taken back, and joining
  them all doesn't end it: the next 2,000 tests made 2,000 more.
- It also follows a division that's exactly right. Three bugs `k` with 100 failures each,
  `h1 h2 a{k} p{i} t{k}_{i} main`, make one group. Divide it into the three, and the next 100 of each make
  300 `new` groups. With two bugs, they make two `continuing` ones.
- It takes a young history. With three unrelated groups beside it, or with `b` in
  `application_prefixes`, the first input kept its group.

### For the owner to decide
I saw each of these. They're documented or may be deliberate, but could hurt a user.
- **Should naming a framework ever make the groups worse?** 4,000 failures
  `b1 b2 b3 lambda{i} org.junit.assertAll t{i} org.junit.run` make one group by default, and 4,000 with
  `org.junit.` in `framework_prefixes`. Naming `b` as the program's own too makes it one again.
- **Should a division go by the first frame in which the two failures differ?** With `h` in
  `application_prefixes`, two bugs `h1 h2 a{k} p{i % 4} q{i % 4} r{i % 4} t{k}_{i} main` share a group. Keep
  apart two that came by different callers, and a quarter of each bug's failures go to the other's side.
  If the two have the same callers, all go to the right side. README.md doesn't say to pick such a pair.
- **Should a flood hide another bug's only failure?** `h1 h2 b1 b2 u main` lands in the group of 3,999
  `h1 h2 a1 a2 t{i} main`, though two such failures get their own. README.md's known cases don't have this.
- **Should the representative have the usual message?** Of 4,000 failures with one stack, 3,999 said
  `connection refused`. The one that said `(no message)` was shown.
- **May callers add failures one at a time, as they come?** With 200 known groups and 63-frame stacks,
  4,000 calls took 46 s, and one call with all 4,000 took 0.6 s. README.md only gives times for whole runs.

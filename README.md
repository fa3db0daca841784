# failure_groups

A Stet package that turns thousands of failure reports into the few bugs behind them, and gives each
bug a number that it keeps from one night to the next.

Add it to your program with `stet add PATH/TO/THIS/FOLDER local/failure_groups`.

```stet
import local/failure_groups { History, Report }

fn main() {
  // Each stack starts with the frame that failed.
  run = [
    Report { kind: "TypeError", message: "no name", stack: ["label", "draw", "test_menu"] },
    Report { kind: "TypeError", message: "no name", stack: ["label", "draw", "draw", "test_tree"] },
    Report { kind: "Timeout", message: "after 30s", stack: ["read", "send", "test_mail"] },
  ]

  var history = History.new()
  for group in history.add_run(run) {
    Console.print("#{group.id} {group.status.name} {group.members} {group.representative.message}")
  }

  history.mark_fixed(1)
  saved = history.to_json()  // Keep this for the next run.

  history = History.from_json(saved)
  Console.print("#1 is {history.add_run(run[..1])[0].status.name}")
}
```
```text
#1 new [0, 1] no name
#2 new [2] after 30s
#1 is back
```
demo/main.stet is a longer example, in which a person also keeps two failures apart.

## Calls
| On a `History` | What it does |
|-|-|
| `add_run(reports, options)` | Groups a run's failures, and returns the groups that got any, largest first. |
| `mark_fixed(id)` | Records a fix, so that the group is labeled `back` if it fails again. |
| `keep_apart(first, second, options)` | Records that two failures have different causes. If they share a group, its stacks are divided between them, and one side gets a new number. |
| `group_of(report)` | Returns the number of a failure that has been seen before. |
| `groups`, `kept_apart` | List every group and every decision so far. |
| `to_json()`, `History.from_json(saved)` | Save and load. A history that's cut short or contradicts itself is refused. |

A `Group` has an `id`, a `status` (`new`, `continuing` or `back`), its `members` as positions in the
run, a `representative`, and the `shared_frames`, each of which says whether it `is_framework`.

You can leave out the `Options`. They only affect where stacks go when they're first seen or divided.

| Option | Default | What it does |
|-|-|-|
| `min_similarity` | 62 | How alike, in percent, a stack and a group's example must be. Raise it for more groups. |
| `framework_prefixes` | none | Frames that start with one of these are always discounted, as in `["org.junit."]`. |
| `application_prefixes` | none | Frames that start with one of these never are. This list wins. |

Kinds and frames are compared exactly as they're spelled, so leave out addresses and anything else
that changes from build to build. Messages are only shown.

## How it groups
1. Recursion is folded out of each stack. A stack that has been seen before goes where it went then.
2. Frames that are in most of the stacks are discounted, unless they look like one bug's own.
3. A new stack is aligned with each group's example. A frame counts for three fifths of the one
   above it, so by default two innermost frames in common are about enough, and a different innermost
   frame is about too much.
4. It joins the nearest group of its kind, or starts one if none is near enough.

**Name your frameworks and your own code if you can.** Stacks alone don't always show which is which:
- A helper on top of half of the stacks or fewer isn't noticed, and the bugs under it may be joined.
  The same goes for failures that have only one frame of their own under a helper.
- A bug that's in most of the stacks, and whose callers each have frames of their own, looks like a
  helper. It may get a group for each caller.

A group can be divided later, but groups are never merged. To try some options first, add the run
to a `copy` of the history.

4,000 failures of six bugs take under half a second. If all 4,000 are unrelated, they take about
five. A history remembers every distinct stack, in about 1.6 KB for 60 frames, and never shrinks.

## What's proved
These hold for every call that returns, whatever the reports and options:
- Each failure of a run is in exactly one of the groups returned, and no group is empty. That the
  matching found a group for every stack is checked on every call.
- Failures of different kinds never share a group.
- Two failures of one kind are in the same group if one just goes round the other's cycle more often.
- Adding runs never changes the number of a failure that has one, or a group's example.
- After `keep_apart` succeeds, the two are in different groups whatever is added, fixed or kept apart
  later. It only refuses a failure that it hasn't seen, or two that are the same once they're folded.
- A group is labeled `new` exactly when this run made it. Any other is `back` if it was marked as
  fixed, and otherwise `continuing`. A run clears the marks of just the groups that it returns.
- A saved history that's read back is the same history.

## What's only tested
- Which stacks are similar, and which frames are a framework's: on made-up nights with known causes,
  up to 4,000 failures, and against a textbook alignment. It hasn't been tried on a real project's logs.
- That a stack which never entered a cycle, or was cut off inside it, joins those that went round it.
  That goes by similarity, so it depends on the options.
- The representative, the shared frames, the order of the groups, and how a divided group's other
  stacks take sides.
- That the order of a run's reports doesn't affect the groups or their numbers.
- That every saved history is accepted again, and that no call panics.

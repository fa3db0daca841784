// Groups failure reports by their likely cause, and keeps the groups from one run to the next.

pub module

must not panic
must terminate

part saving

import json { Json }
import ./framework { find_framework }
import ./matching { Example }
import ./options
import ./reports { Signature, distinct_reports }
import ./summary

pub type Report = reports.Report
pub type Options = options.Options
pub type Percent = options.Percent
pub type SharedFrame = summary.SharedFrame

// Groups are numbered from 1 in the order that they were made. None is ever removed or merged.
pub type GroupId = Int where it >= 1

// What's remembered of a group. The example is the failure that it was made for.
pub data KnownGroup { id: GroupId, example: Report, is_fixed: Bool = false }

// A group is `new` in the run that makes it, and `back` in its first run since `mark_fixed`.
pub type Status = new | continuing | back

pub data UnknownGroup { id: Int }

UnknownGroup is Shown {
  fn text(self) -> Text { "there's no group {@id}" }
}

// Why two failures can't be kept apart.
pub type CantKeepApart = never_seen | same_but_for_recursion

CantKeepApart is Shown {
  fn text(self) -> Text {
    match self {
      :never_seen => "one of the failures hasn't been in any run"
      :same_but_for_recursion => "the stacks are the same, or differ only in recursion depth"
    }
  }
}

// The failures of one run that probably have the same cause.
pub data Group {
  id: GroupId,
  status: Status,
  // Positions in the run's list of reports, in rising order.
  members: List<Size>,
  // The member that has most in common with the others.
  representative: Report,
  // The frames that all of the members have, in the order of the representative's stack.
  shared_frames: List<SharedFrame>,
}

// The groups from earlier runs, and which of them each stack that has been seen is in.
pub type History {
  pub readonly groups: List<KnownGroup>,
  // Each pair of failures that a person chose to keep apart.
  pub readonly kept_apart: List<(Report, Report)>,
  homes: Map<Signature, GroupId>,
}
  claim every at, group in @groups { group.id == at + 1 }, "must number its groups from 1"
  claim every signature, id in @homes {
    id <= @groups.size and @groups[id - 1].example.kind == signature.kind
  },
    "must have each stack in a group of its kind"
  claim every group in @groups { @homes.get(group.example.signature()) == group.id },
    "must have each group's example in that group"
  claim every pair in @kept_apart { have_two_homes(@homes, pair.0, pair.1) },
    "must have the failures that were kept apart in two groups"

pub fn History.new() -> History {
  claim result.groups.is_empty() and result.homes.is_empty()

  History { groups: [], kept_apart: [], homes: Map() }
}

// Returns the group of a failure that has been seen before, at any depth of recursion.
pub fn History.group_of(self, report: Report) -> GroupId? { @homes.get(report.signature()) }

// Puts each of a run's failures in a group. Returns the groups that got any, largest first.
pub fn History.add_run(edit self, run: [Report], options: Options = Options {}) -> List<Group> {
  // Every failure is in exactly one group, which is the one that's remembered for its signature.
  claim every position in 0..run.size {
    any group in result { group.members.has(position) }
  }

  claim every group in result {
    every member in group.members { member < run.size and @group_of(run[member]) == group.id }
  }

  claim every i, a in result {
    every j, b in result { i == j or a.id != b.id }
  }

  claim every group in result { not group.members.is_empty() }
  claim every group in result { group.describes(run) }
  claim are_largest_first(result)
  claim @only_adds_to(old self)

  // Each group is labeled by what was known before the run, and only those that failed stop being
  // fixed.
  claim every group in result {
    match (old @groups).get(group.id - 1) {
      none => group.status == :new
      some(known) => group.status == if known.is_fixed { :back } else { :continuing }
    }
  }

  claim every at, known in @groups {
    known.is_fixed
      == (at < old @groups.size
        and (old @groups)[at].is_fixed
        and not any group in result { group.id == known.id })
  }

  // A stack that hasn't been seen joins the nearest group, and only starts one if none is near. Its
  // shallowest report in the run stands for it.
  spec distinct_in_run = distinct_reports(run)
  spec discounted = (old self).framework_among(distinct_in_run.values(), options)
  claim every signature, report in distinct_in_run {
    (old @homes).has(signature) or @is_well_placed(report, discounted, options.max_distance())
  }

  claim @starts_only_needed_groups(old self, discounted, options.max_distance())
  claim every group in @groups[old @groups.size..] { run.has(group.example) }
  claim every signature, _ in @homes {
    (old @homes).has(signature) or any report in run { report.signature() == signature }
  }

  known_count = @groups.size
  distinct = distinct_reports(run)
  framework = @framework_among(distinct.values(), options)
  @place(distinct, framework, options.max_distance())

  ids = run.map(report => @group_of(report) else never)
  groups = @describe_groups(ids, known_count, run, framework)
  spec placed = self
  @clear_fixes(ids)
  prove every signature, report in distinct {
    (old @homes).has(signature) or @is_well_placed(report, framework, options.max_distance())
  } by {
    marks_move_nothing(placed, self, report, framework, options.max_distance())
  }

  groups
}

// `ids` has the group of each of the run's failures.
fn History.describe_groups(
  self,
  ids: [GroupId],
  known_count: Size,
  run: [Report],
  framework: Set<Text>,
) -> List<Group> {
  proved require ids.size == run.size and every id in ids { id <= @groups.size }
  claim every position, id in ids {
    any group in result { group.id == id and group.members.has(position) }
  }

  claim every group in result {
    every member in group.members { member < ids.size and ids[member] == group.id }
  }

  claim every i, a in result {
    every j, b in result { i == j or a.id != b.id }
  }

  claim every group in result {
    not group.members.is_empty()
      and ids.has(group.id)
      and group.status == status_of(@groups[group.id - 1], known_count)
  }

  claim every group in result { group.describes(run) }
  claim are_largest_first(result)

  by_group = members_by_group(ids)
  var groups = List<Group>()
  for id, members in by_group {
    invariant groups.all_distinct(group => group.id)
      and every group in groups { not _rest.has(group.id) }
    invariant every done, its_members in by_group {
      _rest.has(done) or any group in groups { group.id == done and group.members == its_members }
    }

    groups.push(describe(id, status_of(@groups[id - 1], known_count), members, run, framework))
  }

  prove every position, id in ids {
    any group in groups { group.id == id and group.members.has(position) }
  }

  groups.sort_by(group => (-group.members.size, group.id))
  prove groups.all_distinct(group => group.id)
  groups
}

fn History.clear_fixes(edit self, ids: [GroupId]) {
  proved require every id in ids { id <= @groups.size }
  claim identical(@homes, old @homes)
  claim @only_adds_to(old self) and @groups.size == old @groups.size
  claim every at, group in @groups {
    group.is_fixed == ((old @groups)[at].is_fixed and not ids.has(group.id))
  }

  for id in ids { @groups[id - 1].is_fixed = false }
}

// Records that a group's bug has been fixed, so that it's labeled `back` if it fails again.
pub fn History.mark_fixed(edit self, id: Int) fails UnknownGroup {
  claim fails == (id < 1 or id > @groups.size)
  claim @only_adds_to(old self) and @groups.size == old @groups.size
  claim every at, group in @groups {
    group.is_fixed == (group.id == id or (old @groups)[at].is_fixed)
  }

  if not 1 <= id <= @groups.size { fail UnknownGroup { id } }
  @groups[id - 1].is_fixed = true
}

// Records a person's decision that two failures have different causes. If they share a group, each
// of its stacks goes with the one that it's more like, and the side that lacks the group's example
// gets a new number. From then on, both failures are examples for stacks that are yet to be seen.
pub fn History.keep_apart(edit self, first: Report, second: Report, options: Options = Options {})
    fails CantKeepApart {
  claim fails
    == ((old self).group_of(first) is none
      or (old self).group_of(second) is none
      or first.signature() == second.signature())
  claim if fails { identical(self, old self) } else { @are_apart(first, second) }
  claim if (old self).group_of(first) is some(id) { @only_divides(old self, id) }
  claim if (old self).are_apart(first, second) { identical(@homes, old @homes) }
  claim if (old self).are_apart(first, second) { @groups == old @groups }
  claim (old @groups).is_prefix_of(@groups)

  // The decision is recorded once, beside the earlier ones.
  claim if succeeds {
    @kept_apart
      == old @kept_apart
        + if (old @kept_apart).has((first, second)) { [] } else { [(first, second)] }
  }

  claim if succeeds and not (old self).are_apart(first, second) {
    framework = (old self).framework_of_all_stacks(options)
    @divides(old self, first, second, framework) or @divides(old self, second, first, framework)
  }

  first_id = @group_of(first) else fail :never_seen
  second_id = @group_of(second) else fail :never_seen
  if first.signature() == second.signature() { fail :same_but_for_recursion }

  if first_id == second_id {
    @split(first_id, first, second, @framework_of_all_stacks(options))
  }

  @kept_apart.push_unique((first, second))
}

// Divides a group between two of its failures.
fn History.split(edit self, id: GroupId, first: Report, second: Report, framework: Set<Text>) {
  proved require @group_of(first) == id and @group_of(second) == id
  proved require first.signature() != second.signature()
  claim @are_apart(first, second) and @only_divides(old self, id)
  claim (old @groups).is_prefix_of(@groups) and @kept_apart == old @kept_apart
  claim @divides(old self, first, second, framework) or @divides(old self, second, first, framework)

  example = @groups[id - 1].example.signature()
  is_second_staying =
    matching.nearer_to([example], second.signature(), first.signature(), framework).has(example)
  (staying, leaving) = if is_second_staying { (second, first) } else { (first, second) }
  prove not matching.prefers(example, leaving.signature(), staying.signature(), framework)

  @move_out(id, leaving, staying, framework)
}

fn History.move_out(
  edit self,
  id: GroupId,
  leaving: Report,
  staying: Report,
  framework: Set<Text>,
) {
  proved require @group_of(leaving) == id and @group_of(staying) == id
  proved require leaving.signature() != staying.signature()
  proved require not matching.prefers(
    @groups[id - 1].example.signature(),
    leaving.signature(),
    staying.signature(),
    framework,
  )
  claim @are_apart(leaving, staying) and @only_divides(old self, id)
  claim (old @groups).is_prefix_of(@groups) and @kept_apart == old @kept_apart
  claim @divides(old self, leaving, staying, framework)

  members = @homes.filter((_, home) => home == id).keys()
  followers = matching.nearer_to(members, leaving.signature(), staying.signature(), framework)
  prove every signature: Signature { members.has(signature) == (@homes.get(signature) == id) }
  prove followers.has(leaving.signature()) and not followers.has(staying.signature())
  prove every group in @groups { not followers.has(group.example.signature()) }

  new_id = @groups.size + 1
  @groups.push(KnownGroup { id: new_id, example: leaving, is_fixed: @groups[id - 1].is_fixed })
  move_all(edit @homes, followers, new_id)
}

fn move_all(edit homes: Map<Signature, GroupId>, signatures: [Signature], id: GroupId) {
  claim every signature: Signature {
    homes.get(signature)
      == if signatures.has(signature) { some(id) } else { (old homes).get(signature) }
  }

  for signature in signatures { homes[signature] = id }
}

// Finds a group for each stack that hasn't been seen before.
fn History.place(
  edit self,
  distinct: Map<Signature, Report>,
  framework: Set<Text>,
  max_distance: F64,
) {
  proved require every signature, report in distinct { report.signature() == signature }
  claim @only_adds_to(old self) and @has_fixes_of(old self)
  claim every signature, _ in @homes { (old @homes).has(signature) or distinct.has(signature) }
  claim every signature, report in distinct {
    @homes.has(signature)
      and ((old @homes).has(signature) or @is_well_placed(report, framework, max_distance))
  }

  claim @starts_only_needed_groups(old self, framework, max_distance)
  claim every group in @groups[old @groups.size..] {
    distinct.get(group.example.signature()) == group.example
  }

  unseen = distinct.filter((signature, _) => not @homes.has(signature)).values()
  prove every report in unseen { distinct.get(report.signature()) == report }
  prove every signature, report in distinct { @homes.has(signature) or unseen.has(report) }
  prove have_own_signatures(unseen)
  @start_groups(unseen, framework, max_distance)

  spec founded = self
  joining = unseen.filter(report => @group_of(report) is none)
  prove every report in joining { unseen.has(report) }
  prove have_own_signatures(joining)
  @join_groups(joining, framework, max_distance)
  prove every report in unseen { joining.has(report) or founded.is_group_example(report) }
  prove every report in unseen { @is_well_placed(report, framework, max_distance) }
}

// Starts groups for some of the reports, so that each of the others is near an example.
fn History.start_groups(edit self, unseen: [Report], framework: Set<Text>, max_distance: F64) {
  proved require have_own_signatures(unseen)
    and every report in unseen { @group_of(report) is none }
  claim @only_adds_to(old self) and @has_fixes_of(old self)
  claim every signature, _ in @homes {
    (old @homes).has(signature) or any report in unseen { report.signature() == signature }
  }

  claim @starts_only_needed_groups(old self, framework, max_distance)
  claim every group in @groups[old @groups.size..] { unseen.has(group.example) }
  claim every report in unseen {
    if @group_of(report) is none {
      @has_example_near(report, framework, max_distance)
    } else {
      @is_group_example(report)
    }
  }

  examples = @examples()
  founders = matching.founders(unseen, examples, framework, max_distance)
  for done, founder in founders {
    invariant @only_adds_to(old self) and @has_fixes_of(old self)
    invariant @groups.size == old @groups.size + done
    invariant every at in 0..done {
      @groups[old @groups.size + at].example == unseen[founders[at]]
    }

    invariant every signature, _ in @homes {
      (old @homes).has(signature)
        or any at in 0..done { unseen[founders[at]].signature() == signature }
    }

    prove @group_of(unseen[founder]) is none
    @start_group(unseen[founder])
  }

  prove every example in examples { @has_example(example) }
  prove every at, founder in founders {
    @has_example(Example { report: unseen[founder], group: old @groups.size + at + 1 })
  }

  prove every founder in founders {
    @is_group_example(unseen[founder]) and @group_of(unseen[founder]) is not none
  }

  prove every position, report in unseen {
    founders.has(position) or @has_example_near(report, framework, max_distance)
  }
}

// Puts each report in the group of the nearest example.
fn History.join_groups(edit self, joining: [Report], framework: Set<Text>, max_distance: F64) {
  proved require have_own_signatures(joining)
  proved require every report in joining {
    @group_of(report) is none and @has_example_near(report, framework, max_distance)
  }

  claim @only_adds_to(old self) and @groups == old @groups
  claim every signature, _ in @homes {
    (old @homes).has(signature) or any report in joining { report.signature() == signature }
  }

  claim every report in joining { @is_in_nearest_group(report, framework, max_distance) }

  examples = @examples()
  ids = matching.nearest_groups(joining, examples, framework, max_distance)
  for done, report in joining {
    invariant @only_adds_to(old self) and @groups == old @groups
    invariant every at in 0..done { @group_of(joining[at]) == ids[at] }
    invariant every signature, _ in @homes {
      (old @homes).has(signature) or any at in 0..done { joining[at].signature() == signature }
    }

    prove any example in examples {
      example.group == ids[done] and example.report.kind == report.kind
    }

    prove 1 <= ids[done] <= @groups.size and @groups[ids[done] - 1].example.kind == report.kind
    @join(report, ids[done])
  }

  prove every example: Example { @has_example(example) == (old self).has_example(example) }
}

fn History.join(edit self, report: Report, id: GroupId) {
  proved require @group_of(report) is none
  proved require id <= @groups.size and @groups[id - 1].example.kind == report.kind
  claim @groups == old @groups and @kept_apart == old @kept_apart
  claim every signature: Signature {
    @homes.get(signature)
      == if signature == report.signature() { some(id) } else { (old @homes).get(signature) }
  }

  @homes[report.signature()] = id
}

// The failures that a stack is compared with when it's first seen.
fn History.examples(self) -> List<Example> {
  claim every example: Example { result.has(example) == @has_example(example) }

  var examples = @groups.map(group => Example { report: group.example, group: group.id })
  for done, (first, second) in @kept_apart {
    invariant every example: Example {
      examples.has(example)
        == ((any group in @groups {
          group.example == example.report and group.id == example.group
        })
          or (is_in_pairs(example.report, @kept_apart[..done])
            and @group_of(example.report) == example.group))
    }

    examples.push(Example { report: first, group: @group_of(first) else never })
    examples.push(Example { report: second, group: @group_of(second) else never })
  }

  examples
}

// The examples stand in for earlier runs, so that a small run is judged as well as a large one.
fn History.framework_among(self, reports: [Report], options: Options) -> Set<Text> {
  examples = @groups.map(group => group.example)
  decided = @kept_apart.flat_map(((first, second)) => [first, second])
  find_framework(distinct_reports(reports + examples).values(), examples, decided, options)
}

fn History.framework_of_all_stacks(self, options: Options) -> Set<Text> {
  @framework_among(@homes.map((signature, _) => signature.plain_report()), options)
}

fn History.start_group(edit self, example: Report) {
  proved require @group_of(example) is none
  claim @groups == old @groups + [KnownGroup { id: @groups.size, example }]
  claim @kept_apart == old @kept_apart
  claim every signature: Signature {
    @homes.get(signature)
      == if signature == example.signature() {
        some(@groups.size)
      } else {
        (old @homes).get(signature)
      }
  }

  id = @groups.size + 1
  @groups.push(KnownGroup { id, example })
  @homes[example.signature()] = id
}

fn History.are_apart(self, first: Report, second: Report) -> Bool {
  have_two_homes(@homes, first, second)
}

fn have_two_homes(homes: Map<Signature, GroupId>, first: Report, second: Report) -> Bool {
  homes.get(first.signature()) is some(first_id)
    and homes.get(second.signature()) is some(second_id)
    and first_id != second_id
}

fn members_by_group(ids: [GroupId]) -> Map<GroupId, List<Size>> {
  claim every position, id in ids { result.get(id) is some(members) and members.has(position) }
  claim every id, members in result {
    not members.is_empty() and every member in members { member < ids.size and ids[member] == id }
  }

  claim every _, members in result { are_rising(members) }

  var by_group = Map<GroupId, List<Size>>()
  for position, id in ids { by_group.get_or_insert(id, []).push(position) }
  by_group
}

fn status_of(group: KnownGroup, known_count: Size) -> Status {
  if group.id > known_count { :new } else if group.is_fixed { :back } else { :continuing }
}

fn describe(
  id: GroupId,
  status: Status,
  members: [Size],
  run: [Report],
  framework: Set<Text>,
) -> Group {
  proved require not members.is_empty() and every member in members { member < run.size }
  proved require are_rising(members)
  claim result.describes(run)
  claim result.id == id and result.status == status and result.members == members

  failures = members.map(member => run[member])
  representative = summary.representative(failures, framework)
  shared_frames = summary.shared_frames(representative.stack, failures, framework)
  Group { id, status, members, representative, shared_frames }
}

// No member is listed twice, the representative is one of them, and the shared frames are just
// those that all of them have.
spec fn Group.describes(self, run: [Report]) -> Bool {
  opaque
  if not @members.all(member => member < run.size) { return false }

  failures = @members.map(member => run[member])
  are_rising(@members)
    and failures.has(@representative)
    and summary.are_shared_frames(@shared_frames, @representative.stack, failures)
}

spec fn are_rising(members: [Size]) -> Bool {
  every at in 1..members.size { members[at - 1] < members[at] }
}

spec fn are_largest_first(groups: [Group]) -> Bool {
  every at in 1..groups.size {
    (before, after) = (groups[at - 1], groups[at])
    before.members.size > after.members.size
      or (before.members.size == after.members.size and before.id < after.id)
  }
}

// Every stack that had a group has the same one, and every group has the example that it had.
spec fn History.only_adds_to(self, earlier: History) -> Bool {
  @kept_apart == earlier.kept_apart
    and (every signature, id in earlier.homes { @homes.get(signature) == id })
    and @groups.size >= earlier.groups.size
    and every at, group in earlier.groups { @groups[at].example == group.example }
}

spec fn History.has_fixes_of(self, earlier: History) -> Bool {
  every at, group in @groups {
    group.is_fixed == (at < earlier.groups.size and earlier.groups[at].is_fixed)
  }
}

// A stack either has the group that it had, or has left group `id` for one that's new.
spec fn History.only_divides(self, earlier: History, id: Int) -> Bool {
  every signature, home in earlier.homes {
    @homes.get(signature) is some(now)
      and (now == home or (home == id and now == earlier.groups.size + 1))
  }
}

// The group that two failures shared has lost just the stacks that are more like `leaving` than
// `staying`, to one new group that has the same mark.
spec fn History.divides(
  self,
  earlier: History,
  leaving: Report,
  staying: Report,
  framework: Set<Text>,
) -> Bool {
  earlier.group_of(staying) is some(id)
    and @groups.size == earlier.groups.size + 1
    and @groups[@groups.size - 1].example == leaving
    and @groups[@groups.size - 1].is_fixed == earlier.groups[id - 1].is_fixed
    and every signature: Signature {
      home = earlier.homes.get(signature)
      is_leaving = home == id
        and matching.prefers(signature, leaving.signature(), staying.signature(), framework)
      if is_leaving { @homes.get(signature) == @groups.size } else { @homes.get(signature) == home }
    }
}

// The examples are the failures that groups were made for, and both failures of each decision.
spec fn History.has_example(self, example: Example) -> Bool {
  opaque
  (any group in @groups {
    group.example == example.report and group.id == example.group
  }) or (is_in_pairs(example.report, @kept_apart) and @group_of(example.report) == example.group)
}

spec fn History.is_group_example(self, report: Report) -> Bool {
  any group in @groups { group.example == report }
}

spec fn is_in_pairs(report: Report, pairs: [(Report, Report)]) -> Bool {
  any pair in pairs { pair.0 == report or pair.1 == report }
}

spec fn History.has_example_near(self, report: Report, framework: Set<Text>, limit: F64) -> Bool {
  any example: Example {
    @has_example(example) and matching.is_near(report, example.report, framework, limit)
  }
}

spec fn History.is_well_placed(self, report: Report, framework: Set<Text>, limit: F64) -> Bool {
  opaque
  @is_group_example(report) or @is_in_nearest_group(report, framework, limit)
}

// The report's group has an example that's near enough, and that no other example beats.
spec fn History.is_in_nearest_group(
  self,
  report: Report,
  framework: Set<Text>,
  limit: F64,
) -> Bool {
  any example: Example {
    @has_example(example)
      and @group_of(report) == example.group
      and matching.is_near(report, example.report, framework, limit)
      and every other: Example {
        not (@has_example(other) and matching.beats(other, example, report, framework))
      }
  }
}

// No new group's example is near an example that there was before, or that of an older group.
spec fn History.starts_only_needed_groups(
  self,
  earlier: History,
  framework: Set<Text>,
  limit: F64,
) -> Bool {
  every at in earlier.groups.size..@groups.size {
    not earlier.has_example_near(@groups[at].example, framework, limit)
      and every older in earlier.groups.size..at {
        not matching.is_near(@groups[at].example, @groups[older].example, framework, limit)
      }
  }
}

spec fn have_own_signatures(reports: [Report]) -> Bool {
  every i, a in reports {
    every j, b in reports { i == j or a.signature() != b.signature() }
  }
}

proof fn marks_move_nothing(
  marked: History,
  cleared: History,
  report: Report,
  framework: Set<Text>,
  limit: F64,
) {
  require cleared.only_adds_to(marked) and cleared.groups.size == marked.groups.size
  require identical(cleared.homes, marked.homes)

  claim if marked.is_well_placed(report, framework, limit) {
    cleared.is_well_placed(report, framework, limit)
  }

  prove every example: Example { cleared.has_example(example) == marked.has_example(example) }
  prove cleared.is_group_example(report) == marked.is_group_example(report)
  prove identical(cleared.group_of(report), marked.group_of(report))
}

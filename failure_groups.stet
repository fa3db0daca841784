// Groups failure reports by their likely cause, and keeps the groups from one run to the next.
//
// Each stack is in a *part*. A new stack *lands in* the part with the nearest *example*, or
// *starts* one. A *group* is what a user sees, and is one part until a person *joins* it to others.
// A person's *decision* to keep two failures apart *divides* their part, if they share one.

pub module

must not panic
must terminate

part deciding, describing, dividing, joining, placing, renaming, saving

import json { Json }
import ./founding
import ./framework { Framework, find_framework }
import ./matching { Example }
import ./nearness { Criteria }
import ./options
import ./reports { Outline, Signature, distinct_reports }
import ./sides
import ./summary

pub type Report = reports.Report
pub type Options = options.Options
pub type Percent = options.Percent
pub type SharedFrame = summary.SharedFrame

// The number of a part or a group. Parts are numbered from 1 in the order that they were made, and
// a group goes by the number of its lowest part.
pub type GroupId = Int where it >= 1

// One part. The example is the failure that it was made for, and the mark is its whole group's.
pub data KnownGroup { id: GroupId, example: Report, is_fixed: Bool = false }

// A group is `new` in the run that makes it, and `back` in its first run since `mark_fixed`.
pub type Status = new | continuing | back

pub data UnknownGroup { id: Int }

UnknownGroup is Shown {
  fn text(self) -> Text { "there's no group {@id}" }
}

// The failures of one run that probably have the same cause.
pub data Group {
  id: GroupId,
  // The numbers of all its parts, whether or not they failed in this run, in rising order.
  parts: List<GroupId>,
  status: Status,
  // Positions in the run's list of reports, in rising order.
  members: List<Size>,
  // A member whose stack has most in common with the others, with that stack's commonest message.
  representative: Report,
  // The frames that all of the members have, in the order of the representative's stack.
  shared_frames: List<SharedFrame>,
}

// The lowest part of a joined group, for each of its other parts.
type Joins = Map<GroupId, GroupId>

// The parts from earlier runs, and which of them each stack that has been seen is in.
pub type History {
  // Every part, by number. `current_groups` lists a joined group just once.
  pub readonly groups: List<KnownGroup>,
  // Each pair of failures that a person chose to keep apart.
  pub readonly kept_apart: List<(Report, Report)>,
  // The part that each stack is in.
  homes: Map<Signature, GroupId>,
  // How each stack recursed when it was first seen. A history from an older version has none.
  outlines: Map<Signature, Outline> = Map(),
  joins: Joins = Map(),
  // Which decisions divided nothing. See `Decision`.
  already_apart: Set<Size> = Set(),
}
  claim every at, group in @groups { group.id == at + 1 }, "must number its groups from 1"
  claim every signature, id in @homes {
    id <= @groups.size and @groups[id - 1].example.kind == signature.kind
  },
    "must have each stack in a group of its kind"
  claim every group in @groups { @homes.get(group.example.signature()) == group.id },
    "must have each group's example in that group"
  claim every pair in @kept_apart { have_two_groups(@homes, @joins, pair.0, pair.1) },
    "must have the failures that were kept apart in two groups"
  claim every signature, outline in @outlines { @homes.has(signature) and signature.fits(outline) },
    "must have each outline fit a known stack"
  claim every id, lowest in @joins { lowest < id <= @groups.size and not @joins.has(lowest) },
    "must have each joined group go by its lowest part"
  claim every id, lowest in @joins {
    @groups[id - 1].example.kind == @groups[lowest - 1].example.kind
      and @groups[id - 1].is_fixed == @groups[lowest - 1].is_fixed
  },
    "must have one kind and one mark for each joined group"

pub fn History.new() -> History {
  claim result.groups.is_empty() and result.homes.is_empty()

  History { groups: [], kept_apart: [], homes: Map() }
}

// Returns the group of a failure that has been seen before, at any depth of recursion.
pub fn History.group_of(self, report: Report) -> GroupId? {
  group_of_part(@joins, try @part_of(report))
}

fn History.part_of(self, report: Report) -> GroupId? { @homes.get(report.signature()) }

// Puts each of a run's failures in a group. Returns the groups that got any, largest first.
pub fn History.add_run(edit self, run: [Report], options: Options = Options {}) -> List<Group> {
  // Every failure is in exactly one group, which is the one that's remembered for its signature.
  claim every position in 0..run.size {
    any group in result { group.members.has(position) }
  }

  claim every group in result {
    every member in group.members { member < run.size and @group_of(run[member]) == group.id }
  }

  claim every i, a in result {
    every j, b in result { i == j or a.id != b.id }
  }

  claim every group in result { not group.members.is_empty() }
  claim every group in result { group.describes(run) and @has_parts(group.id, group.parts) }
  claim are_largest_first(result)
  claim @only_adds_to(old self)

  // Each group is labeled by what was known before the run, and only those that failed stop being
  // fixed.
  claim every group in result {
    match (old @groups).get(group.id - 1) {
      none => group.status == :new
      some(known) => group.status == if known.is_fixed { :back } else { :continuing }
    }
  }

  claim every at, known in @groups {
    known.is_fixed
      == (at < old @groups.size
        and (old @groups)[at].is_fixed
        and not any group in result { group.id == @current_id(known.id) })
  }

  // A stack that hasn't been seen lands in the nearest part, and only starts one if none is near.
  // Its shallowest report in the run stands for it.
  spec distinct_in_run = distinct_reports(run)
  spec discounted = (old self).framework_among(distinct_in_run.values(), options)
  spec judged_by = Criteria { framework: discounted, max_distance: options.max_distance() }
  claim every signature, report in distinct_in_run {
    (old @homes).has(signature) or @is_well_placed(report, judged_by)
  }

  claim @starts_only_needed_parts(old self, judged_by)
  claim every part in @groups[old @groups.size..] { run.has(part.example) }
  claim every signature, _ in @homes {
    (old @homes).has(signature) or any report in run { report.signature() == signature }
  }

  // A stack keeps the outline that it has, or else gets that of its shallowest report in the run.
  claim every signature, outline in old @outlines { @outlines.get(signature) == outline }
  claim every signature, report in distinct_in_run {
    (old @outlines).has(signature) or @outlines.get(signature) == signature.outline(report.stack)
  }

  known_count = @groups.size
  distinct = distinct_reports(run)
  framework = @framework_among(distinct.values(), options)
  criteria = Criteria { framework, max_distance: options.max_distance() }
  @place(distinct, criteria)
  @remember_outlines(distinct)

  ids = run.map(report => @group_of(report) else never)
  groups = @describe_groups(ids, known_count, run, criteria.framework)
  @clear_fixes(ids)
  prove every signature, report in distinct {
    (old @homes).has(signature) or @is_well_placed(report, criteria)
  }

  groups
}

// This also fills in those that an older history lacks, as its stacks fail again.
fn History.remember_outlines(edit self, distinct: Map<Signature, Report>) {
  proved require every signature, report in distinct {
    signature.calls == reports.folded(report.stack) and @homes.has(signature)
  }

  claim identical(self, History { ..old self, outlines: @outlines })
  claim every signature, outline in old @outlines { @outlines.get(signature) == outline }
  claim every signature, report in distinct {
    (old @outlines).has(signature) or @outlines.get(signature) == signature.outline(report.stack)
  }

  for signature, report in distinct {
    if not @outlines.has(signature) { @outlines[signature] = signature.outline(report.stack) }
  }
}

fn History.clear_fixes(edit self, ids: [GroupId]) {
  proved require every id in ids { id <= @groups.size and not @joins.has(id) }
  claim identical(@homes, old @homes)
  claim @only_adds_to(old self) and @groups.size == old @groups.size
  claim every at, part in @groups {
    part.is_fixed == ((old @groups)[at].is_fixed and not ids.has(group_of_part(@joins, part.id)))
  }

  for id in ids { @groups[id - 1].is_fixed = false }
  share_marks(edit @groups, @joins)
}

// Records that a group's bug has been fixed, so that it's labeled `back` if it fails again. Any
// part's number stands for its whole group.
pub fn History.mark_fixed(edit self, id: Int) fails UnknownGroup {
  claim fails == (id < 1 or id > @groups.size)
  claim identical(@outlines, old @outlines)
  claim @only_adds_to(old self) and @groups.size == old @groups.size
  claim every at, part in @groups {
    part.is_fixed == (@current_id(part.id) == @current_id(id) or (old @groups)[at].is_fixed)
  }

  lowest = @current_id(id) else fail UnknownGroup { id }
  @groups[lowest - 1].is_fixed = true
  share_marks(edit @groups, @joins)
}

// The examples stand in for earlier runs, so that a small run is judged as well as a large one.
// Those that a division made are left out, since they share a bug's frames as often as a helper's.
fn History.framework_among(self, reports: [Report], options: Options) -> Framework {
  divided = @parts_made_by_divisions()
  examples = @groups.filter(part => not divided.has(part.id)).map(part => part.example)
  decided = @kept_apart.flat_map(((first, second)) => [first, second])
  find_framework(distinct_reports(reports + examples).values(), examples, decided, options)
}

fn History.framework_of_all_stacks(self, options: Options) -> Framework {
  @framework_among(@homes.map((signature, _) => signature.remembered_report(@outlines)), options)
}

// Every stack is in the part that it was in, and every part has the group and example that it had.
spec fn History.only_adds_to(self, earlier: History) -> Bool {
  @kept_apart == earlier.kept_apart
    and identical(@joins, earlier.joins)
    and (every signature, id in earlier.homes { @homes.get(signature) == id })
    and @groups.size >= earlier.groups.size
    and every at, part in earlier.groups { @groups[at].example == part.example }
}

// Checks that the groups which a division makes don't change what's taken for a helper.
import failure_groups { History, Options, Report }
import ../samples { bugs_in, failure, failures, several_bugs }

fn odd_failure(j: Int) -> Report { failure("b1 b2 b3 x{j} y{j} u{j} main", message: "odd{j}") }

test "a fixed bug is back after two odd failures were kept apart from it" {
  first = failures("bug", 2000, "b1 b2 b3 t# main")
  var history = History.new()
  expect history.add_run(first + [odd_failure(0), odd_failure(1)]).size == 1
  for j in 0..2 { history.keep_apart(first[0], odd_failure(j)) }
  expect [first[0], odd_failure(0), odd_failure(1)].map(report => history.group_of(report))
    == [1, 2, 3]

  history.mark_fixed(1)
  if each(false, true) { history = History.from_json(history.to_json()) }
  groups = history.add_run(failures("bug", 2000, "b1 b2 b3 t# main", first: 2000))
  expect groups.map(group => (Int(group.id), group.status, group.members.size))
    == [(1, :back, 2000)]
}

test "three bugs that were divided each keep their group" {
  pattern = "h1 h2 a@ p# t@_# main"
  (first, next) = (several_bugs(3, 100, pattern), several_bugs(3, 100, pattern, first: 100))
  var history = History.new()
  expect history.add_run(first).size == 1
  for k in 1..3 { history.keep_apart(first[0], first[100 * k]) }

  expect bugs_in(history.add_run(next), next)
    == [("bug0", 100, "continuing"), ("bug1", 100, "continuing"), ("bug2", 100, "continuing")]
  for at in 0..300 {
    expect history.group_of(next[at]) == history.group_of(first[at])
  }
}

// With few names, generated stacks overlap. They all have the same two frames on top.
type Name = a | b | c | d | e | f
type Callers = List<Name> where it.size <= 4
type Run = List<Callers> where 1 <= it.size <= 8

fn under_one_helper(run: Run, night: Int) -> List<Report> {
  List.filled_by(run.size, n => {
    failure("h1 h2 {run[n].map(name => name.name).join(" ")} t{night}_{n} main")
  })
}

// Returns the frames that a run discounts in a stack that's added to it, and has a kind of its own.
fn discounted_in(take history: History, run: [Report]) -> List<Text> {
  probe = failure("h1 h2 probe a b c d e f main", kind: "Probe")
  groups = history.add_run(run + [probe])
  group = groups.first_where(group => group.representative == probe) else panic("it has a group")
  group.shared_frames.filter(frame => frame.is_framework).map(frame => frame.name)
}

// A decision that divides nothing mustn't take away the evidence of the groups that a run made.
test "no decisions change which frames a later run discounts" (
  first: Run,
  is_lumped: Bool,
  decisions: List<(u8, u8)>,
  next: Run,
) {
  run = under_one_helper(first, 1)
  var plain = History.new()
  _ = plain.add_run(run, Options { min_similarity: if is_lumped { 0 } else { 90 } })

  var decided = copy plain
  for (one, other) in decisions {
    decided.keep_apart(
      run[Int(one) % run.size],
      run[Int(other) % run.size],
    ) catch :same_but_for_recursion {}
  }

  decided = History.from_json(decided.to_json())
  expect discounted_in(decided, under_one_helper(next, 2))
    == discounted_in(plain, under_one_helper(next, 2))
}

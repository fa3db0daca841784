// Checks that the groups which a division makes don't change what's taken for a helper.
import failure_groups { History, Report }
import ../samples { bugs_in, failure, failures }

fn odd_failure(j: Int) -> Report { failure("b1 b2 b3 x{j} y{j} u{j} main", message: "odd{j}") }

test "a fixed bug is back after two odd failures were kept apart from it" {
  first = failures("bug", 2000, "b1 b2 b3 t# main")
  var history = History.new()
  expect history.add_run(first + [odd_failure(0), odd_failure(1)]).size == 1
  for j in 0..2 { history.keep_apart(first[0], odd_failure(j)) }
  expect [first[0], odd_failure(0), odd_failure(1)].map(report => history.group_of(report))
    == [1, 2, 3]

  history.mark_fixed(1)
  if each(false, true) { history = History.from_json(history.to_json()) }
  groups = history.add_run(failures("bug", 2000, "b1 b2 b3 t# main", first: 2000))
  expect groups.map(group => (Int(group.id), group.status, group.members.size))
    == [(1, :back, 2000)]
}

fn three_bugs(first: Int) -> List<Report> {
  [0, 1, 2].flat_map(k => failures("bug{k}", 100, "h1 h2 a{k} p# t{k}_# main", first))
}

test "three bugs that were divided each keep their group" {
  (first, next) = (three_bugs(0), three_bugs(100))
  var history = History.new()
  expect history.add_run(first).size == 1
  for k in 1..3 { history.keep_apart(first[0], first[100 * k]) }

  expect bugs_in(history.add_run(next), next)
    == [("bug0", 100, "continuing"), ("bug1", 100, "continuing"), ("bug2", 100, "continuing")]
  for at in 0..300 {
    expect history.group_of(next[at]) == history.group_of(first[at])
  }
}

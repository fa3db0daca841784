import ./samples { failure }

fn memberships(groups: [Group]) -> List<(Int, List<Size>)> {
  groups.map(group => (Int(group.id), group.members))
}

test "an empty run has no groups" {
  var history = History.new()
  expect history.add_run([]).is_empty() and history.groups.is_empty()
}

test "the depth of recursion doesn't part failures, and their kinds do" {
  var history = History.new()
  groups = history.add_run([
    failure("leaf walk main"),
    failure("leaf walk main", kind: "Timeout"),
    failure("leaf walk walk walk main"),
  ])

  expect memberships(groups) == [(1, [0, 2]), (2, [1])]
}

test "a group keeps its number in later runs" {
  var history = History.new()
  _ = history.add_run([failure("parse main")])
  expect memberships(history.add_run([failure("draw main")])) == [(2, [0])]
  expect memberships(history.add_run([failure("parse parse main")])) == [(1, [0])]
  expect history.group_of(failure("draw main")) == 2
  expect history.group_of(failure("save main")) is none
}

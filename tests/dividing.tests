// Checks how a group is divided when its stacks recurse.
import failure_groups { History, Options, Report }
import ../samples { failure }

const deep_load = "leaf walk v w walk load t1"
const shallow_save = "leaf walk save t2"
const deep_save = "leaf walk v w walk save t2"

fn run_of(stacks: [Str]) -> List<Report> { stacks.map(stack => failure(stack)) }

fn ids_of(history: History, run: [Report]) -> List<Int> {
  run.map(report => history.group_of(report) else panic("it was added"))
}

fn one_group_of(run: [Report], options: Options = Options {}) -> History {
  var history = History.new()
  expect history.add_run(run, options).size == 1
  history
}

test "a failure's deeper copy goes with it, and stays there" {
  run = run_of([deep_load, shallow_save, deep_save])
  var history = one_group_of(run)
  if each(false, true) { history = History.from_json(history.to_json()) }
  (first, second) = each((0, 1), (1, 0))
  history.keep_apart(run[first], run[second])

  ids = ids_of(history, run)
  expect ids[2] == ids[1] and ids[2] != ids[0]
  _ = history.add_run(run)
  expect ids_of(history, run) == ids
}

test "two bugs under one recursion are divided by bug, and not by depth" {
  loads = run_of([deep_load, "leaf walk load t1", "leaf walk load t3"])
  saves = run_of([shallow_save, deep_save, "leaf walk v w walk v w walk save t4"])
  options = Options { application_prefixes: ["leaf", "walk"] }
  var history = one_group_of(loads + saves, options)
  history.keep_apart(loads[0], saves[0], options)
  expect ids_of(history, loads + saves) is [1, 1, 1, 2, 2, 2] | [2, 2, 2, 1, 1, 1]
}

test "a stack that went round can be kept apart from one that didn't, and takes its deeper copies" {
  run = run_of(["leaf walk main", "leaf walk a b c walk main"])
  var history = one_group_of(run)
  history.keep_apart(run[0], run[1])
  deeper = run_of(["leaf walk a b c walk a b c walk main"])
  _ = history.add_run(deeper)
  expect ids_of(history, run + deeper) == [1, 2, 2]
}

test "what's between two calls of a dispatcher decides, if it's named as a framework" {
  run = run_of([
    "boom raise call parse call main t1",
    "boom raise call print call main t2",
    "boom raise call parse call main t2",
    "boom raise call print call main t1",
  ])

  options = Options { framework_prefixes: ["call"] }
  var history = one_group_of(run, options)
  history.keep_apart(run[0], run[1], options)
  expect ids_of(history, run) == [1, 2, 1, 2]
}

// Checks that a bug keeps its innermost frames when other failures go through them.
import failure_groups { History, Report }
import ../samples { bugs_in, failures }

fn five_bugs() -> List<Report> {
  [0, 1, 2, 3, 4].flat_map(k => failures("bug{k}", 680, "a{k} b{k} c{k} d1 d2 d3 t{k}_# main"))
}

fn five_new_groups() -> List<(Text, Int, Text)> { List.filled_by(5, k => ("bug{k}", 680, "new")) }

test "a bug in code that five others pass through has one group" {
  kind = each("Error", "Timeout")
  sixth = failures("sixth", 600, "d1 d2 d3 t# main").map(report => Report { ..report, kind })
  run = five_bugs() + sixth
  var history = History.new()
  expect bugs_in(history.add_run(run), run) == five_new_groups() + [("sixth", 600, "new")]
}

test "and it's back if it was fixed" {
  var history = History.new()
  _ = history.add_run(failures("sixth", 600, "d1 d2 d3 t# main"))
  history.mark_fixed(1)

  run = five_bugs() + failures("sixth", 600, "d1 d2 d3 t# main", first: 600)
  expect bugs_in(history.add_run(run), run) == five_new_groups() + [("sixth", 600, "back")]
  expect history.group_of(run[run.size - 1]) == 1
}

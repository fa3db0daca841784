// Checks the sample that each file in guesses/ opens with.
import ./samples { failure, failures, frames, run_of, several_bugs }

fn discounted_in(stack: Str, run: [Report], examples: [Report] = []) -> Text {
  framework = find_framework(run + examples, examples, [], Options {})
  names = frames(stack)
  spared = framework.spared_in(names)
  names.filter(name => framework.discounts(name, spared)).join(" ")
}

test "frames that are everywhere are discounted, unless they're a common bug's own" {
  run = failures("most", 20, "assert parse read t# main")
    + failures("few", 3, "assert draw paint u# main")
  expect discounted_in("assert parse read t1 main", run) == "assert main"
}

test "a helper that the examples show is discounted, though the run doesn't show it" {
  examples =
    run_of(["assert parse read t1 main", "assert draw paint t2 main", "assert send mail t3 main"])
  run = failures("test", 20, "assert t# main", first: 4)
  expect discounted_in("assert t4 main", run, examples) == "assert main"
  expect discounted_in("assert t4 main", run + examples) == "main"
}

test "a layer is spared only in the stacks that have it in their top" {
  run = several_bugs(3, 10, "round@ tax@ price@ query open t@_# main")
    + failures("few", 3, "query open t# main")
  expect discounted_in("round0 tax0 price0 query open t0_1 main", run) == "query open main"
  expect discounted_in("query open t2 main", run) == "main"
}

test "the frame above a large bug's lone frame is spared only there" {
  run = List.filled_by(40, i => failure("get lookup load p{i % 7} q{i % 11} t{i} main"))
    + failures("few", 3, "get lookup save close u# main")
  expect discounted_in("get lookup load p1 q1 t1 main", run) == "get main"
  expect discounted_in("get lookup save close u2 main", run) == "get lookup main"
}

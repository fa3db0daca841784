import ./samples { failure }

fn signature_of(stack: Str) -> Signature { failure(stack).signature() }

test "a signature lists calls in the order that they were first entered" {
  expect signature_of("leaf walk walk walk main").calls == ["main", "walk", "leaf"]
  expect signature_of("").calls.is_empty()
}

test "mutual and nested recursion are folded" {
  expect signature_of("leaf odd even odd even main") == signature_of("leaf odd even main")
  expect signature_of("leaf a a b a a a b a b main") == signature_of("leaf a b main")
}

test "an overflow has one signature wherever in the cycle it stops" {
  expect signature_of(each("a b c a b c main", "b c a b c main", "c a b c main"))
    == signature_of("a b c main")
}

test "the order of calls matters, and so do the frames between two calls of a wrapper" {
  expect signature_of("a b main") != signature_of("b a main")
  expect signature_of("leaf wrap save wrap main") != signature_of("leaf wrap load wrap main")
}

fn outline_of(stack: Str) -> Text {
  signature = signature_of(stack)
  signature.outline(failure(stack).stack).map(position => signature.calls[position]).join(" ")
}

test "an outline has the innermost and outermost call of each function" {
  expect outline_of("") == "" and outline_of("leaf walk main") == "leaf walk main"
  expect outline_of("leaf walk walk walk main") == "leaf walk walk main"
  expect outline_of("leaf walk v w walk v w walk v w walk main") == "leaf walk v w v w walk main"
}

test "a stack that has both names is recursive once it's renamed" {
  expect signature_of("leaf f walk g main").renamed("f", "g") == signature_of("leaf walk g main")
  expect signature_of("leaf f walk g main").renamed("g", "f") == signature_of("leaf walk f main")
}

type Name = a | b | c | d

test "a signature and an outline are renamed as their whole stack would be" (
  stack: List<Name>,
  from: Name,
  to: Name,
) {
  report = failure(stack.map(name => name.name).join(" "))
  renamed = failure(stack.map(name => if name == from { to.name } else { name.name }).join(" "))
  signature = report.signature()
  expect report.renamed(from.name, to.name) == renamed
  expect signature.renamed(from.name, to.name) == renamed.signature()
  expect signature.renamed_outline(signature.outline(report.stack), from.name, to.name)
    == renamed.signature().outline(renamed.stack)
}

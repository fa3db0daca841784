// Helpers that the other tests share.
import ./reports { Report }

pub fn frames(names: Str) -> List<Text> { names.words().map(name => "{name}") }

pub fn failure(stack: Str, kind: Str = "Error", message: Str = "") -> Report {
  Report { kind, message, stack: frames(stack) }
}

// The choices that a caller has about how stacks are compared.

pub type Percent = Int where 0 <= it <= 100

// These only affect stacks as they're first seen or divided, so they can change from run to run.
pub data Options {
  // How alike a stack and a part's example have to be for it to land there. At 62, two innermost
  // frames in common are about enough, and a different innermost frame is about too much.
  min_similarity: Percent = 62,
  // Frames that start with one of these are discounted, however few stacks they're in.
  framework_prefixes: List<Text> = [],
  // Frames that start with one of these are never taken for a framework's. This list wins.
  application_prefixes: List<Text> = [],
}

internal fn Options.max_distance(self) -> F64 { F64(100 - @min_similarity) / 100.0 }

internal fn Options.declares_framework(self, frame: Str) -> Bool {
  @framework_prefixes.any(prefix => frame.starts_with(prefix)) and not @declares_application(frame)
}

internal fn Options.declares_application(self, frame: Str) -> Bool {
  @application_prefixes.any(prefix => frame.starts_with(prefix))
}

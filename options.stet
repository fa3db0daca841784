// The choices that a caller has about how stacks are compared.

pub type Percent = Int where 0 <= it <= 100

// These only affect stacks that haven't been seen before, so they can change from run to run.
pub data Options {
  // How alike a stack and a group's example have to be for it to join. At 70, three innermost
  // frames in common are enough, and a different innermost frame is too much.
  min_similarity: Percent = 70,
}

internal fn Options.max_distance(self) -> F64 { F64(100 - @min_similarity) / 100.0 }

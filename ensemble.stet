// Advances many copies of a small differential equation, one in each SIMD lane.

pub module

import ./lanes

// One number from each copy in a block. It has `+`, `-`, `*`, `/` and the usual functions.
pub type Lanes = lanes.Lanes

pub data Options<n> {
  // A step is accepted only if each component's estimated error is at most
  // `absolute[i] + relative * size`, where `size` is its larger magnitude at the step's two ends.
  relative: F64 = 1e-6,
  absolute: [F64; n] = [1e-9; n],

  // Set this if the rates have features so brief that a long step could pass over them.
  max_step: F64 = F64.infinity(),

  // A copy stalls once it has tried this many steps, accepted or not.
  max_tries: Int = 1_000_000,
}

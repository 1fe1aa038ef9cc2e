// Advances many copies of a small differential equation, one in each SIMD lane.

pub module

import ./lanes

// One number from each copy in a block. It has `+`, `-`, `*`, `/` and the usual functions.
pub type Lanes = lanes.Lanes

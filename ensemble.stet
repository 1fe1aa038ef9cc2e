// Advances many copies of a small differential equation, one in each SIMD lane.

pub module

import ./block
import ./lanes

// One number from each copy in a block. It has `+`, `-`, `*`, `/` and the usual functions.
pub type Lanes = lanes.Lanes

// One copy of the equation, with n numbers in its state and p parameters.
pub data Start<n, p> {
  state: [F64; n],
  parameters: [F64; p] = [0.0; p],
  time: F64 = 0.0,

  // The times to report, in order and none before `time`. The copy runs until the last of them.
  outputs: [F64],
}

pub data Options<n> {
  // A step is accepted only if each component's estimated error is at most
  // `absolute[i] + relative * size`, where `size` is its larger magnitude at the step's two ends.
  relative: F64 = 1e-6,
  absolute: [F64; n] = [1e-9; n],

  // Set this if the rates have features so brief that a long step could pass over them.
  max_step: F64 = F64.infinity(),

  // A copy stalls once it has tried this many steps, accepted or not.
  max_tries: Int = 1_000_000,
}

pub data Point<n> { time: F64, state: [F64; n] }

// What became of one copy.
pub data Run<n> {
  samples: List<Point<n>>,  // One for each output time that the copy reached.
  last: Point<n>,           // Where it ended.
  ending: Ending,
  accepted: Int,
  rejected: Int,
}

pub type Ending = finished | stalled(Stall)

pub type Stall = step_too_small | not_finite | too_many_tries

Stall is Shown {
  fn text(self) -> Text {
    match self {
      :step_too_small => "even the shortest step misses the tolerance, so it may be blowing up"
      :not_finite => "it met an infinity or a NaN that no shorter step avoids"
      :too_many_tries => "it used up max_tries, so it may be stiff"
    }
  }
}

// Advances every copy to its last output time, and returns their runs in the same order.
// `rates(time, state, parameters)` returns the state's rates of change for a block of copies.
pub fn solve<n, p>(
  starts: [Start<n, p>],
  rates: pure fn(Lanes, [Lanes; n], [Lanes; p]) -> [Lanes; n] uses nothing,
  options: Options<n> = Options {},
) -> List<Run<n>> {
  block.run_all(starts, options, rates)
}

// Advances many copies of a small differential equation, one in each SIMD lane.

pub module

import parallel
import ./changing
import ./lanes { is_lanewise }
import ./legs
import ./mixing
import ./sharing
import ./solo
import ./stopping

// One number from each copy in a block. It has `+`, `-`, `*`, `/` and the usual functions.
pub type Lanes = lanes.Lanes

// One copy of the equation, with n numbers in its state and p parameters.
pub data Start<n, p> {
  state: [F64; n],
  parameters: [F64; p] = [0.0; p],
  time: F64 = 0.0,

  // The times to report, in order and none before `time`. The copy runs until the last of them.
  outputs: [F64],
}

pub data Options<n> {
  // A step is accepted only if each component's estimated error is at most
  // `absolute[i] + relative * size`, where `size` is its larger magnitude at the step's two ends.
  relative: F64 = 1e-6,
  absolute: [F64; n] = [1e-9; n],

  // Set this if the rates or the conditions have features so brief that a long step could pass over
  // them. A condition doesn't shorten the steps by itself.
  max_step: F64 = F64.infinity(),

  // A copy stalls once it has tried this many steps, accepted or not.
  max_tries: Int = 1_000_000,
}

pub data Point<n> { time: F64, state: [F64; n] }

// What to do when a condition reaches zero: end the copy there, note it and carry on, or carry on
// with a changed state. A barrier is a change that has to keep the copy on the side it came from.
pub type Trigger = stop(Direction) | record(Direction) | change(Direction) | barrier(Direction)

// A falling condition reaches zero from above, and a rising one from below.
pub type Direction = falling | rising | either

// `condition` is a position in the call's triggers.
pub data Event<n> { condition: Int, time: F64, state: [F64; n] }

// What an event did to its copy's state.
pub data Change<n> { condition: Int, time: F64, before: [F64; n], after: [F64; n] }

// What became of one copy.
pub data Run<n> {
  samples: List<Point<n>>,  // One for each output time that the copy reached.
  events: List<Event<n>>,   // In order of time. They include the one that stopped it.
  last: Point<n>,           // Where it ended.
  ending: Ending,
  accepted: Int,
  rejected: Int,
  changes: List<Change<n>> = [],  // One for each event whose change was made, in the same order.
}

// A copy that stopped has the position of the condition that stopped it.
pub type Ending = finished | stopped(Int) | stalled(Stall)

pub type Stall = step_too_small | not_finite | too_many_tries | chattering

Stall is Shown {
  fn text(self) -> Text {
    match self {
      :step_too_small => "even the shortest step misses the tolerance, so it may be blowing up"
      :not_finite => "it met an infinity or a NaN that no shorter step avoids"
      :too_many_tries => "it used up max_tries, so it may be stiff"
      :chattering =>
        "a change would fire twice at one time, or can't keep it from passing a barrier"
    }
  }
}

// A mistake in a call. The number is the position of the copy, component or trigger that has it.
pub type Problem =
  | bad_times(Int)
  | bad_absolute(Int)
  | bad_relative
  | bad_max_step
  | bad_max_tries
  | bad_trigger(Int)
  | bad_skip(Int)

Problem is Shown {
  fn text(self) -> Text {
    match self {
      :bad_times(i) => "copy {i}'s start and output times have to be in order, over a finite span"
      :bad_absolute(i) => "absolute tolerance {i} has to be finite and above zero"
      :bad_relative => "the relative tolerance has to be finite, and can't be negative"
      :bad_max_step => "max_step has to be above zero"
      :bad_max_tries => "max_tries has to be at least 1"
      :bad_trigger(i) => "trigger {i} changes the state, so it needs solve_with_changes"
      :bad_skip(i) =>
        "trigger {i}'s count of skips can't be negative, and has to be 0 for a barrier"
    }
  }
}

// Advances every copy to its last output time, and returns their runs in the same order.
// `rates(time, state, parameters)` returns the state's rates of change for a block of copies.
pub fn solve<n, p>(
  starts: [Start<n, p>],
  rates: pure fn(Lanes, [Lanes; n], [Lanes; p]) -> [Lanes; n] uses nothing,
  options: Options<n> = Options {},
) -> List<Run<n>> fails Problem {
  require n > 0

  claim succeeds == is_valid_call(starts, options)
  claim if succeeds { result.size == starts.size }

  // Each copy has a state for just the times that it reached, and says why if that isn't all.
  claim if succeeds {
    every i, run in result { solo.is_complete(run, starts[i].outputs) }
  }

  // Each copy takes the steps that it would alone, and its samples are from those within tolerance.
  claim if succeeds and is_lanewise(rates) {
    every i, run in result {
      solo.follows_course(run, false, starts[i], options, rates, no_conditions<n, p>)
    }
  }

  solve_with_events(starts, rates, [], no_conditions<n, p>, options)
}

fn no_conditions<n, p>(time: Lanes, _state: [Lanes; n], _parameters: [Lanes; p]) -> [Lanes; 0] {
  [time; 0]
}

// Like `solve`, but also watches `conditions(time, state, parameters)`, which returns a level for
// each trigger. A crossing is a level reaching zero in its trigger's direction. Each copy passes
// over the first `skips[c]` crossings of trigger c, and the rest are its events.
pub fn solve_with_events<n, p, e>(
  starts: [Start<n, p>],
  rates: pure fn(Lanes, [Lanes; n], [Lanes; p]) -> [Lanes; n] uses nothing,
  triggers: [Trigger; e],
  conditions: pure fn(Lanes, [Lanes; n], [Lanes; p]) -> [Lanes; e] uses nothing,
  options: Options<n> = Options {},
  skips: [Int; e] = [0; e],
) -> List<Run<n>> fails Problem {
  require n > 0

  claim succeeds
    == (is_valid_call(starts, options)
      and not triggers.any(changing.is_change)
      and are_valid_skips(triggers, skips))
  claim if succeeds { result.size == starts.size }

  // Every run's events are in order, and it ends at the first of them that's a stop.
  claim if succeeds {
    every run in result { stopping.is_cut(run, triggers) }
  }

  // A copy that stopped reports nothing later. Any other has a state for just the times that it
  // reached, and says why if that isn't all.
  claim if succeeds {
    every i, run in result {
      if run.ending is :stopped(_) {
        stopping.has_nothing_late(run) and solo.has_times(run.samples, starts[i].outputs)
      } else {
        solo.is_complete(run, starts[i].outputs)
      }
    }
  }

  // Each copy takes the steps that it would alone, and its samples are from those within tolerance.
  claim if succeeds and is_lanewise(rates) and is_lanewise(conditions) {
    every i, run in result {
      solo.follows_course(run, run.ending is :stopped(_), starts[i], options, rates, conditions)
    }
  }

  check_call(starts, options)
  if triggers.find_where(changing.is_change) is some(i) { fail :bad_trigger(i) }
  check_skips(triggers, skips)
  runs = sharing.run_all(starts, options, triggers, skips, rates, conditions)
  mixing.check_ends(starts, runs, rates, conditions)

  // The claims above spell out what `run_all` means by a final run.
  prove every i, run in runs {
    solo.is_over(run, run.ending is :stopped(_), starts[i], options, rates, conditions)
      and (stopping.has_nothing_late(run) or run.ending is not :stopped(_))
  }

  runs
}

// Like `solve_with_events`, but a trigger may also be a change or a barrier. The copy then goes on
// from `change(condition, time, state, parameters)`, where `condition` is that trigger's position.
pub fn solve_with_changes<n, p, e>(
  starts: [Start<n, p>],
  rates: pure fn(Lanes, [Lanes; n], [Lanes; p]) -> [Lanes; n] uses nothing,
  triggers: [Trigger; e],
  conditions: pure fn(Lanes, [Lanes; n], [Lanes; p]) -> [Lanes; e] uses nothing,
  change: pure fn(Int, Lanes, [Lanes; n], [Lanes; p]) -> [Lanes; n] uses nothing,
  options: Options<n> = Options {},
  skips: [Int; e] = [0; e],
) -> List<Run<n>> fails Problem {
  require n > 0

  claim succeeds == (is_valid_call(starts, options) and are_valid_skips(triggers, skips))
  claim if succeeds { result.size == starts.size }

  // Each copy has a state for just the times that it reached, and says why if that isn't all. If
  // it has a stop among its events, it ends there and reports nothing later.
  claim if succeeds {
    every i, run in result { legs.is_reported(run, starts[i].outputs, triggers) }
  }

  // Each sample is from a step within tolerance of a new copy that starts alone at the latest
  // change before it, or at the start if there's none.
  claim if succeeds {
    every i, run in result {
      legs.follows_changes(run.samples, run.changes, starts[i], options, rates, conditions)
    }
  }

  check_call(starts, options)
  check_skips(triggers, skips)
  runs = legs.run_all(starts, options, triggers, skips, rates, conditions, change)
  mixing.check_ends(starts, runs, rates, conditions)
  prove every i, run in runs {
    legs.is_reported(run, starts[i].outputs, triggers)
      and legs.follows_changes(run.samples, run.changes, starts[i], options, rates, conditions)
  } by {
    unfold legs.is_whole(run, starts[i], options, triggers, rates, conditions)
  }

  runs
}

spec fn is_valid_call<n, p>(starts: [Start<n, p>], options: Options<n>) -> Bool {
  options.relative >= 0.0
    and options.relative.is_finite()
    and options.absolute.all(tolerance => tolerance > 0.0 and tolerance.is_finite())
    and options.max_step > 0.0
    and options.max_tries >= 1
    and starts.all(start => solo.is_forward(start) and span_of(start).is_finite())
}

spec fn are_valid_skips<e>(triggers: [Trigger; e], skips: [Int; e]) -> Bool {
  every c in 0..e {
    skips[c] == 0 or (skips[c] > 0 and triggers[c] is not :barrier(_))
  }
}

spec fn span_of<n, p>(start: Start<n, p>) -> F64 {
  (start.outputs.last() else start.time) - start.time
}

// A bad state or parameter isn't refused here. It stalls its own copy, and spares the others.
fn check_call<n, p>(starts: [Start<n, p>], options: Options<n>) fails Problem {
  claim succeeds == is_valid_call(starts, options)

  if not (0.0 <= options.relative < F64.infinity()) { fail :bad_relative }
  if not (options.max_step > 0.0) { fail :bad_max_step }
  if options.max_tries < 1 { fail :bad_max_tries }

  // With no absolute tolerance, a component that rests at zero would have a ratio of 0 / 0.
  for i, tolerance in options.absolute {
    if not (0.0 < tolerance < F64.infinity()) { fail :bad_absolute(i) }
  }

  if parallel.find_where(starts, start => not has_valid_times(start)) is some(i) {
    fail :bad_times(i)
  }
}

// A copy that passed over a barrier's crossing would be reported past that barrier.
fn check_skips<e>(triggers: [Trigger; e], skips: [Int; e]) fails Problem {
  claim succeeds == are_valid_skips(triggers, skips)

  for c, skip in skips {
    if skip < 0 or (skip > 0 and triggers[c] is :barrier(_)) { fail :bad_skip(c) }
  }
}

fn has_valid_times<n, p>(start: Start<n, p>) -> Bool {
  claim result == (solo.is_forward(start) and span_of(start).is_finite())

  var latest = start.time
  for count, time in start.outputs {
    invariant identical(latest, start.outputs[..count].last() else start.time)
    invariant solo.is_forward(Start { ..start, outputs: start.outputs[..count] })

    if not (time >= latest) { return false }
    latest = time
  }

  (latest - start.time).is_finite()
}

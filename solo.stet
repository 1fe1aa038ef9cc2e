// The steps that one copy takes when it's alone, and what it means for a run to follow them.
//
// Only claims use this, so none of it is built. Nothing here can see a slot or a second copy.

part proofs/solo

import ./control
import ./ensemble { Options, Point, Run, Start, Trigger }
import ./lanes { Lanes, is_lanewise }
import ./method { Step }
import ./starting { Member, end_of, first_course }
import ./stopping
import ./watching { unless_nan }

// A step that has been worked out and judged.
internal spec data Trial<n, e> { step: Step<n>, end_levels: [F64; e], ratio: F64 }

// The step that a copy tries when it's alone.
internal spec fn trial_of<n, p, e>(
  member: Member<n, p, e>,
  options: Options<n>,
  rates: pure fn(Lanes, [Lanes; n], [Lanes; p]) -> [Lanes; n] uses nothing,
  conditions: pure fn(Lanes, [Lanes; n], [Lanes; p]) -> [Lanes; e] uses nothing,
) -> Trial<n, e> {
  Member { time, step_end, state, rate, parameters, .. } = member
  step = Step.new(time, step_end, step_end - time, state, rate).worked_out(parameters, rates)
  levels = watching.checks(step, parameters, conditions)
  Trial { step, end_levels: levels[3], ratio: unless_nan(ratio_of(step, options), levels) }
}

internal spec fn ratio_of<n>(step: Step<n>, options: Options<n>) -> F64 {
  claim if result <= 1.0 { is_within(step, options) }

  control.worst_ratio(step.error(), step.start_state, step.end_state, options, n)
}

// The step ends at a finite state, and each component's estimated error is within its tolerance.
internal spec fn is_within<n>(step: Step<n>, options: Options<n>) -> Bool {
  opaque
  every i in 0..n {
    control.meets(
      step.error()[i],
      step.start_state[i],
      step.end_state[i],
      options.relative,
      options.absolute[i],
    )
  }
}

// What a trial makes of its copy.
internal spec fn advanced<n, p, e>(
  member: Member<n, p, e>,
  trial: Trial<n, e>,
  max_step: F64,
) -> Member<n, p, e> {
  moved = if trial.ratio <= 1.0 {
    Member {
      ..member,
      time: trial.step.end,
      state: trial.step.end_state,
      rate: trial.step.end_rate,
      levels: trial.end_levels,
      growth_limit: control.max_growth,
      accepted: member.accepted + 1.0,
    }
  } else {
    Member { ..member, growth_limit: 1.0 }
  }

  size = control.next_step(trial.step.size, trial.ratio, member.growth_limit)
  Member { ..moved, step_end: control.step_end(moved.time, size, max_step, member.end) }
}

// A copy after this many tries, if nothing has ended it.
internal spec fn course<n, p, e>(
  start: Start<n, p>,
  tries: Int,
  options: Options<n>,
  rates: pure fn(Lanes, [Lanes; n], [Lanes; p]) -> [Lanes; n] uses nothing,
  conditions: pure fn(Lanes, [Lanes; n], [Lanes; p]) -> [Lanes; e] uses nothing,
) -> Member<n, p, e> {
  opaque
  if tries <= 0 { return first_course(start, options, rates, conditions) }
  before = course(start, tries - 1, options, rates, conditions)
  advanced(before, trial_of(before, options, rates, conditions), options.max_step)
}

// The sample is the start itself, or is on the curve of one of the copy's first few steps, and that
// step is within the tolerance.
internal spec fn is_on_course<n, p, e>(
  sample: Point<n>,
  start: Start<n, p>,
  tries: Int,
  options: Options<n>,
  rates: pure fn(Lanes, [Lanes; n], [Lanes; p]) -> [Lanes; n] uses nothing,
  conditions: pure fn(Lanes, [Lanes; n], [Lanes; p]) -> [Lanes; e] uses nothing,
) -> Bool {
  opaque
  identical(sample, Point { time: start.time, state: start.state }) or any k in 0..tries {
    is_on(
      sample,
      trial_of(course(start, k, options, rates, conditions), options, rates, conditions),
      options,
    )
  }
}

spec fn is_on<n, e>(sample: Point<n>, trial: Trial<n, e>, options: Options<n>) -> Bool {
  trial.ratio <= 1.0
    and is_within(trial.step, options)
    and trial.step.start < sample.time <= trial.step.end
    and identical(sample.state, trial.step.state_at(sample.time))
}

// The output times are in order, and none is before the start.
internal spec fn is_forward<n, p>(start: Start<n, p>) -> Bool {
  every j, time in start.outputs {
    start.time <= time and every i in 0..j { start.outputs[i] <= time }
  }
}

// The samples are at the first few output times.
internal spec fn has_times<n>(samples: [Point<n>], outputs: [F64]) -> Bool {
  samples.size <= outputs.size and every j, sample in samples { sample.time == outputs[j] }
}

// There's a sample for each output time up to `time`, and for no other.
internal spec fn covers<n>(samples: [Point<n>], outputs: [F64], time: F64) -> Bool {
  has_times(samples, outputs) and every j, output in outputs {
    if j < samples.size { output <= time } else { time < output }
  }
}

// The run has a sample for each time that it reached, and if that isn't all of them, it stalled.
internal spec fn is_complete<n>(run: Run<n>, outputs: [F64]) -> Bool {
  covers(run.samples, outputs, run.last.time)
    and (run.ending is :stalled(_)
      or (run.ending is :finished and run.samples.size == outputs.size))
}

// The run's samples, its counts and its last point are those of the copy alone, after as many
// tries. A stop has a last point of its own.
internal spec fn follows_course<n, p, e>(
  run: Run<n>,
  is_stopped: Bool,
  start: Start<n, p>,
  options: Options<n>,
  rates: pure fn(Lanes, [Lanes; n], [Lanes; p]) -> [Lanes; n] uses nothing,
  conditions: pure fn(Lanes, [Lanes; n], [Lanes; p]) -> [Lanes; e] uses nothing,
) -> Bool {
  tries = run.accepted + run.rejected
  Member { time, state, accepted, .. } = course(start, tries, options, rates, conditions)
  accepted.to_int() == run.accepted
    and (is_stopped or identical(run.last, Point { time, state }))
    and every sample in run.samples {
      is_on_course(sample, start, tries, options, rates, conditions)
    }
}

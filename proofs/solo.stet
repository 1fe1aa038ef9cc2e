// What's true of a copy from its start to its cut, and why each stage leads to the next.

part of solo

internal spec fn is_next<n>(time: F64, samples: [Point<n>], outputs: [F64]) -> Bool {
  samples.size < outputs.size and identical(time, outputs[samples.size])
}

// The copy and its samples are as they would be if it had been alone so far.
internal spec fn is_sound<n, p, e>(
  member: Member<n, p, e>,
  samples: [Point<n>],
  start: Start<n, p>,
  options: Options<n>,
  rates: pure fn(Lanes, [Lanes; n], [Lanes; p]) -> [Lanes; n] uses nothing,
  conditions: pure fn(Lanes, [Lanes; n], [Lanes; p]) -> [Lanes; e] uses nothing,
) -> Bool {
  opaque
  covers(samples, start.outputs, member.time)
    and if is_lanewise(rates) and is_lanewise(conditions) {
      member.tries >= 0
        and identical(member.course(), course(start, member.tries, options, rates, conditions))
        and every sample in samples {
          is_on_course(sample, start, member.tries, options, rates, conditions)
        }
    } else {
      true
    }
}

// The copy is sound, and ready for a step toward its next output.
internal spec fn is_under_way<n, p, e>(
  member: Member<n, p, e>,
  samples: [Point<n>],
  start: Start<n, p>,
  options: Options<n>,
  rates: pure fn(Lanes, [Lanes; n], [Lanes; p]) -> [Lanes; n] uses nothing,
  conditions: pure fn(Lanes, [Lanes; n], [Lanes; p]) -> [Lanes; e] uses nothing,
) -> Bool {
  opaque

  claim if result {
    is_forward(start) and is_next(member.next_output, samples, start.outputs)
  }

  is_sound(member, samples, start, options, rates, conditions)
    and is_forward(start)
    and is_next(member.next_output, samples, start.outputs)
    and member.time <= member.step_end
    and identical(member.end, end_of(start))
}

// The run is over, and has only to be cut if it `is_stopped`.
internal spec fn is_over<n, p, e>(
  run: Run<n>,
  is_stopped: Bool,
  start: Start<n, p>,
  options: Options<n>,
  rates: pure fn(Lanes, [Lanes; n], [Lanes; p]) -> [Lanes; n] uses nothing,
  conditions: pure fn(Lanes, [Lanes; n], [Lanes; p]) -> [Lanes; e] uses nothing,
) -> Bool {
  has_times(run.samples, start.outputs)
    and (is_stopped or is_complete(run, start.outputs))
    and if is_lanewise(rates) and is_lanewise(conditions) {
      follows_course(run, is_stopped, start, options, rates, conditions)
    } else {
      true
    }
}

// The copy has had one more try. If that was accepted, it has the samples that the step covers.
internal spec fn has_stepped<n, p, e>(
  was: Member<n, p, e>,
  now: Member<n, p, e>,
  trial: Trial<n, e>,
  before: [Point<n>],
  after: [Point<n>],
  outputs: [F64],
  max_step: F64,
) -> Bool {
  identical(now.course(), advanced(was, trial, max_step).course())
    and now.tries == was.tries + 1
    and identical(trial.step.start, was.time)
    and identical(trial.step.end, was.step_end)
    and if trial.ratio <= 1.0 {
      adds_samples(before, after, outputs, trial.step)
        and (after.size == outputs.size
          or (is_next(now.next_output, after, outputs) and not (now.next_output <= trial.step.end)))
    } else {
      identical(after, before) and identical(now.next_output, was.next_output)
    }
}

// `after` adds the step's states at the next few output times, none of them past its end.
internal spec fn adds_samples<n>(
  before: [Point<n>],
  after: [Point<n>],
  outputs: [F64],
  step: Step<n>,
) -> Bool {
  before.size <= after.size <= outputs.size and every j, sample in after {
    if j < before.size {
      identical(sample, before[j])
    } else {
      sample.time == outputs[j]
        and sample.time <= step.end
        and identical(sample.state, step.state_at(sample.time))
    }
  }
}

internal proof fn step_is_sound<n, p, e>(
  was: Member<n, p, e>,
  now: Member<n, p, e>,
  trial: Trial<n, e>,
  before: [Point<n>],
  after: [Point<n>],
  start: Start<n, p>,
  options: Options<n>,
  rates: pure fn(Lanes, [Lanes; n], [Lanes; p]) -> [Lanes; n] uses nothing,
  conditions: pure fn(Lanes, [Lanes; n], [Lanes; p]) -> [Lanes; e] uses nothing,
) {
  require is_under_way(was, before, start, options, rates, conditions)
  require has_stepped(was, now, trial, before, after, start.outputs, options.max_step)
  require identical(trial, trial_of(was, options, rates, conditions))
    or not (is_lanewise(rates) and is_lanewise(conditions))
  claim is_sound(now, after, start, options, rates, conditions)
  claim after.size == start.outputs.size
    or is_under_way(now, after, start, options, rates, conditions)

  unfold is_under_way(was, before, start, options, rates, conditions)
  prove covers(after, start.outputs, now.time)
  if is_lanewise(rates) and is_lanewise(conditions) {
    // The copy was on its course, so it has just tried the step that it would have alone.
    prove identical(
      trial,
      trial_of(course(start, was.tries, options, rates, conditions), options, rates, conditions),
    )
    prove every j in before.size..after.size { is_on(after[j], trial, options) }
    prove every sample in before {
      is_on_course(sample, start, now.tries, options, rates, conditions)
    }
  }
}

// The run is at its start, with a sample for each output at that time.
internal spec fn is_begun<n, p>(run: Run<n>, start: Start<n, p>) -> Bool {
  identical(run.last, Point { time: start.time, state: start.state })
    and covers(run.samples, start.outputs, start.time)
    and every sample in run.samples { identical(sample, run.last) }
}

internal proof fn start_is_sound<n, p, e>(
  member: Member<n, p, e>,
  run: Run<n>,
  start: Start<n, p>,
  options: Options<n>,
  rates: pure fn(Lanes, [Lanes; n], [Lanes; p]) -> [Lanes; n] uses nothing,
  conditions: pure fn(Lanes, [Lanes; n], [Lanes; p]) -> [Lanes; e] uses nothing,
) {
  require is_forward(start),
    is_begun(run, start),
    is_next(member.next_output, run.samples, start.outputs)
  require identical(member.time, start.time), identical(member.end, end_of(start))
  require member.time <= member.step_end, member.tries == 0
  require identical(member.course(), first_course(start, options, rates, conditions))
    or not (is_lanewise(rates) and is_lanewise(conditions))
  claim is_under_way(member, run.samples, start, options, rates, conditions)
}

internal proof fn early_end_is_sound<n, p, e>(
  run: Run<n>,
  start: Start<n, p>,
  options: Options<n>,
  rates: pure fn(Lanes, [Lanes; n], [Lanes; p]) -> [Lanes; n] uses nothing,
  conditions: pure fn(Lanes, [Lanes; n], [Lanes; p]) -> [Lanes; e] uses nothing,
) {
  require is_begun(run, start), run.accepted == 0, run.rejected == 0
  require run.ending is :stalled(_)
    or (run.ending is :finished and run.samples.size == start.outputs.size)
  claim is_over(run, false, start, options, rates, conditions)

  unfold course(start, 0, options, rates, conditions)
  prove is_on_course(run.last, start, 0, options, rates, conditions)
}

// The run ends where the copy is, with its counts.
internal spec fn is_closed<n, p, e>(run: Run<n>, member: Member<n, p, e>) -> Bool {
  identical(run.last, Point { time: member.time, state: member.state })
    and member.accepted.to_int() == run.accepted
    and run.accepted + run.rejected == member.tries
}

internal proof fn end_is_sound<n, p, e>(
  member: Member<n, p, e>,
  run: Run<n>,
  is_stopped: Bool,
  start: Start<n, p>,
  options: Options<n>,
  rates: pure fn(Lanes, [Lanes; n], [Lanes; p]) -> [Lanes; n] uses nothing,
  conditions: pure fn(Lanes, [Lanes; n], [Lanes; p]) -> [Lanes; e] uses nothing,
) {
  require is_sound(member, run.samples, start, options, rates, conditions), is_closed(run, member)
  require is_stopped
    or run.ending is :stalled(_)
    or (run.ending is :finished and run.samples.size == start.outputs.size)
  claim is_over(run, is_stopped, start, options, rates, conditions)
}

// The copy has been handed back, and can carry on.
internal spec fn is_paused<n, p, e>(
  member: Member<n, p, e>,
  run: Run<n>,
  triggers: [Trigger],
  start: Start<n, p>,
  options: Options<n>,
  rates: pure fn(Lanes, [Lanes; n], [Lanes; p]) -> [Lanes; n] uses nothing,
  conditions: pure fn(Lanes, [Lanes; n], [Lanes; p]) -> [Lanes; e] uses nothing,
) -> Bool {
  is_under_way(member, run.samples, start, options, rates, conditions)
    and not stopping.is_stopped(run, triggers)
}

// The run is ready for the caller.
internal spec fn is_final<n, p, e>(
  run: Run<n>,
  start: Start<n, p>,
  options: Options<n>,
  rates: pure fn(Lanes, [Lanes; n], [Lanes; p]) -> [Lanes; n] uses nothing,
  conditions: pure fn(Lanes, [Lanes; n], [Lanes; p]) -> [Lanes; e] uses nothing,
) -> Bool {
  opaque
  is_over(run, run.ending is :stopped(_), start, options, rates, conditions)
    and if run.ending is :stopped(c) { 0 <= c < e and stopping.has_nothing_late(run) } else { true }
}

internal proof fn cut_is_sound<n, p, e>(
  before: Run<n>,
  after: Run<n>,
  triggers: [Trigger; e],
  start: Start<n, p>,
  options: Options<n>,
  rates: pure fn(Lanes, [Lanes; n], [Lanes; p]) -> [Lanes; n] uses nothing,
  conditions: pure fn(Lanes, [Lanes; n], [Lanes; p]) -> [Lanes; e] uses nothing,
) {
  require is_over(before, stopping.is_stopped(before, triggers), start, options, rates, conditions)
  require is_forward(start), stopping.is_cut_from(before, after, triggers)
  claim is_final(after, start, options, rates, conditions)

  earlier_samples_come_first(before.samples, start, after.last.time)
}

proof fn earlier_samples_come_first<n, p>(samples: [Point<n>], start: Start<n, p>, time: F64) {
  spec kept = samples.filter(sample => sample.time <= time)

  require is_forward(start), has_times(samples, start.outputs)

  claim identical(kept, samples[..kept.size])

  if samples.last() is some(last) {
    earlier_samples_come_first(samples[..samples.size - 1], start, time)
    prove if last.time <= time { samples.all(sample => sample.time <= time) }
  }
}

// The terms and lemmas that legs.stet's claims use.

part of legs

// Where a copy last set off before `time`: from its latest change, or else from its start.
spec fn origin<n, p>(start: Start<n, p>, changes: [Change<n>], time: F64) -> Point<n> {
  if changes.last_where(made => made.time < time) is some(latest) {
    Point { time: latest.time, state: latest.after }
  } else {
    Point { time: start.time, state: start.state }
  }
}

// The sample is on the course of a new copy that starts at `from`, with the output times that
// remain.
spec fn is_on_leg<n, p, e>(
  sample: Point<n>,
  from: Point<n>,
  start: Start<n, p>,
  options: Options<n>,
  rates: pure fn(Lanes, [Lanes; n], [Lanes; p]) -> [Lanes; n] uses nothing,
  conditions: pure fn(Lanes, [Lanes; n], [Lanes; p]) -> [Lanes; e] uses nothing,
) -> Bool {
  opaque
  any done in 0..start.outputs.size {
    is_on_some_try(sample, restarted(start, from, done), options, rates, conditions)
  }
}

// The two counts are apart, since their sum isn't known to fit in an Int.
spec fn is_on_some_try<n, p, e>(
  sample: Point<n>,
  start: Start<n, p>,
  options: Options<n>,
  rates: pure fn(Lanes, [Lanes; n], [Lanes; p]) -> [Lanes; n] uses nothing,
  conditions: pure fn(Lanes, [Lanes; n], [Lanes; p]) -> [Lanes; e] uses nothing,
) -> Bool {
  opaque
  any accepted: Int {
    any rejected: Int {
      solo.is_on_course(sample, start, accepted + rejected, options, rates, conditions)
    }
  }
}

spec fn restarted<n, p>(start: Start<n, p>, from: Point<n>, done: Int) -> Start<n, p> {
  require 0 <= done <= start.outputs.size

  Start {
    state: from.state,
    parameters: start.parameters,
    time: from.time,
    outputs: start.outputs[done..],
  }
}

// Each sample follows from the latest change before it.
internal spec fn follows_changes<n, p, e>(
  samples: [Point<n>],
  changes: [Change<n>],
  start: Start<n, p>,
  options: Options<n>,
  rates: pure fn(Lanes, [Lanes; n], [Lanes; p]) -> [Lanes; n] uses nothing,
  conditions: pure fn(Lanes, [Lanes; n], [Lanes; p]) -> [Lanes; e] uses nothing,
) -> Bool {
  opaque
  not (is_lanewise(rates) and is_lanewise(conditions)) or every sample in samples {
    is_on_leg(sample, origin(start, changes, sample.time), start, options, rates, conditions)
  }
}

// The run is at its start or at its latest change, and is ready for another leg.
spec fn is_between_legs<n, p, e>(
  run: Run<n>,
  start: Start<n, p>,
  options: Options<n>,
  triggers: [Trigger; e],
  rates: pure fn(Lanes, [Lanes; n], [Lanes; p]) -> [Lanes; n] uses nothing,
  conditions: pure fn(Lanes, [Lanes; n], [Lanes; p]) -> [Lanes; e] uses nothing,
) -> Bool {
  opaque

  claim if result {
    run.samples.size <= start.outputs.size
      and solo.is_forward(restarted(start, run.last, run.samples.size))
  }

  solo.is_forward(start)
    and changing.ends_at_stop(run, false, triggers)
    and follows_changes(run.samples, run.changes, start, options, rates, conditions)
    and if run.changes.last() is some(latest) {
      identical(run.last, Point { time: latest.time, state: latest.after })
        and solo.covers(run.samples, start.outputs, run.last.time)
    } else {
      identical(run.last, Point { time: start.time, state: start.state }) and run.samples.is_empty()
    }
}

// The run is ready for the caller.
internal spec fn is_whole<n, p, e>(
  run: Run<n>,
  start: Start<n, p>,
  options: Options<n>,
  triggers: [Trigger; e],
  rates: pure fn(Lanes, [Lanes; n], [Lanes; p]) -> [Lanes; n] uses nothing,
  conditions: pure fn(Lanes, [Lanes; n], [Lanes; p]) -> [Lanes; e] uses nothing,
) -> Bool {
  opaque
  is_reported(run, start.outputs, triggers)
    and follows_changes(run.samples, run.changes, start, options, rates, conditions)
}

// The run has a sample for just the times that it reached, and says why if that isn't all. If it
// has a stop, it ends there and reports nothing later.
internal spec fn is_reported<n>(run: Run<n>, outputs: [F64], triggers: [Trigger]) -> Bool {
  if run.ending is :stopped(_) {
    solo.covers(run.samples, outputs, run.last.time) and changing.ends_at_stop(run, true, triggers)
  } else {
    solo.is_complete(run, outputs) and not stopping.is_stopped(run, triggers)
  }
}

// A block has run the leg that starts where the run has got to.
spec fn is_next_leg<n, p, e>(
  leg: Run<n>,
  run: Run<n>,
  start: Start<n, p>,
  options: Options<n>,
  triggers: [Trigger; e],
  rates: pure fn(Lanes, [Lanes; n], [Lanes; p]) -> [Lanes; n] uses nothing,
  conditions: pure fn(Lanes, [Lanes; n], [Lanes; p]) -> [Lanes; e] uses nothing,
) -> Bool {
  is_between_legs(run, start, options, triggers, rates, conditions)
    and solo.is_final(leg, restarted(start, run.last, run.samples.size), options, rates, conditions)
    and has_no_early_stop(leg, triggers)
}

// Any stop among the leg's events is where the leg stopped.
spec fn has_no_early_stop<n>(leg: Run<n>, triggers: [Trigger]) -> Bool {
  opaque
  every event in leg.events {
    not stopping.is_stop(event, triggers)
      or (leg.ending is :stopped(_) and not (event.time < leg.last.time))
  }
}

spec fn keeps_stops(triggers: [Trigger], stops: [Trigger]) -> Bool {
  stops.size == triggers.size
    and every c, trigger in triggers { trigger is not :stop(_) or stops[c] is :stop(_) }
}

proof fn cut_has_no_early_stop<n>(leg: Run<n>, triggers: [Trigger], stops: [Trigger]) {
  require stopping.is_cut(leg, stops), keeps_stops(triggers, stops)
  claim has_no_early_stop(leg, triggers)

  unfold stopping.is_cut(leg, stops)
}

proof fn names_the_tries<n, p, e>(
  sample: Point<n>,
  leg: Run<n>,
  start: Start<n, p>,
  options: Options<n>,
  rates: pure fn(Lanes, [Lanes; n], [Lanes; p]) -> [Lanes; n] uses nothing,
  conditions: pure fn(Lanes, [Lanes; n], [Lanes; p]) -> [Lanes; e] uses nothing,
) {
  require solo.is_on_course(sample, start, leg.accepted + leg.rejected, options, rates, conditions)
  claim is_on_some_try(sample, start, options, rates, conditions)
}

// A leg's samples follow on from its run's.
proof fn samples_join<n, p, e>(
  run: Run<n>,
  leg: Run<n>,
  joined: [Point<n>],
  start: Start<n, p>,
  options: Options<n>,
  triggers: [Trigger; e],
  rates: pure fn(Lanes, [Lanes; n], [Lanes; p]) -> [Lanes; n] uses nothing,
  conditions: pure fn(Lanes, [Lanes; n], [Lanes; p]) -> [Lanes; e] uses nothing,
) {
  require is_next_leg(leg, run, start, options, triggers, rates, conditions)
  require identical(joined, run.samples + leg.samples), run.last.time <= leg.last.time
  require joined.size >= start.outputs.size or leg.last.time < start.outputs[joined.size]
  claim solo.covers(joined, start.outputs, leg.last.time)
  claim leg.ending is not :finished or joined.size == start.outputs.size
  claim follows_changes(joined, run.changes, start, options, rates, conditions)

  rest = restarted(start, run.last, run.samples.size)
  unfold is_between_legs(run, start, options, triggers, rates, conditions)
  unfold solo.is_final(leg, rest, options, rates, conditions)
  unfold follows_changes(run.samples, run.changes, start, options, rates, conditions)
  prove every sample in leg.samples { identical(origin(start, run.changes, sample.time), run.last) }
  if is_lanewise(rates) and is_lanewise(conditions) {
    prove every sample in leg.samples {
      is_on_leg(sample, run.last, start, options, rates, conditions)
    } by {
      prove run.samples.size < start.outputs.size
      names_the_tries(sample, leg, rest, options, rates, conditions)
      unfold is_on_leg(sample, run.last, start, options, rates, conditions)
    }
  }
}

// Changes make no difference to the samples up to their time.
proof fn changes_come_after<n, p, e>(
  before: Run<n>,
  after: Run<n>,
  start: Start<n, p>,
  options: Options<n>,
  rates: pure fn(Lanes, [Lanes; n], [Lanes; p]) -> [Lanes; n] uses nothing,
  conditions: pure fn(Lanes, [Lanes; n], [Lanes; p]) -> [Lanes; e] uses nothing,
) {
  require changing.adds_changes(before, after),
    solo.covers(before.samples, start.outputs, before.last.time)
  require follows_changes(before.samples, before.changes, start, options, rates, conditions)
  claim follows_changes(after.samples, after.changes, start, options, rates, conditions)

  unfold follows_changes(before.samples, before.changes, start, options, rates, conditions)
  prove every sample in before.samples {
    identical(origin(start, after.changes, sample.time), origin(start, before.changes, sample.time))
  }
}

// The runs at these positions, which are in order, are between legs. The others are whole.
spec fn are_going<n, p, e>(
  going: [Int],
  runs: [Run<n>],
  starts: [Start<n, p>],
  options: Options<n>,
  triggers: [Trigger; e],
  rates: pure fn(Lanes, [Lanes; n], [Lanes; p]) -> [Lanes; n] uses nothing,
  conditions: pure fn(Lanes, [Lanes; n], [Lanes; p]) -> [Lanes; e] uses nothing,
) -> Bool {
  starts.size == runs.size
    and (every j, i in going {
      0 <= i < runs.size
        and (every k in 0..j { going[k] < i })
        and is_between_legs(runs[i], starts[i], options, triggers, rates, conditions)
    })
    and every i, run in runs {
      going.has(i) or is_whole(run, starts[i], options, triggers, rates, conditions)
    }
}

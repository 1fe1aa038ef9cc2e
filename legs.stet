// Runs copies that events can change. Such a run is made of legs, each from one change to the next.
//
// To a block, a leg is a new copy and a change is a stop. Each core runs a leg of every copy in its
// share, adds those to their runs, makes the changes, and goes round again.

part proofs/legs

import parallel
import ./block
import ./changing
import ./ensemble { Change, Options, Point, Run, Start, Trigger }
import ./events
import ./lanes { Lanes, is_lanewise }
import ./past { Past, RunKind }
import ./sharing
import ./solo
import ./starting
import ./stopping

internal fn run_all<n, p, e>(
  starts: [Start<n, p>],
  options: Options<n>,
  triggers: [Trigger; e],
  skips: [Int; e],
  rates: pure fn(Lanes, [Lanes; n], [Lanes; p]) -> [Lanes; n] uses nothing,
  conditions: pure fn(Lanes, [Lanes; n], [Lanes; p]) -> [Lanes; e] uses nothing,
  change: pure fn(Int, Lanes, [Lanes; n], [Lanes; p]) -> [Lanes; n] uses nothing,
) -> List<Run<n>> {
  spec is_ready = starts.all(start => solo.is_forward(start))

  claim result.size == starts.size
  claim every i, run in result {
    if is_ready {
      is_whole(run, starts[i], options, triggers, rates, conditions)
    }
  }

  var runs = parallel.filled_by(starts.size, i => run_at(starts[i]))
  prove every i, run in runs {
    if is_ready {
      is_between_legs(run, starts[i], options, triggers, rates, conditions)
    }
  }

  bounds = sharing.share_bounds(starts.size)
  parallel.parts(edit runs, bounds, (i, edit share) => {
    own = starts[bounds[i]..bounds[i + 1]]
    run_share(own, edit share, options, triggers, skips, rates, conditions, change)
  })

  runs
}

fn run_at<n, p>(start: Start<n, p>) -> Run<n> {
  Run { ..sharing.blank_run<n>(), last: Point { time: start.time, state: start.state } }
}

fn run_share<n, p, e>(
  starts: [Start<n, p>],
  edit runs: [Run<n>],
  options: Options<n>,
  triggers: [Trigger; e],
  skips: [Int; e],
  rates: pure fn(Lanes, [Lanes; n], [Lanes; p]) -> [Lanes; n] uses nothing,
  conditions: pure fn(Lanes, [Lanes; n], [Lanes; p]) -> [Lanes; e] uses nothing,
  change: pure fn(Int, Lanes, [Lanes; n], [Lanes; p]) -> [Lanes; n] uses nothing,
) {
  spec is_ready = starts.size == runs.size and every i, run in old runs {
    is_between_legs(run, starts[i], options, triggers, rates, conditions)
  }

  claim if is_ready {
    every i, run in runs {
      is_whole(run, starts[i], options, triggers, rates, conditions)
    }
  }

  // These three lists have an item for each copy that's still going.
  var going = List.filled_by(runs.size, i => i)
  var legs = List.filled_by(runs.size, _ => sharing.blank_run<n>())
  var kind: RunKind<e> = :legs(List.filled_by(runs.size, _ => Past<e> { skips }))
  while not going.is_empty() {
    invariant legs.size == going.size
    invariant if is_ready {
      are_going(going, runs, starts, options, triggers, rates, conditions)
    }

    run_legs(going, runs, edit legs, edit kind, starts, options, triggers, rates, conditions)
    edit pasts = kind.pasts()
    going = add_legs(
      going,
      edit runs,
      legs,
      edit pasts,
      starts,
      options,
      triggers,
      rates,
      conditions,
      change,
    )
    pasts.truncate(going.size)
    legs.truncate(going.size)
  }
}

// Runs the next leg of each copy that's `going`, in place of its last one.
inline fn run_legs<n, p, e>(
  going: [Int],
  runs: [Run<n>],
  edit legs: [Run<n>],
  edit kind: RunKind<e>,
  starts: [Start<n, p>],
  options: Options<n>,
  triggers: [Trigger; e],
  rates: pure fn(Lanes, [Lanes; n], [Lanes; p]) -> [Lanes; n] uses nothing,
  conditions: pure fn(Lanes, [Lanes; n], [Lanes; p]) -> [Lanes; e] uses nothing,
) {
  spec is_ready =
    legs.size == going.size and are_going(going, runs, starts, options, triggers, rates, conditions)

  claim every j, i in going {
    if is_ready {
      is_next_leg(legs[j], runs[i], starts[i], options, triggers, rates, conditions)
    }
  }

  for edit leg in legs { make_blank(edit leg) }
  own = going.map(i => rest_of(starts[i], runs[i]))
  stops = with_changes_as_stops(triggers)
  prove if is_ready {
    block.is_share(own, legs, [], options, stops, rates, conditions)
  }

  _ = block.run_share(own, edit legs, [], edit kind, false, options, stops, rates, conditions)
  prove every leg in legs { has_no_early_stop(leg, triggers) } by {
    cut_has_no_early_stop(leg, triggers, stops)
  }
}

// Carries each copy on from its leg, and returns those that are still going. Their pasts move up.
inline fn add_legs<n, p, e>(
  going: [Int],
  edit runs: [Run<n>],
  legs: [Run<n>],
  edit pasts: [Past<e>],
  starts: [Start<n, p>],
  options: Options<n>,
  triggers: [Trigger; e],
  rates: pure fn(Lanes, [Lanes; n], [Lanes; p]) -> [Lanes; n] uses nothing,
  conditions: pure fn(Lanes, [Lanes; n], [Lanes; p]) -> [Lanes; e] uses nothing,
  change: pure fn(Int, Lanes, [Lanes; n], [Lanes; p]) -> [Lanes; n] uses nothing,
) -> List<Int> {
  spec is_ready = legs.size == going.size
    and are_going(going, old runs, starts, options, triggers, rates, conditions)
    and every j, i in going {
      is_next_leg(legs[j], (old runs)[i], starts[i], options, triggers, rates, conditions)
    }

  claim result.size <= going.size
  claim if is_ready {
    are_going(result, runs, starts, options, triggers, rates, conditions)
  }

  var left = List<Int>()
  for j, i in going {
    invariant left.size <= j
    invariant if is_ready {
      are_going(left + going[j..], runs, starts, options, triggers, rates, conditions)
        and every k in j..going.size { identical(runs[going[k]], (old runs)[going[k]]) }
    }

    if carry_on(
      edit runs[i],
      legs[j],
      edit pasts[j],
      starts[i],
      options,
      triggers,
      rates,
      conditions,
      change,
    ) {
      if left.size < j { pasts.swap(left.size, j) }
      left.push(i)
    }
  }

  left
}

fn with_changes_as_stops<e>(triggers: [Trigger; e]) -> [Trigger; e] {
  claim keeps_stops(triggers, result)

  var stops = copy triggers
  for edit trigger in stops {
    if changing.is_change(trigger) { trigger = :stop(events.direction(trigger)) }
  }

  stops
}

// Returns a new copy that starts where a run has got to.
inline fn rest_of<n, p>(start: Start<n, p>, run: Run<n>) -> Start<n, p> {
  outputs = start.outputs[run.samples.size..]
  Start { state: run.last.state, parameters: start.parameters, time: run.last.time, outputs }
}

// This keeps the lists' memory for the next leg.
inline fn make_blank<n>(edit leg: Run<n>) {
  claim starting.is_blank(leg) and leg.events.is_empty()

  leg.samples.clear()
  leg.events.clear()
  (leg.ending, leg.accepted, leg.rejected) = (:finished, 0, 0)
}

// Adds a leg to its run, and makes any changes that ended it. Returns whether there's another leg.
inline fn carry_on<n, p, e>(
  edit run: Run<n>,
  leg: Run<n>,
  edit past: Past<e>,
  start: Start<n, p>,
  options: Options<n>,
  triggers: [Trigger; e],
  rates: pure fn(Lanes, [Lanes; n], [Lanes; p]) -> [Lanes; n] uses nothing,
  conditions: pure fn(Lanes, [Lanes; n], [Lanes; p]) -> [Lanes; e] uses nothing,
  change: pure fn(Int, Lanes, [Lanes; n], [Lanes; p]) -> [Lanes; n] uses nothing,
) -> Bool {
  spec is_ready = is_next_leg(leg, old run, start, options, triggers, rates, conditions)

  claim if is_ready {
    if result {
      is_between_legs(run, start, options, triggers, rates, conditions)
    } else {
      is_whole(run, start, options, triggers, rates, conditions)
    }
  }

  began = run.last.time
  run.samples.extend(leg.samples)
  run.last = leg.last
  run.accepted += leg.accepted
  run.rejected += leg.rejected
  run.ending = leg.ending

  // That an event is located within its step isn't proved.
  if not (began <= leg.last.time < (start.outputs.get(run.samples.size) else F64.infinity())) {
    panic("a leg ends between its start and its next output time")
  }

  proof if is_ready {
    samples_join(old run, leg, run.samples, start, options, triggers, rates, conditions)
    unfold is_between_legs(old run, start, options, triggers, rates, conditions)
    unfold has_no_early_stop(leg, triggers)
    unfold solo.is_final(
      leg,
      restarted(start, (old run).last, (old run).samples.size),
      options,
      rates,
      conditions,
    )
  }

  if e > 0 and leg.ending is :stopped(_) {
    spec arrived = run
    ending = changing.settle(
      edit run,
      leg.events,
      began,
      edit past,
      start.parameters,
      triggers,
      conditions,
      change,
    )
    proof if is_ready {
      changes_come_after(arrived, run, start, options, rates, conditions)
    }

    // With no outputs left, the next leg finishes without a try.
    past.tries = run.accepted + run.rejected
    if ending is none
        and (past.tries < options.max_tries or run.samples.size == start.outputs.size) {
      run.events.prefetch(run.events.size + 2)
      run.changes.prefetch(run.changes.size + 2)
      return true
    }

    run.ending = ending else :stalled(:too_many_tries)
  } else {
    run.events.extend(leg.events)
  }

  run.samples.shrink_to_fit()
  false
}

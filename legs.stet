// Runs copies that events can change. Such a run is made of legs, each from one change to the next.
//
// To a block, a leg is a new copy and a change is a stop. Each core runs a leg of every copy in its
// share, adds those to their runs, makes the changes, and goes round again.

import parallel
import ./block
import ./changing
import ./ensemble { Options, Point, Run, Start, Trigger }
import ./events
import ./lanes { Lanes }
import ./past { Past }
import ./sharing

internal fn run_all<n, p, e>(
  starts: [Start<n, p>],
  options: Options<n>,
  triggers: [Trigger; e],
  rates: pure fn(Lanes, [Lanes; n], [Lanes; p]) -> [Lanes; n] uses nothing,
  conditions: pure fn(Lanes, [Lanes; n], [Lanes; p]) -> [Lanes; e] uses nothing,
  change: pure fn(Int, Lanes, [Lanes; n], [Lanes; p]) -> [Lanes; n] uses nothing,
) -> List<Run<n>> {
  claim result.size == starts.size

  var runs = parallel.filled_by(starts.size, i => run_at(starts[i]))
  bounds = sharing.share_bounds(starts.size)
  parallel.parts(edit runs, bounds, (i, edit share) => {
    own = starts[bounds[i]..bounds[i + 1]]
    run_share(own, edit share, options, triggers, rates, conditions, change)
  })

  runs
}

fn run_at<n, p>(start: Start<n, p>) -> Run<n> {
  Run { ..sharing.blank_run<n>(), last: Point { time: start.time, state: start.state } }
}

fn run_share<n, p, e>(
  starts: [Start<n, p>],
  edit runs: [Run<n>],
  options: Options<n>,
  triggers: [Trigger; e],
  rates: pure fn(Lanes, [Lanes; n], [Lanes; p]) -> [Lanes; n] uses nothing,
  conditions: pure fn(Lanes, [Lanes; n], [Lanes; p]) -> [Lanes; e] uses nothing,
  change: pure fn(Int, Lanes, [Lanes; n], [Lanes; p]) -> [Lanes; n] uses nothing,
) {
  stops = with_changes_as_stops(triggers)

  // These three have an item for each copy that's still going.
  var going = List.filled_by(runs.size, i => i)
  var legs = List.filled_by(runs.size, _ => sharing.blank_run<n>())
  var pasts = List.filled_by(runs.size, _ => Past<e> {})
  while not going.is_empty() {
    leg_starts = going.map(i => rest_of(starts[i], runs[i]))
    _ = block.run_share(
      leg_starts,
      edit legs,
      [],
      edit pasts,
      false,
      options,
      stops,
      rates,
      conditions,
    )

    var left = List<Int>()
    for j, i in going {
      if carry_on(
        edit runs[i],
        legs[j],
        edit pasts[j],
        starts[i],
        options.max_tries,
        triggers,
        conditions,
        change,
      ) {
        if left.size < j { pasts.swap(left.size, j) }
        left.push(i)
      }
    }

    going = left
    pasts.truncate(going.size)
    legs.truncate(going.size)
    for edit leg in legs { make_blank(edit leg) }
  }

  for edit run in runs { run.samples.shrink_to_fit() }
}

fn with_changes_as_stops<e>(triggers: [Trigger; e]) -> [Trigger; e] {
  var stops = copy triggers
  for edit trigger in stops {
    if changing.is_change(trigger) { trigger = :stop(events.direction(trigger)) }
  }

  stops
}

// Returns a new copy that starts where a run has got to.
inline fn rest_of<n, p>(start: Start<n, p>, run: Run<n>) -> Start<n, p> {
  outputs = start.outputs[run.samples.size..]
  Start { state: run.last.state, parameters: start.parameters, time: run.last.time, outputs }
}

// This keeps the lists' memory for the next leg.
inline fn make_blank<n>(edit leg: Run<n>) {
  leg.samples.clear()
  leg.events.clear()
  (leg.ending, leg.accepted, leg.rejected) = (:finished, 0, 0)
}

// Adds a leg to its run, and makes any changes that ended it. Returns whether there's another leg.
inline fn carry_on<n, p, e>(
  edit run: Run<n>,
  leg: Run<n>,
  edit past: Past<e>,
  start: Start<n, p>,
  max_tries: Int,
  triggers: [Trigger; e],
  conditions: pure fn(Lanes, [Lanes; n], [Lanes; p]) -> [Lanes; e] uses nothing,
  change: pure fn(Int, Lanes, [Lanes; n], [Lanes; p]) -> [Lanes; n] uses nothing,
) -> Bool {
  began = run.last.time
  run.samples.extend(leg.samples)
  run.last = leg.last
  run.accepted += leg.accepted
  run.rejected += leg.rejected
  if leg.ending is not :stopped(_) {
    run.events.extend(leg.events)
    run.ending = leg.ending
    return false
  }

  if e > 0
      and changing.settle(
        edit run,
        leg.events,
        began,
        edit past,
        start.parameters,
        triggers,
        conditions,
        change,
      ) is some(ending) {
    run.ending = ending
    return false
  }

  run.events.prefetch(run.events.size + 2)
  run.changes.prefetch(run.changes.size + 2)

  // With no outputs left, the next leg finishes without a try.
  past.tries = run.accepted + run.rejected
  if past.tries >= max_tries and run.samples.size < start.outputs.size {
    run.ending = :stalled(:too_many_tries)
    return false
  }

  true
}

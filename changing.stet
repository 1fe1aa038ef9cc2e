// Works through all that happens to one copy at the time of a change.

import ./ensemble { Change, Ending, Event, Point, Run, Trigger }
import ./events
import ./lanes { Lanes, column, spread }
import ./past { Gauge, Past }
import ./starting

internal inline fn is_change(trigger: Trigger) -> Bool {
  match trigger {
    :change(_) => true
    :stop(_) | :record(_) => false
  }
}

// Adds the events of a leg that `began` earlier and has stopped at the run's last point, and makes
// their changes. Returns how the run ends, if it ends there.
internal simd fn settle<n, p, e>(
  edit run: Run<n>,
  located: [Event<n>],
  began: F64,
  edit past: Past<e>,
  parameters: [F64; p],
  triggers: [Trigger; e],
  conditions: pure fn(Lanes, [Lanes; n], [Lanes; p]) -> [Lanes; e] uses nothing,
  change: pure fn(Int, Lanes, [Lanes; n], [Lanes; p]) -> [Lanes; n] uses nothing,
) -> Ending? {
  time = run.last.time
  var fired = [false; e]
  for event in located {
    if event.time < time { run.events.push(event) } else { fired[event.condition] = true }
  }

  gauges = gauges_at(run.last, parameters, conditions)
  if first_stop(fired, triggers) is none {
    for c in 0..e {
      fired[c] = past.rewind(c, triggers[c], gauges[c], located, began, time)
    }
  }

  if first_stop(fired, triggers) is some(c) {
    list_unchanged(edit run, fired)
    return :stopped(c)
  }

  for c in 0..e {
    if not fired[c] { continue }

    before = run.last.state
    run.events.push(Event { condition: c, time, state: before })
    if not is_change(triggers[c]) { continue }

    after = column(change(c, Lanes.of(time), spread(before), spread(parameters)), 0)
    run.changes.push(Change { condition: c, time, before, after })
    run.last.state = after
    if not starting.are_finite(after) { return :stalled(:not_finite) }
  }

  changed = gauges_at(run.last, parameters, conditions)
  for c in 0..e { past.jump(c, gauges[c].level, changed[c]) }
  none
}

inline fn gauges_at<n, p, e>(
  point: Point<n>,
  parameters: [F64; p],
  conditions: pure fn(Lanes, [Lanes; n], [Lanes; p]) -> [Lanes; e] uses nothing,
) -> [Gauge; e] {
  (time, state, own) = (Lanes.of(point.time), spread(point.state), spread(parameters))
  levels = conditions(time, state, own)
  doubts = events.with_rounding([Lanes.of(0.0); e], levels, time, state, own, conditions)
  var gauges = [Gauge { level: 0.0, doubt: 0.0 }; e]
  for c in 0..e {
    gauges[c] = Gauge { level: levels[c].lane[0], doubt: doubts[c].lane[0] }
  }

  gauges
}

inline fn first_stop<e>(fired: [Bool; e], triggers: [Trigger; e]) -> Int? {
  for c in 0..e {
    if fired[c] and triggers[c] is :stop(_) { return c }
  }

  none
}

// Lists events without making their changes.
fn list_unchanged<n, e>(edit run: Run<n>, fired: [Bool; e]) {
  for c in 0..e {
    if fired[c] {
      run.events.push(Event { condition: c, time: run.last.time, state: run.last.state })
    }
  }
}

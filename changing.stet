// Works through all that happens to one copy at the time of a change.

import ./ensemble { Change, Ending, Event, Run, Trigger }
import ./lanes { Lanes, column, spread }
import ./starting

internal inline fn is_change(trigger: Trigger) -> Bool {
  match trigger {
    :change(_) => true
    :stop(_) | :record(_) => false
  }
}

// Lists the events that have `fired` at a run's last point, and makes their changes. Returns how
// the run ends, if it ends there.
internal simd fn settle<n, p, e>(
  edit run: Run<n>,
  fired: [Bool; e],
  parameters: [F64; p],
  triggers: [Trigger; e],
  change: pure fn(Int, Lanes, [Lanes; n], [Lanes; p]) -> [Lanes; n] uses nothing,
) -> Ending? {
  if first_stop(fired, triggers) is some(c) {
    list_unchanged(edit run, fired)
    return :stopped(c)
  }

  time = run.last.time
  for c in 0..e {
    if not fired[c] { continue }

    before = run.last.state
    run.events.push(Event { condition: c, time, state: before })
    if not is_change(triggers[c]) { continue }

    after = column(change(c, Lanes.of(time), spread(before), spread(parameters)), 0)
    run.changes.push(Change { condition: c, time, before, after })
    run.last.state = after
    if not starting.are_finite(after) { return :stalled(:not_finite) }
  }

  none
}

inline fn first_stop<e>(fired: [Bool; e], triggers: [Trigger; e]) -> Int? {
  for c in 0..e {
    if fired[c] and triggers[c] is :stop(_) { return c }
  }

  none
}

// Lists events without making their changes.
fn list_unchanged<n, e>(edit run: Run<n>, fired: [Bool; e]) {
  for c in 0..e {
    if fired[c] {
      run.events.push(Event { condition: c, time: run.last.time, state: run.last.state })
    }
  }
}

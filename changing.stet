// Works through all that happens to one copy at the time of a change.

import ./contact { Gauge, gauges_at }
import ./ensemble { Change, Ending, Event, Point, Run, Stall, Trigger }
import ./lanes { Lanes, column, spread }
import ./past { Past }
import ./starting

internal inline fn is_change(trigger: Trigger) -> Bool {
  match trigger {
    :change(_) | :barrier(_) => true
    :stop(_) | :record(_) => false
  }
}

// Adds the events of a leg that `began` earlier and has stopped at the run's last point, and makes
// their changes. Returns how the run ends, if it ends there.
internal simd fn settle<n, p, e>(
  edit run: Run<n>,
  located: [Event<n>],
  began: F64,
  edit past: Past<e>,
  parameters: [F64; p],
  triggers: [Trigger; e],
  conditions: pure fn(Lanes, [Lanes; n], [Lanes; p]) -> [Lanes; e] uses nothing,
  change: pure fn(Int, Lanes, [Lanes; n], [Lanes; p]) -> [Lanes; n] uses nothing,
) -> Ending? {
  time = run.last.time
  var fired = [false; e]
  for event in located {
    if event.time < time {
      run.events.push(event)
    } else {
      // A level that's still in contact has only left through its barrier, which isn't an event.
      fired[event.condition] = not past.is_in_contact(event.condition)
    }
  }

  gauges = gauges_at(run.last, parameters, conditions)
  if first_stop(fired, triggers) is none {
    for c in 0..e {
      fired[c] = past.rewind(c, triggers[c], gauges[c], located, began, time)
    }
  }

  (arrival, listed, made) = (run.last, run.events.size, run.changes.size)
  ending = make_rounds(edit run, fired, gauges, edit past, parameters, triggers, conditions, change)

  // With no stop and no change, it was a barrier that ended the leg, and nothing will hold the
  // copy.
  if run.changes.size == made { return ending else :stalled(:chattering) }

  if ending != :stalled(:not_finite) and is_past_a_barrier(run.last, past, parameters, conditions) {
    run.last = arrival
    run.events.truncate(listed)
    run.changes.truncate(made)
    list_unchanged(edit run, fired)
    return :stalled(:chattering)
  }

  ending
}

inline fn is_past_a_barrier<n, p, e>(
  point: Point<n>,
  past: Past<e>,
  parameters: [F64; p],
  conditions: pure fn(Lanes, [Lanes; n], [Lanes; p]) -> [Lanes; e] uses nothing,
) -> Bool {
  if past.sides.all(side => side == 0.0) { return false }

  for c, gauge in gauges_at(point, parameters, conditions) {
    if past.is_through(c, gauge) { return true }
  }

  false
}

// Makes the changes of the events that fired `first`, then those of the events that they set off,
// and so on. Each round but the last makes a change, and no change is made twice.
inline fn make_rounds<n, p, e>(
  edit run: Run<n>,
  first: [Bool; e],
  first_gauges: [Gauge; e],
  edit past: Past<e>,
  parameters: [F64; p],
  triggers: [Trigger; e],
  conditions: pure fn(Lanes, [Lanes; n], [Lanes; p]) -> [Lanes; e] uses nothing,
  change: pure fn(Int, Lanes, [Lanes; n], [Lanes; p]) -> [Lanes; n] uses nothing,
) -> Ending? {
  var fired = copy first, gauges = first_gauges
  loop {
    if first_stop(fired, triggers) is some(c) {
      list_unchanged(edit run, fired)
      return :stopped(c)
    }

    made = run.changes.size
    if make_changes(edit run, fired, parameters, triggers, change) is some(why) {
      return :stalled(why)
    }

    if run.changes.size == made { return none }

    changed = gauges_at(run.last, parameters, conditions)
    for c in 0..e {
      fired[c] = past.jump(c, triggers[c], fired[c], gauges[c].level, changed[c])
    }

    gauges = changed
  }
}

// Lists the events that have `fired`, each with the state that the changes before it have left.
inline fn make_changes<n, p, e>(
  edit run: Run<n>,
  fired: [Bool; e],
  parameters: [F64; p],
  triggers: [Trigger; e],
  change: pure fn(Int, Lanes, [Lanes; n], [Lanes; p]) -> [Lanes; n] uses nothing,
) -> Stall? {
  for c in 0..e {
    if not fired[c] { continue }
    if has_just_made(run, c) { return :chattering }

    (time, before) = (run.last.time, run.last.state)
    run.events.push(Event { condition: c, time, state: before })
    if not is_change(triggers[c]) { continue }

    after = column(change(c, Lanes.of(time), spread(before), spread(parameters)), 0)
    run.changes.push(Change { condition: c, time, before, after })
    run.last.state = after
    if not starting.are_finite(after) { return :not_finite }
  }

  none
}

// This looks at earlier legs too, since a leg can end at the time that it began.
inline fn has_just_made<n>(run: Run<n>, condition: Int) -> Bool {
  for change in reverse run.changes {
    if change.time != run.last.time { return false }
    if change.condition == condition { return true }
  }

  false
}

inline fn first_stop<e>(fired: [Bool; e], triggers: [Trigger; e]) -> Int? {
  for c in 0..e {
    if fired[c] and triggers[c] is :stop(_) { return c }
  }

  none
}

// Lists events without making their changes.
fn list_unchanged<n, e>(edit run: Run<n>, fired: [Bool; e]) {
  for c in 0..e {
    if fired[c] {
      run.events.push(Event { condition: c, time: run.last.time, state: run.last.state })
    }
  }
}

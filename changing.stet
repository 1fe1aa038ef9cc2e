// Works through all that happens to one copy at the time of a change.

part proofs/changing

import ./doubts { Gauge, gauges_at }
import ./ensemble { Change, Ending, Event, Point, Run, Stall, Trigger }
import ./lanes { Lanes, column, spread }
import ./mixing
import ./past { Past }
import ./starting
import ./stopping

internal inline fn is_change(trigger: Trigger) -> Bool {
  match trigger {
    :change(_) | :barrier(_) => true
    :stop(_) | :record(_) => false
  }
}

// Adds the events of a leg that `began` earlier and has stopped at the run's last point, and makes
// their changes. Returns how the run ends, if it ends there.
internal simd fn settle<n, p, e>(
  edit run: Run<n>,
  located: [Event<n>],
  began: F64,
  edit past: Past<e>,
  parameters: [F64; p],
  triggers: [Trigger; e],
  conditions: pure fn(Lanes, [Lanes; n], [Lanes; p]) -> [Lanes; e] uses nothing,
  change: pure fn(Int, Lanes, [Lanes; n], [Lanes; p]) -> [Lanes; n] uses nothing,
) -> Ending? {
  claim adds_changes(old run, run) and result != :finished
  claim result is not none or run.changes.size > (old run).changes.size
  claim if ends_at_stop(old run, false, triggers)
      and not run.last.time.is_nan()
      and located.all(
        event => not (event.time < run.last.time and stopping.is_stop(event, triggers))
      ) {
    ends_at_stop(run, result is some(:stopped(_)), triggers)
  }

  time = run.last.time
  var fired = [false; e]
  for event in located {
    if event.time < time {
      run.events.push(event)
    } else {
      // A level that's still in contact has only left through its barrier, which isn't an event.
      fired[event.condition] = not past.has_stayed_in_contact(event.condition)
    }
  }

  gauges = gauges_at(run.last, parameters, conditions)
  var crossed = copy fired
  if first_stop(fired, triggers) is none {
    for c in 0..e {
      crossed[c] = past.rewind(c, triggers[c], gauges[c], located, began, time)
    }

    past.skipped.clear()
    fired = past.count_off(crossed)
  }

  (arrival, listed, made) = (run.last, run.events.size, run.changes.size)
  ending = make_rounds(
    edit run,
    fired,
    crossed,
    gauges,
    edit past,
    parameters,
    triggers,
    conditions,
    change,
  )

  // With no stop and no change, it was a barrier that ended the leg, and nothing will hold the
  // copy.
  if run.changes.size == made { return ending else :stalled(:chattering) }

  if ending != :stalled(:not_finite) and is_past_a_barrier(run.last, past, parameters, conditions) {
    run.last = arrival
    run.events.truncate(listed)
    run.changes.truncate(made)
    list_unchanged(edit run, fired)
    return :stalled(:chattering)
  }

  ending
}

inline fn is_past_a_barrier<n, p, e>(
  point: Point<n>,
  past: Past<e>,
  parameters: [F64; p],
  conditions: pure fn(Lanes, [Lanes; n], [Lanes; p]) -> [Lanes; e] uses nothing,
) -> Bool {
  if past.sides.all(side => side == 0.0) { return false }

  for c, gauge in gauges_at(point, parameters, conditions) {
    if past.is_through(c, gauge) { return true }
  }

  false
}

// Makes the changes of the events that fired `first`, then those of the events that they set off,
// and so on. Each round but the last makes a change, and no change is made twice.
// `first_crossed` also has the crossings that were passed over.
inline fn make_rounds<n, p, e>(
  edit run: Run<n>,
  first: [Bool; e],
  first_crossed: [Bool; e],
  first_gauges: [Gauge; e],
  edit past: Past<e>,
  parameters: [F64; p],
  triggers: [Trigger; e],
  conditions: pure fn(Lanes, [Lanes; n], [Lanes; p]) -> [Lanes; e] uses nothing,
  change: pure fn(Int, Lanes, [Lanes; n], [Lanes; p]) -> [Lanes; n] uses nothing,
) -> Ending? {
  claim is_same_moment(old run, run) and result != :finished
  claim result is some(:stopped(_)) or has_no_stop_from(run.events, (old run).events.size, triggers)
  claim run.changes.size == (old run).changes.size or not is_stopping(first, triggers)

  var fired = copy first, crossed = copy first_crossed, gauges = first_gauges
  loop {
    invariant is_same_moment(old run, run)
      and has_no_stop_from(run.events, (old run).events.size, triggers)
    invariant not is_stopping(first, triggers)
      or (fired == first and run.changes.size == (old run).changes.size)

    if first_stop(fired, triggers) is some(c) {
      list_unchanged(edit run, fired)
      return :stopped(c)
    }

    made = run.changes.size
    if make_changes(edit run, fired, parameters, triggers, change) is some(why) {
      return :stalled(why)
    }

    if run.changes.size == made { return none }

    changed = gauges_at(run.last, parameters, conditions)
    for c in 0..e {
      crossed[c] = past.jump(c, triggers[c], crossed[c], fired[c], gauges[c].level, changed[c])
    }

    fired = past.count_off(crossed)
    gauges = changed
  }
}

// Lists the events that have `fired`, each with the state that the changes before it have left.
inline fn make_changes<n, p, e>(
  edit run: Run<n>,
  fired: [Bool; e],
  parameters: [F64; p],
  triggers: [Trigger; e],
  change: pure fn(Int, Lanes, [Lanes; n], [Lanes; p]) -> [Lanes; n] uses nothing,
) -> Stall? {
  claim is_same_moment(old run, run)
  claim is_stopping(fired, triggers)
    or has_no_stop_from(run.events, (old run).events.size, triggers)

  for c in 0..e {
    invariant is_same_moment(old run, run)
    invariant is_stopping(fired, triggers)
      or has_no_stop_from(run.events, (old run).events.size, triggers)

    if not fired[c] { continue }
    if has_just_made(run, c) { return :chattering }

    (time, before) = (run.last.time, run.last.state)
    run.events.push(Event { condition: c, time, state: before })
    if not is_change(triggers[c]) { continue }

    results = change(c, Lanes.of(time), spread(before), spread(parameters))
    mixing.check_results(results)
    after = column(results, 0)
    run.changes.push(Change { condition: c, time, before, after })
    run.last.state = after
    if not starting.are_finite(after) { return :not_finite }
  }

  none
}

// This looks at earlier legs too, since a leg can end at the time that it began.
inline fn has_just_made<n>(run: Run<n>, condition: Int) -> Bool {
  for change in reverse run.changes {
    if change.time != run.last.time { return false }
    if change.condition == condition { return true }
  }

  false
}

inline fn first_stop<e>(fired: [Bool; e], triggers: [Trigger; e]) -> Int? {
  claim (result is not none) == is_stopping(fired, triggers)

  for c in 0..e {
    if fired[c] and triggers[c] is :stop(_) { return c }
  }

  none
}

// Lists events without making their changes.
fn list_unchanged<n, e>(edit run: Run<n>, fired: [Bool; e]) {
  claim identical(run, Run { ..old run, events: run.events })
    and adds_events((old run).events, run.events, run.last.time)
  claim every j, event in run.events {
    j < (old run).events.size or (0 <= event.condition < e and fired[event.condition])
  }

  for c in 0..e {
    if fired[c] {
      run.events.push(Event { condition: c, time: run.last.time, state: run.last.state })
    }
  }
}

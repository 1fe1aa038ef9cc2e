// Says what a crossing is, and which crossings are events.
//
// watching.stet reads the levels, scanning.stet finds their crossings, and locating.stet finds the
// times of those.

part proofs/events

import ./ensemble { Direction, Trigger }
import ./quartic
import ./rows { Slot, capacity }

// One copy's condition at one time.
internal data Reading { time: F64, level: F64 }

// Returns the quartic through a step's five readings.
internal inline fn quartic_through(checks: [Reading; 5]) -> [F64; 5] {
  [a, b, c, d, e] = checks
  quartic.through([a.level, b.level, c.level, d.level, e.level])
}

// Two neighboring readings that have a crossing between them. It's an event unless it's skipped.
internal data Crossing {
  slot: Slot,
  condition: Int,
  before: Reading,
  after: Reading,
  is_skipped: Bool = false,
}

// Marks the crossings that are passed over, and takes them off their copies' counts. One copy's
// crossings of one trigger have to be in order of time, as a scan finds them.
internal inline fn count_off<e>(edit crossings: [Crossing], edit skips: [[Int; e]; capacity]) {
  claim is_counted_off(old crossings, crossings, old skips, skips, crossings.size)

  for at, edit crossing in crossings {
    invariant is_counted_off(old crossings, crossings, old skips, skips, at)

    crossing.is_skipped = passes_over(edit skips[crossing.slot][crossing.condition])
  }
}

// Says whether a trigger's next crossing is passed over, and if so takes it off what's `left`.
internal inline fn passes_over(edit left: Int) -> Bool {
  if left <= 0 { return false }
  left -= 1
  true
}

// Says whether there's an event between two levels. `is_fresh` means that the condition has been
// zero ever since the copy started. Leaving zero is then an event if it goes the one way that's
// watched, so that a ball dropped at ground level stops, and one that's thrown up doesn't.
internal inline fn is_event(trigger: Trigger, before: F64, after: F64, is_fresh: Bool) -> Bool {
  (falls, rises) = (before > 0.0 and after <= 0.0, before < 0.0 and after >= 0.0)
  match direction(trigger) {
    :falling => falls or (is_fresh and after < 0.0)
    :rising => rises or (is_fresh and after > 0.0)
    :either => falls or rises
  }
}

internal inline fn direction(trigger: Trigger) -> Direction {
  match trigger {
    :stop(way) | :record(way) | :change(way) | :barrier(way) => way
  }
}

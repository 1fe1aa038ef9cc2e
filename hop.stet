// Finds a hop: a level that sets off from zero, turns, and is back before a step's other readings.
//
// It may last any time at all, so this reads the level after longer and longer delays.

import ./approach
import ./control { larger }
import ./events { Reading }

// Returns the top of a hop between a step's start and the reading `first`, if there is one.
// `is_clear` says that a reading is further from zero than it may be wrong by.
internal simd fn find(
  start: Reading,
  first: Reading,
  end: Reading,
  level_at: fn(F64) -> F64,
  is_clear: fn(Reading) -> Bool,
) -> Reading? {
  slope = (first.level - start.level) / (first.time - start.time)

  // Floats are far denser near time 0 than events are located to.
  var delay = larger(control.min_step(start.time), 1e-20 * (end.time - start.time))
  var top: Reading? = none
  loop {
    time = start.time + delay
    here = if time < first.time { Reading { time, level: level_at(time) } } else { first }
    if here.level.abs() > 0.0 and here.level.sign() != first.level.sign() {
      if here.level.abs() > (top?.level else 0.0).abs() { top = here }
    } else if top.take() is some(found)
        and is_clear(found)
        and is_real(start, found, here, end, level_at) {
      return found
    }

    // Most levels are at once on their way to `first`, in a straight line or from rest.
    part = (here.level - start.level) / (slope * (time - start.time))
    if time >= first.time or 0.9 < part < 1.1 or 0.0 < part < 1e-3 { return none }
    delay *= 4.0
  }
}

// Rounding that's hidden in a condition's formula can look like a hop, but it jumps on the way out
// or back. A hop may only jump back, and then to about the level that the step ends at.
inline fn is_real(
  start: Reading,
  top: Reading,
  after: Reading,
  end: Reading,
  level_at: fn(F64) -> F64,
) -> Bool {
  is_smooth_between(top, start, level_at)
    and (16.0 * after.level.abs() > end.level.abs() or is_smooth_between(top, after, level_at))
}

inline fn is_smooth_between(top: Reading, foot: Reading, level_at: fn(F64) -> F64) -> Bool {
  // These levels are measured in heights of the hop.
  (high, low) = (Reading { ..top, level: 1.0 }, Reading { ..foot, level: foot.level / top.level })
  low.level < 0.5 and approach.is_unbroken(high, low, 0.5, 1.0, time => level_at(time) / top.level)
}

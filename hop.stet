// Finds a hop: a level that sets off from zero, turns, and is back before a step's other readings.
//
// It may last any time at all, so this reads the level after longer and longer delays.

import ./approach
import ./control { larger }
import ./events { Reading }
import ./roots

// Each delay is this many times the one before, so a hop has a reading that's near its top.
const delay_growth = 4.0

// Returns the top of a hop between a step's start and the reading `first`, if there is one.
// `is_clear` says that a reading is further from zero than it may be wrong by.
internal simd fn find(
  start: Reading,
  first: Reading,
  end: Reading,
  level_at: fn(F64) -> F64,
  is_clear: fn(Reading) -> Bool,
) -> Reading? {
  slope = (first.level - start.level) / (first.time - start.time)

  // A briefer hop than this couldn't be located.
  var delay = larger(control.min_step(start.time), roots.finest_part * (end.time - start.time))
  var top: Reading? = none
  loop {
    time = start.time + delay
    here = if time < first.time { Reading { time, level: level_at(time) } } else { first }
    if here.level.abs() > 0.0 and here.level.sign() != first.level.sign() {
      if here.level.abs() > (top?.level else 0.0).abs() { top = here }
    } else if top.take() is some(found)
        and is_clear(found)
        and is_real(start, found, here, end, level_at) {
      return found
    }

    part = (here.level - start.level) / (slope * (time - start.time))
    if time >= first.time or is_on_its_way(part) { return none }
    delay *= delay_growth
  }
}

// A level that's this close to its straight line is following it. The margin allows for a slight
// bend, and for the rounding of a reading that's only a few floats from the start.
const line_margin = 0.1

// A level that sets off from rest lags its line by far more than this at a short delay. One that
// lags by less may be passing through zero, on its way back from a hop.
const resting_lag = 1e-3

// Most levels are at once on their way to the later reading, which ends the search. `part` is how
// far a level has moved, where 1 is on the straight line to that reading.
inline fn is_on_its_way(part: F64) -> Bool {
  1.0 - line_margin < part < 1.0 + line_margin or 0.0 < part < resting_lag
}

// Rounding that's hidden in a condition's formula can look like a hop, but it jumps on the way out
// or back. A hop may only jump back, and then to about the level that the step ends at.
inline fn is_real(
  start: Reading,
  top: Reading,
  after: Reading,
  end: Reading,
  level_at: fn(F64) -> F64,
) -> Bool {
  is_smooth_between(top, start, level_at)
    and (after.level.abs() / approach.small_part > end.level.abs()
      or is_smooth_between(top, after, level_at))
}

inline fn is_smooth_between(top: Reading, foot: Reading, level_at: fn(F64) -> F64) -> Bool {
  // These levels are measured in heights of the hop, and any jump is looked for halfway up.
  (high, low) = (Reading { ..top, level: 1.0 }, Reading { ..foot, level: foot.level / top.level })
  low.level < 0.5 and approach.is_unbroken(high, low, 0.5, 1.0, time => level_at(time) / top.level)
}

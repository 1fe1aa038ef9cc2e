// Follows a condition that has fired at a change, until it's clear of zero.
//
// An event is located just before zero, so the copy starts again with that crossing still ahead of
// it. The level therefore counts as zero until a reading is further off than it may be wrong by.

import ./control
import ./events { Reading }
import ./quartic

internal data Contact {
  slack: F64,                  // How far short of zero its event was located.
  departure: Reading? = none,  // Its first reading that's clear of zero.
}

const certainty = 8.0

// Says that a level can't be told from zero, if it may be wrong by `doubt`.
internal inline fn is_at_zero(level: F64, slack: F64, doubt: F64) -> Bool {
  level.abs() <= slack or (level.is_finite() and level.abs() <= slack + certainty * doubt)
}

// Notes the level's departure, if that's in this step, and returns the readings from then on.
// `checks` are the step's usual five, and `doubt_at` says how wrong `level_at` may be.
internal simd fn Contact.follow(
  edit self,
  checks: [Reading],
  level_at: fn(F64) -> F64,
  doubt_at: fn(F64) -> F64,
) -> List<Reading> {
  var believed = List<Reading>()
  for reading in inner_readings(checks, level_at) + [checks[4]] {
    Reading { time, level } = reading
    needs_no_test = believed.last() is some(last)
      and (time == checks[4].time or level.sign() == last.level.sign())
    if needs_no_test or (level.abs() > @slack and not is_at_zero(level, @slack, doubt_at(time))) {
      believed.push(reading)
    }
  }

  @departure = believed.first()
  believed
}

// A hop can be over well before the first quarter point. So this also reads the level at shorter
// and shorter times, down to a millionth of the step, and where its quartic turns.
inline fn inner_readings(checks: [Reading], level_at: fn(F64) -> F64) -> List<Reading> {
  (start, end) = (checks[0].time, checks[4].time)
  var fractions = List.filled_by(6, j => 0.25 / F64(8.pow(6 - j)))
  fit = quartic.through([
    checks[0].level,
    checks[1].level,
    checks[2].level,
    checks[3].level,
    checks[4].level,
  ])
  if quartic.may_have_several_roots(fit) { fractions += quartic.turning_points(fit) }

  var readings = copy checks[1..4]
  for fraction in fractions {
    time = start + (end - start) * fraction
    readings.push(Reading { time, level: level_at(time) })
  }

  earliest = start + control.min_step(start)
  readings.retain(reading => earliest <= reading.time < end and not reading.level.is_nan())
  readings.sort_by(reading => reading.time)
  readings
}

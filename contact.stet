// Follows a condition that has fired at a change, until it's clear of zero.
//
// An event is located just before zero, so the copy starts again with that crossing still ahead of
// it. The level therefore counts as zero until a reading is further off than it may be wrong by.

import ./control { larger, smaller }
import ./events { Reading }
import ./hop
import ./quartic

internal data Contact {
  // How far short of zero its event was located, or an eighth of how far it has drifted.
  gap: F64,
  rounding: F64,  // The most that it may have been wrong by at a step's start.
  side: F64,      // The sign that it has to keep if it's a barrier's, and otherwise 0.
}

// A level is clear of zero once it's this many times as far from it as it may be wrong by. This
// is less than `doubts.certainty`, since it sets the height of the least hop that can be followed.
const clearance = 8.0

// Says that a level can't be told from zero, given its gap and its other doubts.
internal inline fn is_at_zero(level: F64, gap: F64, doubt: F64) -> Bool {
  level.is_finite() and level.abs() <= clearance * (gap + doubt)
}

internal inline fn Contact.is_at_zero(self, level: F64, doubt: F64) -> Bool {
  is_at_zero(level, @gap, larger(@rounding, doubt))
}

// Follows a level through a step in which it stays at zero. Each step rounds the state, and those
// errors add up. So the gap keeps up with the level, but only as fast as rounding could move it.
internal inline fn Contact.drift_to(edit self, level: F64) {
  @gap = larger(smaller(level.abs() / clearance, @gap + @rounding / clearance), @gap)
}

// The search below ends once the level is within this many times the band that counts as zero. It
// then steps back by its last span, which has to be long enough to get back through that band.
const bands_to_spare = 256.0

// Returns a time that's shortly before a level goes through its barrier on the way to `departure`,
// or else its step's `start`. Until then it's only rounding, whose sign would mislead a search.
internal inline fn Contact.shortly_before(
  self,
  start: F64,
  departure: Reading,
  level_at: fn(F64) -> F64,
) -> F64 {
  var low = start, high = departure
  for _ in 0..60 {
    if @is_at_zero(high.level / bands_to_spare, 0.0) { break }

    time = low + 0.5 * (high.time - low)
    level = level_at(time)
    is_through = level.sign() == departure.level.sign() and not @is_at_zero(level, 0.0)
    if is_through { high = Reading { time, level } } else { low = time }
  }

  larger(low - (high.time - low), start)
}

// Returns a step's readings from the first that's clear of zero, leaving out any in doubt.
// `checks` are the step's usual five, and `doubt_at` says how wrong `level_at` may be.
internal simd fn Contact.believed(
  self,
  checks: [Reading; 5],
  is_first_step: Bool,
  level_at: fn(F64) -> F64,
  doubt_at: fn(F64) -> F64,
) -> List<Reading> {
  var kept = List<Reading>()
  for reading in inner_readings(checks, level_at) + [checks[4]] {
    Reading { time, level } = reading
    needs_no_test =
      kept.last() is some(last) and (time == checks[4].time or level.sign() == last.level.sign())
    if needs_no_test or @is_clear(reading, doubt_at) { kept.push(reading) }
  }

  if not is_first_step { return kept }

  first = kept.first() else checks[4]
  top = hop.find(checks[0], first, checks[4], level_at, reading => @is_clear(reading, doubt_at))
    else return kept
  if kept.is_empty() { [top, first] } else { [top] + kept }
}

inline fn Contact.is_clear(self, reading: Reading, doubt_at: fn(F64) -> F64) -> Bool {
  Reading { time, level } = reading
  not (@is_at_zero(level, 0.0) or @is_at_zero(level, doubt_at(time)))
}

// A hop can be over well before the first quarter point. So a level is also read at these parts of
// its step, down to a millionth.
const early_parts: List<F64> = List.filled_by(6, j => 0.25 / F64(8.pow(6 - j)))

// Returns a step's inner checks and its early readings, and those where its quartic turns.
inline fn inner_readings(checks: [Reading; 5], level_at: fn(F64) -> F64) -> List<Reading> {
  (start, end) = (checks[0].time, checks[4].time)
  fit = events.quartic_through(checks)
  turns: List<F64> = if quartic.may_have_several_roots(fit) {
    quartic.turning_points(fit)
  } else {
    []
  }

  var readings = List<Reading>()
  readings.reserve(checks.size + early_parts.size + turns.size)
  readings.extend(checks[1..4])
  for fractions in [early_parts[..], turns[..]] {
    for fraction in fractions {
      time = start + (end - start) * fraction
      readings.push(Reading { time, level: level_at(time) })
    }
  }

  earliest = start + control.min_step(start)
  readings.retain(reading => earliest <= reading.time < end and not reading.level.is_nan())
  readings.sort_by(reading => reading.time)
  readings
}

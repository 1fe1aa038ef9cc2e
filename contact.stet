// Follows a condition that has fired at a change, until it's clear of zero.
//
// An event is located just before zero, so the copy starts again with that crossing still ahead of
// it. The level therefore counts as zero until a reading is further off than it may be wrong by.

import ./control { larger, smaller }
import ./ensemble { Point }
import ./events { Reading }
import ./hop
import ./lanes { Lanes, spread, width }
import ./method { Steps }
import ./quartic
import ./rows { Row, Slot }

internal data Contact {
  // How far short of zero its event was located, or an eighth of how far it has drifted.
  slack: F64,
  rounding: F64,               // The most that it may have been wrong by at a step's start.
  departure: Reading? = none,  // Its first reading that's clear of zero.
}

// A level is clear of zero once it's this many times as far from it as it may be wrong by.
const certainty = 8.0

// Says that a level can't be told from zero, given its slack and its other doubts.
internal inline fn is_at_zero(level: F64, slack: F64, doubt: F64) -> Bool {
  level.is_finite() and level.abs() <= certainty * (slack + doubt)
}

internal inline fn Contact.is_at_zero(self, level: F64, doubt: F64) -> Bool {
  is_at_zero(level, @slack, larger(@rounding, doubt))
}

// Follows a level through a step in which it stays at zero. Each step rounds the state, and those
// errors add up. So the slack keeps up with the level, but only as fast as rounding could move it.
internal inline fn Contact.drift_to(edit self, level: F64) {
  @slack = larger(smaller(level.abs() / certainty, @slack + @rounding / certainty), @slack)
}

// Returns a time that's shortly before a level goes through its barrier on the way to `departure`,
// or else its step's `start`. Until then it's only rounding, whose sign would mislead a search.
internal inline fn Contact.shortly_before(
  self,
  start: F64,
  departure: Reading,
  level_at: fn(F64) -> F64,
) -> F64 {
  var low = start, high = departure
  for _ in 0..60 {
    if @is_at_zero(high.level / 256.0, 0.0) { break }

    time = low + 0.5 * (high.time - low)
    level = level_at(time)
    is_through = level.sign() == departure.level.sign() and not @is_at_zero(level, 0.0)
    if is_through { high = Reading { time, level } } else { low = time }
  }

  larger(low - (high.time - low), start)
}

// Returns a step's readings from the first that's clear of zero, leaving out any in doubt.
// `checks` are the step's usual five, and `doubt_at` says how wrong `level_at` may be.
internal simd fn Contact.believed(
  self,
  checks: [Reading],
  is_first_step: Bool,
  level_at: fn(F64) -> F64,
  doubt_at: fn(F64) -> F64,
) -> List<Reading> {
  var kept = List<Reading>()
  for reading in inner_readings(checks, level_at) + [checks[4]] {
    Reading { time, level } = reading
    needs_no_test =
      kept.last() is some(last) and (time == checks[4].time or level.sign() == last.level.sign())
    if needs_no_test or @is_clear(reading, doubt_at) { kept.push(reading) }
  }

  if not is_first_step { return kept }

  first = kept.first() else checks[4]
  top = hop.find(checks[0], first, checks[4], level_at, reading => @is_clear(reading, doubt_at))
    else return kept
  if kept.is_empty() { [top, first] } else { [top] + kept }
}

inline fn Contact.is_clear(self, reading: Reading, doubt_at: fn(F64) -> F64) -> Bool {
  Reading { time, level } = reading
  not (@is_at_zero(level, 0.0) or @is_at_zero(level, doubt_at(time)))
}

// A hop can be over well before the first quarter point. So this also reads the level at shorter
// and shorter times, down to a millionth of the step, and where its quartic turns.
inline fn inner_readings(checks: [Reading], level_at: fn(F64) -> F64) -> List<Reading> {
  (start, end) = (checks[0].time, checks[4].time)
  var fractions = List.filled_by(6, j => 0.25 / F64(8.pow(6 - j)))
  fit = quartic.through([
    checks[0].level,
    checks[1].level,
    checks[2].level,
    checks[3].level,
    checks[4].level,
  ])
  if quartic.may_have_several_roots(fit) { fractions += quartic.turning_points(fit) }

  var readings = copy checks[1..4]
  for fraction in fractions {
    time = start + (end - start) * fraction
    readings.push(Reading { time, level: level_at(time) })
  }

  earliest = start + control.min_step(start)
  readings.retain(reading => earliest <= reading.time < end and not reading.level.is_nan())
  readings.sort_by(reading => reading.time)
  readings
}

// A condition's level at a point, and how wrong rounding may make it.
internal data Gauge { level: F64, doubt: F64 }

// Nudges each component by a few floats in the first lane, and by far more in the others.
//
// A component that's a switch or a counter may be just where its condition jumps. That isn't
// rounding, and it shows in the far nudge moving the level no more than the near one.
internal inline fn gauges_at<n, p, e>(
  point: Point<n>,
  parameters: [F64; p],
  conditions: pure fn(Lanes, [Lanes; n], [Lanes; p]) -> [Lanes; e] uses nothing,
) -> [Gauge; e] {
  (time, state, own) = (Lanes.of(point.time), spread(point.state), spread(parameters))
  levels = conditions(time, state, own)
  var gauges = [Gauge { level: 0.0, doubt: 0.0 }; e]
  for c in 0..e { gauges[c].level = levels[c].lane[0] }

  for i in 0..n {
    var nudged = copy state
    nudged[i] = state[i] * Lanes.by(k => 1.0 + if k == 0 { 4.0 * F64.epsilon() } else { 1e-9 })
    moved = conditions(time, nudged, own)
    for c in 0..e {
      change = (moved[c] - levels[c]).abs()
      if 4.0 * change.lane[0] < change.lane[1] { gauges[c].doubt += change.lane[0] }
    }
  }

  gauges
}

// Returns how wrong the levels may be that a slot's curve gives at `time`. That's their rounding,
// and how far they move if the state comes from a step to that time instead.
internal simd fn doubts<n, p, e>(
  steps: Steps<n>,
  slot: Slot,
  time: F64,
  parameters: [Row; p],
  rates: pure fn(Lanes, [Lanes; n], [Lanes; p]) -> [Lanes; n] uses nothing,
  conditions: pure fn(Lanes, [Lanes; n], [Lanes; p]) -> [Lanes; e] uses nothing,
) -> [F64; e] {
  (tile, k, at) = (slot / width, slot % width, Lanes.of(time))
  own = rows.load_all(parameters, tile)
  stepped = conditions(at, steps.state_by_stepping(tile, at, own, rates), own)
  point = Point { time, state: lanes.column(steps.state_at(tile, at), k) }
  var total = [0.0; e]
  for c, gauge in gauges_at(point, lanes.column(own, k), conditions) {
    total[c] = gauge.doubt + (stepped[c].lane[k] - gauge.level).abs()
  }

  total
}

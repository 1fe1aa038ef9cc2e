// Finds one copy's events the plain way: a step, a condition and a search at a time, with ordinary
// floats. The package has to find the same ones, to the last bit.

import ensemble { Trigger }
import ./plain_approach

pub data Reading { time: F64, level: F64 }

// An event's time, and the two readings that it's between.
pub data Found { before: Reading, after: Reading, time: F64 }

// Returns the times of a step's start, its quarter points and its end.
pub fn check_times(start: F64, end: F64) -> [F64; 5] {
  h = end - start
  [start, start + h * 0.25, start + h * 0.5, start + h * 0.75, end]
}

// What's known of a level that started or fired at zero, while it moves away.
pub data Leaving {
  way: F64 = 0.0,    // The side that it's believed to be on, or 0 if it's yet to leave.
  error: F64 = 0.0,  // How wrong its state may already make it.
}

pub fn Leaving.doubts(self, level: F64) -> Bool { 16.0 * @error > level.abs() }

pub fn Leaving.takes_as(self, level: F64) -> F64 {
  if level * @way > 0.0 { level } else { F64.smallest_normal() * @way }
}

pub fn Leaving.is_lifting(self, checks: [Reading]) -> Bool {
  start = checks[0].level
  start * @way <= 0.0 or @doubts(start) or checks[4].level / start > 100.0
}

// Returns a condition's events in one step, given its readings at `check_times`. `doubt_at` says
// how wrong `level_at` may be, and `rough_end` gives the last level by the result of lower order.
pub fn events_in(
  checks: [Reading],
  is_first_step: Bool,
  trigger: Trigger,
  edit leaving: Leaving?,
  level_at: fn(F64) -> F64,
  doubt_at: fn(F64) -> F64,
  rough_end: fn() -> F64,
) -> List<Found> {
  (first, last) = (checks[0].level, checks[4].level)
  may_dip = not (leaving is not none and first == 0.0) and plain_approach.may_dip(checks, level_at)
  turns_back = leaving is some(known) and not (known.way * (last - first) > 0.0)
  if not (turns_back or may_dip or may_reach_zero(checks)) { return [] }

  extra = extra_readings(checks, is_first_step, may_dip, level_at, doubt_at)
  readings = (checks + (extra else [])).sorted_by(reading => reading.time)
  if leaving is some(was) {
    var now = was.after_end(checks, level_at, rough_end)
    if now.is_lifting(checks) or not now.is_sure_of(last) {
      inner = readings.filter(at => extra is not none and checks[0].time < at.time < checks[4].time)
      believed = now.believed(checks, inner, doubt_at)
      now.way = believed.last_where(at => at.level != 0.0).map(at => at.level.sign()) else 0.0
      leaving = if now.way != 0.0 and believed.last()?.level == 0.0 { none } else { now }
      return events_between(believed, trigger, was.way == 0.0, level_at)
    }

    if turns_back { leaving = none }
  }

  events_between(readings, trigger, false, level_at)
}

fn may_reach_zero(checks: [Reading]) -> Bool {
  side = if checks[0].level > 0.0 { 1.0 } else { -1.0 }
  (fit_of(checks) + checks[1..4].map(check => check.level)).any(level => side * level <= 0.0)
}

// Reads a level at the top of a hop, where its fit turns, and at its nearest approach. Returns none
// if nothing calls for a closer look.
fn extra_readings(
  checks: [Reading],
  is_first_step: Bool,
  may_dip: Bool,
  level_at: fn(F64) -> F64,
  doubt_at: fn(F64) -> F64,
) -> List<Reading>? {
  var extra = List<Reading>()
  if is_first_step and checks[0].level == 0.0 {
    top = plain_approach.hop(
      checks,
      checks[1],
      level_at,
      at => at.level.abs() > 16.0 * doubt_at(at.time),
    )
    if top is some(reading) { extra.push(reading) }
  }

  if extra.is_empty() and not (has_several_signs(fit_of(checks)) or may_dip) { return none }

  for fraction in turns(checks) {
    time = min(checks[0].time + (checks[4].time - checks[0].time) * fraction, checks[4].time)
    if not level_at(time).is_nan() { extra.push(Reading { time, level: level_at(time) }) }
  }

  if may_dip and not plain_approach.is_crossed(checks + extra) {
    if plain_approach.dip(checks, level_at, doubt_at) is some(dip) { extra.push(dip) }
  }

  extra
}

// A step's end that's on a new side, and heading back, may be nothing but the method's error.
fn Leaving.after_end(
  self,
  checks: [Reading],
  level_at: fn(F64) -> F64,
  rough_end: fn() -> F64,
) -> Leaving {
  end = checks[4].level
  if end == 0.0 or end.sign() == @way or @doubts(end) { return self }

  late = level_at(checks[4].time - plain_approach.inset_of(checks))
  is_error = late / end > 1.0 and 4.0 * (rough_end() - end).abs() > end.abs()
  Leaving { way: @way, error: if is_error { end.abs() } else { @error } }
}

fn Leaving.is_sure_of(self, level: F64) -> Bool { level.sign() == @way or not @doubts(level) }

// Returns the readings that count in a step that's lifting, or whose end is in doubt.
fn Leaving.believed(
  self,
  checks: [Reading],
  inner: [Reading],
  doubt_at: fn(F64) -> F64,
) -> List<Reading> {
  end = checks[4].level
  usual = if @doubts(end) { @way } else { end.sign() }
  var readings: List<Reading> = [Reading { ..checks[0], level: @takes_as(checks[0].level) }]
  if inner.any(at => at.level != 0.0 and at.level.sign() != usual) {
    readings += inner.filter(at => at.level.abs() >= 16.0 * (doubt_at(at.time) + @error))
  }

  if @is_sure_of(end) { readings.push(checks[4]) }
  readings
}

fn events_between(
  readings: [Reading],
  trigger: Trigger,
  starts_fresh: Bool,
  level_at: fn(F64) -> F64,
) -> List<Found> {
  var events = List<Found>(), is_fresh = starts_fresh
  for j in 1..readings.size {
    (before, after) = (readings[j - 1].level, readings[j].level)
    if before != 0.0 { is_fresh = false }
    if is_event(trigger, before, after, is_fresh) {
      events.push(found(readings[j - 1], readings[j], level_at))
    }
  }

  events
}

// `is_fresh` says that the level has been zero since the copy's start.
pub fn is_event(trigger: Trigger, before: F64, after: F64, is_fresh: Bool) -> Bool {
  direction = match trigger {
    :stop(way) | :record(way) | :change(way) | :barrier(way) => way
  }

  may_leave = is_fresh and direction != :either
  falls = (before > 0.0 and after <= 0.0) or (may_leave and after < 0.0)
  rises = (before < 0.0 and after >= 0.0) or (may_leave and after > 0.0)
  (falls and direction != :rising) or (rises and direction != :falling)
}

pub fn found(before: Reading, after: Reading, level_at: fn(F64) -> F64) -> Found {
  Found { before, after, time: locate(before, after, level_at) }
}

// Returns the parts of a step at which a level's fit turns, if it may have several roots.
pub fn turns(checks: [Reading]) -> List<F64> {
  if has_several_signs(fit_of(checks)) { turning_points(fit_of(checks)) } else { [] }
}

fn has_several_signs(fit: [F64]) -> Bool {
  var signs = fit.map(x => x.sign())
  for j in [0, 4] {
    if fit[j].abs() < 1e-6 * (fit[1].abs() + fit[2].abs() + fit[3].abs()) { signs[j] = 0.0 }
  }

  [1, 2, 3, 4].count(j => signs[j] != signs[j - 1]) > 1
}

// The polynomials here are in Bernstein form. This one is scaled down, so that it can't overflow.
fn fit_of(checks: [Reading]) -> List<F64> {
  [a, b, c, d, e] = checks.map(check => check.level / 512.0) else panic("a step has five checks")
  [
    a,
    (-13.0 * a + 48.0 * b - 36.0 * c + 16.0 * d - 3.0 * e) * (1.0 / 12.0),
    (13.0 * (a + e) - 64.0 * (b + d) + 120.0 * c) * (1.0 / 18.0),
    (-13.0 * e + 48.0 * d - 36.0 * c + 16.0 * b - 3.0 * a) * (1.0 / 12.0),
    e,
  ]
}

fn turning_points(coefficients: [F64]) -> List<F64> {
  if coefficients.size <= 2 { return [] }

  slope = List.filled_by(coefficients.size - 1, j => coefficients[j + 1] - coefficients[j])

  // allow(may-not-terminate): the slope has one coefficient fewer
  bounds = [0.0] + turning_points(slope) + [1.0]
  var points = List<F64>()
  for j in 1..bounds.size {
    var low = bounds[j - 1], high = bounds[j]
    starts_positive = is_positive(slope, low)
    if starts_positive == is_positive(slope, high) { continue }

    for _ in 0..30 {
      middle = 0.5 * (low + high)
      if is_positive(slope, middle) == starts_positive { low = middle } else { high = middle }
    }

    points.push(0.5 * (low + high))
  }

  points
}

fn is_positive(values: [F64], x: F64) -> Bool {
  if values.size == 1 { return values[0] > 0.0 }

  // allow(may-not-terminate): each call has one value fewer
  is_positive(List.filled_by(values.size - 1, j => values[j] + x * (values[j + 1] - values[j])), x)
}

// False position with Anderson and Björck's weights, and a bisection every other round from the
// tenth on. A rising level is searched as a falling one.
fn locate(before: Reading, after: Reading, level_at: fn(F64) -> F64) -> F64 {
  side = if before.level > after.level { 1.0 } else { -1.0 }
  var low = before.time, high = after.time, is_zero_at_high = after.level == 0.0
  var low_weight = side * before.level, high_weight = side * after.level
  var last_move = 0, reach = 1.0, round = 0
  resolution = max((high - low) * 1e-20, 1e-320)

  loop {
    after_low = max(low.abs() * (0.6 * F64.epsilon()), resolution)
    before_high = max(high.abs() * (0.6 * F64.epsilon()), resolution)
    middle = low + 0.5 * (high - low)
    var guess = low + (high - low) * (low_weight / (low_weight - high_weight))
    if is_zero_at_high { guess = max(high - before_high * reach, middle) }
    if guess.is_nan() or (round >= 10 and round % 2 == 0) { guess = middle }
    probe = min(max(guess, low + after_low), high - before_high)
    if not (low < probe < high) {
      return if is_zero_at_high { high } else { low }
    }

    level = side * level_at(probe)
    if level > 0.0 or (level == 0.0 and before.level == 0.0) {
      if last_move > 0 { high_weight *= damping(level, low_weight) }
      (low, low_weight, last_move) = (probe, level, 1)
    } else {
      if last_move < 0 { low_weight *= damping(level, high_weight) }
      (high, high_weight, last_move, is_zero_at_high) = (probe, level, -1, level == 0.0)
      if level == 0.0 { reach *= 2.0 }
    }

    round += 1
  }
}

fn damping(level: F64, weight: F64) -> F64 {
  gain = 1.0 - level / weight
  if gain > 0.0 { gain } else { 0.5 }
}

// Finds a level's nearest approach to zero in one step, for the plain run. `checks` are the level's
// readings at the step's ends and its quarter points.

import ./plain_watch { Reading }

// Returns the least level and the greatest.
fn range_of(readings: [Reading]) -> (F64, F64) {
  var least = F64.infinity(), most = -F64.infinity()
  for reading in readings {
    (least, most) = (min(least, reading.level), max(most, reading.level))
  }

  (least, most)
}

pub fn is_crossed(readings: [Reading]) -> Bool {
  (least, most) = range_of(readings)
  most > -1e-6 * least and -least > 1e-6 * most
}

// Returns how far inside a step's ends a level's slope is read.
pub fn inset_of(checks: [Reading]) -> F64 {
  (start, end) = (checks[0].time, checks[4].time)
  two_floats = max(start.abs(), end.abs()) * (2.0 * F64.epsilon())
  two_floats.clamp(1e-6 * (end - start), 0.25 * (end - start))
}

// It needn't be searched if it's crossed, if it's nearly level, or if it's nearest at an end that's
// clear of zero, and runs steadily from there.
pub fn may_dip(checks: [Reading], level_at: fn(F64) -> F64) -> Bool {
  (least, most) = range_of(checks)
  (side, nearest) = if least + most > 0.0 { (1.0, least) } else { (-1.0, most) }
  if is_crossed(checks) { return false }

  (start, end) = (checks[0].time, checks[4].time)
  inset = inset_of(checks)
  part = 4.0 * inset / (end - start)
  sets_off = side * (checks[0].level - level_at(start + inset)) > 1e-6 * (nearest * part).abs()
  if not (sets_off or most - least > 1e-6 * nearest.abs()) { return false }

  for (j, next, inward) in [(0, 1, 1.0), (4, 3, -1.0)] {
    if checks[j].level != nearest { continue }

    rise = side * (level_at(checks[j].time + inward * inset) - nearest)
    quarter_rise = side * (checks[next].level - nearest)
    is_clear = side * nearest > 1e-3 * quarter_rise
    even_rise = quarter_rise * part
    if is_clear and 0.25 * even_rise < rise < 4.0 * even_rise { return false }
  }

  true
}

// Returns the nearest approach, if it reaches zero. A level below zero is searched as one above.
pub fn dip(checks: [Reading], level_at: fn(F64) -> F64, doubt_at: fn(F64) -> F64) -> Reading? {
  (least, most) = range_of(checks)
  side = if least + most > 0.0 { 1.0 } else { -1.0 }
  heights = checks.map(check => Reading { time: check.time, level: side * check.level })
  var j = 0
  for i in 1..5 {
    if is_better(heights[i], heights[j]) { j = i }
  }

  bracket = [heights[max(j - 1, 0)], heights[j], heights[min(j + 1, 4)]]
  bottom = golden_search(bracket, heights[4].level, time => side * level_at(time))
  drop = heights[j].level - bottom.level
  if bottom.level > 0.0 or not (drop > 0.0) { return none }

  is_smooth = has_change_below(drop / 16.0, checks[j], bottom.time, level_at)
    or (j == 4
      and falls_smoothly(
        [heights[3], bottom],
        heights[4].level / 2.0,
        drop,
        time => side * level_at(time),
      ))
  is_slight = [j, max(j - 1, 0)].all(i => drop <= 16.0 * doubt_at(checks[i].time))
  is_rounding = (j == 0 or j == 4) and (is_slight or not is_smooth)
  if is_rounding { none } else { Reading { time: bottom.time, level: side * bottom.level } }
}

fn is_tie(a: F64, b: F64) -> Bool { (a - b).abs() <= 1e-12 * min(a.abs(), b.abs()) }

// A dip comes before a level stretch, so the earlier reading wins a tie, until zero has been
// passed.
fn is_better(reading: Reading, best: Reading) -> Bool {
  if best.level < 0.0 or not is_tie(reading.level, best.level) { return reading.level < best.level }
  reading.time < best.time
}

// The bracket's middle reading is its lowest. Each probe goes in its longer part.
fn golden_search(first: [Reading; 3], end_height: F64, height_at: fn(F64) -> F64) -> Reading {
  var bracket = copy first
  for _ in 0..120 {
    if (bracket[0].time - bracket[1].time).abs() > (bracket[2].time - bracket[1].time).abs() {
      bracket.reverse()
    }

    [near, best, far] = bracket
    var times = List.filled(4, best.time + 0.381966011250105 * (far.time - best.time))
    if times[0] == best.time { break }

    // A NaN is passed over, in three strides toward the far end.
    for i in 1..4 { times[i] = times[i - 1] + 0.5 * (far.time - times[i - 1]) }
    probe = match times.first_where(time => not height_at(time).is_nan()) {
      some(time) => Reading { time, level: height_at(time) }
      none => Reading { time: times[0], level: F64.infinity() }
    }

    (least, most) = range_of([near, best, probe, far])
    bracket = if is_better(probe, best) { [best, probe, far] } else { [near, best, probe] }
    if is_tie(probe.level, end_height) { continue }
    if not (most - least > 1e-6 * bracket[1].level.abs()) { break }
  }

  bracket[1]
}

// Bisects for a time at which the level has changed, but by less than `limit`.
fn has_change_below(limit: F64, from: Reading, until: F64, level_at: fn(F64) -> F64) -> Bool {
  var bounds = [from.time, until]
  for _ in 0..60 {
    middle = bounds[0] + 0.5 * (bounds[1] - bounds[0])
    level = level_at(middle)
    if level != from.level and (level - from.level).abs() < limit { return true }
    bounds[Int(level != from.level)] = middle
  }

  false
}

// Bisects for where a height falls through `mark`, until it's between two that are close.
fn falls_smoothly(ends: [Reading; 2], mark: F64, size: F64, height_at: fn(F64) -> F64) -> Bool {
  var bounds = copy ends
  for _ in 0..80 {
    time = bounds[0].time + 0.5 * (bounds[1].time - bounds[0].time)
    level = height_at(time)
    bounds[Int(not (level > mark))] = Reading { time, level }
    if bounds[0].level - bounds[1].level < size / 16.0 { return true }
  }

  false
}

// Returns the top of a hop from the step's start that's over by the reading `first`. It reads the
// level at four times the delay each time, until it's plainly on its way to `first`.
pub fn hop(
  checks: [Reading],
  first: Reading,
  level_at: fn(F64) -> F64,
  is_clear: fn(Reading) -> Bool,
) -> Reading? {
  (start, end) = (checks[0], checks[4])
  shortest = max(16.0 * F64.epsilon() * start.time.abs(), F64.smallest_normal())
  var delay = max(shortest, 1e-20 * (end.time - start.time)), readings = List<Reading>()
  slope = (first.level - start.level) / (first.time - start.time)
  var is_on_its_way = false
  while start.time + delay < first.time and not is_on_its_way {
    time = start.time + delay
    readings.push(Reading { time, level: level_at(time) })
    part = (level_at(time) - start.level) / (slope * (time - start.time))
    is_on_its_way = (part > 0.9 and part < 1.1) or (part > 0.0 and part < 1e-3)
    delay *= 4.0
  }

  if not is_on_its_way { readings.push(first) }

  var across = List<Reading>()
  for reading in readings {
    if reading.level.abs() > 0.0 and reading.level.sign() != first.level.sign() {
      across.push(reading)
    } else if across.min_by(each => -each.level.abs()) is some(top) {
      is_constant_after = 16.0 * reading.level.abs() > end.level.abs()
      feet: List<Reading> = if is_constant_after { [start] } else { [start, reading] }
      if is_clear(top) and feet.all(foot => is_slope(top, foot, level_at)) { return top }
      across.clear()
    }
  }

  none
}

fn is_slope(top: Reading, foot: Reading, level_at: fn(F64) -> F64) -> Bool {
  ends = [Reading { time: top.time, level: 1.0 }, Reading { ..foot, level: foot.level / top.level }]
  ends[1].level < 0.5 and falls_smoothly(ends, 0.5, 1.0, time => level_at(time) / top.level)
}

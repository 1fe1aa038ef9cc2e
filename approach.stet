// Finds how near to zero a level comes in one step, if it comes toward zero and turns away once.
//
// The turn may be a corner or a cusp that no polynomial follows. So this relies only on there being
// one turn, which has to lie between the neighbors of the reading that's nearest to zero.

import ./control { larger, smaller }
import ./events { Reading }

// A level that changes by less than this part of its distance from zero is taken to stay there.
const flatness = 1e-6

// Returns how far inside a step's ends to read which way a level is going.
internal inline fn inset(start: F64, end: F64) -> F64 {
  two_floats = larger(start.abs(), end.abs()) * (2.0 * F64.epsilon())
  smaller(larger(1e-6 * (end - start), two_floats), 0.25 * (end - start))
}

// Says whether a level may reach zero and come back unseen. `levels` are at a step's ends and its
// quarter points, and `early` and `late` are inside the ends, by `part` of a quarter.
internal inline fn may_dip(levels: [F64; 5], early: F64, late: F64, part: F64) -> Bool {
  [a, b, c, d, e] = levels
  least = smaller(smaller(smaller(a, b), smaller(c, d)), e)
  most = larger(larger(larger(a, b), larger(c, d)), e)
  (side, nearest) = if least + most > 0.0 { (1.0, least) } else { (-1.0, most) }
  is_nearest_at_an_end = ((a == nearest) & is_steady(side * a, side * early, side * b, part))
    | ((e == nearest) & is_steady(side * e, side * late, side * d, part))
  is_changing(nearest, most - least) & (not (is_nearest_at_an_end | is_crossed(least, most)))
}

// Says that a level climbs from a step's end at about the slope that takes it to the next quarter
// point. A turn could still hide within the inset, but it can't reach zero unless that's close by.
inline fn is_steady(end: F64, inside: F64, quarter: F64, part: F64) -> Bool {
  (rise, even_rise) = (inside - end, (quarter - end) * part)
  (0.25 * even_rise < rise) & (rise < 4.0 * even_rise) & (end > 1e-3 * (quarter - end))
}

// Says that there are levels well to each side of zero. One that's barely across may be at the
// second of two crossings, and would draw the search for the first.
inline fn is_crossed(least: F64, most: F64) -> Bool {
  smaller(most, -least) > 1e-6 * larger(most, -least)
}

inline fn is_changing(level: F64, change: F64) -> Bool { change > flatness * level.abs() }

// Returns a level's nearest approach, if it reaches zero and `readings` don't already show that.
// They begin with the step's usual five. `doubt_at` says how wrong `level_at` may be.
internal simd fn dip(
  readings: [Reading],
  level_at: fn(F64) -> F64,
  doubt_at: fn(F64) -> F64,
) -> Reading? {
  levels = readings.map(reading => reading.level)
  (least, most) = (try levels.min(), try levels.max())
  if is_crossed(least, most) { return none }

  side = if least + most > 0.0 { 1.0 } else { -1.0 }
  heights = readings[..5].map(reading => Reading { ..reading, level: side * reading.level })
  j = try heights.find_min_by(height => height.level)
  from = heights[j]
  bottom =
    lowest(heights[max(j - 1, 0)], from, heights[min(j + 1, 4)], time => side * level_at(time))
  if bottom.level > 0.0 or bottom.level == from.level { return none }

  // A step that starts or ends within rounding of zero, as after a bounce, has false dips there.
  if j == 0 or j == 4 {
    if from.level - bottom.level <= doubt_at(from.time) { return none }
    if not is_gradual(from, bottom, time => side * level_at(time)) { return none }
  }

  Reading { ..bottom, level: side * bottom.level }
}

const golden_section = 0.381966011250105

// Returns the lowest reading between two others, starting from one that's no higher than they are.
inline fn lowest(
  before: Reading,
  from: Reading,
  after: Reading,
  level_at: fn(F64) -> F64,
) -> Reading {
  var near = before, best = from, far = after

  // Only the dense floats near time 0 would allow more rounds than these.
  for _ in 0..120 {
    if (near.time - best.time).abs() > (far.time - best.time).abs() { swap(edit near, edit far) }
    time = best.time + golden_section * (far.time - best.time)
    if time == best.time { break }

    probe = read_around_nans(time, far.time, level_at)
    spread = larger(larger(near.level, far.level), probe.level) - smaller(best.level, probe.level)
    (near, best, far) = if probe.level < best.level {
      (best, probe, far)
    } else {
      (near, best, probe)
    }

    if not is_changing(best.level, spread) { break }
  }

  best
}

// Reads a level at `time`, or nearer to `limit` if it's NaN there. If that doesn't help, the level
// counts as infinitely high.
inline fn read_around_nans(time: F64, limit: F64, level_at: fn(F64) -> F64) -> Reading {
  var tried = time
  for _ in 0..4 {
    level = level_at(tried)
    if not level.is_nan() { return Reading { time: tried, level } }
    tried += 0.5 * (limit - tried)
  }

  Reading { time, level: F64.infinity() }
}

// Says that a level sets off from one reading toward a lower one by a small part of the drop. If
// the drop is only a few of its roundings, it can't.
inline fn is_gradual(from: Reading, to: Reading, level_at: fn(F64) -> F64) -> Bool {
  var same = from.time, changed = to.time
  for _ in 0..60 {
    time = same + 0.5 * (changed - same)
    change = (level_at(time) - from.level).abs()
    if 0.0 < change < (from.level - to.level) / 16.0 { return true }
    if change == 0.0 { same = time } else { changed = time }
  }

  false
}

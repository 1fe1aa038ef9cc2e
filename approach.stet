// Finds how near to zero a level comes in one step, if it comes toward zero and turns away once.
//
// The turn may be a corner or a cusp that no polynomial follows. So this relies only on there being
// one turn, which has to lie between the neighbors of the reading that's nearest to zero. A level
// may be constant after its turn, so of two readings that are level, the earlier counts as nearer.

import ./control { larger, smaller }
import ./doubts { certainty }
import ./events { Reading }

// A level that changes by less than this part of its distance from zero is taken to stay there.
const flatness = 1e-6

// Returns how far inside a step's ends to read which way a level is going.
internal inline fn inset(start: F64, end: F64) -> F64 {
  two_floats = larger(start.abs(), end.abs()) * (2.0 * F64.epsilon())
  smaller(larger(1e-6 * (end - start), two_floats), 0.25 * (end - start))
}

// Says whether a level may reach zero and come back unseen. `levels` are at a step's ends and its
// quarter points, and `early` and `late` are inside the ends, by `part` of a quarter.
internal inline fn may_dip(levels: [F64; 5], early: F64, late: F64, part: F64) -> Bool {
  [a, b, c, d, e] = levels
  least = smaller(smaller(smaller(a, b), smaller(c, d)), e)
  most = larger(larger(larger(a, b), larger(c, d)), e)
  (side, nearest) = if least + most > 0.0 { (1.0, least) } else { (-1.0, most) }
  is_nearest_at_an_end = ((a == nearest) & is_steady(side * a, side * early, side * b, part))
    | ((e == nearest) & is_steady(side * e, side * late, side * d, part))

  // It may set off toward zero, and be back at the same level by the first quarter point.
  is_moving = is_changing(nearest, most - least) | is_changing(nearest * part, side * (a - early))
  is_moving & (not (is_nearest_at_an_end | is_crossed(least, most)))
}

// Says that a level climbs from a step's end at about the slope that takes it to the next quarter
// point. A turn could still hide within the inset, but it can't reach zero unless that's close by.
inline fn is_steady(end: F64, inside: F64, quarter: F64, part: F64) -> Bool {
  (rise, even_rise) = (inside - end, (quarter - end) * part)
  (0.25 * even_rise < rise) & (rise < 4.0 * even_rise) & (end > 1e-3 * (quarter - end))
}

// Says that there are levels well to each side of zero. One that's barely across may be at the
// second of two crossings, and would draw the search for the first.
inline fn is_crossed(least: F64, most: F64) -> Bool {
  smaller(most, -least) > 1e-6 * larger(most, -least)
}

inline fn is_changing(level: F64, change: F64) -> Bool { change > flatness * level.abs() }

// Says that two levels are the same, but for the rounding of a long formula.
inline fn are_level(a: F64, b: F64) -> Bool { (a - b).abs() <= 1e-12 * smaller(a.abs(), b.abs()) }

inline fn is_lower(a: Reading, b: Reading) -> Bool {
  if b.level >= 0.0 and are_level(a.level, b.level) { a.time < b.time } else { a.level < b.level }
}

// Returns a level's nearest approach, if it reaches zero and `readings` don't already show that.
// They begin with the step's usual five. `doubt_at` says how wrong `level_at` may be.
internal simd fn dip(
  readings: [Reading],
  level_at: fn(F64) -> F64,
  doubt_at: fn(F64) -> F64,
) -> Reading? {
  levels = readings.map(reading => reading.level)
  (least, most) = (try levels.min(), try levels.max())
  if is_crossed(least, most) { return none }

  side = if least + most > 0.0 { 1.0 } else { -1.0 }
  heights = readings[..5].map(reading => Reading { ..reading, level: side * reading.level })
  var j = 0
  for i in 1..5 {
    if is_lower(heights[i], heights[j]) { j = i }
  }

  (before, from, after) = (heights[max(j - 1, 0)], heights[j], heights[min(j + 1, 4)])
  bottom = lowest(before, from, after, heights[4].level, time => side * level_at(time))
  if bottom.level > 0.0 or bottom.level == from.level { return none }

  // A step that starts or ends within rounding of zero, as after a bounce, has false dips there.
  if j == 0 or j == 4 {
    // It may jump to the level that it ends at, and then only its way in shows its rounding.
    drop = from.level - bottom.level
    if drop <= certainty * doubt_at(from.time) and drop <= certainty * doubt_at(before.time) {
      return none
    }

    is_real = is_gradual(from, bottom, time => side * level_at(time))
      or (j == 4
        and is_unbroken(before, bottom, 0.5 * from.level, drop, time => side * level_at(time)))
    if not is_real { return none }
  }

  Reading { ..bottom, level: side * bottom.level }
}

const golden_section = 0.381966011250105

// Returns the lowest reading between two others, starting from one that's no higher than they are.
// `last_level` is at the step's end.
inline fn lowest(
  before: Reading,
  from: Reading,
  after: Reading,
  last_level: F64,
  level_at: fn(F64) -> F64,
) -> Reading {
  var near = before, best = from, far = after

  // Only the dense floats near time 0 would allow more rounds than these.
  for _ in 0..120 {
    if (near.time - best.time).abs() > (far.time - best.time).abs() { swap(edit near, edit far) }
    time = best.time + golden_section * (far.time - best.time)
    if time == best.time { break }

    probe = read_around_nans(time, far.time, level_at)
    spread = larger(larger(near.level, far.level), probe.level) - smaller(best.level, probe.level)
    (near, best, far) = if is_lower(probe, best) { (best, probe, far) } else { (near, best, probe) }

    // A probe on a last level stretch shows nothing of how deep the dip is.
    if not (is_changing(best.level, spread) or are_level(probe.level, last_level)) { break }
  }

  best
}

// Reads a level at `time`, or nearer to `limit` if it's NaN there. If that doesn't help, the level
// counts as infinitely high.
inline fn read_around_nans(time: F64, limit: F64, level_at: fn(F64) -> F64) -> Reading {
  var tried = time
  for _ in 0..4 {
    level = level_at(tried)
    if not level.is_nan() { return Reading { time: tried, level } }
    tried += 0.5 * (limit - tried)
  }

  Reading { time, level: F64.infinity() }
}

// Says that a level sets off from one reading toward a lower one by a small part of the drop. If
// the drop is only a few of its roundings, it can't.
inline fn is_gradual(from: Reading, to: Reading, level_at: fn(F64) -> F64) -> Bool {
  var same = from.time, changed = to.time
  for _ in 0..60 {
    time = same + 0.5 * (changed - same)
    change = (level_at(time) - from.level).abs()
    if 0.0 < change < (from.level - to.level) / 16.0 { return true }
    if change == 0.0 { same = time } else { changed = time }
  }

  false
}

// Says that a level goes through `mark`, from a reading above it to one below, with no jump that's
// more than a small part of `size`. If that's only a few of its roundings, it can't.
internal inline fn is_unbroken(
  above: Reading,
  below: Reading,
  mark: F64,
  size: F64,
  level_at: fn(F64) -> F64,
) -> Bool {
  var high = above, low = below
  for _ in 0..80 {
    time = high.time + 0.5 * (low.time - high.time)
    middle = Reading { time, level: level_at(time) }
    if middle.level > mark { high = middle } else { low = middle }
    if high.level - low.level < size / 16.0 { return true }
  }

  false
}

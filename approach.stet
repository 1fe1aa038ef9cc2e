// Finds how near to zero a level comes in one step, if it comes toward zero and turns away once.
//
// The turn may be a corner or a cusp that no polynomial follows. So this relies only on there being
// one turn, which has to lie between the neighbors of the reading that's nearest to zero. A level
// may be constant after its turn, so of two readings that are level, the earlier counts as nearer.

import ./control { larger, smaller }
import ./doubts { certainty }
import ./events { Reading }

// A level that changes by less than this part of its distance from zero is taken to stay there.
const flatness = 1e-6

// A level's slope is read this part of a step inside each end. That's near enough to show nearly
// any turn, and far enough for the level to move by more than its rounding.
const inset_part = 1e-6

// A level is only barely across zero if it's under this part of its furthest reading on the other
// side.
const barely_across = 1e-6

// A step's end is close to zero if it's under this part of the rise to the next quarter point. A
// steady level moves far less than that within the inset.
const close_part = 1e-3

// A level that's smooth can be seen to move by less than this part of a drop. One whose drop is
// only a few of its roundings can't.
internal const small_part = 1.0 / 16.0

// Returns how far inside a step's ends to read which way a level is going.
internal inline fn inset(start: F64, end: F64) -> F64 {
  two_floats = larger(start.abs(), end.abs()) * (2.0 * F64.epsilon())
  smaller(larger(inset_part * (end - start), two_floats), 0.25 * (end - start))
}

// Says whether a level may reach zero and come back unseen. `levels` are at a step's ends and its
// quarter points, and `early` and `late` are inside the ends, by `part` of a quarter.
internal inline fn may_dip(levels: [F64; 5], early: F64, late: F64, part: F64) -> Bool {
  [a, b, c, d, e] = levels
  least = smaller(smaller(smaller(a, b), smaller(c, d)), e)
  most = larger(larger(larger(a, b), larger(c, d)), e)
  (side, nearest) = if least + most > 0.0 { (1.0, least) } else { (-1.0, most) }
  is_nearest_at_an_end = ((a == nearest) & is_steady(side * a, side * early, side * b, part))
    | ((e == nearest) & is_steady(side * e, side * late, side * d, part))

  // It may set off toward zero, and be back at the same level by the first quarter point.
  is_moving = is_changing(nearest, most - least) | is_changing(nearest * part, side * (a - early))
  is_moving & (not (is_nearest_at_an_end | is_crossed(least, most)))
}

// Says that a level climbs from a step's end at about the slope that takes it to the next quarter
// point. A turn could still hide within the inset, but it can't reach zero unless that's close by.
inline fn is_steady(end: F64, inside: F64, quarter: F64, part: F64) -> Bool {
  (rise, even_rise) = (inside - end, (quarter - end) * part)
  (0.25 * even_rise < rise) & (rise < 4.0 * even_rise) & (end > close_part * (quarter - end))
}

// Says that there are levels well to each side of zero. One that's barely across may be at the
// second of two crossings, and would draw the search for the first.
inline fn is_crossed(least: F64, most: F64) -> Bool {
  smaller(most, -least) > barely_across * larger(most, -least)
}

inline fn is_changing(level: F64, change: F64) -> Bool { change > flatness * level.abs() }

// Says that two levels are the same, but for the rounding of a long formula.
inline fn are_level(a: F64, b: F64) -> Bool { (a - b).abs() <= 1e-12 * smaller(a.abs(), b.abs()) }

inline fn is_lower(a: Reading, b: Reading) -> Bool {
  if b.level >= 0.0 and are_level(a.level, b.level) { a.time < b.time } else { a.level < b.level }
}

// Returns a level's nearest approach, if it reaches zero and `readings` don't already show that.
// They begin with the step's usual five. `doubt_at` says how wrong `level_at` may be.
internal simd fn dip(
  readings: [Reading],
  level_at: fn(F64) -> F64,
  doubt_at: fn(F64) -> F64,
) -> Reading? {
  levels = readings.map(reading => reading.level)
  (least, most) = (try levels.min(), try levels.max())
  if is_crossed(least, most) { return none }

  side = if least + most > 0.0 { 1.0 } else { -1.0 }
  heights = readings[..5].map(reading => Reading { ..reading, level: side * reading.level })
  var j = 0
  for i in 1..5 {
    if is_lower(heights[i], heights[j]) { j = i }
  }

  (before, from, after) = (heights[max(j - 1, 0)], heights[j], heights[min(j + 1, 4)])
  bottom = lowest(before, from, after, heights[4].level, time => side * level_at(time))
  if bottom.level > 0.0 or bottom.level == from.level { return none }

  // A step that starts or ends within rounding of zero, as after a bounce, has false dips there.
  is_real = match j {
    0 => is_real_at_start(from, bottom, time => side * level_at(time), doubt_at)
    4 => is_real_at_end(before, from, bottom, time => side * level_at(time), doubt_at)
    else => true
  }

  if is_real { Reading { ..bottom, level: side * bottom.level } } else { none }
}

// A dip beside a step's start has to be deeper than the doubt there, and to begin gradually.
inline fn is_real_at_start(
  start: Reading,
  bottom: Reading,
  level_at: fn(F64) -> F64,
  doubt_at: fn(F64) -> F64,
) -> Bool {
  is_in_doubt = start.level - bottom.level <= certainty * doubt_at(start.time)
  not is_in_doubt and is_gradual(start, bottom, level_at)
}

// So does one beside a step's end. But a level may jump from its dip to the level that it ends at,
// so this dip may instead pass either test on its way in, from the reading `before`.
inline fn is_real_at_end(
  before: Reading,
  end: Reading,
  bottom: Reading,
  level_at: fn(F64) -> F64,
  doubt_at: fn(F64) -> F64,
) -> Bool {
  drop = end.level - bottom.level
  is_in_doubt = [end, before].all(reading => drop <= certainty * doubt_at(reading.time))
  not is_in_doubt
    and (is_gradual(end, bottom, level_at)
      or is_unbroken(before, bottom, 0.5 * end.level, drop, level_at))
}

const golden_section = 0.381966011250105

// Returns the lowest reading between two others, starting from one that's no higher than they are.
// `last_level` is at the step's end.
inline fn lowest(
  before: Reading,
  from: Reading,
  after: Reading,
  last_level: F64,
  level_at: fn(F64) -> F64,
) -> Reading {
  var near = before, best = from, far = after

  // Only the dense floats near time 0 would allow more rounds than these.
  for _ in 0..120 {
    if (near.time - best.time).abs() > (far.time - best.time).abs() { swap(edit near, edit far) }
    time = best.time + golden_section * (far.time - best.time)
    if time == best.time { break }

    probe = read_around_nans(time, far.time, level_at)
    spread = larger(larger(near.level, far.level), probe.level) - smaller(best.level, probe.level)
    (near, best, far) = if is_lower(probe, best) { (best, probe, far) } else { (near, best, probe) }

    // A probe on a last level stretch shows nothing of how deep the dip is.
    if not (is_changing(best.level, spread) or are_level(probe.level, last_level)) { break }
  }

  best
}

// Reads a level at `time`, or nearer to `limit` if it's NaN there. If that doesn't help, the level
// counts as infinitely high.
inline fn read_around_nans(time: F64, limit: F64, level_at: fn(F64) -> F64) -> Reading {
  var tried = time
  for _ in 0..4 {
    level = level_at(tried)
    if not level.is_nan() { return Reading { time: tried, level } }
    tried += 0.5 * (limit - tried)
  }

  Reading { time, level: F64.infinity() }
}

// Says that a level sets off from one reading toward a lower one by a small part of the drop.
inline fn is_gradual(from: Reading, to: Reading, level_at: fn(F64) -> F64) -> Bool {
  var same = from.time, changed = to.time
  for _ in 0..60 {
    time = same + 0.5 * (changed - same)
    change = (level_at(time) - from.level).abs()
    if 0.0 < change < small_part * (from.level - to.level) { return true }
    if change == 0.0 { same = time } else { changed = time }
  }

  false
}

// Says that a level goes through `mark`, from a reading above it to one below, with no jump that's
// more than a small part of `size`.
internal inline fn is_unbroken(
  above: Reading,
  below: Reading,
  mark: F64,
  size: F64,
  level_at: fn(F64) -> F64,
) -> Bool {
  var high = above, low = below
  for _ in 0..80 {
    time = high.time + 0.5 * (low.time - high.time)
    middle = Reading { time, level: level_at(time) }
    if middle.level > mark { high = middle } else { low = middle }
    if high.level - low.level < small_part * size { return true }
  }

  false
}

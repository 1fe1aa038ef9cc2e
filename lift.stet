// Follows a level that started or fired at zero, for as long as it moves away.
//
// One that leaves like a high power of time is far smaller than the method's error at first. A
// step's curve can then swing across zero, and so can the step's end, or the state at a change.

import ./approach
import ./control { larger, smaller }
import ./ensemble { Options }
import ./events { Reading, certainty }
import ./lanes { Lanes, column, spread, width }
import ./method { Steps }
import ./rows { Row, Slot, Tile }

internal data Lift {
  side: F64 = 0.0,   // The sign of the latest level that was believed. It's 0 until it leaves zero.
  slack: F64 = 0.0,  // How wrong the level may be because of errors that its state already has.
}

internal inline fn Lift.is_in_doubt(self, level: F64) -> Bool { level.abs() < certainty * @slack }

// Returns a level that isn't clear of zero as one that's on the side where it's believed to be.
internal inline fn Lift.as_believed(self, level: F64) -> F64 {
  if @side * level > 0.0 { level } else { @side * F64.smallest_normal() }
}

internal inline fn Lift.grows(self, start: F64, end: F64) -> Bool { @side * (end - start) > 0.0 }

// Says that a step's curve may not follow a level with these ends.
internal inline fn Lift.is_steep(self, start: F64, end: F64) -> Bool {
  @side * start <= 0.0 or @is_in_doubt(start) or end / start > 100.0
}

// Says whether to believe a step's end. One that's on a new side is only the method's error if it's
// heading back to zero, and the step's `rough_level`, of lower order, is far from it.
internal inline fn Lift.judge_end(
  edit self,
  start: F64,
  end: Reading,
  level_at: fn(F64) -> F64,
  rough_level: fn() -> F64,
) -> Bool {
  Reading { time, level } = end
  if level.sign() == @side { return true }
  if @is_in_doubt(level) { return false }

  is_error = level != 0.0
    and level_at(time - approach.inset(start, time)) / level > 1.0
    and 4.0 * (rough_level() - level).abs() > level.abs()
  if is_error { @slack = level.abs() }
  not is_error
}

// Returns those of a steep step's inner readings that are well beyond what they may be wrong by.
// They matter only if one is on another side than the step's end.
internal inline fn Lift.believed(
  self,
  readings: [Reading],
  doubt_at: fn(F64) -> F64,
) -> List<Reading> {
  [first, .., last] = readings else return []
  inner = readings.filter(reading => first.time < reading.time < last.time)
  side = if @is_in_doubt(last.level) { @side } else { last.level.sign() }
  if inner.all(reading => reading.level == 0.0 or reading.level.sign() == side) { return [] }

  inner.filter(reading => reading.level.abs() >= certainty * (doubt_at(reading.time) + @slack))
}

// Returns the slacks of a copy that starts again from its step's curve. If the curve can't follow
// some component, that error can spread to any other, though not beyond the tolerance.
internal simd fn slacks<n, p, e>(
  steps: Steps<n>,
  slot: Slot,
  parameters: [Row; p],
  options: Options<n>,
  rates: pure fn(Lanes, [Lanes; n], [Lanes; p]) -> [Lanes; n] uses nothing,
  conditions: pure fn(Lanes, [Lanes; n], [Lanes; p]) -> [Lanes; e] uses nothing,
) -> [F64; e] {
  (tile, k) = (slot / width, slot % width)
  at = steps.time_at(tile, 0.25)
  state = column(steps.state_at(tile, at), k)
  stepped = column(steps.state_by_stepping(tile, at, rows.load_all(parameters, tile), rates), k)
  var error = 0.0, total = [0.0; e]
  for i in 0..n {
    gap = (state[i] - stepped[i]).abs()
    if 16.0 * gap > (stepped[i] - steps.start_state[i][slot]).abs() { error = larger(gap, error) }
  }

  if error == 0.0 { return total }

  // The first lane has the nudge, and the others a far larger one, which shows up a jump.
  (time, own) = (Lanes.of(at.lane[k]), spread(rows.column(parameters, slot)))
  levels = conditions(time, spread(state), own)
  for i in 0..n {
    nudge = smaller(error, options.absolute[i] + options.relative * state[i].abs())
    var nudged = spread(state)
    nudged[i] = Lanes.by(j => state[i] + if j == 0 { nudge } else { 1000.0 * nudge })
    moved = conditions(time, nudged, own)
    for c in 0..e {
      change = (moved[c] - levels[c]).abs()
      if 4.0 * change.lane[0] < change.lane[1] { total[c] += change.lane[0] }
    }
  }

  total
}

// Returns the levels at the ends of a tile's steps, by the method's result of lower order.
internal simd fn rough_levels<n, p, e>(
  steps: Steps<n>,
  tile: Tile,
  parameters: [Row; p],
  conditions: pure fn(Lanes, [Lanes; n], [Lanes; p]) -> [Lanes; e] uses nothing,
) -> [Lanes; e] {
  error = steps.error(tile)
  state = lanes.several<n>(i => rows.load(steps.end_state[i], tile) - error[i])
  conditions(rows.load(steps.end, tile), state, rows.load_all(parameters, tile))
}

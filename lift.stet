// Follows a level that started or fired at zero, for as long as it moves away.
//
// One that leaves like a high power of time is far smaller than the method's error at first. A
// step's curve can then swing across zero, and so can the step's end, or the state at a change.

import ./approach
import ./doubts { certainty }
import ./events { Reading }

internal data Lift {
  side: F64 = 0.0,   // The sign of the latest level that was believed. It's 0 until it leaves zero.
  error: F64 = 0.0,  // How wrong the level may be because of errors that its state already has.
}

internal inline fn Lift.is_in_doubt(self, level: F64) -> Bool { level.abs() < certainty * @error }

// Returns a level that isn't clear of zero as one that's on the side where it's believed to be.
internal inline fn Lift.as_believed(self, level: F64) -> F64 {
  if @side * level > 0.0 { level } else { @side * F64.smallest_normal() }
}

internal inline fn Lift.grows(self, start: F64, end: F64) -> Bool { @side * (end - start) > 0.0 }

// A step is at most ten times the last, so a level that leaves in a straight line grows about
// tenfold in each. One that grows by the square of that leaves like a higher power of time, and is
// smallest at the step's start, where the curve's error may outweigh it.
const steep_growth = 100.0

// A step's end may be nothing but error if the estimate of that error is over this part of it.
const suspect_part = 0.25

// Says that a step's curve may not follow a level with these ends.
internal inline fn Lift.is_steep(self, start: F64, end: F64) -> Bool {
  @side * start <= 0.0 or @is_in_doubt(start) or end / start > steep_growth
}

// Says whether to believe a step's end. One that's on a new side is only the method's error if it's
// heading back to zero, and the step's `rough_level`, of lower order, is far from it.
internal inline fn Lift.judge_end(
  edit self,
  start: F64,
  end: Reading,
  level_at: fn(F64) -> F64,
  rough_level: fn() -> F64,
) -> Bool {
  Reading { time, level } = end
  if level.sign() == @side { return true }
  if @is_in_doubt(level) { return false }

  is_error = level != 0.0
    and level_at(time - approach.inset(start, time)) / level > 1.0
    and (rough_level() - level).abs() / suspect_part > level.abs()
  if is_error { @error = level.abs() }
  not is_error
}

// Returns those of a steep step's inner readings that are well beyond what they may be wrong by.
// They matter only if one is on another side than the step's end.
internal inline fn Lift.believed(
  self,
  readings: [Reading],
  doubt_at: fn(F64) -> F64,
) -> List<Reading> {
  [first, .., last] = readings else return []
  inner = readings.filter(reading => first.time < reading.time < last.time)
  side = if @is_in_doubt(last.level) { @side } else { last.level.sign() }
  if inner.all(reading => reading.level == 0.0 or reading.level.sign() == side) { return [] }

  inner.filter(reading => reading.level.abs() >= certainty * (doubt_at(reading.time) + @error))
}

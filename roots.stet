// Finds when a level reaches zero, in every lane at once.

import ./control { larger, smaller }
import ./lanes { Lanes, width }

// A level that's above zero at `low`, and isn't at `high`. It may instead be zero at `low` and
// below it at `high`, and then the search is for the time that it leaves zero.
internal data Bracket { low: Lanes, high: Lanes, low_level: Lanes, high_level: Lanes }

// A smooth level has nearly always been found by now. Later, every other probe is a bisection.
const secant_rounds = 10

// Narrows each bracket to neighboring floats. Returns the later one if the level is exactly zero
// there, and otherwise the earlier, so the level at the result is never past zero.
//
// This is false position with Anderson and Björck's weights. A lane's probes depend only on its
// own bracket, and it stops changing once it's narrow, however long the others take.
internal inline fn locate(bracket: Bracket, level_at: fn(Lanes) -> Lanes) -> Lanes {
  var low = bracket.low, high = bracket.high, high_level = bracket.high_level
  var low_weight = bracket.low_level, high_weight = bracket.high_level
  var last_side = Lanes.of(0.0)  // This is 1 if the last probe moved `low`, and -1 if `high`.
  var reach = Lanes.of(1.0), room = Lanes.of(F64.infinity()), round = 0

  // Floats are so dense near time 0 that neighbors would take a thousand bisections.
  resolution = (high - low).map(span => larger(span * 1e-20, 1e-320))

  loop {
    is_bisecting = round >= secant_rounds and round % 2 == 0
    probe = Lanes.by(k => {
      (a, b) = (low.lane[k], high.lane[k])
      (after_a, before_b) = (nudge(a, resolution.lane[k]), nudge(b, resolution.lane[k]))
      middle = a + 0.5 * (b - a)
      secant = a + (b - a) * (low_weight.lane[k] / (low_weight.lane[k] - high_weight.lane[k]))

      // A level may stay at zero for a while, so look back for its start in growing strides.
      guess = if high_level.lane[k] == 0.0 {
        larger(b - before_b * reach.lane[k], middle)
      } else {
        secant
      }

      chosen = if is_bisecting | guess.is_nan() { middle } else { guess }
      smaller(larger(chosen, a + after_a), b - before_b)
    })

    // Once a lane has had no room, it stays closed, or its answer would depend on its neighbors.
    room = (probe - low).map_with(high - probe, smaller).map_with(room, smaller)
    var open = 0
    for k in 0..width { open |= Int(room.lane[k] > 0.0) }
    if open == 0 { break }

    level = level_at(probe)
    for k in 0..width {
      (found, side) = (level.lane[k], last_side.lane[k])
      is_early = (found > 0.0) | ((found == 0.0) & (bracket.low_level.lane[k] == 0.0))
      moves_low = (room.lane[k] > 0.0) & is_early
      moves_high = (room.lane[k] > 0.0) & (not is_early)

      // An end that stays put twice in a row loses weight, which draws the next probe toward it.
      gain = 1.0 - found / if is_early { low_weight.lane[k] } else { high_weight.lane[k] }
      is_repeat = (moves_low & (side > 0.0)) | (moves_high & (side < 0.0))
      damping = if not is_repeat { 1.0 } else if gain > 0.0 { gain } else { 0.5 }

      low.lane[k] = if moves_low { probe.lane[k] } else { low.lane[k] }
      low_weight.lane[k] = if moves_low { found } else { low_weight.lane[k] * damping }
      high.lane[k] = if moves_high { probe.lane[k] } else { high.lane[k] }
      high_weight.lane[k] = if moves_high { found } else { high_weight.lane[k] * damping }
      high_level.lane[k] = if moves_high { found } else { high_level.lane[k] }
      reach.lane[k] *= if moves_high & (found == 0.0) { 2.0 } else { 1.0 }
      last_side.lane[k] = if moves_low { 1.0 } else if moves_high { -1.0 } else { side }
    }

    round += 1
  }

  Lanes.by(k => if high_level.lane[k] == 0.0 { high.lane[k] } else { low.lane[k] })
}

// Returns a distance that moves `time` to the next float.
inline fn nudge(time: F64, resolution: F64) -> F64 {
  larger(time.abs() * (0.6 * F64.epsilon()), resolution)
}

// Says how wrong a level may be, by how far it moves when its state is a little off.
//
// A state can be off by its rounding, by the error of the step's curve that it was read from, or by
// the error of an earlier curve that its copy started again from.

import cpu/simd512
import ./control { larger, smaller }
import ./ensemble { Options, Point }
import ./lanes { Lanes, column, spread, width }
import ./method { Steps }
import ./rows { Row, Slot }

// A reading that's in doubt is believed if it's this many times as far from zero as it may be wrong
// by.
internal const certainty = 16.0

// A condition's level at a point, and how wrong it may be.
internal data Gauge { level: F64, doubt: F64 }

// One copy at one time.
data Spot<n, p> { time: F64, state: [F64; n], parameters: [F64; p] }

// A component that's a switch or a counter may be just where its condition jumps. That isn't an
// error, and it shows in a far nudge moving the level little more than a near one does.
type Jumps = counted | left_out

// Returns the levels at a point, and how wrong rounding may make them, apart from any jumps.
internal inline fn gauges_at<n, p, e>(
  point: Point<n>,
  parameters: [F64; p],
  conditions: pure fn(Lanes, [Lanes; n], [Lanes; p]) -> [Lanes; e] uses nothing,
) -> [Gauge; e] {
  spot = Spot { time: point.time, state: point.state, parameters }
  var gauges = spot.undoubted(conditions)
  spot.add_rounding(edit gauges, :left_out, conditions)
  gauges
}

// Returns how wrong a level may be that a slot's curve gives at `time`, by the curve's error and by
// rounding. A jump that's within rounding counts, since the level may be on either side of it.
internal simd fn on_curve<n, p, e>(
  steps: Steps<n>,
  parameters: [Row; p],
  slot: Slot,
  c: Int,
  time: F64,
  rates: pure fn(Lanes, [Lanes; n], [Lanes; p]) -> [Lanes; n] uses nothing,
  conditions: pure fn(Lanes, [Lanes; n], [Lanes; p]) -> [Lanes; e] uses nothing,
) -> F64 {
  simd512.enable()
  spot = spot_on(steps, parameters, slot, time)
  var gauges = spot.undoubted(conditions)
  gauges[c].doubt =
    (stepped_levels(steps, parameters, slot, time, rates, conditions)[c] - gauges[c].level).abs()
  spot.add_rounding(edit gauges, :counted, conditions)
  gauges[c].doubt
}

// Like `on_curve`, for a level that's in contact. That may have fired by jumping, so a jump would
// keep it from ever seeming clear of zero, and is left out.
internal simd fn in_contact<n, p, e>(
  steps: Steps<n>,
  parameters: [Row; p],
  slot: Slot,
  c: Int,
  time: F64,
  rates: pure fn(Lanes, [Lanes; n], [Lanes; p]) -> [Lanes; n] uses nothing,
  conditions: pure fn(Lanes, [Lanes; n], [Lanes; p]) -> [Lanes; e] uses nothing,
) -> F64 {
  spot = spot_on(steps, parameters, slot, time)
  Gauge { level, doubt } =
    gauges_at(Point { time, state: spot.state }, spot.parameters, conditions)[c]
  doubt + (stepped_levels(steps, parameters, slot, time, rates, conditions)[c] - level).abs()
}

// Returns how wrong a level may be once its copy starts again from its step's curve. If the curve
// can't follow some component, that error can spread to any other, though not beyond the tolerance.
internal simd fn after_restart<n, p, e>(
  steps: Steps<n>,
  parameters: [Row; p],
  slot: Slot,
  c: Int,
  options: Options<n>,
  rates: pure fn(Lanes, [Lanes; n], [Lanes; p]) -> [Lanes; n] uses nothing,
  conditions: pure fn(Lanes, [Lanes; n], [Lanes; p]) -> [Lanes; e] uses nothing,
) -> F64 {
  (tile, k) = (slot / width, slot % width)
  at = steps.time_at(tile, 0.25)
  spot = spot_on(steps, parameters, slot, at.lane[k])
  stepped = column(steps.state_by_stepping(tile, at, rows.load_all(parameters, tile), rates), k)
  var error = 0.0
  for i in 0..n {
    (gap, moved) = (spot.state[i] - stepped[i], stepped[i] - steps.start_state[i][slot])
    if certainty * gap.abs() > moved.abs() { error = larger(gap.abs(), error) }
  }

  if error == 0.0 { return 0.0 }

  var gauges = spot.undoubted(conditions)
  spot.add_nudges(edit gauges, :left_out, conditions, (i, x) => {
    nudge = smaller(error, options.absolute[i] + options.relative * x.abs())
    (x + nudge, x + far_errors * nudge)
  })

  gauges[c].doubt
}

// Returns a level at the end of a slot's step, by the method's result of lower order.
internal simd fn rough_level<n, p, e>(
  steps: Steps<n>,
  parameters: [Row; p],
  slot: Slot,
  c: Int,
  conditions: pure fn(Lanes, [Lanes; n], [Lanes; p]) -> [Lanes; e] uses nothing,
) -> F64 {
  (tile, k) = (slot / width, slot % width)
  error = steps.error(tile)
  state = lanes.several<n>(i => rows.load(steps.end_state[i], tile) - error[i])
  conditions(rows.load(steps.end, tile), state, rows.load_all(parameters, tile))[c].lane[k]
}

inline fn spot_on<n, p>(
  steps: Steps<n>,
  parameters: [Row; p],
  slot: Slot,
  time: F64,
) -> Spot<n, p> {
  state = column(steps.state_at(slot / width, Lanes.of(time)), slot % width)
  Spot { time, state, parameters: rows.column(parameters, slot) }
}

// Returns a slot's levels if its state comes from a step to `time`, and not from its curve.
inline fn stepped_levels<n, p, e>(
  steps: Steps<n>,
  parameters: [Row; p],
  slot: Slot,
  time: F64,
  rates: pure fn(Lanes, [Lanes; n], [Lanes; p]) -> [Lanes; n] uses nothing,
  conditions: pure fn(Lanes, [Lanes; n], [Lanes; p]) -> [Lanes; e] uses nothing,
) -> [F64; e] {
  (tile, at) = (slot / width, Lanes.of(time))
  own = rows.load_all(parameters, tile)
  column(conditions(at, steps.state_by_stepping(tile, at, own, rates), own), slot % width)
}

inline fn Spot.undoubted<n, p, e>(
  self,
  conditions: pure fn(Lanes, [Lanes; n], [Lanes; p]) -> [Lanes; e] uses nothing,
) -> [Gauge; e] {
  levels = conditions(Lanes.of(@time), spread(@state), spread(@parameters))
  var gauges = [Gauge { level: 0.0, doubt: 0.0 }; e]
  for c in 0..e { gauges[c].level = levels[c].lane[0] }
  gauges
}

// A component may be rounded by a few floats, which is this part of it.
const near_rounding = 4.0 * F64.epsilon()

// The far nudges are this part of a component, or this many times its error. Those are far more
// than the near ones, and yet so small that a smooth level moves in proportion.
const far_rounding = 1e-9
const far_errors = 1000.0

// A level has jumped unless the far nudge moves it over this many times as far as the near one.
const smooth_gain = 4.0

inline fn Spot.add_rounding<n, p, e>(
  self,
  edit gauges: [Gauge; e],
  jumps: Jumps,
  conditions: pure fn(Lanes, [Lanes; n], [Lanes; p]) -> [Lanes; e] uses nothing,
) {
  @add_nudges(
    edit gauges,
    jumps,
    conditions,
    (_, x) => (x * (1.0 + near_rounding), x * (1.0 + far_rounding)),
  )
}

// Nudges each component in turn, and adds how far each level moves to its doubt. `nudged` returns
// a near value for a component and a far one, and both are tried at once in different lanes.
inline fn Spot.add_nudges<n, p, e>(
  self,
  edit gauges: [Gauge; e],
  jumps: Jumps,
  conditions: pure fn(Lanes, [Lanes; n], [Lanes; p]) -> [Lanes; e] uses nothing,
  nudged: fn(Int, F64) -> (F64, F64),
) {
  (time, state, own) = (Lanes.of(@time), spread(@state), spread(@parameters))
  for i in 0..n {
    (near, far) = nudged(i, @state[i])
    var moved = copy state
    moved[i] = Lanes.by(k => if k == 0 { near } else { far })
    levels = conditions(time, moved, own)
    for c in 0..e {
      change = (levels[c] - Lanes.of(gauges[c].level)).abs()
      if jumps == :counted or smooth_gain * change.lane[0] < change.lane[1] {
        gauges[c].doubt += change.lane[0]
      }
    }
  }
}

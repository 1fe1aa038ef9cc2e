// Reads each copy's conditions through its steps, and picks out the few that need a closer look.

part proofs/watching

import cpu/simd512
import ./approach
import ./control { smaller }
import ./events { Reading }
import ./lanes { Lanes, alone, is_lanewise, width }
import ./method { Step, Steps }
import ./quartic
import ./rows { Mask, Row, Slot, Tile, Tiles, capacity, column, load, load_all, store, zeros }
import ./standing { Standings }

// What a block knows of its conditions.
internal data Watch<e> {
  levels: [[Row; e]; 5],  // At each step's start, its three quarter points and its end.
  margin: [Row; e],       // This is above zero if the quartic through the levels keeps to one side.
  dip_risk: [Row; e],     // This is above zero if it may have reached zero between its readings.
}

internal inline fn Watch.new<e>() -> Watch<e> {
  Watch { levels: [[zeros; e]; 5], margin: [zeros; e], dip_risk: [zeros; e] }
}

// Reads the levels through the steps of the first few tiles, whose curves have to be fitted.
internal simd fn Watch.check<e, n, p>(
  edit self,
  steps: Steps<n>,
  tiles: Tiles,
  parameters: [Row; p],
  conditions: pure fn(Lanes, [Lanes; n], [Lanes; p]) -> [Lanes; e] uses nothing,
) {
  claim identical(@levels[0], (old self).levels[0])
  claim every slot in 0..width * tiles {
    if is_lanewise(conditions) and steps.is_fitted(slot) {
      identical(@checks_in(slot), checks(steps.step_in(slot), column(parameters, slot), conditions))
    }
  }

  simd512.enable()
  for tile in 0..tiles { @check_tile(steps, tile, parameters, conditions) }
}

inline fn Watch.check_tile<e, n, p>(
  edit self,
  steps: Steps<n>,
  tile: Tile,
  parameters: [Row; p],
  conditions: pure fn(Lanes, [Lanes; n], [Lanes; p]) -> [Lanes; e] uses nothing,
) {
  claim identical(@levels[0], (old self).levels[0])
  claim every slot in 0..capacity {
    if slot / width != tile {
      identical(@checks_in(slot), (old self).checks_in(slot))
    } else if is_lanewise(conditions) and steps.is_fitted(slot) {
      identical(@checks_in(slot), checks(steps.step_in(slot), column(parameters, slot), conditions))
    }
  }

  for j in 1..4 {
    time = steps.time_at(tile, 0.25 * F64(j))
    rows.evaluate(edit @levels[j], tile, conditions, time, steps.state_at(tile, time), parameters)
  }

  (end, state) = (load(steps.end, tile), load_all(steps.end_state, tile))
  rows.evaluate(edit @levels[4], tile, conditions, end, state, parameters)
}

// A NaN has no sign, and could hide an event. So it fails the step, as a NaN in the rates does.
internal inline fn Watch.with_nans_rejected<e>(self, tile: Tile, ratio: Lanes) -> Lanes {
  claim every k in 0..width {
    if result.lane[k] <= 1.0 { ratio.lane[k] <= 1.0 }
  }

  claim every slot in 0..capacity {
    if slot / width == tile {
      identical(result.lane[slot % width], unless_nan(ratio.lane[slot % width], @checks_in(slot)))
    }
  }

  var worst = ratio
  for c in 0..e {
    for j in 1..5 {
      worst = load(@levels[j][c], tile)
        .map_with(worst, (level, r) => if level.is_nan() { F64.infinity() } else { r })
    }
  }

  worst
}

// Sets a tile's margins, from the quartic through each condition's levels. The curve is a quartic
// too, so that's exact for a condition that's linear in the time and the state, and close for any
// smooth one.
internal inline fn Watch.measure<e>(edit self, tile: Tile) {
  for c in 0..e {
    margin = Lanes.by(k => margin_of(@levels_in(c, width * tile + k)))
    store(edit @margin[c], tile, margin)
  }
}

inline fn margin_of(levels: [F64; 5]) -> F64 {
  [a, b, c, d, e] = levels
  [_, f, g, h, _] = quartic.through(levels)
  side = if a > 0.0 { 1.0 } else { -1.0 }
  least = smaller(side * e, smaller(side * d, smaller(side * c, smaller(side * b, side * a))))
  smaller(side * h, smaller(side * g, smaller(side * f, least)))
}

// Sets the risks of a dip in the first few tiles, once their levels are read. Five readings don't
// show a turn that's close to a step's end, so this takes one more just inside each end.
internal simd fn Watch.weigh_dips<e, n, p>(
  edit self,
  steps: Steps<n>,
  tiles: Tiles,
  parameters: [Row; p],
  conditions: pure fn(Lanes, [Lanes; n], [Lanes; p]) -> [Lanes; e] uses nothing,
) {
  simd512.enable()
  for tile in 0..tiles {
    (start, end) = (load(steps.start, tile), load(steps.end, tile))
    inset = start.map_with(end, approach.inset)
    (first, last, part) = (start + inset, end - inset, 4.0 * inset / (end - start))
    early = conditions(first, steps.state_at(tile, first), load_all(parameters, tile))
    late = conditions(last, steps.state_at(tile, last), load_all(parameters, tile))
    for c in 0..e {
      risk = Lanes.by(k => {
        levels = @levels_in(c, width * tile + k)
        if approach.may_dip(levels, early[c].lane[k], late[c].lane[k], part.lane[k]) {
          1.0
        } else {
          0.0
        }
      })

      store(edit @dip_risk[c], tile, risk)
    }
  }
}

inline fn Watch.levels_in<e>(self, c: Int, slot: Slot) -> [F64; 5] {
  [
    @levels[0][c][slot],
    @levels[1][c][slot],
    @levels[2][c][slot],
    @levels[3][c][slot],
    @levels[4][c][slot],
  ]
}

// Returns the five readings that every step takes.
internal inline fn Watch.readings<e, n>(self, steps: Steps<n>, c: Int, slot: Slot) -> [Reading; 5] {
  (start, size, levels) = (steps.start[slot], steps.size[slot], @levels_in(c, slot))
  [
    Reading { time: start, level: levels[0] },
    Reading { time: start + size * 0.25, level: levels[1] },
    Reading { time: start + size * 0.5, level: levels[2] },
    Reading { time: start + size * 0.75, level: levels[3] },
    Reading { time: steps.end[slot], level: levels[4] },
  ]
}

// Returns the slots in which a level needs a scan. In the others, it keeps to one side of zero, and
// keeps its standing.
internal inline fn Watch.suspects<e>(self, c: Int, standings: Standings<e>) -> Mask {
  near = rows.matching(slot => (@margin[c][slot] <= 0.0) | (@dip_risk[c][slot] > 0.0))
  near | standings.not_growing(c, @levels[0][c], @levels[4][c])
}

// Finds when a level reaches zero, in every slot at once.

import ./control { larger, smaller }
import ./lanes { Lanes, width }
import ./rows { Row, Slot, Tile, Tiles, load, store, zeros }

// A search in each slot, for a level that's above zero at `low`, and isn't at `high`. It may
// instead be zero at `low` and below it at `high`, and then the search is for the time that it
// leaves zero.
internal type Brackets {
  low: Row,
  high: Row,
  first_level: Row,  // The level at the first `low`.
  high_level: Row,
  low_weight: Row,
  high_weight: Row,
  last_side: Row,  // This is 1 if the last probe moved `low`, and -1 if `high`.
  reach: Row,
  resolution: Row,
  probe: Row,
  room: Row,  // A search is open while this is above zero.
}

internal inline fn Brackets.new() -> Brackets {
  Brackets {
    low: zeros,
    high: zeros,
    first_level: zeros,
    high_level: zeros,
    low_weight: zeros,
    high_weight: zeros,
    last_side: zeros,
    reach: zeros,
    resolution: zeros,
    probe: zeros,
    room: zeros,
  }
}

internal inline fn Brackets.set(
  edit self,
  slot: Slot,
  low: F64,
  high: F64,
  low_level: F64,
  high_level: F64,
) {
  @low[slot] = low
  @high[slot] = high
  @first_level[slot] = low_level
  @high_level[slot] = high_level
}

// No time is found more finely than this part of the span that's searched. Floats are so dense near
// time 0 that neighbors would take a thousand bisections.
internal const finest_part = 1e-20

// That part of a very short span may round to zero, and then a probe wouldn't move.
const finest_time = 1e-320

// A smooth level has nearly always been found by now. Later, every other probe is a bisection.
const secant_rounds = 10

// Narrows the first `count` brackets to neighboring floats.
//
// This is false position with Anderson and Björck's weights. A slot's probes depend only on its
// own bracket, and it stops changing once it's narrow, however long the others take.
internal inline fn Brackets.narrow(edit self, count: Int, level_at: fn(Tile, Lanes) -> Lanes) {
  tiles: Tiles = (count + width - 1) / width
  for tile in 0..tiles { @begin(tile, count) }

  var round = 0
  loop {
    is_bisecting = round >= secant_rounds and round % 2 == 0
    for tile in 0..tiles { @choose_probe(tile, is_bisecting) }

    open = rows.matching(slot => @room[slot] > 0.0)
    if open == 0 { break }

    for tile in 0..tiles {
      if rows.has_any_in(open, tile) { @move_end(tile, level_at(tile, load(@probe, tile))) }
    }

    round += 1
  }
}

// Returns the later end of each narrowed bracket if the level is exactly zero there, and otherwise
// the earlier, so the level at the result is never past zero.
internal inline fn Brackets.times(self, tile: Tile) -> Lanes {
  (low, high, level) = (load(@low, tile), load(@high, tile), load(@high_level, tile))
  Lanes.by(k => if level.lane[k] == 0.0 { high.lane[k] } else { low.lane[k] })
}

inline fn Brackets.begin(edit self, tile: Tile, count: Int) {
  (low_level, high_level) = (load(@first_level, tile), load(@high_level, tile))
  resolution =
    (load(@high, tile) - load(@low, tile)).map(span => larger(span * finest_part, finest_time))
  store(edit @resolution, tile, resolution)
  store(edit @low_weight, tile, low_level)
  store(edit @high_weight, tile, high_level)
  store(edit @last_side, tile, Lanes.of(0.0))
  store(edit @reach, tile, Lanes.of(1.0))
  store(edit @room, tile, Lanes.by(k => if width * tile + k < count {
    F64.infinity()
  } else {
    0.0
  }))
}

inline fn Brackets.choose_probe(edit self, tile: Tile, is_bisecting: Bool) {
  probe = Lanes.by(k => {
    slot = width * tile + k
    (a, b) = (@low[slot], @high[slot])
    (after_a, before_b) = (nudge(a, @resolution[slot]), nudge(b, @resolution[slot]))
    middle = a + 0.5 * (b - a)
    secant = a + (b - a) * (@low_weight[slot] / (@low_weight[slot] - @high_weight[slot]))

    // A level may stay at zero for a while, so look back for its start in growing strides.
    stride = larger(b - before_b * @reach[slot], middle)
    guess = if @high_level[slot] == 0.0 { stride } else { secant }
    chosen = if is_bisecting | guess.is_nan() { middle } else { guess }
    smaller(larger(chosen, a + after_a), b - before_b)
  })

  // Once a slot has had no room, it stays closed, or its answer would depend on its neighbors.
  room = (probe - load(@low, tile))
    .map_with(load(@high, tile) - probe, smaller)
    .map_with(load(@room, tile), smaller)
  store(edit @probe, tile, probe)
  store(edit @room, tile, room)
}

// Moves one end of each open bracket to its probe, where the level is `level`.
inline fn Brackets.move_end(edit self, tile: Tile, level: Lanes) {
  (probe, room, first_level) = (load(@probe, tile), load(@room, tile), load(@first_level, tile))
  var low = load(@low, tile), high = load(@high, tile), high_level = load(@high_level, tile)
  var low_weight = load(@low_weight, tile), high_weight = load(@high_weight, tile)
  var last_side = load(@last_side, tile), reach = load(@reach, tile)
  for k in 0..width {
    (found, side) = (level.lane[k], last_side.lane[k])
    is_early = (found > 0.0) | ((found == 0.0) & (first_level.lane[k] == 0.0))
    moves_low = (room.lane[k] > 0.0) & is_early
    moves_high = (room.lane[k] > 0.0) & (not is_early)

    // An end that stays put twice in a row loses weight, which draws the next probe toward it.
    gain = 1.0 - found / if is_early { low_weight.lane[k] } else { high_weight.lane[k] }
    is_repeat = (moves_low & (side > 0.0)) | (moves_high & (side < 0.0))
    damping = if not is_repeat { 1.0 } else if gain > 0.0 { gain } else { 0.5 }

    low.lane[k] = if moves_low { probe.lane[k] } else { low.lane[k] }
    low_weight.lane[k] = if moves_low { found } else { low_weight.lane[k] * damping }
    high.lane[k] = if moves_high { probe.lane[k] } else { high.lane[k] }
    high_weight.lane[k] = if moves_high { found } else { high_weight.lane[k] * damping }
    high_level.lane[k] = if moves_high { found } else { high_level.lane[k] }
    reach.lane[k] *= if moves_high & (found == 0.0) { 2.0 } else { 1.0 }
    last_side.lane[k] = if moves_low { 1.0 } else if moves_high { -1.0 } else { side }
  }

  store(edit @low, tile, low)
  store(edit @high, tile, high)
  store(edit @high_level, tile, high_level)
  store(edit @low_weight, tile, low_weight)
  store(edit @high_weight, tile, high_weight)
  store(edit @last_side, tile, last_side)
  store(edit @reach, tile, reach)
}

// Returns a distance that moves `time` to the next float.
inline fn nudge(time: F64, resolution: F64) -> F64 {
  larger(time.abs() * (0.6 * F64.epsilon()), resolution)
}

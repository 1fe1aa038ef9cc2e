// The Dormand-Prince 5(4) method, for a block of copies that each have their own step.
// See Hairer, Nørsett and Wanner, Solving Ordinary Differential Equations I, II.5 and II.6.

part proofs/method

import cpu/simd512
import ./lanes { Lanes, alone, is_lanewise, several, width }
import ./rows {
  Row, Slot, Tile, Tiles, capacity, column, load, load_all, set_column, store, store_all, zeros,
}

// The step that each copy is trying.
internal data Steps<n> {
  // These say which step to try.
  start: Row,
  end: Row,
  size: Row,  // This is `end - start`.
  start_state: [Row; n],
  start_rate: [Row; n],

  // `work_out` sets these. The last stage is the rate at the new state, so an accepted step hands
  // the next one its first stage.
  inner: [[Row; n]; 5],  // The rates at the second stage to the sixth.
  end_state: [Row; n],
  end_rate: [Row; n],

  // `fit_curve` sets these, at `curve_scale`.
  terms: [[Row; n]; 4],
}

internal inline fn Steps.new<n>() -> Steps<n> {
  Steps {
    start: zeros,
    end: zeros,
    size: zeros,
    start_state: [zeros; n],
    start_rate: [zeros; n],
    inner: [[zeros; n]; 5],
    end_state: [zeros; n],
    end_rate: [zeros; n],
    terms: [[zeros; n]; 4],
  }
}

const weights_2 = [1.0 / 5.0]
const weights_3 = [3.0 / 40.0, 9.0 / 40.0]
const weights_4 = [44.0 / 45.0, -56.0 / 15.0, 32.0 / 9.0]
const weights_5 = [19372.0 / 6561.0, -25360.0 / 2187.0, 64448.0 / 6561.0, -212.0 / 729.0]

const weights_6 = [
  9017.0 / 3168.0,
  -355.0 / 33.0,
  46732.0 / 5247.0,
  49.0 / 176.0,
  -5103.0 / 18656.0,
]

// These leave out the second stage, whose weight is zero.
const result_weights = [35.0 / 384.0, 500.0 / 1113.0, 125.0 / 192.0, -2187.0 / 6784.0, 11.0 / 84.0]

const error_weights = [
  71.0 / 57600.0,
  -71.0 / 16695.0,
  71.0 / 1920.0,
  -17253.0 / 339200.0,
  22.0 / 525.0,
  -1.0 / 40.0,
]

// A polynomial's terms can be far larger than its values, so a curve is fitted at this scale, where
// they don't overflow before its states do. A power of two adds no rounding.
const curve_scale = 1.0 / 512.0

const bend_weights = [
  -12715105075.0 / 11282082432.0 * curve_scale,
  87487479700.0 / 32700410799.0 * curve_scale,
  -10690763975.0 / 1880347072.0 * curve_scale,
  701980252875.0 / 199316789632.0 * curve_scale,
  -1453857185.0 / 822651844.0 * curve_scale,
  69997945.0 / 29380423.0 * curve_scale,
]

// Works out the steps in the first few tiles. Each stage is a loop of its own, which is short
// enough to keep its weights in registers and to overlap one tile with the next.
//
// This isn't `inline`, since long functions in the rates can stay scalar in the block's big loop.
internal simd fn Steps.work_out<n, p>(
  edit self,
  tiles: Tiles,
  parameters: [Row; p],
  rates: pure fn(Lanes, [Lanes; n], [Lanes; p]) -> [Lanes; n] uses nothing,
) {
  claim every slot in 0..width * tiles {
    if is_lanewise(rates) {
      identical(
        @step_in(slot),
        (old self).step_in(slot).untried().worked_out(column(parameters, slot), rates),
      )
    }
  } by {
    leftovers_are_ignored((old self).step_in(slot), column(parameters, slot), rates)
  }

  simd512.enable()
  @add_stages(tiles, 0.2, weights_2, parameters, rates)
  @add_stages(tiles, 0.3, weights_3, parameters, rates)
  @add_stages(tiles, 0.8, weights_4, parameters, rates)
  @add_stages(tiles, 8.0 / 9.0, weights_5, parameters, rates)
  @add_last_stages(tiles, parameters, rates)
}

inline fn Steps.add_stages<n, p, m>(
  edit self,
  tiles: Tiles,
  fraction: F64,
  weights: [F64; m],
  parameters: [Row; p],
  rates: pure fn(Lanes, [Lanes; n], [Lanes; p]) -> [Lanes; n] uses nothing,
) {
  claim every slot in 0..width * tiles {
    was = (old self).step_in(slot)
    if is_lanewise(rates) {
      identical(
        @step_in(slot),
        was.with_stage(was.time_at(fraction), weights, column(parameters, slot), rates),
      )
    }
  }

  for tile in 0..tiles {
    invariant every slot in 0..capacity {
      was = (old self).step_in(slot)
      if slot / width >= tile {
        identical(@step_in(slot), was)
      } else if is_lanewise(rates) {
        identical(
          @step_in(slot),
          was.with_stage(was.time_at(fraction), weights, column(parameters, slot), rates),
        )
      }
    }

    @add_stage(tile, @time_at(tile, fraction), weights, parameters, rates)
  }
}

// These two are at one time, so the compiler works out once whatever depends only on that.
inline fn Steps.add_last_stages<n, p>(
  edit self,
  tiles: Tiles,
  parameters: [Row; p],
  rates: pure fn(Lanes, [Lanes; n], [Lanes; p]) -> [Lanes; n] uses nothing,
) {
  claim every slot in 0..width * tiles {
    was = (old self).step_in(slot)
    if is_lanewise(rates) {
      identical(@step_in(slot), was.with_last_stages(column(parameters, slot), rates))
    }
  }

  for tile in 0..tiles {
    invariant every slot in 0..capacity {
      was = (old self).step_in(slot)
      if slot / width >= tile {
        identical(@step_in(slot), was)
      } else if is_lanewise(rates) {
        identical(@step_in(slot), was.with_last_stages(column(parameters, slot), rates))
      }
    }

    end = load(@end, tile)
    @add_stage(tile, end, weights_6, parameters, rates)
    @add_result(tile, end, parameters, rates)
  }
}

// Works out the stage that follows the first `m`.
inline fn Steps.add_stage<n, p, m>(
  edit self,
  tile: Tile,
  time: Lanes,
  weights: [F64; m],
  parameters: [Row; p],
  rates: pure fn(Lanes, [Lanes; n], [Lanes; p]) -> [Lanes; n] uses nothing,
) {
  claim every slot in 0..capacity {
    was = (old self).step_in(slot)
    if slot / width != tile {
      identical(@step_in(slot), was)
    } else if is_lanewise(rates) {
      identical(
        @step_in(slot),
        was.with_stage(time.lane[slot % width], weights, column(parameters, slot), rates),
      )
    }
  }

  state = @stage_state(tile, weights)
  rows.evaluate(edit @inner[m - 1], tile, rates, time, state, parameters)
}

inline fn Steps.add_result<n, p>(
  edit self,
  tile: Tile,
  time: Lanes,
  parameters: [Row; p],
  rates: pure fn(Lanes, [Lanes; n], [Lanes; p]) -> [Lanes; n] uses nothing,
) {
  claim every slot in 0..capacity {
    was = (old self).step_in(slot)
    if slot / width != tile {
      identical(@step_in(slot), was)
    } else if is_lanewise(rates) {
      identical(
        @step_in(slot),
        was.with_result(time.lane[slot % width], column(parameters, slot), rates),
      )
    }
  }

  state = @result_state(tile)
  store_all(edit @end_state, tile, state)
  rows.evaluate(edit @end_rate, tile, rates, time, state, parameters)
}

// Returns the fifth-order result minus the fourth-order one.
internal inline fn Steps.error<n>(self, tile: Tile) -> [Lanes; n] {
  claim every slot in 0..capacity {
    if slot / width == tile {
      identical(lanes.column(result, slot % width), @step_in(slot).error())
    }
  }

  several<n>(i => load(@size, tile) * @blend(tile, i, error_weights, 1))
}

internal inline fn Steps.time_at<n>(self, tile: Tile, fraction: F64) -> Lanes {
  claim every slot in 0..capacity {
    if slot / width == tile {
      identical(result.lane[slot % width], @step_in(slot).time_at(fraction))
    }
  }

  load(@start, tile) + load(@size, tile) * fraction
}

inline fn Steps.stage_state<n, m>(self, tile: Tile, weights: [F64; m]) -> [Lanes; n] {
  claim every slot in 0..capacity {
    if slot / width == tile {
      identical(lanes.column(result, slot % width), @step_in(slot).moved(weights, 0))
    }
  }

  h = load(@size, tile)
  several<n>(i => h.mul_add(@blend(tile, i, weights, 0), load(@start_state[i], tile)))
}

inline fn Steps.result_state<n>(self, tile: Tile) -> [Lanes; n] {
  claim every slot in 0..capacity {
    if slot / width == tile {
      identical(lanes.column(result, slot % width), @step_in(slot).moved(result_weights, 1))
    }
  }

  h = load(@size, tile)
  several<n>(i => h.mul_add(@blend(tile, i, result_weights, 1), load(@start_state[i], tile)))
}

// Returns a weighted sum of component `i`'s stages, leaving out `skipped` after the first.
inline fn Steps.blend<n, m>(self, tile: Tile, i: Int, weights: [F64; m], skipped: Int) -> Lanes {
  require 0 <= i < n, 0 <= skipped <= 1
  claim every slot in 0..capacity {
    if slot / width == tile {
      identical(result.lane[slot % width], @step_in(slot).blend(i, weights, skipped))
    }
  }

  var sum = load(@start_rate[i], tile) * weights[0]
  for j in 1..min(m, 5) {
    sum = load(@inner[j - 1 + skipped][i], tile).mul_add(Lanes.of(weights[j]), sum)
  }

  if m > 5 {
    load(@end_rate[i], tile).mul_add(Lanes.of(weights[m - 1]), sum)
  } else {
    sum
  }
}

// Fits the curves of a tile's steps. Each gives the states within its step, as a polynomial of
// degree four in time.
internal inline fn Steps.fit_curve<n>(edit self, tile: Tile) {
  claim every slot in 0..capacity { identical(@step_in(slot), (old self).step_in(slot)) }
  claim every slot in 0..capacity {
    if slot / width == tile or (old self).is_fitted(slot) { @is_fitted(slot) }
  }

  for i in 0..n {
    invariant every slot in 0..capacity {
      every j in 0..n {
        if (slot / width == tile and j < i) or (old self).fits(slot, j) { @fits(slot, j) }
      }
    }

    @fit_component(tile, i)
  }
}

// The last term is what the inner stages add to the cubic through a step's ends.
inline fn Steps.fit_component<n>(edit self, tile: Tile, i: Int) {
  require 0 <= i < n
  claim every slot in 0..capacity {
    every j in 0..n {
      if (slot / width == tile and j == i) or (old self).fits(slot, j) { @fits(slot, j) }
    }
  }

  h = load(@size, tile)
  change = load(@end_state[i], tile) * curve_scale - load(@start_state[i], tile) * curve_scale
  second = h * (load(@start_rate[i], tile) * curve_scale) - change
  third = change - h * (load(@end_rate[i], tile) * curve_scale) - second
  bend = h * @blend(tile, i, bend_weights, 1)
  store(edit @terms[0][i], tile, change)
  store(edit @terms[1][i], tile, second)
  store(edit @terms[2][i], tile, third)
  store(edit @terms[3][i], tile, bend)
}

// Copies a slot's fitted curve from other steps.
internal inline fn Steps.copy_curve<n>(edit self, to: Slot, other: Steps<n>, from: Slot) {
  @start[to] = other.start[from]
  @end[to] = other.end[from]
  set_column(edit @start_state, to, column(other.start_state, from))
  set_column(edit @end_state, to, column(other.end_state, from))
  for j in 0..4 { set_column(edit @terms[j], to, column(other.terms[j], from)) }
}

// Returns a tile's states at a time within its steps, once its curves are fitted.
internal inline fn Steps.state_at<n>(self, tile: Tile, time: Lanes) -> [Lanes; n] {
  claim every slot in 0..capacity {
    if slot / width == tile and @is_fitted(slot) {
      identical(
        lanes.column(result, slot % width),
        @step_in(slot).state_at(time.lane[slot % width]),
      )
    }
  }

  (start, end) = (load(@start, tile), load(@end, tile))
  (done, time_left) = ((time - start) / (end - start), end - time)
  several<n>(i => @component_at(tile, i, done, time_left))
}

// Returns the states that a tile's steps would end at if they were cut short at `time`. This takes
// a whole step, and owes nothing to the curve.
internal inline fn Steps.state_by_stepping<n, p>(
  self,
  tile: Tile,
  time: Lanes,
  parameters: [Lanes; p],
  rates: pure fn(Lanes, [Lanes; n], [Lanes; p]) -> [Lanes; n] uses nothing,
) -> [Lanes; n] {
  var short = Steps<n>(), short_parameters = [zeros; p]
  start = load(@start, tile)
  store(edit short.start, 0, start)
  store(edit short.end, 0, time)
  store(edit short.size, 0, time - start)
  store_all(edit short.start_state, 0, load_all(@start_state, tile))
  store_all(edit short.start_rate, 0, load_all(@start_rate, tile))
  store_all(edit short_parameters, 0, parameters)
  short.work_out(1, short_parameters, rates)
  load_all(short.end_state, 0)
}

// At the step's end this is exactly the step's result, which the polynomial could miss by rounding.
inline fn Steps.component_at<n>(self, tile: Tile, i: Int, done: Lanes, time_left: Lanes) -> Lanes {
  require 0 <= i < n
  claim every slot in 0..capacity {
    k = slot % width
    if slot / width == tile and @fits(slot, i) {
      identical(result.lane[k], @step_in(slot).component_at(i, done.lane[k], time_left.lane[k]))
    }
  }

  left = 1.0 - done
  third = left.mul_add(load(@terms[3][i], tile), load(@terms[2][i], tile))
  second = done.mul_add(third, load(@terms[1][i], tile))
  change = left.mul_add(second, load(@terms[0][i], tile))
  within = (done * (1.0 / curve_scale)).mul_add(change, load(@start_state[i], tile))
  time_left.if_positive(within, load(@end_state[i], tile))
}

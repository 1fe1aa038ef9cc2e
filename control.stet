// Judges each copy's step, and chooses the size of its next one.

part proofs/control

import ./ensemble { Options }
import ./lanes { Lanes, alone, column, is_lanewise }

const safety = 0.9
const max_shrink = 0.2
internal const max_growth = 10.0

// Returns each copy's worst ratio of estimated error to tolerance, or infinity if the step met a
// number that isn't finite. A step may be accepted only if this is at most 1. It's the worst
// component and not a mean, so that no component's error can hide behind the others.
internal inline fn error_ratio<n>(
  error: [Lanes; n],
  before: [Lanes; n],
  after: [Lanes; n],
  options: Options<n>,
) -> Lanes {
  claim every k in 0..lanes.width {
    if result.lane[k] <= 1.0 {
      every i in 0..n {
        meets(
          error[i].lane[k],
          before[i].lane[k],
          after[i].lane[k],
          options.relative,
          options.absolute[i],
        )
      }
    }
  }

  claim every k in 0..lanes.width {
    identical(
      result.lane[k],
      worst_ratio(column(error, k), column(before, k), column(after, k), options, n),
    )
  }

  var worst = Lanes.of(0.0)
  for i in 0..n {
    worst = Lanes.by(
      k => worse_ratio(
        worst.lane[k],
        error[i].lane[k],
        before[i].lane[k],
        after[i].lane[k],
        options.relative,
        options.absolute[i],
      )
    )
  }

  worst
}

inline fn worse_ratio(
  worst: F64,
  error: F64,
  before: F64,
  after: F64,
  relative: F64,
  absolute: F64,
) -> F64 {
  claim if result <= 1.0 {
    worst <= 1.0 and meets(error, before, after, relative, absolute)
  }

  // Refusing every step would keep that claim, so this one says that a good step passes.
  claim if worst <= 1.0 and meets(error, before, after, relative, absolute) {
    if error.is_finite() and tolerance_of(before, after, relative, absolute) > 0.0 { result <= 1.0 }
  }

  tolerance = larger(before.abs(), after.abs()).mul_add(relative, absolute)
  ratio = smaller(error.abs() / tolerance, F64.infinity())  // This turns a NaN into infinity.

  // The comparison decides, so that nothing rests on how the division rounds.
  least = if error.abs() <= tolerance { worst } else { larger(1.0 + F64.epsilon(), worst) }
  if after.is_finite() { larger(ratio, least) } else { F64.infinity() }
}

// One component ends its step finite, and with an estimated error that's within its tolerance.
internal spec fn meets(error: F64, before: F64, after: F64, relative: F64, absolute: F64) -> Bool {
  after.is_finite() and error.abs() <= tolerance_of(before, after, relative, absolute)
}

spec fn tolerance_of(before: F64, after: F64, relative: F64, absolute: F64) -> F64 {
  before.abs().max_ignoring_nan(after.abs()).mul_add(relative, absolute)
}

// Returns the step to try after one of size `step` had this error ratio.
internal inline fn next_step(step: F64, ratio: F64, growth_limit: F64) -> F64 {
  step * smaller(larger(safety * inverse_fifth_root(ratio), max_shrink), growth_limit)
}

// Returns the shortest step that's worth taking at `time`: its stages still have distinct times.
internal inline fn min_step(time: F64) -> F64 {
  larger(time.abs() * (16.0 * F64.epsilon()), F64.smallest_normal())
}

// Returns the time at which a step ends. The last one lands exactly on `end`.
internal inline fn step_end(time: F64, step: F64, max_step: F64, end: F64) -> F64 {
  claim if time <= end { time <= result <= end }

  smaller(time + larger(smaller(step, max_step), min_step(time)), end)
}

internal inline fn step_ends(time: Lanes, step: Lanes, max_step: F64, end: Lanes) -> Lanes {
  claim every k in 0..lanes.width {
    identical(result.lane[k], step_end(time.lane[k], step.lane[k], max_step, end.lane[k]))
  }

  Lanes.by(k => step_end(time.lane[k], step.lane[k], max_step, end.lane[k]))
}

// Returns where each copy's next step from `time` ends, after a step of this size and ratio.
internal inline fn next_ends(
  time: Lanes,
  size: Lanes,
  ratio: Lanes,
  growth_limit: Lanes,
  max_step: F64,
  end: Lanes,
) -> Lanes {
  claim every k in 0..lanes.width {
    step = next_step(size.lane[k], ratio.lane[k], growth_limit.lane[k])
    identical(result.lane[k], step_end(time.lane[k], step, max_step, end.lane[k]))
  }

  Lanes.by(k => {
    step = next_step(size.lane[k], ratio.lane[k], growth_limit.lane[k])
    step_end(time.lane[k], step, max_step, end.lane[k])
  })
}

// Guesses a first step from the state, its rate and how that changes (Hairer et al., II.4).
internal inline fn first_step<n, p>(
  time: Lanes,
  state: [Lanes; n],
  rate: [Lanes; n],
  parameters: [Lanes; p],
  end: Lanes,
  options: Options<n>,
  rates: pure fn(Lanes, [Lanes; n], [Lanes; p]) -> [Lanes; n] uses nothing,
) -> Lanes {
  claim every k in 0..lanes.width {
    if is_lanewise(rates) {
      identical(
        result.lane[k],
        first_step_alone(
          time.lane[k],
          column(state, k),
          column(rate, k),
          column(parameters, k),
          end.lane[k],
          options,
          rates,
        ),
      )
    }
  }

  speed = norm(rate, state, options)
  probe = norm(state, state, options).map_with(speed, guess).map_with(end - time, smaller)
  later = lanes.call(rates, time + probe, moved(state, probe, rate), parameters)
  steepness = (norm(difference(later, rate), state, options) / probe).map_with(speed, larger)
  probe.map_with(steepness, refined)
}

inline fn guess(size: F64, speed: F64) -> F64 {
  if (size > 1e-5) & (speed > 1e-5) { 0.01 * size / speed } else { 1e-6 }
}

inline fn refined(probe: F64, steepness: F64) -> F64 {
  smaller(100.0 * probe, inverse_fifth_root(100.0 * steepness))
}

// Returns where a state gets to in the time `h`, at a constant rate.
inline fn moved<n>(state: [Lanes; n], h: Lanes, rate: [Lanes; n]) -> [Lanes; n] {
  claim every k in 0..lanes.width {
    identical(column(result, k), moved_alone(column(state, k), h.lane[k], column(rate, k)))
  }

  lanes.several<n>(i => h.mul_add(rate[i], state[i]))
}

inline fn difference<n>(a: [Lanes; n], b: [Lanes; n]) -> [Lanes; n] {
  claim every k in 0..lanes.width {
    identical(column(result, k), difference_alone(column(a, k), column(b, k)))
  }

  lanes.several<n>(i => a[i] - b[i])
}

// Returns the largest of `values`, measured in tolerances.
inline fn norm<n>(values: [Lanes; n], state: [Lanes; n], options: Options<n>) -> Lanes {
  claim every k in 0..lanes.width {
    identical(result.lane[k], norm_alone(column(values, k), column(state, k), options, n))
  }

  var worst = Lanes.of(0.0)
  for i in 0..n {
    tolerance = state[i].abs().mul_add(Lanes.of(options.relative), Lanes.of(options.absolute[i]))
    worst = (values[i].abs() / tolerance).map_with(worst, larger)
  }

  worst
}

// Returns x^(-1/5) to within 4%, which is plenty for choosing a step. A float's bits are nearly
// its logarithm, so this divides them by -5. `pow` would cost as much as the rest of the step.
inline fn inverse_fifth_root(x: F64) -> F64 {
  F64.from_bits(0x4cb8_a8c1_0000_0000 - (x.abs().bits() >> 32) * 0x3333_3333)
}

// Each of these is one instruction, which `min` and `max` aren't. If either number is NaN, they
// return the second.
internal inline fn larger(a: F64, b: F64) -> F64 {
  if a > b { a } else { b }
}

internal inline fn smaller(a: F64, b: F64) -> F64 {
  if a < b { a } else { b }
}

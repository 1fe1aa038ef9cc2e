// What control.stet works out for one copy alone, with ordinary floats.

part of control

// One copy's worst ratio among its first `count` components.
internal spec fn worst_ratio<n>(
  error: [F64; n],
  before: [F64; n],
  after: [F64; n],
  options: Options<n>,
  count: Int,
) -> F64 {
  require 0 <= count <= n
  claim if result <= 1.0 {
    every i in 0..count {
      meets(error[i], before[i], after[i], options.relative, options.absolute[i])
    }
  }

  if count == 0 { return 0.0 }
  i = count - 1
  worst = worst_ratio(error, before, after, options, i)
  worse_ratio(worst, error[i], before[i], after[i], options.relative, options.absolute[i])
}

internal spec fn first_step_alone<n, p>(
  time: F64,
  state: [F64; n],
  rate: [F64; n],
  parameters: [F64; p],
  end: F64,
  options: Options<n>,
  rates: pure fn(Lanes, [Lanes; n], [Lanes; p]) -> [Lanes; n] uses nothing,
) -> F64 {
  speed = norm_alone(rate, state, options, n)
  probe = smaller(guess(norm_alone(state, state, options, n), speed), end - time)
  later = alone(rates, time + probe, moved_alone(state, probe, rate), parameters)
  refined(
    probe,
    larger(norm_alone(difference_alone(later, rate), state, options, n) / probe, speed),
  )
}

spec fn norm_alone<n>(values: [F64; n], state: [F64; n], options: Options<n>, count: Int) -> F64 {
  require 0 <= count <= n

  if count == 0 { return 0.0 }
  i = count - 1
  tolerance = state[i].abs().mul_add(options.relative, options.absolute[i])
  larger(values[i].abs() / tolerance, norm_alone(values, state, options, i))
}

spec fn moved_alone<n>(state: [F64; n], h: F64, rate: [F64; n]) -> [F64; n] {
  opaque

  claim every i in 0..n { identical(result[i], h.mul_add(rate[i], state[i])) }

  var values = [0.0; n]
  for i in 0..n { values[i] = h.mul_add(rate[i], state[i]) }
  values
}

spec fn difference_alone<n>(a: [F64; n], b: [F64; n]) -> [F64; n] {
  opaque

  claim every i in 0..n { identical(result[i], a[i] - b[i]) }

  var values = [0.0; n]
  for i in 0..n { values[i] = a[i] - b[i] }
  values
}

// The Dormand-Prince 5(4) method, for a block of copies that each have their own step.
// See Hairer, Nørsett and Wanner, Solving Ordinary Differential Equations I, II.5 and II.6.

import ./lanes { Lanes }

// Where each copy in a block is, and how fast it's changing there.
internal data Front<n> { time: Lanes, state: [Lanes; n], rate: [Lanes; n] }

// A step that has been worked out, but not yet accepted.
internal data Trial<n> {
  from: Front<n>,
  to: Front<n>,
  error: [Lanes; n],  // The fifth-order result minus the fourth-order one.
  bend: [Lanes; n],   // What the inner stages add to the cubic through the step's ends.
}

const weights_2 = [1.0 / 5.0]
const weights_3 = [3.0 / 40.0, 9.0 / 40.0]
const weights_4 = [44.0 / 45.0, -56.0 / 15.0, 32.0 / 9.0]
const weights_5 = [19372.0 / 6561.0, -25360.0 / 2187.0, 64448.0 / 6561.0, -212.0 / 729.0]

const weights_6 = [
  9017.0 / 3168.0,
  -355.0 / 33.0,
  46732.0 / 5247.0,
  49.0 / 176.0,
  -5103.0 / 18656.0,
]

// These leave out the second stage, whose weight is zero.
const result_weights = [35.0 / 384.0, 500.0 / 1113.0, 125.0 / 192.0, -2187.0 / 6784.0, 11.0 / 84.0]

const error_weights = [
  71.0 / 57600.0,
  -71.0 / 16695.0,
  71.0 / 1920.0,
  -17253.0 / 339200.0,
  22.0 / 525.0,
  -1.0 / 40.0,
]

const bend_weights = [
  -12715105075.0 / 11282082432.0,
  87487479700.0 / 32700410799.0,
  -10690763975.0 / 1880347072.0,
  701980252875.0 / 199316789632.0,
  -1453857185.0 / 822651844.0,
  69997945.0 / 29380423.0,
]

// Takes each copy from its front to the time `until`. The last stage is the rate at the new state,
// so an accepted step hands the next one its first stage.
internal inline fn try_step<n>(
  from: Front<n>,
  until: Lanes,
  rates: pure fn(Lanes, [Lanes; n]) -> [Lanes; n] uses nothing,
) -> Trial<n> {
  (t, y, k1) = (from.time, from.state, from.rate)
  h = until - t
  k2 = rates(t + h * 0.2, rows<n>(i => h.mul_add(blend(weights_2, [k1[i]]), y[i])))
  k3 = rates(t + h * 0.3, rows<n>(i => h.mul_add(blend(weights_3, [k1[i], k2[i]]), y[i])))
  k4 = rates(t + h * 0.8, rows<n>(i => h.mul_add(blend(weights_4, [k1[i], k2[i], k3[i]]), y[i])))
  k5 = rates(
    t + h * (8.0 / 9.0),
    rows<n>(i => h.mul_add(blend(weights_5, [k1[i], k2[i], k3[i], k4[i]]), y[i])),
  )
  k6 = rates(
    until,
    rows<n>(i => h.mul_add(blend(weights_6, [k1[i], k2[i], k3[i], k4[i], k5[i]]), y[i])),
  )
  state = rows<n>(i => h.mul_add(blend(result_weights, [k1[i], k3[i], k4[i], k5[i], k6[i]]), y[i]))
  k7 = rates(until, state)

  Trial {
    from,
    to: Front { time: until, state, rate: k7 },
    error: rows<n>(i => h * blend(error_weights, [k1[i], k3[i], k4[i], k5[i], k6[i], k7[i]])),
    bend: rows<n>(i => h * blend(bend_weights, [k1[i], k3[i], k4[i], k5[i], k6[i], k7[i]])),
  }
}

inline fn blend<m>(weights: [F64; m], stages: [Lanes; m]) -> Lanes {
  var sum = stages[0] * weights[0]
  for j in 1..m { sum = stages[j].mul_add(Lanes.of(weights[j]), sum) }
  sum
}

inline fn rows<n>(row: fn(Int) -> Lanes) -> [Lanes; n] {
  var all = [Lanes.of(0.0); n]
  for i in 0..n { all[i] = row(i) }
  all
}

// Returns where a state gets to in the time `h`, at a constant rate.
internal inline fn moved<n>(state: [Lanes; n], h: Lanes, rate: [Lanes; n]) -> [Lanes; n] {
  var next = state
  for i in 0..n { next[i] = h.mul_add(rate[i], state[i]) }
  next
}

// The states within a step, as a polynomial of degree four in time.
internal data Curve<n> { start: Lanes, end: Lanes, end_state: [Lanes; n], terms: [[Lanes; n]; 5] }

internal inline fn Trial.curve<n>(self) -> Curve<n> {
  h = @to.time - @from.time
  var terms = [@from.state, @from.state, @from.state, @from.state, @bend]
  for i in 0..n {
    terms[1][i] = @to.state[i] - @from.state[i]
    terms[2][i] = h * @from.rate[i] - terms[1][i]
    terms[3][i] = terms[1][i] - h * @to.rate[i] - terms[2][i]
  }

  Curve { start: @from.time, end: @to.time, end_state: @to.state, terms }
}

// At the step's end this is exactly the step's result, which the polynomial could miss by rounding.
internal inline fn Curve.at<n>(self, time: Lanes) -> [Lanes; n] {
  done = (time - @start) / (@end - @start)
  left = 1.0 - done
  var state = @end_state
  for i in 0..n {
    inner = left.mul_add(
      done.mul_add(left.mul_add(@terms[4][i], @terms[3][i]), @terms[2][i]),
      @terms[1][i],
    )
    state[i] = (@end - time).if_positive(done.mul_add(inner, @terms[0][i]), @end_state[i])
  }

  state
}

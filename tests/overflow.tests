// A copy that blows up passes through the largest floats, and has to be reported rightly there.

import ensemble { Lanes, Start, solve, solve_with_events }

// An unstable state, and a cost that adds up its square. The cost is exp(2t) / 2.
fn unstable(_t: Lanes, y: [Lanes; 2], _p: [Lanes; 0]) -> [Lanes; 2] { [y[0], y[0] * y[0]] }

test "a cost that grows until it overflows has true samples, and never falls to zero" {
  outputs = List.filled_by(20, i => 353.05 + 0.1 * F64(i))
  starts = [Start<2, 0> { state: [1.0, 0.5], outputs }]
  run = if each(false, true) {
    solve_with_events(starts, unstable, [:stop(:falling)], (_, y, _) => [y[1]])[0]
  } else {
    solve(starts, unstable)[0]
  }

  expect run.ending == :stalled(:not_finite) and run.samples.size == 18
  for sample in run.samples {
    expect sample.state[1].ln().is_near(2.0 * sample.time + 0.5.ln(), 1e-3)
  }
}

// The state is `size` times the product of `time / span - root`, for four roots.
fn product_rate(t: Lanes, _y: [Lanes; 1], p: [Lanes; 6]) -> [Lanes; 1] {
  (size, span) = (p[4], p[5])
  [a, b, c, d] = [t / span - p[0], t / span - p[1], t / span - p[2], t / span - p[3]]
  [size / span * ((a + b) * c * d + a * b * (c + d))]
}

type Gap = Int where 1 <= it <= 9
type Halvings = Int where 0 <= it <= 9

test "samples and events are right at any size that a float can hold" (
  gaps: [Gap; 4],
  halvings: Halvings,
  is_slow: Bool,
) {
  var roots = [0.0; 4], latest = 0.0
  for j, gap in gaps {
    latest += F64(gap) / 40.0
    roots[j] = latest
  }

  // The product stays between -1 and 1, so the state and its rate are always finite.
  [a, b, c, d] = roots
  (size, span) = (F64.max_value() * 0.5.powi(halvings), if is_slow { 1000.0 } else { 5.0 })
  outputs = List.filled_by(21, i => span * F64(i) / 20.0)
  starts = [Start { state: [size * a * b * c * d], parameters: [a, b, c, d, size, span], outputs }]
  run = solve_with_events(starts, product_rate, [:record(:either)], (_, y, _) => y)[0]

  expect run.ending == :finished
  for sample in run.samples {
    x = sample.time / span
    expect (sample.state[0] / size).is_near((x - a) * (x - b) * (x - c) * (x - d), 1e-12)
  }

  expect run.events.size == 4
  for j, event in run.events { expect (event.time / span).is_near(roots[j], 1e-9) }
}

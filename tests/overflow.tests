// A copy that blows up passes through the largest floats, and has to be reported rightly there.

import ensemble { Lanes, Start, solve, solve_with_events }

// An unstable state, and a cost that adds up its square. The cost is exp(2t) / 2.
fn unstable(_t: Lanes, y: [Lanes; 2], _p: [Lanes; 0]) -> [Lanes; 2] { [y[0], y[0] * y[0]] }

test "a cost that grows until it overflows has true samples, and never falls to zero" {
  outputs = List.filled_by(20, i => 353.05 + 0.1 * F64(i))
  starts = [Start<2, 0> { state: [1.0, 0.5], outputs }]
  run = if each(false, true) {
    solve_with_events(starts, unstable, [:stop(:falling)], (_, y, _) => [y[1]])[0]
  } else {
    solve(starts, unstable)[0]
  }

  expect run.ending == :stalled(:not_finite) and run.samples.size == 18
  for sample in run.samples {
    expect sample.state[1].ln().is_near(2.0 * sample.time + 0.5.ln(), 1e-3)
  }
}

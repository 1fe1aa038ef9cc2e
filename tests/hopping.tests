// A level that sets off from zero may turn and be back across it very soon.

import ensemble { Lanes, Start, solve_with_changes }

// The state is a position and its speed.
fn coast<p>(_t: Lanes, y: [Lanes; 2], _p: [Lanes; p]) -> [Lanes; 2] { [y[1], Lanes.of(0.0)] }

test "a ray is slowed going into a thin film, and has its speed back coming out" {
  outputs = [1e-8]
  starts =
    List.filled_by(1000, i => Start { state: [0.0, 3e8], parameters: [2e-9 * F64(i + 1)], outputs })
  runs = solve_with_changes(
    starts,
    coast<1>,
    [:change(:either)],
    (_, y, p) => [(y[0] - 1.0).abs() - 0.5 * p[0]],
    (_, _, y, _) => [y[0], (1.0 - y[0]).if_positive(y[1] / Lanes.of(1.5), 1.5 * y[1])],
  )
  for i, run in runs {
    expect run.ending == :finished and run.changes.size == 2 and run.last.state[1] == 3e8
    expect run.last.state[0].is_near(3.0 - 0.5 * starts[i].parameters[0], 1e-12)
  }
}

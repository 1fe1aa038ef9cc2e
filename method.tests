// y' = -2 t y², whose solution is 1 / (1 + t²). It depends on the time, and isn't linear, so a
// slip in any weight or node lowers the method's order.
fn rates(t: Lanes, y: [Lanes; 1]) -> [Lanes; 1] { [-2.0 * t * y[0] * y[0]] }
fn exact(t: Lanes) -> Lanes { Lanes.of(1.0) / (t * t + 1.0) }

// Lane 1 takes half the step that lane 0 does.
fn halved_steps() -> Trial<1> {
  time = Lanes.of(0.3)
  from = Front { time, state: [exact(time)], rate: rates(time, [exact(time)]) }
  try_step(from, time + Lanes.by(k => 0.02 / F64(k + 1)), rates)
}

fn order(error: Lanes) -> F64 { (error.lane[0] / error.lane[1]).log2() }

test "a step's error shrinks as the sixth power of its size" {
  trial = halved_steps()
  expect order(trial.to.state[0] - exact(trial.to.time)).is_near(6.0, 0.2)
}

test "the estimated error shrinks as the fifth power" {
  expect order(halved_steps().error[0]).is_near(5.0, 0.2)
}

test "the error within a step shrinks as the fifth power" {
  trial = halved_steps()
  time = trial.from.time + (trial.to.time - trial.from.time) * each(0.2, 0.5, 0.9)
  expect order(trial.curve().at(time)[0] - exact(time)).is_near(5.0, 0.2)
}

test "the curve passes exactly through both ends" {
  trial = halved_steps()
  expect trial.curve().at(trial.from.time) == trial.from.state
  expect trial.curve().at(trial.to.time) == trial.to.state
}

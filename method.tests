// y' = -2 t y², whose solution is 1 / (1 + t²). It depends on the time, and isn't linear, so a
// slip in any weight or node lowers the method's order.
fn rates(t: Lanes, y: [Lanes; 1]) -> [Lanes; 1] { [-2.0 * t * y[0] * y[0]] }
fn exact(t: Lanes) -> Lanes { Lanes.of(1.0) / (t * t + 1.0) }

// Lane 1 takes half the step that lane 0 does.
fn halved_steps() -> Steps<1> {
  time = Lanes.of(0.3)
  end = time + Lanes.by(k => 0.02 / F64(k + 1))
  var steps = Steps<1>()
  store(edit steps.start, 0, time)
  store(edit steps.end, 0, end)
  store(edit steps.size, 0, end - time)
  store_all(edit steps.start_state, 0, [exact(time)])
  store_all(edit steps.start_rate, 0, rates(time, [exact(time)]))
  steps.work_out(1, [zeros; 0], (t, y, _) => rates(t, y))
  steps.fit_curve(0)
  steps
}

fn order(error: Lanes) -> F64 { (error.lane[0] / error.lane[1]).log2() }

test "a step's error shrinks as the sixth power of its size" {
  steps = halved_steps()
  expect order(load(steps.end_state[0], 0) - exact(load(steps.end, 0))).is_near(6.0, 0.2)
}

test "the estimated error shrinks as the fifth power" {
  expect order(halved_steps().error(0)[0]).is_near(5.0, 0.2)
}

test "the error within a step shrinks as the fifth power" {
  steps = halved_steps()
  time = steps.time_at(0, each(0.2, 0.5, 0.9))
  expect order(steps.state_at(0, time)[0] - exact(time)).is_near(5.0, 0.2)
}

test "the curve passes exactly through both ends" {
  steps = halved_steps()
  expect steps.state_at(0, load(steps.start, 0)) == load_all(steps.start_state, 0)
  expect steps.state_at(0, load(steps.end, 0)) == load_all(steps.end_state, 0)
}

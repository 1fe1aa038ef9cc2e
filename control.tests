const options = Options<2> { relative: 0.125, absolute: [1.0, 2.0] }

fn spread(values: [F64; 2]) -> [Lanes; 2] { [Lanes.of(values[0]), Lanes.of(values[1])] }

fn ratio_of(before: [F64; 2], after: [F64; 2], error: [F64; 2]) -> F64 {
  error_ratio(spread(error), spread(before), spread(after), options).lane[0]
}

test "the worst component decides, each by its own tolerance" {
  expect ratio_of([8.0, 0.0], [0.0, -16.0], [-2.0, 0.0]) == 1.0
  expect ratio_of([8.0, 0.0], [0.0, -16.0], [1.0, 1.0]) == 0.5
  expect ratio_of([8.0, 0.0], [0.0, -16.0], [1.0, -6.0]) == 1.5
  expect ratio_of([8.0, 0.0], [0.0, -16.0], [2.0.nextafter(3.0), 0.0]) > 1.0
}

test "an error one float above any tolerance fails the step, and one at it passes" (bits: u64) {
  // The quotient is closest to 1 when the tolerance is just below a power of two.
  drawn = F64.from_bits(bits % F64.infinity().bits())
  just_below = F64.from_bits(drawn.bits() | ((1 << 52) - 1))
  for tolerance in [drawn.nextafter(1.0), just_below] {
    error = spread([0.0, tolerance])
    over = spread([0.0, -tolerance.nextafter(F64.infinity())])
    (still, exact) = (spread([0.0, 0.0]), Options<2> { absolute: [1.0, tolerance] })
    expect error_ratio(error, still, still, exact).lane[0] == 1.0
    expect error_ratio(over, still, still, exact).lane[0] > 1.0
  }
}

test "a number that isn't finite fails the step, whichever component it's in" {
  var bad = [0.0, 0.0]
  bad[each(0, 1)] = each(F64.nan(), F64.infinity(), -F64.infinity())
  expect ratio_of([0.0, 0.0], bad, [0.0, 0.0]) == F64.infinity()
  expect ratio_of([0.0, 0.0], [0.0, 0.0], bad) == F64.infinity()
}

test "the root is within 4% of pow" {
  for i in -3000..3000 {
    x = (F64(i) * 0.2345).exp()
    expect (inverse_fifth_root(x) / x.pow(-0.2)).is_near(1.0, 0.04)
  }
}

test "a rejected step always shrinks, by at most five times" (excess: F64) {
  if excess.is_nan() { return }
  expect 0.2 <= next_step(1.0, 1.0 + excess.abs(), max_growth) < 0.94
}

test "a step with no error grows as far as it's allowed to" {
  expect next_step(2.0, 0.0, max_growth) == 20.0
  expect next_step(2.0, 0.0, 1.0) == 2.0
}

test "a step moves the time, and never passes the end" {
  expect step_end(1.0, 0.5, 9.0, 9.0) == 1.5
  expect step_end(1.0, 0.5, 0.25, 9.0) == 1.25
  expect step_end(1.0, 0.5, 9.0, 1.125) == 1.125
  expect step_end(1e15, each(0.0, 1e-6, F64.nan()), 9.0, 2e15) > 1e15
}

test "the first step follows the equation's time scale" {
  speed = Lanes.by(k => 1000.0.powi(k % 3))
  step = first_step(
    Lanes.of(0.0),
    [Lanes.of(1.0)],
    [-speed],
    [speed],
    Lanes.of(9.0),
    Options<1> {},
    (_, y, p) => [-p[0] * y[0]],
  ) * speed
  expect step.lane.all(h => 0.01 < h < 1.1)
}

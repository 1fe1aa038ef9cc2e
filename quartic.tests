fn fitted(f: fn(F64) -> F64) -> [F64; 5] { through([f(0.0), f(0.25), f(0.5), f(0.75), f(1.0)]) }

test "the fit is exact for a quartic" (a: [i8; 5], at: u8) {
  x = F64(at) / 255.0
  expect (value_at(fitted(t => power_sum(a, t)), x) / scale).is_near(power_sum(a, x), 1e-10)
}

fn power_sum(a: [i8; 5], x: F64) -> F64 {
  var sum = 0.0
  for i in 0..5 { sum += F64(a[i]) * x.powi(i) }
  sum
}

test "all three turning points are found" {
  // Its slope is (x - 0.1)(x - 0.2)(x - 0.9).
  points = turning_points(fitted(x => x * (-0.018 + x * (0.145 + x * (-0.4 + x * 0.25)))))
  expect points.map(x => x.to_fixed(7)) == ["0.1000000", "0.2000000", "0.9000000"]
}

test "a dip between two values is suspected, and a single crossing isn't" {
  expect may_have_several_roots(fitted(x => (x - 0.3) * (x - 0.31)))
  expect not may_have_several_roots(fitted(x => 0.3 - x))
  expect turning_points(fitted(x => 0.3 - x)).is_empty()
}

fn is_each(found: Lanes, expected: fn(Lane) -> F64) -> Bool {
  for k in 0..width {
    if found.lane[k].bits() != expected(k).bits() { return false }
  }

  true
}

test "arithmetic gives each lane what ordinary floats would" (a: [F64; width], b: [F64; width]) {
  (x, y) = (Lanes { lane: a }, Lanes { lane: b })
  expect is_each(2.0 * x - y + 1.0, k => 2.0 * a[k] - b[k] + 1.0)
  expect is_each(x * y, k => a[k] * b[k])
  expect is_each(x / y, k => a[k] / b[k])
  expect is_each(x.mul_add(y, Lanes.of(3.0)), k => a[k].mul_add(b[k], 3.0))
  expect is_each(x.if_positive(y, -y), k => if a[k] > 0.0 { b[k] } else { -b[k] })
  expect is_each(x.min(y), k => min(a[k], b[k]))
  expect is_each(x.max(y), k => max(a[k], b[k]))
}

test "functions give each lane what ordinary floats would" (a: [F64; width]) {
  x = Lanes { lane: a }
  expect is_each(x.abs(), k => a[k].abs())
  expect is_each(x.sqrt(), k => a[k].sqrt())
  expect is_each(x.exp(), k => a[k].exp())
  expect is_each(x.ln(), k => a[k].ln())
  expect is_each(x.sin(), k => a[k].sin())
  expect is_each(x.cos(), k => a[k].cos())
}

test "setting a column leaves the others alone" (chosen: Lane) {
  var rows = [Lanes.of(1.0), Lanes.of(2.0)]
  set_column(edit rows, chosen, [8.0, 9.0])
  for k in 0..width {
    expect column(rows, k) == if k == chosen { [8.0, 9.0] } else { [1.0, 2.0] }
  }
}

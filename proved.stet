// Some claims are only about rates and conditions that work lane by lane. This shows that they
// aren't empty, by proving that of functions that use the operations on Lanes.

import ./lanes { Lanes, is_lanewise }

fn arithmetic(t: Lanes, y: [Lanes; 2], p: [Lanes; 1]) -> [Lanes; 2] {
  [(y[0] + y[1]) * (t - p[0]), (1.0 - 2.0 * -y[0]).mul_add(t / p[0], y[1])]
}

fn choices(t: Lanes, y: [Lanes; 2], p: [Lanes; 1]) -> [Lanes; 1] {
  [t.if_positive(y[0].min(p[0]), y[1].max(Lanes.of(3.0)))]
}

fn maps(t: Lanes, y: [Lanes; 2], _p: [Lanes; 1]) -> [Lanes; 1] {
  [y[0].abs().map(x => x * x).map_with(t.sqrt(), (a, b) => a / b)]
}

// `exp`, `ln`, `sin` and `cos` have claims of their own instead.
pub proof fn operations_are_lanewise() {
  claim is_lanewise(arithmetic)
  claim is_lanewise(choices)
  claim is_lanewise(maps)
}

// A copy that only slides along a barrier carries on, and one that's pushed through it stalls.

import ./pucks { wrong_slopes }

test "a puck slides along a straight barrier to its stop, however short its steps" {
  set_time_limit(120s)
  expect wrong_slopes(10, 1000.0, each(0.01, 0.1)) == []
}

test "a sliding puck stalls where its wall bends" {
  set_time_limit(120s)
  expect wrong_slopes(10, 50.0, each(0.01, F64.infinity())) == []
}

test "a sliding puck reaches a stop that's before a bend, even within one step" {
  expect wrong_slopes(1000, 70.0, F64.infinity()) == []
}

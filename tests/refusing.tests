// Checks which calls are refused, and which mistake each one names.

import ensemble { Lanes, Options, Start, Trigger, solve, solve_with_events }

const nan = F64.nan()
const infinity = F64.infinity()

fn still(_t: Lanes, y: [Lanes; 2], _p: [Lanes; 0]) -> [Lanes; 2] { [0.0 * y[0], 0.0 * y[1]] }

test "times that are out of order or not finite are refused, by their copy's position" {
  (time, outputs) = each(
    (0.0, [2.0, 1.0]),
    (1.5, [1.0, 2.0]),
    (0.0, [nan, 2.0]),
    (0.0, [1.0, infinity]),
    (nan, [1.0, 2.0]),
    (-infinity, [1.0, 2.0]),
    (-1e308, [0.0, 1e308]),
  )

  good = Start<2, 0> { state: [1.0, 1.0], outputs: [1.0] }
  expect solve([good, Start { ..good, time, outputs }], still) fails :bad_times(1)
}

test "options that no step could meet are refused" {
  starts = [Start<2, 0> { state: [1.0, 1.0], outputs: [1.0] }]
  for bad in [-1.0, nan, infinity] {
    expect solve(starts, still, Options<2> { relative: bad }) fails :bad_relative
  }

  for bad in [0.0, -1.0, nan, infinity] {
    expect solve(starts, still, Options<2> { absolute: [1.0, bad] }) fails :bad_absolute(1)
  }

  for bad in [0.0, -1.0, nan] {
    expect solve(starts, still, Options<2> { max_step: bad }) fails :bad_max_step
  }

  expect solve(starts, still, Options<2> { max_tries: 0 }) fails :bad_max_tries
}

test "a tolerance that's only absolute, and the longest finite span, are accepted" {
  starts = [Start<2, 0> { state: [1.0, 0.0], outputs: [F64.max_value()] }]
  expect solve(starts, still, Options<2> { relative: 0.0 })[0].ending == :finished
}

test "of many copies with bad times, the first is named" {
  (good, bad) = ([1.0, 2.0], [2.0, 1.0])
  starts = List.filled_by(500, i => Start<1, 0> {
    state: [1.0],
    outputs: if i % 200 == 137 { bad[..] } else { good[..] },
  })

  expect solve(starts, (_, y, _) => y) fails :bad_times(137)
}

test "a change is refused by the call that has no function to make it with" {
  starts = [Start<1, 0> { state: [1.0], outputs: [1.0] }]
  triggers: [Trigger; 2] = [
    :stop(:falling),
    each(Trigger.change(:rising), Trigger.barrier(:rising)),
  ]
  expect solve_with_events(
    starts,
    (_, y, _) => y,
    triggers,
    (t, _, _) => [t; 2],
  ) fails :bad_trigger(1)
}

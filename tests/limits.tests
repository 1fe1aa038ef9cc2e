// Checks some of the limits that README.md gives, and the ways round them.

import ensemble { Lanes, Options, Run, Start, Trigger, solve_with_changes, solve_with_events }
import math { pi, tau }
import ./helpers { conditions_of, is_close, times_of }

fn rotate(trigger: Trigger, skip: Int) -> Run<1> {
  solve_with_events(
    [Start<1, 0> { state: [0.1], outputs: [100.0] }],
    (_, _, _) => [Lanes.of(1.0)],
    [trigger],
    (_, angle, _) => [angle[0].sin()],
    Options<1> { max_step: 1.0 },
    [skip],
  )[0]
}

test "with max_step, every turn of a steady rotation is counted" {
  turns = List.filled_by(15, k => tau * F64(k + 1) - 0.1)
  recorded = rotate(:record(:rising), 0)
  expect recorded.events.size == 15
  for k, event in recorded.events { expect event.time.is_near(turns[k], 1e-5) }

  run = rotate(:stop(:rising), 9)
  expect run.ending == :stopped(0) and run.last.time.is_near(62.731853, 1e-5)
  expect run.events.size == 1 and run.samples.is_empty()
}

test "with max_step, a small ripple that starts at zero has all its crossings" {
  w = 63.7285
  run = solve_with_events(
    [Start { state: [300.0], parameters: [w], outputs: [1.0] }],
    (t, _, p) => [0.1 * p[0] * (p[0] * t).cos()],
    [:record(:either)],
    (_, y, _) => [y[0] - 300.0],
    Options<1> { max_step: 0.01 },
  )[0]
  expect is_close(times_of(run), List.filled_by(20, k => pi * F64(k + 1) / w))
}

// The tank's rate is the root of its depth, or of `least` if that's more.
fn drain(least: F64) -> Run<1> {
  solve_with_events(
    [Start { state: [1.0], parameters: [least], outputs: [1.0, 3.0] }],
    (_, y, p) => [-y[0].max(p[0]).sqrt()],
    [:stop(:falling)],
    (_, y, _) => y,
  )[0]
}

test "a tank stalls as it empties, unless its rate is defined a little past that" {
  (undefined, defined) = (drain(-F64.infinity()), drain(0.0))
  expect undefined.ending == :stalled(:not_finite) and undefined.last.time.is_near(2.0, 1e-5)
  expect undefined.events.is_empty()
  expect defined.ending == :stopped(0) and defined.last.time.is_near(2.0, 1e-3)
  expect defined.last.state[0] >= 0.0
  for run in [undefined, defined] {
    expect is_close(run.samples.map(sample => sample.state[0]), [0.25])
  }
}

// The box is from 0 to 1, and its walls are `gap` outside that.
fn wrap_round(gap: F64) -> Run<1> {
  solve_with_changes(
    [Start { state: [0.5], parameters: [gap], outputs: [3.25] }],
    (_, _, _) => [Lanes.of(1.0)],
    [:change(:falling), :change(:rising)],
    (_, x, p) => [x[0] + p[0], x[0] - 1.0 - p[0]],
    (c, _, x, _) => [if c == 0 { x[0] + 1.0 } else { x[0] - 1.0 }],
  )[0]
}

test "a box that wraps round chatters, unless its walls leave a small gap" {
  tight = wrap_round(0.0)
  expect tight.ending == :stalled(:chattering) and is_close([tight.last.time], [0.5])
  expect tight.changes.map(made => made.condition) == [1, 0]

  run = wrap_round(1e-9)
  expect run.ending == :finished and is_close(run.last.state, [0.75])
  expect conditions_of(run) == [1, 1, 1]
  expect is_close(run.changes.map(made => made.time), [0.5, 1.5, 2.5])
}

test "a decay isn't stopped by a mark that's well below zero" {
  outputs = [100.0]
  starts =
    List.filled_by(20, i => Start { state: [1.0], parameters: [1.0 + 0.5 * F64(i)], outputs })
  runs = solve_with_events(starts, (_, y, p) => [-p[0] * y[0]], [:stop(:falling)], (_, y, _) => [
    y[0] + 1e-6,
  ])
  for run in runs { expect run.ending == :finished }
}

test "a cradle's balls pass on every blow, if there's a small gap between them" {
  // The state is three positions and their speeds, and a blow swaps two of the speeds.
  run = solve_with_changes(
    [Start<6, 0> { state: [-0.5, 0.0, 0.0, 0.0, 0.0, 0.0], outputs: [7.0] }],
    (_, y, _) => [y[3], y[4], y[5], -y[0], -y[1], -y[2]],
    [each(Trigger.change(:falling), Trigger.barrier(:falling)); 2],
    (_, y, _) => [y[1] - y[0] + 1e-9, y[2] - y[1] + 1e-9],
    (c, _, y, _) => {
      var swapped = y
      swapped.swap(3 + c, 4 + c)
      swapped
    },
  )[0]
  expect run.ending == :finished and conditions_of(run) == [0, 1, 1, 0]
}

test "a barrier holds a copy that a later change puts back a little above it" {
  // The state is a height, a speed and a switch for gravity. The first change takes the copy below
  // the floor, the barrier turns gravity on, and that sets off the change that puts it back.
  run = solve_with_changes(
    [Start<3, 0> { state: [1.0, 0.0, 0.0], outputs: [20.0] }],
    (_, y, _) => [y[1], -9.81 * y[2], Lanes.of(0.0)],
    [:change(:rising), :barrier(:falling), :change(:rising)],
    (t, y, _) => [t - 1.0, y[0], y[2] - 0.5],
    (c, _, y, _) => match c {
      0 => [y[0] - 2.0, y[1], y[2]]
      1 => [y[0], y[1], Lanes.of(1.0)]
      else => [Lanes.of(1e-9), y[1], y[2]]
    },
  )[0]
  expect run.ending == :stalled(:chattering) and run.last.state[0] >= 0.0
}

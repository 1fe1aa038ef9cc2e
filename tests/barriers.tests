// A barrier keeps a copy on its own side, as it bounces, comes to rest or lifts off.

import ensemble {
  Direction, Lanes, Options, Run, Start, Trigger, solve_with_changes, solve_with_events,
}
import ./helpers { conditions_of, glide, is_close, times_of }

// The state is a height and a speed. The parameters are the floor, and the part of the speed that
// a bounce keeps.
fn fall(_t: Lanes, y: [Lanes; 2], _p: [Lanes; 2]) -> [Lanes; 2] { [y[1], Lanes.of(-10.0)] }
fn height(_t: Lanes, y: [Lanes; 2], p: [Lanes; 2]) -> [Lanes; 1] { [y[0] - p[0]] }
fn bounce(_c: Int, _t: Lanes, y: [Lanes; 2], p: [Lanes; 2]) -> [Lanes; 2] { [y[0], -p[1] * y[1]] }

fn drop(starts: [Start<2, 2>], direction: Direction = :falling) -> List<Run<2>> {
  solve_with_changes(starts, fall, [:barrier(direction)], height, bounce)
}

test "a ball bounces, in the steps of runs that are restarted by hand" {
  start = Start { state: [5.0, 0.0], parameters: [0.0, 0.5], outputs: [0.5, 1.5, 2.6] }
  run = drop([start], each(Direction.falling, Direction.either))[0]
  expect run.ending == :finished and is_close(times_of(run), [1.0, 2.0, 2.5])
  expect is_close(run.samples.flat_map(sample => copy sample.state[..]), [
    3.75, -5.0, 1.25, 0.0, 0.075, 0.25,
  ])
  expect is_close(run.changes.map(change => change.before[1]), [-10.0, -5.0, -2.5])
  expect is_close(run.changes.map(change => change.after[1]), [5.0, 2.5, 1.25])

  var next = start, accepted = 0, rejected = 0
  for k in 0..4 {
    leg = solve_with_events([next], fall, [:stop(:falling)], height)[0]
    expect leg.ending == if k < 3 { :stopped(0) } else { :finished }
    (accepted, rejected) = (accepted + leg.accepted, rejected + leg.rejected)
    [x, v] = leg.last.state
    next = Start {
      ..next,
      state: [x, -0.5 * v],
      time: leg.last.time,
      outputs: next.outputs[leg.samples.size..],
    }
  }

  expect (run.accepted, run.rejected) == (accepted, rejected)
}

test "a dying bounce stalls at the floor" {
  set_time_limit(120s)
  (floor, outputs) = (each(0.0, 100.0), List.filled_by(300, i => 0.1 * F64(i + 1)))
  starts = List.filled_by(1000, i => Start {
    state: [floor + 5.0, 0.0],
    parameters: [floor, 0.1 + 0.0008 * F64(i)],
    outputs,
  })

  for i, run in drop(starts) {
    kept = starts[i].parameters[1]
    expect run.ending == :stalled(:chattering) and run.events.size < 1000
    expect run.last.time.is_near((1.0 + kept) / (1.0 - kept), 0.01)
    expect (run.samples + [run.last]).all(point => point.state[0] - floor >= -1e-12)
  }
}

test "a ball that doesn't rebound stalls where it lands, with one event" {
  (floor, kept) = (each(0.0, 100.0, -0.3), each(0.0, -1.0))
  starts = [
    Start { state: [floor + 5.0, 0.0], parameters: [floor, kept], outputs: [0.5, 1.001, 30.0] },
  ]
  run = drop(starts, each(Direction.falling, Direction.either))[0]
  expect run.ending == :stalled(:chattering) and is_close([run.last.time], [1.0])
  expect run.events.size == 1 and run.samples.size == 1 and run.last.state[0] >= floor
}

test "a ball that starts on the floor, heading down, bounces at once" {
  run = drop([Start { state: [0.0, -10.0], parameters: [0.0, 0.5], outputs: [1.2] }])[0]
  expect run.ending == :finished and is_close(times_of(run), [0.0, 1.0])
}

// The third component is the gravity, which a slow rebound turns off. The second trigger adds the
// parameters to the state at the time 5.
fn settle_then_add(added: [F64; 3], end: F64) -> Run<3> {
  solve_with_changes(
    [Start { state: [5.0, 0.0, 10.0], parameters: added, outputs: [end] }],
    (_, y, _) => [y[1], -y[2], Lanes.of(0.0)],
    [:barrier(:falling), :change(:rising)],
    (t, y, _) => [y[0], t - 5.0],
    (c, _, y, p) => {
      if c == 1 { return [y[0] + p[0], y[1] + p[1], y[2] + p[2]] }

      (rebound, zero) = (-0.5 * y[1], Lanes.of(0.0))
      [y[0], (1.0 - rebound).if_positive(zero, rebound), (1.0 - rebound).if_positive(zero, y[2])]
    },
  )[0]
}

test "a ball can come to rest on the floor" {
  run = settle_then_add([0.0; 3], 4.0)
  expect run.ending == :finished and is_close(run.last.state, [0.0, 0.0, 0.0])
  expect is_close(times_of(run), [1.0, 2.0, 2.5, 2.75])
}

test "a resting ball that's thrown up bounces again" {
  run = settle_then_add([0.0, 5.0, 10.0], 9.0)
  expect run.ending == :finished and is_close(times_of(run)[4..], [5.0, 6.0, 6.5, 6.75])
}

test "a resting ball that's pushed down stalls at the floor" {
  run = settle_then_add(each([0.0, -3.0, 0.0], [0.0, 0.0, 10.0]), 9.0)
  expect run.ending == :stalled(:chattering) and conditions_of(run) == [0, 0, 0, 0, 1]
  expect is_close([run.last.time], [5.0]) and run.last.state[0] >= 0.0
}

test "changes that would leave a copy past a barrier aren't made" {
  run = settle_then_add([-1.0, 0.0, 0.0], 9.0)
  expect run.ending == :stalled(:chattering) and conditions_of(run) == [0, 0, 0, 0, 1]
  expect run.changes.size == 4 and run.last.time == 5.0 and run.last.state[0] >= 0.0
}

// A stock loses 4 each day, and its barrier sets it to `refill`.
fn sell(refill: F64, third: Trigger = :record(:rising)) -> Run<2> {
  solve_with_changes(
    [Start { state: [6.0, 1.0], parameters: [refill], outputs: [3.5] }],
    (_, _, _) => [Lanes.of(0.0); 2],
    [:barrier(:falling), :change(:rising), third],
    (t, y, _) => [y[0], t - y[1], y[0] + 1.0],
    (c, _, y, p) => if c == 0 { [p[0], y[1]] } else { [y[0] - 4.0, y[1] + 1.0] },
  )[0]
}

test "a barrier can put back a copy that another change carries past it" {
  run = sell(0.0)
  expect run.ending == :finished and run.last.state == [0.0, 4.0]
  expect conditions_of(run) == [1, 1, 0, 2, 1, 0, 2]
}

test "a copy that isn't put back stalls on its own side, even if it would stop past the barrier" {
  run = each(sell(-0.5), sell(0.0, :stop(:falling)))
  expect run.ending == :stalled(:chattering) and conditions_of(run) == [1, 1]
  expect run.last.time == 2.0 and run.last.state == [2.0, 2.0] and run.changes.size == 1
}

fn reflect(c: Int, _t: Lanes, y: [Lanes; 4], _p: [Lanes; 1]) -> [Lanes; 4] {
  if c % 2 == 0 { [y[0], y[1], -y[2], y[3]] } else { [y[0], y[1], y[2], -y[3]] }
}

const offsets = [0.0, 1e-16, -1e-16, 1e-15, -1e-15, 1e-12, -1e-12, 1e-9, -1e-9]

test "a puck that hits a corner bounces once off each wall" {
  outputs = [2.0]
  starts = offsets.map(d => Start<4, 1> { state: [0.0, d, 1.0, 1.0], outputs })
  triggers = [Trigger.barrier(:rising); 2]
  for run in solve_with_changes(
    starts,
    glide<1>,
    triggers,
    (_, y, _) => [y[0] - 1.0, y[1] - 1.0],
    reflect,
  ) {
    expect run.ending == :finished and is_close(run.last.state, [0.0, 0.0, -1.0, -1.0])
    expect conditions_of(run).sorted() == [0, 1] and is_close(times_of(run), [1.0, 1.0])
  }
}

test "a puck that goes from corner to corner stays in its box" (seed: u8, is_barrier: Bool) {
  set_time_limit(120s)

  // The box is from `p` to `p + 1` each way, and the puck meets 10 corners.
  (corner, speed) = ([0.0, -1.0, 0.1, 1000.0][seed % 4], 0.3 + F64(seed) / 7.0)
  outputs = List.filled_by(10, k => (F64(k) + 0.5) / speed) + [10.0 / speed]
  starts = offsets.map(d => Start {
    state: [corner + 0.5, corner + 0.5 + d, speed, speed],
    parameters: [corner],
    outputs,
  })

  triggers = [if is_barrier { Trigger.barrier(:falling) } else { Trigger.change(:either) }; 4]
  runs = solve_with_changes(
    starts,
    glide<1>,
    triggers,
    (_, y, p) => [y[0] - p[0], y[1] - p[0], p[0] + 1.0 - y[0], p[0] + 1.0 - y[1]],
    reflect,
  )
  for run in runs {
    expect run.ending == :finished
    for c in 0..4 { expect conditions_of(run).count(each => each == c) == 5 }
    for sample in run.samples {
      expect sample.state[..2].all(x => corner - 1e-12 <= x <= corner + 1.0 + 1e-12)
    }
  }
}

test "a puck goes round inside a ring that's far smaller than its steps" {
  // The ring's radius is 1e-3, and each chord spans twice `angle`.
  (center, outputs) = (each(0.0, 100.0), [0.01])
  angles = List.filled_by(20, i => 0.02 + 0.07 * F64(i))
  starts = angles.map(angle => Start {
    state: [center + 1e-3 * angle.cos(), center, 0.0, 1.0],
    parameters: [center],
    outputs,
  })

  runs = solve_with_changes(
    starts,
    glide<1>,
    [:barrier(:rising)],
    (_, y, p) => [((y[0] - p[0]) * (y[0] - p[0]) + (y[1] - p[0]) * (y[1] - p[0])).sqrt() - 1e-3],
    (_, _, y, p) => {
      (a, b) = (y[0] - p[0], y[1] - p[0])
      turn = 2.0 * (a * y[2] + b * y[3]) / (a * a + b * b)
      [y[0], y[1], y[2] - turn * a, y[3] - turn * b]
    },
  )
  for i, run in runs {
    chord = 2e-3 * angles[i].sin()
    expect run.ending == :finished and F64(run.events.size) == (0.01 / chord).round()
  }
}

test "a copy that lifts off a barrier very gently isn't taken to go through it" {
  // The second component is a switch, from sinking to lifting off like a power of time.
  (outputs, kept) = ([2.0], each(0.0, 1.0))
  starts = List.filled_by(40, i => Start {
    state: [1.0, 0.0, 0.0],
    parameters: [F64(1 + i % 8), F64(1 + i)],
    outputs,
  })

  runs = solve_with_changes(
    starts,
    (_, y, p) => [
      y[1].if_positive(p[1] * y[2].map_with(p[0], (x, power) => x.pow(power)), Lanes.of(-1.0)),
      Lanes.of(0.0),
      y[1],
    ],
    [:barrier(:falling)],
    (_, y, _) => [y[0]],
    (_, _, y, _) => [y[0] * kept, Lanes.of(1.0), y[2]],
  )
  for run in runs { expect run.ending == :finished and run.events.size == 1 }
}

test "a copy that's left a little above its barrier is lifted off by a force that switches on" {
  // The force grows like a power of the time since the first parameter.
  outputs = List.filled_by(200, i => 0.04 * F64(i + 1))
  starts = List.filled_by(100, i => Start {
    state: [5.0, 0.0, 10.0],
    parameters: [3.0 + 0.03 * F64(i), F64(i % 4)],
    outputs,
  })

  runs = solve_with_changes(
    starts,
    (t, y, p) => [
      y[1],
      (t - p[0]).map_with(p[1], (x, k) => if x > 0.0 { x.pow(k) } else { 0.0 }) - y[2],
      Lanes.of(0.0),
    ],
    [:barrier(:falling)],
    (_, y, _) => [y[0]],
    (_, _, _, _) => [Lanes.of(1e-6), Lanes.of(0.0), Lanes.of(0.0)],
  )
  for run in runs {
    expect run.ending == :finished and run.events.size == 1
    expect run.samples.all(sample => sample.state[0] >= 0.0)
  }
}

test "the least hop that's followed is about 32 roundings high" {
  // The ball starts on a floor at 1, heading down, and rebounds at its own speed.
  (roundings, is_followed) = each((64.0, true), (16.0, false))
  speed = (20.0 * roundings * F64.epsilon()).sqrt()
  run = drop([Start { state: [1.0, -speed], parameters: [1.0, 1.0], outputs: [0.5 * speed] }])[0]
  expect run.ending == if is_followed { :finished } else { :stalled(:chattering) }
  expect run.events.size == if is_followed { 3 } else { 1 }
}

test "a copy that stops just as it would go through a barrier has no second event there" {
  // The barrier doesn't turn the copy back, but arms a stop that's a hair below it.
  run = solve_with_changes(
    [Start<2, 0> { state: [1.0, 0.0], outputs: [2.0] }],
    (_, _, _) => [Lanes.of(-1.0), Lanes.of(0.0)],
    [:barrier(:falling), :stop(:falling)],
    (_, y, _) => [y[0], y[1].if_positive(y[0] + 1e-30, Lanes.of(1.0))],
    (_, _, _, _) => [Lanes.of(0.0), Lanes.of(1.0)],
  )[0]
  expect run.ending == :stopped(1) and conditions_of(run) == [0, 1] and run.last.state == [0.0, 1.0]
}

test "a barrier doesn't hold a copy that starts past it, or on it if it watches both ways" {
  (floor, direction) = each((0.1 + 0.2, Direction.falling), (0.3, Direction.either))
  run = drop([Start { state: [0.3, -1.0], parameters: [floor, 0.5], outputs: [1.0] }], direction)[0]
  expect run.ending == :finished
    and run.events.is_empty()
    and is_close(run.last.state, [-5.7, -11.0])
}

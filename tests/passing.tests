// A level that comes toward zero and turns away within a step is judged by its nearest approach.

import ensemble { Lanes, Run, Start, Trigger, solve, solve_with_events }

// The state is x, y and their speeds. The parameters are gravity, and a target's center and radius.
fn flight(_t: Lanes, y: [Lanes; 4], p: [Lanes; 4]) -> [Lanes; 4] {
  [y[2], y[3], Lanes.of(0.0), -p[0]]
}

fn squared_distance(y: [Lanes; 4], p: [Lanes; 4]) -> Lanes {
  (dx, dy) = (y[0] - p[1], y[1] - p[2])
  dx * dx + dy * dy
}

fn clearance(_t: Lanes, y: [Lanes; 4], p: [Lanes; 4]) -> [Lanes; 1] {
  [squared_distance(y, p).sqrt() - p[3]]
}

const ball_outputs = [3.0, 5.0, 6.0]

fn ball(x: F64, y: F64) -> Start<4, 4> {
  Start { state: [0.0, 0.0, 20.0, 30.0], parameters: [10.0, x, y, 0.5], outputs: ball_outputs }
}

const glide_outputs = [10.0, 40.0, 100.0]

fn glide(x: F64, y: F64) -> Start<4, 4> {
  Start { state: [x, y, 1.0, 0.0], parameters: [0.0, 0.0, 0.0, 1.0], outputs: glide_outputs }
}

fn is_near(state: [F64; 4], expected: [F64; 4]) -> Bool {
  [0, 1, 2, 3].all(i => (state[i] - expected[i]).abs() <= 1e-6)
}

fn stops_at(run: Run<4>, time: F64) -> Bool {
  run.ending == :stopped(0) and (run.last.time - time).abs() <= 1e-6
}

test "a ball stops at a small target, from either side of zero" {
  starts = [ball(80.5, 40.0)]
  run = if each(false, true) {
    solve_with_events(starts, flight, [:stop(:rising)], (t, y, p) => [-clearance(t, y, p)[0]])[0]
  } else {
    solve_with_events(starts, flight, [:stop(:falling)], clearance)[0]
  }

  expect stops_at(run, 4.0) and is_near(run.last.state, [80.0, 40.0, 20.0, -10.0])
  expect run.events.size == 1 and run.samples.map(sample => sample.time) == [3.0]
  expect is_near(run.samples[0].state, [60.0, 45.0, 20.0, 0.0])
}

test "a pass through a target is recorded going in and coming out, and doesn't change the run" {
  starts = [ball(80.5, 40.0)]
  run = solve_with_events(starts, flight, [:record(:either)], clearance)[0]
  expect run.events.map(event => event.time.to_fixed(6)) == ["4.000000", "4.039682"]
  expect run.ending == :finished and Run { ..run, events: [] } == solve(starts, flight)[0]
}

test "every target on a ball's path stops it, just when the squared distance would" {
  starts = List.filled_by(1000, i => {
    time = 1.0 + 0.004 * F64(i)
    ball(20.0 * time, (30.0 - 5.0 * time) * time)
  })

  triggers: [Trigger; 1] = [:stop(:falling)]
  squared =
    solve_with_events(starts, flight, triggers, (_, y, p) => [squared_distance(y, p) - 0.25])
  for i, run in solve_with_events(starts, flight, triggers, clearance) {
    expect stops_at(run, squared[i].last.time)
  }
}

test "a flight that grazes an obstacle stops, and one that just clears it doesn't" {
  starts = [glide(-30.0, 0.999), glide(-30.0, 1.001)]
  runs = solve_with_events(starts, flight, [:stop(:falling)], clearance)
  expect stops_at(runs[0], 29.955290) and runs[0].samples.map(sample => sample.time) == [10.0]
  expect runs[1].ending == :finished and runs[1].samples.size == 3 and runs[1].events.is_empty()
}

test "straight flights stop at a round obstacle and at a square one, from any distance" {
  starts = List.filled_by(1000, i => glide(-5.0 - 0.09 * F64(i), 0.6))
  round = solve_with_events(starts, flight, [:stop(:falling)], clearance)
  square = solve_with_events(starts, flight, [:stop(:falling)], (_, y, _) => [
    y[0].abs().max(y[1].abs()) - 1.0,
  ])
  for i in 0..1000 {
    expect stops_at(round[i], 4.2 + 0.09 * F64(i)) and stops_at(square[i], 4.0 + 0.09 * F64(i))
  }
}

// Checks that stops and records are found at the right times, and what a stop leaves out.

import ensemble { Direction, Event, Lanes, Options, Run, Start, Trigger, solve, solve_with_events }
import math { pi }

// The state is a height and a speed, under a gravity of 2. The parameter is the height to watch.
fn fall(_t: Lanes, y: [Lanes; 2], _p: [Lanes; 1]) -> [Lanes; 2] { [y[1], Lanes.of(-2.0)] }
fn spring(_t: Lanes, y: [Lanes; 2], _p: [Lanes; 1]) -> [Lanes; 2] { [y[1], -y[0]] }
fn height(_t: Lanes, y: [Lanes; 2], p: [Lanes; 1]) -> [Lanes; 1] { [y[0] - p[0]] }

fn throw(state: [F64; 2], trigger: Trigger, watched: F64 = 0.0) -> Run<2> {
  starts = [Start { state, parameters: [watched], outputs: [100.0] }]
  solve_with_events(starts, fall, [trigger], height)[0]
}

test "each ball stops at its own floor, and nothing later is reported" {
  outputs = List.filled_by(100, i => 0.1 * F64(i) + 0.013)
  var starts = List<Start<2, 1>>()
  for i in 0..50 {
    starts.push(Start { state: [1.0, 0.0], parameters: [-F64(i)], outputs })
  }

  for i, run in solve_with_events(starts, fall, [:stop(:falling)], height) {
    landing = F64(i + 1).sqrt()
    expect run.ending == :stopped(0) and run.last.time.is_near(landing, 1e-12)
    expect 0.0 <= run.last.state[0] + F64(i) < 1e-12
    expect run.events.map(event => (event.time, event.state)) == [(run.last.time, run.last.state)]
    expect run.samples.map(sample => sample.time) == outputs.filter(time => time <= landing)
  }
}

test "recorded events come in order, by direction, and don't change the run" {
  starts = [Start { state: [1.0, 0.0], parameters: [0.0], outputs: [5.0, 40.0 * pi] }]
  triggers: [Trigger; 3] = [:record(:falling), :record(:rising), :record(:either)]
  run = solve_with_events(starts, spring, triggers, (_, y, _) => [y[0]; 3])[0]
  expect Run { ..run, events: [] } == solve(starts, spring)[0]

  expect run.events.size == 80
  for i, event in run.events {
    expect event.condition == if i % 2 == 1 { 2 } else { i / 2 % 2 }
    expect event.time.is_near(pi * (F64(i / 2) + 0.5), 1e-4)
  }
}

test "of several events in one step, those after the first stop are dropped" {
  starts = [Start { state: [0.0, 0.0], parameters: [0.0], outputs: [5.0, 5.001, 5.002, 9.0] }]
  triggers: [Trigger; 4] = [:stop(:rising), :record(:rising), :stop(:rising), :record(:rising)]
  run = solve_with_events(starts, fall, triggers, (t, _, _) => [
    t - 5.003,
    t - 5.002,
    t - 5.001,
    t - 5.0,
  ])[0]
  expect run.ending == :stopped(2) and run.last.time == 5.001
  expect run.events.map(event => (event.condition, event.time)) == [(3, 5.0), (2, 5.001)]
  expect run.samples.map(sample => sample.time) == [5.0, 5.001]
}

test "a stop at the last output time is still a stop" {
  starts = [Start { state: [0.0, 0.0], parameters: [3.0], outputs: [3.0] }]
  run = solve_with_events(starts, fall, [:stop(:either)], (t, _, p) => [t - p[0]])[0]
  expect run.ending == :stopped(0) and run.samples == [run.last]
}

test "a ball thrown up from the floor stops when it comes back" {
  run = throw([0.0, 3.0], each(Trigger.stop(:falling), Trigger.stop(:either)))
  expect run.ending == :stopped(0) and run.last.time.is_near(3.0, 1e-12)
}

test "a ball dropped at the floor doesn't fall through it" {
  run = throw([0.0, each(0.0, -3.0)], :stop(:falling))
  expect run.ending == :stopped(0) and run.last.time < 1e-15 and run.samples.is_empty()
}

test "a copy can rest at zero before it leaves" {
  starts = [Start { state: [0.0, 0.0], parameters: [2.0], outputs: [9.0] }]
  run = solve_with_events(starts, fall, [:stop(:rising)], (t, _, p) => [
    (t - p[0]).max(Lanes.of(0.0)),
  ])[0]
  expect run.ending == :stopped(0) and run.last.time == 2.0
}

test "an infinite threshold is never reached" {
  run = throw([0.0, 3.0], :stop(:either), each(F64.infinity(), -F64.infinity()))
  expect run.ending == :finished and run.events.is_empty()
}

test "a condition that becomes NaN stalls its copy, unless the copy stops first" {
  starts =
    [0.5, -1.0, F64.nan()].map(p => Start { state: [1.0, 0.0], parameters: [p], outputs: [9.0] })
  runs = solve_with_events(starts, fall, [:stop(:falling)], (_, y, p) => [y[0].sqrt() - p[0]])
  expect runs[0].ending == :stopped(0) and runs[0].last.state[0].is_near(0.25, 1e-12)
  expect runs[1].ending == :stalled(:not_finite) and runs[1].last.time.is_near(1.0, 1e-12)
  expect runs[2].ending == :stalled(:not_finite) and runs[2].accepted + runs[2].rejected == 0
}

test "a stop in the last allowed try isn't a stall" {
  whole = throw([1.0, 0.0], :stop(:falling))
  starts = [Start { state: [1.0, 0.0], parameters: [0.0], outputs: [100.0] }]
  options = Options<2> { max_tries: whole.accepted + whole.rejected }
  expect solve_with_events(starts, fall, [:stop(:falling)], height, options) == [whole]
}

test "a ball that only just reaches the ceiling is stopped there" (speed: u8, digits: u8) {
  v = 1.0 + F64(speed) / 8.0
  apex = v * v / 4.0
  margin = apex * 0.1.powi(1 + digits % 11)

  run = throw([0.0, v], :stop(:rising), apex - margin)
  expect run.ending == :stopped(0) and run.last.time.is_near(v / 2.0 - margin.sqrt(), 1e-7 * v)
  expect run.last.state[0] <= apex - margin
  expect throw([0.0, v], :record(:either), apex - margin).events.size == 2
  expect throw([0.0, v], :stop(:either), apex + margin).ending == :finished
}

test "a flight past a round obstacle stops only if it touches" {
  offsets = List.filled_by(101, i => 0.9 + 0.002 * F64(i) + 1e-6)
  starts =
    offsets.map(offset => Start { state: [-30.0, offset], parameters: [0.0], outputs: [60.0] })
  runs = solve_with_events(
    starts,
    (_, _, _) => [Lanes.of(1.0), Lanes.of(0.0)],
    [:stop(:falling)],
    (_, y, _) => [y[0] * y[0] + y[1] * y[1] - 1.0],
  )
  for i, run in runs { expect (run.ending == :stopped(0)) == (offsets[i] < 1.0) }
}

test "a copy that lifts off very gently isn't taken to have landed" {
  starts = List.filled_by(40, i => Start {
    state: [0.0],
    parameters: [F64(1 + i % 8), F64(1 + i)],
    outputs: [1.0],
  })

  trigger = each(Trigger.stop(:falling), Trigger.stop(:either))
  runs = solve_with_events(
    starts,
    (t, _, p) => [p[1] * t.map_with(p[0], (x, power) => x.pow(power))],
    [trigger],
    (_, y, _) => y,
  )
  for run in runs { expect run.ending == :finished }
}

test "a hop that's over within the first step still lands" {
  run = throw([0.0, 1e-15], :stop(:falling))
  expect run.accepted == 1 and run.ending == :stopped(0) and run.last.time.is_near(1e-15, 1e-18)
}

test "a level that rests at zero is seen to leave, even if it's back by the step's end" {
  starts = [Start { state: [0.0, 0.0], parameters: [0.0], outputs: [9.0] }]
  run = solve_with_events(starts, fall, [:stop(:rising)], (t, _, _) => [
    (2.0 - (t - 5.0).abs()).max(Lanes.of(0.0)),
  ])[0]
  expect run.ending == :stopped(0) and run.last.time.is_near(3.0, 1e-14)
}

test "a level that starts at zero is stopped when it comes back within the first step" {
  // A room warms from 20 degrees by 5e-5, and is back at 20 when the time is 0.02.
  starts = [Start { state: [20.0], parameters: [0.01], outputs: [1.0] }]
  (trigger, time) = each((Trigger.stop(:either), 0.02), (Trigger.stop(:rising), 0.0))
  run = solve_with_events(starts, (t, _, p) => [p[0] - t], [trigger], (_, y, _) => [y[0] - 20.0])[0]
  expect run.ending == :stopped(0) and run.last.time.is_near(time, 1e-9) and run.samples.is_empty()
}

// The state is the product of `time - root` for four roots, which the method follows exactly.
fn product_rate(t: Lanes, _y: [Lanes; 1], roots: [Lanes; 4]) -> [Lanes; 1] {
  [a, b, c, d] = [t - roots[0], t - roots[1], t - roots[2], t - roots[3]]
  [(a + b) * c * d + a * b * (c + d)]
}

type Power = Int where 0 <= it <= 3
type Digit = Int where 1 <= it <= 9
type Decade = Int where -8 <= it <= 2

test "a level's events are its roots, however it starts and whatever its time scale" (
  zeros: Power,
  gaps: [Digit; 4],
  decade: Decade,
  direction: Direction,
) {
  // The first few roots are at the start, so the level leaves zero like that power of time.
  var roots = [0.0; 4], latest = 0.0
  for j in zeros..4 {
    latest += F64(gaps[j]) * 10.0.powi(decade)
    roots[j] = latest
  }

  // It's positive after the last root, so it rises through every other one.
  var expected = List<F64>()
  for j in max(zeros - 1, 0)..4 {
    way: Direction = if j % 2 == 1 { :rising } else { :falling }
    if direction == way or (direction == :either and j >= zeros) { expected.push(roots[j]) }
  }

  state = [roots[0] * roots[1] * roots[2] * roots[3]]
  starts = [Start { state, parameters: roots, outputs: [3.0 * latest] }]
  run = solve_with_events(starts, product_rate, [:record(direction)], (_, y, _) => y)[0]
  expect run.events.size == expected.size
  for j, event in run.events { expect event.time.is_near(expected[j], 1e-4 * latest) }
}

test "a copy that leaves a circle along its tangent isn't stopped by rounding" {
  outputs = [each(1e-6, 1e-5, 1e-4)]
  starts = List.filled_by(200, i => {
    (x, y) = (F64(i).cos(), F64(i).sin())
    Start { state: [x, y], parameters: [-y, x, x * x + y * y], outputs }
  })

  runs = solve_with_events(starts, (_, _, p) => [p[0], p[1]], [:stop(:falling)], (_, y, p) => [
    y[0] * y[0] + y[1] * y[1] - p[2],
  ])
  for run in runs { expect run.ending == :finished }
}

test "a copy stops at its first root, even if a step ends on its second" {
  roots = [9e-5, 1e-4, 1.8e-4, 1.9e-4]
  state = [roots[0] * roots[1] * roots[2] * roots[3]]
  starts = [Start { state, parameters: roots, outputs: [9.5e-5, 1e-3] }]
  run = solve_with_events(starts, product_rate, [:stop(:falling)], (_, y, _) => y)[0]
  expect run.ending == :stopped(0) and run.last.time.is_near(9e-5, 1e-15) and run.samples.is_empty()
}

test "a root is found where it is, even if a step starts or ends within rounding of the next" (
  gap: Digit,
  decade: Decade,
  is_at_end: Bool,
) {
  // Each copy takes one step, from 0 to `span`, with one root at an end and another near it.
  span = 1e-7 * 10.0.powi(decade)
  (near, outputs) = (0.02 * F64(gap) * span, [span])
  inside = if is_at_end { span - near } else { near }
  starts = List.filled_by(64, i => {
    far = span * (1.5 + 0.1 * F64(i))
    roots = if is_at_end { [inside, span, far, 2.0 * far] } else { [0.0, inside, -far, far] }
    rounding = 1e-17 * F64(i % 8 - 4) * span * span * far * far
    Start {
      state: [roots[0] * roots[1] * roots[2] * roots[3] + rounding],
      parameters: roots,
      outputs,
    }
  })

  for run in solve_with_events(starts, product_rate, [:record(:either)], (_, y, _) => y) {
    expect run.accepted == 1
    expect run.events.any(event => event.time.is_near(inside, 1e-9 * span))
  }
}

test "a swing counts, even if an earlier condition is far from zero" {
  starts = [Start<1, 0> { state: [20.0], outputs: [1.0] }]
  triggers: [Trigger; 2] = [:stop(:rising), :stop(:either)]
  run = solve_with_events(starts, (t, _, _) => [0.01 - t], triggers, (_, y, _) => [
    y[0] - 100.0,
    y[0] - 20.0,
  ])[0]
  expect run.ending == :stopped(1) and run.last.time.is_near(0.02, 1e-9)
}

test "a gentle lift-off isn't a landing, even if an earlier condition is known exactly" {
  starts = [Start<1, 0> { state: [0.0], outputs: [1.0] }]
  triggers: [Trigger; 2] = [:stop(:rising), :stop(:falling)]
  run = solve_with_events(
    starts,
    (t, _, _) => [7.0 * t.map(x => x.powi(6))],
    triggers,
    (t, y, _) => [t - 100.0, y[0]],
  )[0]
  expect run.ending == :finished and run.events.is_empty() and run.last.state[0].is_near(1.0, 1e-6)
}

// The rate is `(a + b t) t^power`. A negative `b` brings the state back, at a time near `a`.
fn hop_rate(t: Lanes, _y: [Lanes; 1], p: [Lanes; 4]) -> [Lanes; 1] {
  [(p[0] + p[1] * t) * t.map_with(p[2], (x, power) => x.pow(power))]
}

test "a level that leaves zero has the same events alone as between two others" (
  direction: Direction,
  decade: Decade,
) {
  // The others range from exactly known to far less certain than the level itself.
  (scale, outputs) = (1e6 * 100.0.powi(decade), [1.0])
  starts = List.filled_by(24, i => Start {
    state: [0.0],
    parameters: [1e-6 * F64(i + 1), [1.0, -1.0, -3.0][i % 3], F64(i % 8), scale],
    outputs,
  })

  trigger = Trigger.record(direction)
  alone = solve_with_events(starts, hop_rate, [trigger], (_, y, _) => y)
  among = solve_with_events(starts, hop_rate, [trigger; 3], (_, y, p) => [
    p[3] * (y[0] + 9.0),
    y[0],
    p[3] * y[0] + 1e30,
  ])
  for i, run in among {
    expect run.events == alone[i].events.map(event => Event { ..event, condition: 1 })
  }
}

test "no rocket is stopped at lift-off, if its floor is a little lower than its pad" {
  outputs = [20.0]
  starts = List.filled_by(2000, i => Start {
    state: [0.0, 0.0],
    parameters: [1.0 + 0.01 * F64(i)],
    outputs,
  })

  runs = solve_with_events(
    starts,
    (t, y, p) => [y[1], (p[0] * t - 9.81).max(Lanes.of(0.0))],
    [:stop(:falling)],
    (_, y, _) => [y[0] + 1e-6],
  )
  for run in runs { expect run.ending == :finished }
}

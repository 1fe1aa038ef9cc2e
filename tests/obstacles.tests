// A level that comes toward zero and turns away within a step is judged by its nearest approach.

import ensemble { Direction, Lanes, Options, Run, Start, Trigger, solve, solve_with_events }
import ./helpers { StopOrRecord }

// The state is x, y and their speeds. The parameters are gravity, and a target's center and radius.
fn flight(_t: Lanes, y: [Lanes; 4], p: [Lanes; 4]) -> [Lanes; 4] {
  [y[2], y[3], Lanes.of(0.0), -p[0]]
}

fn squared_distance(y: [Lanes; 4], p: [Lanes; 4]) -> Lanes {
  (dx, dy) = (y[0] - p[1], y[1] - p[2])
  dx * dx + dy * dy
}

fn clearance(_t: Lanes, y: [Lanes; 4], p: [Lanes; 4]) -> [Lanes; 1] {
  [squared_distance(y, p).sqrt() - p[3]]
}

const ball_outputs = [3.0, 5.0, 6.0]

fn ball(x: F64, y: F64) -> Start<4, 4> {
  Start { state: [0.0, 0.0, 20.0, 30.0], parameters: [10.0, x, y, 0.5], outputs: ball_outputs }
}

const glide_outputs = [10.0, 40.0, 100.0]

fn glide(x: F64, y: F64) -> Start<4, 4> {
  Start { state: [x, y, 1.0, 0.0], parameters: [0.0, 0.0, 0.0, 1.0], outputs: glide_outputs }
}

fn is_near(state: [F64; 4], expected: [F64; 4]) -> Bool {
  [0, 1, 2, 3].all(i => (state[i] - expected[i]).abs() <= 1e-6)
}

fn stops_at(run: Run<4>, time: F64) -> Bool {
  run.ending == :stopped(0) and (run.last.time - time).abs() <= 1e-6
}

test "a ball stops at a small target, from either side of zero" {
  starts = [ball(80.5, 40.0)]
  run = if each(false, true) {
    solve_with_events(starts, flight, [:stop(:rising)], (t, y, p) => [-clearance(t, y, p)[0]])[0]
  } else {
    solve_with_events(starts, flight, [:stop(:falling)], clearance)[0]
  }

  expect stops_at(run, 4.0) and is_near(run.last.state, [80.0, 40.0, 20.0, -10.0])
  expect run.events.size == 1 and run.samples.map(sample => sample.time) == [3.0]
  expect is_near(run.samples[0].state, [60.0, 45.0, 20.0, 0.0])
}

test "a pass through a target is recorded going in and coming out, and doesn't change the run" {
  starts = [ball(80.5, 40.0)]
  run = solve_with_events(starts, flight, [:record(:either)], clearance)[0]
  expect run.events.map(event => event.time.to_fixed(6)) == ["4.000000", "4.039682"]
  expect run.ending == :finished and Run { ..run, events: [] } == solve(starts, flight)[0]
}

test "every target on a ball's path stops it, just when the squared distance would" {
  starts = List.filled_by(1000, i => {
    time = 1.0 + 0.004 * F64(i)
    ball(20.0 * time, (30.0 - 5.0 * time) * time)
  })

  triggers: [Trigger; 1] = [:stop(:falling)]
  squared =
    solve_with_events(starts, flight, triggers, (_, y, p) => [squared_distance(y, p) - 0.25])
  for i, run in solve_with_events(starts, flight, triggers, clearance) {
    expect stops_at(run, squared[i].last.time)
  }
}

test "a flight that grazes an obstacle stops, and one that just clears it doesn't" {
  starts = [glide(-30.0, 0.999), glide(-30.0, 1.001)]
  runs = solve_with_events(starts, flight, [:stop(:falling)], clearance)
  expect stops_at(runs[0], 29.955290) and runs[0].samples.map(sample => sample.time) == [10.0]
  expect runs[1].ending == :finished and runs[1].samples.size == 3 and runs[1].events.is_empty()
}

test "straight flights stop at a round obstacle and at a square one, from any distance" {
  starts = List.filled_by(1000, i => glide(-5.0 - 0.09 * F64(i), 0.6))
  round = solve_with_events(starts, flight, [:stop(:falling)], clearance)
  square = solve_with_events(starts, flight, [:stop(:falling)], (_, y, _) => [
    y[0].abs().max(y[1].abs()) - 1.0,
  ])
  for i in 0..1000 {
    expect stops_at(round[i], 4.2 + 0.09 * F64(i)) and stops_at(square[i], 4.0 + 0.09 * F64(i))
  }
}

// Copies move at speed 1 toward walls that are 1 thick. Behind a wall, its condition is constant.
fn walls(is_continuous: Bool, added: F64) -> List<Run<1>> {
  outputs = [1000.0]
  starts = List.filled_by(900, i => Start { state: [0.0], parameters: [F64(i + 1)], outputs })
  solve_with_events(starts, (_, _, _) => [Lanes.of(1.0)], [:stop(:falling)], (_, y, p) => {
    (ahead, behind, one) = (p[0] - y[0], y[0] - p[0] - 1.0, Lanes.of(1.0))
    level = if is_continuous { ahead.max(behind.min(one)) } else { behind.if_positive(one, ahead) }
    [level + Lanes.of(added)]
  })
}

test "a copy stops at a wall whose condition levels off behind it" {
  for i, run in walls(each(false, true), 0.0) {
    expect run.ending == :stopped(0) and run.events.size == 1
    expect run.last.time.is_near(F64(i + 1), 1e-6)
  }
}

test "a copy isn't stopped by a condition that levels off without reaching zero" {
  for run in walls(each(false, true), 1.1) {
    expect run.ending == :finished and run.last.time == 1000.0 and run.events.is_empty()
  }
}

test "a copy stops at a wall, even if its last step ends just where the condition levels off" {
  // It ends at about 1000, from either side, and within a few floats of the wall's back.
  (way, outputs) = (each(1.0, -1.0), [500.0])
  starts = List.filled_by(21, i => Start {
    state: [1000.0 - 500.0 * way],
    parameters: [way, 1000.0 + 1e-13 * F64(i - 10)],
    outputs,
  })

  runs = solve_with_events(starts, (_, _, p) => [p[0]], [:stop(:falling)], (_, y, p) => {
    behind = p[0] * (y[0] - p[1])
    [behind.if_positive(Lanes.of(1.0), -behind - 1.0)]
  })

  for run in runs {
    expect run.ending == :stopped(0) and run.last.time.is_near(499.0, 1e-9)
  }
}

// The drawn tests move along a line at speed 1, so that a copy's position is its time.
fn drift(_t: Lanes, _y: [Lanes; 1], _p: [Lanes; 6]) -> [Lanes; 1] { [Lanes.of(1.0)] }

const drift_outputs = [100.0]

// Returns the start and the end of one of a drifting copy's steps. No condition changes those.
fn step_of(number: Int) -> (F64, F64) {
  starts = [Start<1, 6> { state: [0.0], outputs: drift_outputs }]
  time_after = List.filled_by(2, i => if number + i == 0 {
    0.0
  } else {
    solve(starts, drift, Options<1> { max_tries: number + i })[0].last.time
  })

  (time_after[0], time_after[1])
}

// A level is the distance to this power, or its logarithm for 0, shifted to be zero at 1.
table Shape | power: F64 {
  cone      | 1.0
  cusp      | 0.25
  bowl      | 2.0
  trough    | 8.0
  funnel    | 0.0
  well      | -0.25
}

// How far a target's center is from the line, in radii.
table Aim  | offset: F64 {
  straight | 0.0
  slanting | 0.6
  grazing  | 0.999
  clearing | 1.001
  wide     | 30.0
}

// A target has one radius for the way in, and another for the way out.
data Target { center: F64, radii: (F64, F64), aim: Aim, shape: Shape, is_negated: Bool }

fn Target.start(self) -> Start<1, 6> {
  sign = if @is_negated { -1.0 } else { 1.0 }
  parameters = [@center, @radii.0, @radii.1, @aim.offset, @shape.power, sign]
  Start { state: [0.0], parameters, outputs: drift_outputs }
}

fn target_level(_t: Lanes, y: [Lanes; 1], p: [Lanes; 6]) -> [Lanes; 1] {
  [center, radius_in, radius_out, offset, power, sign] = p
  along = (y[0] - center) / (y[0] - center).if_positive(radius_out, radius_in)
  distance = (along * along + offset * offset).sqrt()
  [sign * distance.map_with(power, (x, k) => if k == 0.0 { x.ln() } else { (x.pow(k) - 1.0) / k })]
}

// Returns the times at which the copy enters the target and leaves it, if they're watched.
fn Target.crossings(self, direction: Direction) -> List<F64> {
  if @aim.offset > 1.0 { return [] }

  chord = (1.0 - @aim.offset * @aim.offset).sqrt()
  (entry, exit) = (@center - chord * @radii.0, @center + chord * @radii.1)
  if direction == :either { return [entry, exit] }
  if (direction == :falling) == @is_negated { [exit] } else { [entry] }
}

fn expect_crossings(targets: [Target], trigger: Trigger) {
  starts = targets.map(target => target.start())
  expect_runs(targets, trigger, solve_with_events(starts, drift, [trigger], target_level))
}

fn expect_runs(targets: [Target], trigger: Trigger, runs: [Run<1>]) {
  unwatched = solve([targets[0].start()], drift)[0]
  for i, run in runs {
    expected = match trigger {
      :stop(way) => copy targets[i].crossings(way).first_items(1)
      :record(way) => targets[i].crossings(way)
      else => panic("the call refuses other triggers")
    }

    expect run.events.size == expected.size

    // Near time 0, an event is located to a part of its step, and not to the last float.
    for j, event in run.events {
      expect event.time.is_near(expected[j], 1e-13 * expected[j] + 1e-24)
    }

    if trigger is :stop(_) and not expected.is_empty() {
      expect run.ending == :stopped(0) and run.samples.is_empty()
    } else {
      expect Run { ..run, events: [] } == unwatched
    }
  }
}

type StepNumber = Int where 0 <= it <= 6
type Smallness = Int where 2 <= it <= 10
type Skew = Int where -2 <= it <= 2

// Returns the radii of a target in a step of this size.
fn radii_of(size: F64, smallness: Smallness, skew: Skew) -> (F64, F64) {
  radius = size * 0.1.powi(smallness)
  (radius * 0.1.powi(max(skew, 0)), radius * 0.1.powi(max(-skew, 0)))
}

// Returns places all through a step, and ever nearer to its ends.
fn centers(start: F64, end: F64, smallness: Smallness) -> List<F64> {
  var fractions = List.filled_by(15, i => F64(i + 1) / 16.0)
  for k in 1..smallness { fractions += [0.3 * 0.1.powi(k), 1.0 - 0.3 * 0.1.powi(k)] }
  fractions.map(fraction => start + (end - start) * fraction)
}

test "a level's events are its true crossings, whatever its turn is like and wherever it falls" (
  number: StepNumber,
  smallness: Smallness,
  skew: Skew,
  aim: Aim,
  shape: Shape,
  is_negated: Bool,
  trigger: StopOrRecord,
) {
  (start, end) = step_of(number)
  radii = radii_of(end - start, smallness, skew)

  targets =
    centers(start, end, smallness).map(center => Target { center, radii, aim, shape, is_negated })
  expect_crossings(targets, trigger)
}

// How a level comes to be constant behind its target. It rises until it gets there, or jumps there
// as it leaves the target, or does that and then wavers by its own rounding.
type Tail = capped | switched | wavering

// The constant is 10 to this power, or else it's just the level that the step starts with.
type Height = Int where -9 <= it <= 9

test "a level's events are its true crossings, even if it's level after its turn" (
  number: StepNumber,
  smallness: Smallness,
  aim: Aim,
  shape: Shape,
  is_negated: Bool,
  trigger: StopOrRecord,
  height: Height?,
) {
  ((start, end), tail) = (step_of(number), each(Tail.all))
  radii = radii_of(end - start, smallness, 0)

  // A level that's back where it started within a millionth of the step reads as a constant.
  places = centers(start, end, smallness)
    .filter(center => height is not none or center - start > 1e-6 * (end - start))
  targets = places.map(center => Target { center, radii, aim, shape, is_negated })
  starts = targets.map(target => target.start())
  runs = solve_with_events(starts, drift, [trigger], (t, y, p) => {
    (level, sign) = (p[5] * target_level(t, y, p)[0], p[5])
    constant = match height {
      some(power) => Lanes.of(10.0.powi(power))
      none => sign * target_level(t, [Lanes.of(start)], p)[0]
    }

    behind = match tail {
      :capped => level.min(constant)
      :switched => level.if_positive(constant, level)
      :wavering => level.if_positive(constant * (t.sin() * t.sin() + t.cos() * t.cos()), level)
    }

    [sign * (y[0] - p[0]).if_positive(behind, level)]
  })

  expect_runs(targets, trigger, runs)
}

test "a pass has both its crossings, even if one is within rounding of a step's end or middle" (
  number: StepNumber,
  smallness: Smallness,
  skew: Skew,
  shape: Shape,
  is_negated: Bool,
  trigger: StopOrRecord,
) {
  (start, end) = step_of(number)
  radii = radii_of(end - start, smallness, skew)
  places = [start + 0.5 * (end - start), end].filter(time => time < drift_outputs[0])
  var targets = List<Target>()
  for place in places {
    for center in [place + radii.0, place - radii.1] {
      for nudge in -2..=2 {
        nudged = center * (1.0 + F64(nudge) * F64.epsilon())
        targets.push(Target { center: nudged, radii, aim: :straight, shape, is_negated })
      }
    }
  }

  expect_crossings(targets, trigger)
}

test "a target is hit at a late time too, when a step is only a few million floats long" {
  (time, outputs) = (1e9, [1e9 + 100.0])
  starts = List.filled_by(200, i => Start { ..glide(-5.0 - 0.09 * F64(i), 0.6), time, outputs })
  options = Options<4> { max_step: each(0.4, 7.0, F64.infinity()) }
  for i, run in solve_with_events(starts, flight, [:stop(:falling)], clearance, options) {
    expect stops_at(run, time + 4.2 + 0.09 * F64(i))
  }
}

test "each condition has its own nearest approach, and the first stop ends the copy" {
  // The ball starts on the ground, and passes through these targets at times 2, 3, 4 and 5.
  triggers: [Trigger; 5] = [
    :stop(:falling),
    :record(:either),
    :stop(:falling),
    :record(:rising),
    :record(:either),
  ]
  run = solve_with_events([ball(0.0, 0.0)], flight, triggers, (_, y, _) => [
    y[1],
    (y[0] - 100.0).abs() - 0.2,
    (y[0] - 80.0).abs() - 0.2,
    0.2 - (y[0] - 60.0).abs(),
    (y[0] - 40.0).abs() - 0.2,
  ])[0]
  expect run.ending == :stopped(2)
  expect run.events.map(event => (event.condition, event.time.to_fixed(6)))
    == [(4, "1.990000"), (4, "2.010000"), (3, "2.990000"), (2, "3.990000")]
}

test "a level that started at zero is searched like any other, once it has left" {
  // This is the distance from the nearer of the start and a target.
  starts = List.filled_by(50, i => glide(-50.0 - 0.3 * F64(i), 0.0))
  runs = solve_with_events(starts, flight, [:stop(:falling)], (t, y, _) => [
    (100.0 * t).min(y[0].abs() - 0.01),
  ])
  for i, run in runs { expect stops_at(run, 49.99 + 0.3 * F64(i)) }
}

test "a level that only gets as far as zero is stopped there" {
  starts = List.filled_by(100, i => glide(-5.0 - 0.9 * F64(i), 0.6))
  runs = solve_with_events(starts, flight, [:stop(:falling)], (t, y, p) => [
    clearance(t, y, p)[0].max(Lanes.of(0.0)),
  ])
  for i, run in runs { expect stops_at(run, 4.2 + 0.9 * F64(i)) }
}

test "a NaN that only the search meets is passed over, and doesn't hide a hit" {
  // The last step has readings near 55.6 and 77.8. The target and the NaNs are between those.
  (center, width, offset) = (each(60.0, 67.0), each(0.2, 1.0), each(0.6, 1.5))
  starts = List.filled_by(160, i => Start {
    ..glide(0.0, offset),
    parameters: [0.0, center, 58.0 + 0.1 * F64(i), width],
  })

  runs = solve_with_events(starts, flight, [:stop(:falling)], (_, y, p) => {
    level = ((y[0] - p[1]) * (y[0] - p[1]) + y[1] * y[1]).sqrt() - 1.0
    [((y[0] - p[2]).abs() - p[3]).if_positive(level, Lanes.of(F64.nan()))]
  })

  unwatched = solve([starts[0]], flight)[0]
  for i, run in runs {
    if offset > 1.0 {
      expect run == unwatched
    } else if starts[i].parameters[2] - width > center + 0.8 {
      // Earlier NaNs are left out, since one that's met in locating the hit counts as past zero.
      expect stops_at(run, center - 0.8)
    }
  }
}

// Returns a state that heads away from a surface, in one of 21 directions around `outward`.
fn bounce(x: F64, y: F64, outward: F64, i: Int) -> [F64; 4] {
  heading = outward + 0.14 * F64(i % 21 - 10)
  [x, y, heading.cos(), heading.sin()]
}

const bounce_outputs = [0.01]

test "a copy that bounces off a circle isn't stopped again by rounding" {
  // Either the circle is at the origin or the copy is, so the rounding is in different places.
  (radius, is_centered) = (each(1.0, 6e6), each(false, true))
  starts = List.filled_by(420, i => {
    (x, y) = (radius * F64(i).cos(), radius * F64(i).sin())
    within = (x * x + y * y).sqrt().nextafter(0.0)
    (shift_x, shift_y) = if is_centered { (0.0, 0.0) } else { (x, y) }
    state = bounce(x - shift_x, y - shift_y, F64(i), i)
    Start { state, parameters: [0.0, -shift_x, -shift_y, within], outputs: bounce_outputs }
  })

  for run in solve_with_events(starts, flight, [:record(:either)], clearance) {
    expect run.events.is_empty()
  }
}

test "a copy that bounces off a hillside isn't stopped again by rounding" {
  starts = List.filled_by(420, i => {
    x = 1000.0 + F64(i)
    state = bounce(x, x.sin() + 1e-15, 1.0.atan2(-x.cos()), i)
    Start<4, 4> { state, outputs: bounce_outputs }
  })

  // The first condition has no rounding, and mustn't be taken for the second's.
  triggers: [Trigger; 2] = [:record(:either), :record(:either)]
  runs = solve_with_events(starts, flight, triggers, (t, y, _) => [t - 9.0, y[1] - y[0].sin()])
  for run in runs { expect run.events.is_empty() }
}

test "a level that sets off from zero isn't searched for its own rounding" {
  // The copy starts at the origin, so all the rounding is in the hillside's formula.
  starts = List.filled_by(420, i => Start {
    state: bounce(0.0, 0.0, 1.0.atan2(-F64(i).cos()), i),
    parameters: [0.0, F64(i), 0.0, 0.0],
    outputs: bounce_outputs,
  })

  runs = solve_with_events(starts, flight, [:stop(:falling)], (_, y, p) => [
    y[1] - ((y[0] + p[1]).sin() - p[1].sin()),
  ])
  for run in runs { expect run.ending == :finished }
}

test "a ball stops where it enters a target, even if its last step ends where it leaves" {
  outputs = [4.0]
  starts = List.filled_by(500, i => {
    // The ball is at (1080, 40) at time 4, and then it's heading out of each of these targets.
    angle = 1.4 + 0.005 * F64(i)
    target = ball(1080.0 + 0.5 * angle.cos(), 40.0 + 0.5 * angle.sin())
    Start { ..target, state: [1000.0, 0.0, 20.0, 30.0], outputs }
  })

  for run in solve_with_events(starts, flight, [:stop(:falling)], clearance) {
    expect run.ending == :stopped(0) and run.last.time < 3.99
  }
}

test "a step that ends within rounding of a crossing doesn't make it several" {
  // Each ball lands at its last output time.
  outputs = [1.0]
  starts = List.filled_by(300, i => {
    (gravity, speed) = (1.0 + 0.37 * F64(i), 0.013 * F64(i))
    Start {
      state: [0.0, 0.5 * gravity - speed, 0.0, speed],
      parameters: [gravity, 0.0, 0.0, 0.0],
      outputs,
    }
  })

  for run in solve_with_events(starts, flight, [:record(:either)], (_, y, _) => [y[1]]) {
    expect run.events.size <= 1
  }
}

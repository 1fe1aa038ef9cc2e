// A level that comes toward zero and turns away within a step is judged by its nearest approach.

import ensemble { Direction, Lanes, Options, Run, Start, Trigger, solve, solve_with_events }

// The state is x, y and their speeds. The parameters are gravity, and a target's center and radius.
fn flight(_t: Lanes, y: [Lanes; 4], p: [Lanes; 4]) -> [Lanes; 4] {
  [y[2], y[3], Lanes.of(0.0), -p[0]]
}

fn squared_distance(y: [Lanes; 4], p: [Lanes; 4]) -> Lanes {
  (dx, dy) = (y[0] - p[1], y[1] - p[2])
  dx * dx + dy * dy
}

fn clearance(_t: Lanes, y: [Lanes; 4], p: [Lanes; 4]) -> [Lanes; 1] {
  [squared_distance(y, p).sqrt() - p[3]]
}

const ball_outputs = [3.0, 5.0, 6.0]

fn ball(x: F64, y: F64) -> Start<4, 4> {
  Start { state: [0.0, 0.0, 20.0, 30.0], parameters: [10.0, x, y, 0.5], outputs: ball_outputs }
}

const glide_outputs = [10.0, 40.0, 100.0]

fn glide(x: F64, y: F64) -> Start<4, 4> {
  Start { state: [x, y, 1.0, 0.0], parameters: [0.0, 0.0, 0.0, 1.0], outputs: glide_outputs }
}

fn is_near(state: [F64; 4], expected: [F64; 4]) -> Bool {
  [0, 1, 2, 3].all(i => (state[i] - expected[i]).abs() <= 1e-6)
}

fn stops_at(run: Run<4>, time: F64) -> Bool {
  run.ending == :stopped(0) and (run.last.time - time).abs() <= 1e-6
}

test "a ball stops at a small target, from either side of zero" {
  starts = [ball(80.5, 40.0)]
  run = if each(false, true) {
    solve_with_events(starts, flight, [:stop(:rising)], (t, y, p) => [-clearance(t, y, p)[0]])[0]
  } else {
    solve_with_events(starts, flight, [:stop(:falling)], clearance)[0]
  }

  expect stops_at(run, 4.0) and is_near(run.last.state, [80.0, 40.0, 20.0, -10.0])
  expect run.events.size == 1 and run.samples.map(sample => sample.time) == [3.0]
  expect is_near(run.samples[0].state, [60.0, 45.0, 20.0, 0.0])
}

test "a pass through a target is recorded going in and coming out, and doesn't change the run" {
  starts = [ball(80.5, 40.0)]
  run = solve_with_events(starts, flight, [:record(:either)], clearance)[0]
  expect run.events.map(event => event.time.to_fixed(6)) == ["4.000000", "4.039682"]
  expect run.ending == :finished and Run { ..run, events: [] } == solve(starts, flight)[0]
}

test "every target on a ball's path stops it, just when the squared distance would" {
  starts = List.filled_by(1000, i => {
    time = 1.0 + 0.004 * F64(i)
    ball(20.0 * time, (30.0 - 5.0 * time) * time)
  })

  triggers: [Trigger; 1] = [:stop(:falling)]
  squared =
    solve_with_events(starts, flight, triggers, (_, y, p) => [squared_distance(y, p) - 0.25])
  for i, run in solve_with_events(starts, flight, triggers, clearance) {
    expect stops_at(run, squared[i].last.time)
  }
}

test "a flight that grazes an obstacle stops, and one that just clears it doesn't" {
  starts = [glide(-30.0, 0.999), glide(-30.0, 1.001)]
  runs = solve_with_events(starts, flight, [:stop(:falling)], clearance)
  expect stops_at(runs[0], 29.955290) and runs[0].samples.map(sample => sample.time) == [10.0]
  expect runs[1].ending == :finished and runs[1].samples.size == 3 and runs[1].events.is_empty()
}

test "straight flights stop at a round obstacle and at a square one, from any distance" {
  starts = List.filled_by(1000, i => glide(-5.0 - 0.09 * F64(i), 0.6))
  round = solve_with_events(starts, flight, [:stop(:falling)], clearance)
  square = solve_with_events(starts, flight, [:stop(:falling)], (_, y, _) => [
    y[0].abs().max(y[1].abs()) - 1.0,
  ])
  for i in 0..1000 {
    expect stops_at(round[i], 4.2 + 0.09 * F64(i)) and stops_at(square[i], 4.0 + 0.09 * F64(i))
  }
}

// The drawn tests move along a line at speed 1, so that a copy's position is its time.
fn drift(_t: Lanes, _y: [Lanes; 1], _p: [Lanes; 6]) -> [Lanes; 1] { [Lanes.of(1.0)] }

const drift_outputs = [100.0]

// Returns the start and the end of one of a drifting copy's steps. No condition changes those.
fn step_of(number: Int) -> (F64, F64) {
  starts = [Start<1, 6> { state: [0.0], outputs: drift_outputs }]
  time_after = List.filled_by(2, i => if number + i == 0 {
    0.0
  } else {
    solve(starts, drift, Options<1> { max_tries: number + i })[0].last.time
  })

  (time_after[0], time_after[1])
}

// A level is the distance to this power, or its logarithm for 0, shifted to be zero at 1.
table Shape | power: F64 {
  cone      | 1.0
  cusp      | 0.25
  bowl      | 2.0
  trough    | 8.0
  funnel    | 0.0
  well      | -0.25
}

// How far a target's center is from the line, in radii.
table Aim  | offset: F64 {
  straight | 0.0
  slanting | 0.6
  grazing  | 0.999
  clearing | 1.001
  wide     | 30.0
}

// A target has one radius for the way in, and another for the way out.
data Target { center: F64, radii: (F64, F64), aim: Aim, shape: Shape, is_negated: Bool }

fn Target.start(self) -> Start<1, 6> {
  sign = if @is_negated { -1.0 } else { 1.0 }
  parameters = [@center, @radii.0, @radii.1, @aim.offset, @shape.power, sign]
  Start { state: [0.0], parameters, outputs: drift_outputs }
}

fn target_level(_t: Lanes, y: [Lanes; 1], p: [Lanes; 6]) -> [Lanes; 1] {
  [center, radius_in, radius_out, offset, power, sign] = p
  along = (y[0] - center) / (y[0] - center).if_positive(radius_out, radius_in)
  distance = (along * along + offset * offset).sqrt()
  [sign * distance.map_with(power, (x, k) => if k == 0.0 { x.ln() } else { (x.pow(k) - 1.0) / k })]
}

// Returns the times at which the copy enters the target and leaves it, if they're watched.
fn Target.crossings(self, direction: Direction) -> List<F64> {
  if @aim.offset > 1.0 { return [] }

  chord = (1.0 - @aim.offset * @aim.offset).sqrt()
  (entry, exit) = (@center - chord * @radii.0, @center + chord * @radii.1)
  if direction == :either { return [entry, exit] }
  if (direction == :falling) == @is_negated { [exit] } else { [entry] }
}

fn expect_crossings(targets: [Target], trigger: Trigger) {
  starts = targets.map(target => target.start())
  unwatched = solve([starts[0]], drift)[0]
  for i, run in solve_with_events(starts, drift, [trigger], target_level) {
    expected = match trigger {
      :stop(way) => copy targets[i].crossings(way).first_items(1)
      :record(way) => targets[i].crossings(way)
    }

    expect run.events.size == expected.size

    // Near time 0, an event is located to a part of its step, and not to the last float.
    for j, event in run.events {
      expect event.time.is_near(expected[j], 1e-13 * expected[j] + 1e-24)
    }

    if trigger is :stop(_) and not expected.is_empty() {
      expect run.ending == :stopped(0) and run.samples.is_empty()
    } else {
      expect Run { ..run, events: [] } == unwatched
    }
  }
}

type StepNumber = Int where 0 <= it <= 6
type Smallness = Int where 2 <= it <= 10
type Skew = Int where -2 <= it <= 2

// Returns the radii of a target in a step of this size.
fn radii_of(size: F64, smallness: Smallness, skew: Skew) -> (F64, F64) {
  radius = size * 0.1.powi(smallness)
  (radius * 0.1.powi(max(skew, 0)), radius * 0.1.powi(max(-skew, 0)))
}

test "a level's events are its true crossings, whatever its turn is like and wherever it falls" (
  number: StepNumber,
  smallness: Smallness,
  skew: Skew,
  aim: Aim,
  shape: Shape,
  is_negated: Bool,
  trigger: Trigger,
) {
  (start, end) = step_of(number)
  radii = radii_of(end - start, smallness, skew)

  // These are all through the step, and ever nearer to its ends.
  var fractions = List.filled_by(15, i => F64(i + 1) / 16.0)
  for k in 1..smallness { fractions += [0.3 * 0.1.powi(k), 1.0 - 0.3 * 0.1.powi(k)] }

  targets = fractions.map(fraction => Target {
    center: start + (end - start) * fraction,
    radii,
    aim,
    shape,
    is_negated,
  })

  expect_crossings(targets, trigger)
}

test "a pass has both its crossings, even if one is within rounding of a step's end or middle" (
  number: StepNumber,
  smallness: Smallness,
  skew: Skew,
  shape: Shape,
  is_negated: Bool,
  trigger: Trigger,
) {
  (start, end) = step_of(number)
  radii = radii_of(end - start, smallness, skew)
  places = [start + 0.5 * (end - start), end].filter(time => time < drift_outputs[0])
  var targets = List<Target>()
  for place in places {
    for center in [place + radii.0, place - radii.1] {
      for nudge in -2..=2 {
        nudged = center * (1.0 + F64(nudge) * F64.epsilon())
        targets.push(Target { center: nudged, radii, aim: :straight, shape, is_negated })
      }
    }
  }

  expect_crossings(targets, trigger)
}

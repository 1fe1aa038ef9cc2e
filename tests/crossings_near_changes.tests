// Checks that carrying on from a change neither repeats a crossing nor loses one.

import ensemble {
  Direction, Lanes, Options, Run, Start, Trigger, solve_with_changes, solve_with_events,
}
import math { pi }
import ./helpers { conditions_of, times_of }

// The state is a position, its speed and a counter. The parameters are a center and an offset.
fn swing(_t: Lanes, y: [Lanes; 3], p: [Lanes; 2]) -> [Lanes; 3] {
  [y[1], p[0] - y[0], Lanes.of(0.0)]
}

fn count(_c: Int, _t: Lanes, y: [Lanes; 3], _p: [Lanes; 2]) -> [Lanes; 3] {
  [y[0], y[1], y[2] + 1.0]
}

// These cross zero within rounding of each other, in any order. The last one jumps across it.
fn marks(_t: Lanes, y: [Lanes; 3], p: [Lanes; 2]) -> [Lanes; 4] {
  x = y[0] - p[0]
  [
    x - 0.3,
    3.0 * x - 0.9 + p[1],
    x * x * x - 0.027 - p[1],
    (x - 0.3).if_positive(Lanes.of(5.0), Lanes.of(-1.0)),
  ]
}

type Decade = Int where -18 <= it <= -8

test "each crossing of a mark is found once, however near the others are" (
  directions: [Direction; 4],
  are_changes: [Bool; 4],
  decade: Decade,
  is_far: Bool,
) {
  var triggers = [Trigger.record(:either); 4]
  for c, way in directions {
    triggers[c] = if are_changes[c] { :change(way) } else { :record(way) }
  }

  // Each copy falls through the marks three times, and rises through them three times.
  (center, outputs) = (if is_far { 1000.0 } else { -0.3 }, [6.0 * pi])
  starts = List.filled_by(9, i => Start {
    state: [center + 1.0 + 0.1 * F64(i), 0.0, 0.0],
    parameters: [center, F64(i - 4) * 10.0.powi(decade)],
    outputs,
  })

  for run in solve_with_changes(starts, swing, triggers, marks, count) {
    expect run.ending == :finished and run.last.state[2] == F64(run.changes.size)
    for c, way in directions {
      crossings = if way == :either { 6 } else { 3 }
      expect times_of(run, c).size == crossings
      expect run.changes.count(change => change.condition == c) == crossings * Int(are_changes[c])
    }
  }
}

// The state is a position and its speed. The parameters are a force and the place of a wall.
fn pushed(_t: Lanes, y: [Lanes; 2], p: [Lanes; 2]) -> [Lanes; 2] { [y[1], p[0]] }
fn rebound(_c: Int, _t: Lanes, y: [Lanes; 2], _p: [Lanes; 2]) -> [Lanes; 2] { [y[0], -y[1]] }

type Scale = Int where -5 <= it <= 2

test "a ball comes back however brief its hop, and whatever the shape of its condition" (
  scale: Scale,
  is_raised: Bool,
  is_either: Bool,
) {
  (speed, floor) = (10.0.powi(scale), if is_raised { 1.0 } else { 0.0 })
  outputs = [10.0 * speed]
  starts = [Start { state: [floor + 0.5 * speed * speed, 0.0], parameters: [-1.0, floor], outputs }]
  triggers: [Trigger; 1] = [:change(if is_either { :either } else { :falling })]
  for shape in 0..3 {
    run = solve_with_changes(starts, pushed, triggers, (_, y, p) => {
      height = y[0] - p[1]
      [
        [
          height,
          height / (height.abs() + Lanes.of(1e-3 * speed * speed)),
          height.if_positive(Lanes.of(1.0), Lanes.of(-1.0)),
        ][shape],
      ]
    }, rebound)[0]

    expect run.events.size == 5
    for k, event in run.events {
      expect event.time.is_near(F64(2 * k + 1) * speed, 1e-3 * speed)
    }
  }
}

test "a level that's stopped at zero has no event when it later goes on" {
  // A tank drains to its mark, and its valve shuts. The valve opens again at the time 5.
  (mark, outputs) = (each(0.0, 0.7), [9.0])
  starts = List.filled_by(50, i => Start {
    state: [mark + 1.0 + 0.01 * F64(i), -0.7],
    parameters: [0.0, mark],
    outputs,
  })

  runs = solve_with_changes(
    starts,
    pushed,
    [:change(each(Direction.falling, Direction.either)), :change(:rising)],
    (t, y, p) => [y[0] - p[1], t - 5.0],
    (c, _, y, _) => [y[0], Lanes.of(F64(-c))],
  )
  for run in runs {
    expect conditions_of(run) == [0, 1] and run.last.state[0].is_near(mark - 4.0, 1e-9)
  }
}

test "a level that has rested at zero from the start keeps that rule through a change" {
  direction = each(Direction.all)
  run = solve_with_changes(
    [Start { state: [0.0, 0.0, 0.0], parameters: [0.0, 0.0], outputs: [9.0] }],
    swing,
    [:change(:rising), :record(direction)],
    (t, _, _) => [t - 3.0, (t - 4.0).max(Lanes.of(0.0))],
    count,
  )[0]
  expect times_of(run, 1) == if direction == :rising { [4.0] } else { [] }
}

test "a change's time isn't a new start for a level that's at zero then" {
  // The level rises to zero, which isn't watched, and is sent back down.
  run = solve_with_changes(
    [Start { state: [-1.0, 1.0], parameters: [0.0, 0.0], outputs: [2.0] }],
    pushed,
    [:change(:rising), :record(:falling), :record(:either)],
    (_, y, _) => [y[0]; 3],
    (_, _, y, _) => [Lanes.of(0.0), -y[1]],
  )[0]
  expect conditions_of(run) == [0, 2]
}

test "nothing is reported from the rest of the step that a change interrupts" {
  // The steps are long, and the copy turns back just short of a record and a stop.
  run = solve_with_changes(
    [Start { state: [-5.0, 1.0], parameters: [0.0, 0.0], outputs: [4.999, 5.001, 9.0] }],
    pushed,
    [:stop(:rising), :record(:either), :change(:rising)],
    (_, y, _) => [y[0] - 2e-9, y[0] - 1e-9, y[0]],
    rebound,
  )[0]
  expect run.ending == :finished and conditions_of(run) == [2]
  for j, position in [-0.001, -0.001, -4.0] {
    expect run.samples[j].state[0].is_near(position, 1e-12)
  }
}

test "with no change among the triggers, the runs are those of solve_with_events" {
  outputs = [1.0, 5.0, 9.0]
  starts = List.filled_by(40, i => Start {
    state: [0.02 * F64(i), 0.0, 0.0],
    parameters: [0.0, 1e-16],
    outputs,
  })

  triggers: [Trigger; 4] = [:record(:either), :stop(:rising), :record(:rising), :record(:falling)]
  expect solve_with_changes(starts, swing, triggers, marks, count)
    == solve_with_events(starts, swing, triggers, marks)
}

test "a counter that's just where its condition jumps isn't taken for rounding" {
  // The mark is watched while the count is at most 2, or while it's exactly 0, 1 or 2.
  is_by_order = each(false, true)
  run = solve_with_changes(
    [Start { state: [1.0, 0.0, 0.0], parameters: [0.0, 0.0], outputs: [6.0 * pi] }],
    swing,
    [:change(:either)],
    (_, y, _) => [
      y[0].map_with(y[2], (x, n) => {
        is_watched = if is_by_order { n <= 2.0 } else { n == 0.0 or n == 1.0 or n == 2.0 }
        if is_watched { x } else { 9.0 }
      }),
    ],
    count,
  )[0]
  expect run.ending == :finished and run.last.state[2] == 3.0
}

test "a level whose rounding makes it waver beside a change crosses zero once" {
  // The change is within a few floats of the record. That level may first dip within the same step.
  (has_dip, outputs) = (each(false, true), [2.0])
  starts = List.filled_by(400, i => Start {
    state: [0.0, 0.0, 0.0],
    parameters: [0.0, 1.0 + F64(i % 20 - 10) * F64.epsilon()],
    time: -1e-3 * F64(i),
    outputs,
  })

  runs = solve_with_changes(
    starts,
    swing,
    [:change(:rising), :record(:rising)],
    (t, _, p) => [
      t - p[1],
      t.map(x => {
        rounding = 2e-16 * (F64(x.bits() % 11 * 7 % 11) - 5.0)
        (x - 1.0) * (if has_dip { 5.0 * (x - 0.8) } else { 1.0 }) + rounding
      }),
    ],
    count,
  )
  for run in runs {
    expect times_of(run, 1).size == 1 and times_of(run, 1)[0].is_near(1.0, 1e-14)
  }
}

test "a level that hops and comes to rest at zero isn't taken for a new start" {
  // After the change, the second level dips for less than a step, rests, and rises at the time 2.
  run = solve_with_changes(
    [Start { state: [0.0, 0.0, 0.0], parameters: [0.0, 0.0], outputs: [3.0] }],
    swing,
    [:change(:rising), :record(:rising)],
    (t, y, _) => {
      hop = t.map(x => max(x - 2.0, 0.0) - max(min(x - 1.0, 1.00005 - x), 0.0))
      [t - 1.0, y[2].if_positive(hop, t - 1.0)]
    },
    count,
  )[0]
  expect times_of(run, 1) == [1.0, 1.00005]
}

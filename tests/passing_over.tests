// Checks that a trigger passes over just its first few crossings, and leaves no trace of them.

import ensemble {
  Direction, Lanes, Options, Run, Start, Trigger, solve_with_changes, solve_with_events,
}
import math { pi }
import ./helpers { conditions_of, is_close, times_of }

// The state is a position and its speed, and the parameter is the angular frequency.
fn spring(_t: Lanes, y: [Lanes; 2], p: [Lanes; 1]) -> [Lanes; 2] { [y[1], -p[0] * p[0] * y[0]] }
fn position(_t: Lanes, y: [Lanes; 2], _p: [Lanes; 1]) -> [Lanes; 1] { [y[0]] }

fn released(outputs: [F64], frequency: F64 = 1.0) -> Start<2, 1> {
  Start { state: [1.0, 0.0], parameters: [frequency], outputs }
}

fn stop_after(skip: Int, direction: Direction, start: Start<2, 1>) -> Run<2> {
  solve_with_events([start], spring, [:stop(direction)], position, skips: [skip])[0]
}

test "a spring stops at a later crossing, and only the watched direction counts" {
  outputs = [5.0, 10.0, 15.0, 20.0]
  third = stop_after(2, :falling, released(outputs))
  expect third.ending == :stopped(0) and is_close(times_of(third), [14.137167])
  expect third.last.time == third.events[0].time and is_close(third.last.state, [0.0, -1.0])
  expect is_close(third.samples.map(sample => sample.state[0]), [0.283662, -0.839072])

  either = stop_after(2, :either, released(outputs))
  expect either.ending == :stopped(0) and is_close(times_of(either), [7.853982])
  expect either.last.time == either.events[0].time and either.samples.size == 1

  unmet = stop_after(each(3, Int.max_value()), :falling, released(outputs))
  expect unmet.ending == :finished and unmet.samples.size == 4 and unmet.events.is_empty()
}

test "each copy counts its own crossings, and stops at the tenth that it would record" {
  set_time_limit(120s)
  outputs = [100.0]
  starts = List.filled_by(1000, i => released(outputs, 1.0 + 0.01 * F64(i)))
  recorded = solve_with_events(starts, spring, [:record(:falling)], position)
  for i, run in solve_with_events(starts, spring, [:stop(:falling)], position, skips: [9]) {
    expect run.ending == :stopped(0) and run.events == [recorded[i].events[9]]
    expect run.last.time.is_near(18.5 * pi / starts[i].parameters[0], 1e-4)
  }
}

fn record_twice(skips: [Int; 2]) -> Run<2> {
  triggers: [Trigger; 2] = [:record(:either), :record(:either)]
  solve_with_events([released([20.0])], spring, triggers, (_, y, _) => [y[0]; 2], skips: skips)[0]
}

test "each trigger has its own count, and fires at every crossing after it" {
  run = record_twice([3, 0])
  expect run.ending == :finished and conditions_of(run) == [1, 1, 1, 0, 1, 0, 1, 0, 1]
  expect is_close(times_of(run), [
    1.570796, 4.712389, 7.853982, 10.995574, 10.995574, 14.137167, 14.137167, 17.278760, 17.278760,
  ])
}

test "a negative count is refused, by its trigger's position" {
  expect record_twice([3, each(-1, Int.min_value())]) fails :bad_skip(1)
}

test "leaving a start at zero is counted just when it would be an event" {
  (direction, skip, time) = each(
    (Direction.rising, 0, 0.0),
    (Direction.rising, 1, 6.283185),
    (Direction.either, 0, 3.141593),
    (Direction.either, 1, 6.283185),
  )

  run = stop_after(skip, direction, Start { state: [0.0, 1.0], parameters: [1.0], outputs: [10.0] })
  expect run.ending == :stopped(0) and run.last.time.is_near(time, 1e-4)
}

fn pass_target(skip: Int) -> Run<1> {
  solve_with_events(
    [Start<1, 0> { state: [0.0], outputs: [100.0] }],
    (_, _, _) => [Lanes.of(1.0)],
    [:stop(:either)],
    (_, y, _) => [(y[0] - 50.0).abs() - 0.001],
    skips: [skip],
  )[0]
}

test "two crossings in one step are counted apart" {
  second = pass_target(1)
  expect second.ending == :stopped(0) and is_close(times_of(second), [50.001])
  expect second.accepted == pass_target(0).accepted
  expect pass_target(2).ending == :finished and pass_target(2).events.is_empty()
}

test "a slow copy keeps its count as it moves between slots and rounds" {
  // Every share has a few slow ones, which are handed back after their first crossings.
  (brief, long) = ([2.0], [40.0])
  starts =
    List.filled_by(300, i => released(if i % 7 == 3 { long } else { brief }, 1.0 + 0.01 * F64(i)))
  options = Options<2> { max_step: 0.1 }
  for i, run in solve_with_events(starts, spring, [:stop(:either)], position, options, [11]) {
    if i % 7 == 3 {
      expect is_close(times_of(run), [11.5 * pi / starts[i].parameters[0]]) and run.accepted > 100
    } else {
      expect run.ending == :finished and run.events.is_empty()
    }
  }
}

fn halve_speed(_c: Int, _t: Lanes, y: [Lanes; 2], _p: [Lanes; 1]) -> [Lanes; 2] {
  [y[0], 0.5 * y[1]]
}

test "a change is made at every crossing after those that it passes over" {
  run = solve_with_changes(
    [released([16.0])],
    spring,
    [:change(:falling)],
    position,
    halve_speed,
    skips: [1],
  )[0]
  expect run.ending == :finished and is_close(run.last.state, [-0.239415, 0.071976])
  expect is_close(times_of(run), [7.853982, 14.137167])
  expect run.changes.map(made => made.time) == times_of(run)
  expect is_close(run.changes.map(made => made.before[1]), [-1.0, -0.5])
  expect is_close(run.changes.map(made => made.after[1]), [-0.5, -0.25])
}

test "a barrier can't pass over a crossing, and a change's count can't be negative" {
  (trigger, skip) = each(
    (Trigger.barrier(:falling), 1),
    (Trigger.barrier(:either), -1),
    (Trigger.change(:rising), -1),
  )
  triggers: [Trigger; 2] = [:barrier(:falling), trigger]
  expect solve_with_changes(
    [released([9.0])],
    spring,
    triggers,
    (_, y, _) => [y[0]; 2],
    halve_speed,
    skips: [0, skip],
  ) fails :bad_skip(1)
}

// The state climbs at a rate of 1, and the first trigger takes it from 1 back to 0. The second
// watches it pass `mark`.
fn sawtooth(trigger: Trigger, mark: F64, skip: Int) -> Run<1> {
  solve_with_changes(
    [Start { state: [0.0], parameters: [mark], outputs: [4.25] }],
    (_, _, _) => [Lanes.of(1.0)],
    [:change(:rising), trigger],
    (_, y, p) => [y[0] - 1.0, y[0] - p[0]],
    (c, _, y, _) => if c == 0 { [Lanes.of(0.0)] } else { y },
    skips: [0, skip],
  )[0]
}

test "a count lasts through changes, and includes the crossings that they set off" {
  skip = each(0..8)
  run = sawtooth(:stop(:either), 0.5, skip)
  expect run.ending == :stopped(1) and run.last.time.is_near(0.5 * F64(skip + 1), 1e-9)
  expect conditions_of(run) == List.filled((skip + 1) / 2, 0) + [1]
}

test "a crossing at the time of a change is counted once" {
  skip = each(0..4)
  run = sawtooth(:stop(:rising), 1.0, skip)
  expect run.ending == :stopped(1) and run.last.time.is_near(F64(skip + 1), 1e-9)
  expect run.changes.size == skip
}

test "a crossing in the rest of an interrupted step isn't counted" {
  // Each tooth's last step goes past the mark, which the copy itself reaches only after a jump.
  run = solve_with_changes(
    [Start<1, 0> { state: [0.0], outputs: [5.0] }],
    (_, _, _) => [Lanes.of(1.0)],
    [:change(:rising), :record(:rising)],
    (_, y, _) => [y[0] - 1.0, y[0] - 1.001],
    (_, t, _, _) => [(t - 2.5).if_positive(Lanes.of(1.0005), Lanes.of(0.0))],
    skips: [0, each(1, 2)],
  )[0]
  expect run.ending == :finished and conditions_of(run) == [0, 0, 0]
}

test "a change that's passed over can be set off at that same time" {
  // The first change takes the last level down across zero, and the second takes it back up.
  run = solve_with_changes(
    [Start<1, 0> { state: [0.0], outputs: [1.25] }],
    (_, _, _) => [Lanes.of(0.0)],
    [:change(:rising), :change(:rising), :change(:either)],
    (t, y, _) => [t - 1.0, y[0] - 0.5, (y[0] - 1.0).abs() - 0.5],
    (_, _, y, _) => [y[0] + 1.0],
    skips: [0, 0, 1],
  )[0]
  expect run.ending == :finished and conditions_of(run) == [0, 1, 2] and run.last.state == [3.0]
}

test "a crossing that's passed over isn't repeated when changes put its level back at zero" {
  // The first change takes the last level across zero, and the second to a float short of it.
  skip = each(0, 1)
  run = solve_with_changes(
    [Start<2, 0> { state: [1.5, 0.0], outputs: [2.0] }],
    (_, y, _) => [-y[1], Lanes.of(0.0)],
    [:change(:rising), :change(:rising), :record(:falling)],
    (t, y, _) => [t - 1.0, y[1] - 0.5, y[0] - 1.0],
    (c, _, _, _) => [Lanes.of(if c == 0 { 0.5 } else { 1.0 + F64.epsilon() }), Lanes.of(1.0)],
    skips: [0, 0, skip],
  )[0]
  expect run.ending == :finished and conditions_of(run) == [0, 1, 2][..3 - skip]
}

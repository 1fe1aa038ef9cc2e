// Checks what a change does to its copy, and the order of the changes and events at one time.

import ensemble {
  Direction, Lanes, Options, Point, Run, Start, Trigger, solve_with_changes, solve_with_events,
}
import ./helpers { conditions_of, is_close, times_of }

// The parameters are the current, and the voltage that a spike resets to.
fn neuron(_t: Lanes, v: [Lanes; 1], p: [Lanes; 2]) -> [Lanes; 1] { [p[0] - v[0]] }
fn threshold(_t: Lanes, v: [Lanes; 1], _p: [Lanes; 2]) -> [Lanes; 1] { [v[0] - 1.0] }
fn reset(_c: Int, _t: Lanes, _v: [Lanes; 1], p: [Lanes; 2]) -> [Lanes; 1] { [p[1]] }

const until_20 = [20.0]

fn neurons(odd_reset: F64 = 0.0) -> List<Start<1, 2>> {
  List.filled_by(2000, i => Start {
    state: [0.0],
    parameters: [1.1 + 0.001 * F64(i), if i % 2 == 1 { odd_reset } else { 0.0 }],
    outputs: until_20,
  })
}

fn spike(
  starts: [Start<1, 2>],
  direction: Direction = :rising,
  max_tries: Int = 1_000_000,
) -> List<Run<1>> {
  solve_with_changes(starts, neuron, [:change(direction)], threshold, reset, Options<1> {
    max_tries,
  })
}

fn period(start: Start<1, 2>) -> F64 { (start.parameters[0] / (start.parameters[0] - 1.0)).ln() }

test "neurons spike at their own rates" {
  starts = neurons()
  runs = spike(starts, each(Direction.rising, Direction.either))
  expect runs.sum(run => run.events.size) == 60_348
  for i, run in runs {
    expect run.ending == :finished and run.changes.size == run.events.size
    for k, event in run.events {
      expect event.time.is_near(F64(k + 1) * period(starts[i]), 1e-4)
      change = run.changes[k]
      expect (change.time, change.before, change.after) == (event.time, event.state, [0.0])
    }
  }
}

test "a change that isn't finite stalls its own copy, and changes no other" {
  (starts, healthy) = (neurons(F64.nan()), spike(neurons()))
  for i, run in spike(starts) {
    if i % 2 == 0 {
      expect run == healthy[i]
    } else {
      expect run.ending == :stalled(:not_finite) and run.events == healthy[i].events[..1]
      expect run.last.time == run.events[0].time and run.last.state[0].is_nan()
    }
  }
}

test "a change to a state whose rates aren't finite stalls its own copy there" {
  outputs = [1.0, 2.0]
  runs = solve_with_changes(
    [-1.0, 4.0].map(p => Start { state: [1.0], parameters: [p], outputs }),
    (_, y, _) => [2.0 * y[0].sqrt()],
    [:change(:rising)],
    (t, _, _) => [t - 1.0],
    (_, _, _, p) => p,
  )
  expect runs[0].ending == :stalled(:not_finite) and runs[0].changes.size == 1
  expect runs[0].last == Point { time: 1.0, state: [-1.0] }
  expect is_close(runs[0].samples.map(sample => sample.state[0]), [4.0])
  expect runs[1].ending == :finished
  expect is_close(runs[1].samples.map(sample => sample.state[0]), [4.0, 9.0])
}

test "a call with no starts has no runs" {
  expect spike([]).is_empty()
  expect solve_with_events([], neuron, [:stop(:rising)], threshold).is_empty()
}

test "max_tries covers the whole run" {
  run = spike(neurons(), max_tries: 50)[1999]
  expect run.ending == :stalled(:too_many_tries) and run.accepted + run.rejected == 50
}

test "a run that's cut short has the whole run's first changes, even one in its last try" {
  starts = neurons()[1999..]
  max_tries = each(1..40)
  (whole, run) = (spike(starts)[0], spike(starts, :rising, max_tries)[0])
  expect run.ending == :stalled(:too_many_tries) and run.accepted + run.rejected == max_tries
  expect run.changes == whole.changes.filter(change => change.time <= run.last.time)
  expect run.events.size == run.changes.size and run.last.state[0] < 0.999999
}

test "a copy takes the steps of new copies that are started by hand at its changes" {
  outputs = List.filled_by(100, i => 0.05 * F64(i))
  starts =
    List.filled_by(40, i => Start { state: [0.0], parameters: [1.0 + 0.1 * F64(i), -0.5], outputs })
  for i, run in spike(starts) {
    var next = starts[i], whole = Run { ..run, samples: [], events: [], accepted: 0, rejected: 0 }
    loop {
      leg = solve_with_events([next], neuron, [:stop(:rising)], threshold)[0]
      whole.samples += leg.samples
      whole.events += leg.events
      whole.accepted += leg.accepted
      whole.rejected += leg.rejected
      whole.last = leg.last
      if leg.ending == :finished { break }

      next = Start {
        ..next,
        state: [-0.5],
        time: leg.last.time,
        outputs: outputs[whole.samples.size..],
      }
    }

    expect run == whole and run.ending == :finished
  }
}

test "the last point is from after a change at its time, and the sample from before" {
  starts = [Start { state: [0.0], parameters: [0.0, 7.0], outputs: [1.0, 1.0] }]
  run = solve_with_changes(starts, neuron, [:change(:rising)], (t, _, _) => [t - 1.0], reset)[0]
  expect run.ending == :finished and run.last == Point { time: 1.0, state: [7.0] }
  expect run.samples.map(sample => sample.state) == [[0.0], [0.0]]
}

// Three triggers watch the time 1. The first doubles the state, and the second adds to it.
fn three_at_once(third: Trigger, added: F64 = 1.0) -> Run<1> {
  solve_with_changes(
    [Start { state: [1.0], parameters: [added], outputs: [1.0, 2.0] }],
    (_, _, _) => [Lanes.of(0.0)],
    [:change(:rising), :change(:rising), third],
    (t, _, _) => [t - 1.0; 3],
    (c, _, y, p) => [
      if c == 0 { 2.0 * y[0] } else if c == 1 { y[0] + p[0] } else { Lanes.of(0.0) },
    ],
  )[0]
}

test "a stop keeps the changes at its time from being made" {
  run = three_at_once(:stop(:rising))
  expect run.ending == :stopped(2) and run.last == Point { time: 1.0, state: [1.0] }
  expect run.samples == [run.last] and run.changes.is_empty()
  expect run.events.map(event => (event.condition, event.state[0]))
    == [(0, 1.0), (1, 1.0), (2, 1.0)]
}

test "a later change can't hide an infinity" {
  run = three_at_once(:change(:rising), F64.infinity())
  expect run.ending == :stalled(:not_finite) and run.events.size == 2 and run.samples.size == 1
}

test "changes at one time are made in order, each on the result of the one before" {
  run = three_at_once(:record(:rising))
  expect run.ending == :finished and run.samples.map(sample => sample.state[0]) == [1.0, 3.0]
  expect run.events.map(event => (event.condition, event.time, event.state[0]))
    == [(0, 1.0, 1.0), (1, 1.0, 2.0), (2, 1.0, 3.0)]
  expect run.changes.map(change => (change.condition, change.after[0])) == [(0, 2.0), (1, 3.0)]
}

// The state is an amount, and the time of the next dose.
fn patient(_t: Lanes, y: [Lanes; 2], _p: [Lanes; 0]) -> [Lanes; 2] { [-0.1 * y[0], Lanes.of(0.0)] }

fn dose(_c: Int, _t: Lanes, y: [Lanes; 2], _p: [Lanes; 0]) -> [Lanes; 2] {
  [y[0] + 100.0, y[1] + 12.0]
}

const visits = [0.0, 12.0, 24.0, 30.0]

test "a patient takes a dose every 12 hours" {
  starts = [Start<2, 0> { state: [0.0, 0.0], outputs: visits }]
  run = solve_with_changes(starts, patient, [:change(:rising)], (t, y, _) => [t - y[1]], dose)[0]
  expect run.ending == :finished and times_of(run) == [0.0, 12.0, 24.0]
  amounts = run.samples.map(sample => sample.state[0])
  expect is_close(amounts, [0.0, 30.119421, 39.191217, 76.389759])
}

test "a dose at a fixed time is taken once" {
  starts = [Start<2, 0> { state: [0.0, 0.0], outputs: visits }]
  run = solve_with_changes(starts, patient, [:change(:rising)], (t, _, _) => [t - 12.0], dose)[0]
  expect run.ending == :finished
    and run.events.size == 1
    and is_close(run.last.state[..1], [16.529889])
}

test "a dose can set off a stop" {
  starts = [Start<2, 0> { state: [0.0, 0.0], outputs: visits }]
  triggers: [Trigger; 2] = [:change(:rising), :stop(:rising)]
  run = solve_with_changes(
    starts,
    patient,
    triggers,
    (t, y, _) => [t - y[1], y[0] - 135.0],
    dose,
  )[0]
  expect run.ending == :stopped(1) and run.last.time == 24.0 and run.samples.size == 3
  expect is_close(run.last.state[..1], [139.191217]) and run.last.state[1] == 36.0
  expect conditions_of(run) == [0, 0, 0, 1]
  expect run.events[3].state == run.last.state
}

test "a dose at the start takes the amount off its zero, by the rules for a start" {
  direction = each(Direction.all)
  starts = [Start<2, 0> { state: [0.0, 0.0], outputs: visits }]
  triggers: [Trigger; 2] = [:record(direction), :change(:rising)]
  run = solve_with_changes(starts, patient, triggers, (t, y, _) => [y[0], t - y[1]], dose)[0]
  expect conditions_of(run) == if direction == :rising { [1, 0, 1, 1] } else { [1, 1, 1] }
}

// The state climbs at a rate of 1. The triggers watch it pass `marks`, and set it to `targets`.
fn climb(triggers: [Trigger; 3], marks: [F64; 3], targets: [F64; 3]) -> Run<1> {
  solve_with_changes(
    [Start<1, 0> { state: [0.0], outputs: [0.5, 2.0] }],
    (_, _, _) => [Lanes.of(1.0)],
    triggers,
    (_, y, _) => [y[0] - Lanes.of(marks[0]), y[0] - Lanes.of(marks[1]), y[0] - Lanes.of(marks[2])],
    (c, _, _, _) => [Lanes.of(targets[c])],
  )[0]
}

const seesaw: [Trigger; 3] = [:change(:rising), :change(:falling), :record(:either)]

test "two changes that set each other off chatter" {
  run = climb(seesaw, [1.0, -1.0, 9.0], [-2.0, 2.0, 0.0])
  expect run.ending == :stalled(:chattering) and run.samples.size == 1
  expect is_close([run.last.time], [1.0])
    and run.last.state == [2.0]
    and conditions_of(run) == [0, 1]
}

test "a change can set off another" {
  run = climb(seesaw, [1.0, -1.0, 9.0], [-2.0, -0.5, 0.0])
  expect run.ending == :finished
    and is_close(run.last.state, [0.5])
    and conditions_of(run) == [0, 1]
  expect is_close(times_of(run), [1.0, 1.0]) and run.events[1].state == [-2.0]
}

test "a level that's carried across zero and back at one time has both events" {
  run = climb(seesaw, [1.0, -1.0, -1.5], [-2.0, -0.5, 0.0])
  expect run.ending == :finished and conditions_of(run) == [0, 1, 2, 2]
}

test "a level that's carried just to zero has one event, and none for leaving" {
  run = climb(
    [:change(:rising), :change(:either), :record(:rising)],
    [1.0, 3.0, 3.0],
    [3.0, 3.0, 0.0],
  )
  expect run.ending == :finished
    and conditions_of(run) == [0, 1, 2]
    and is_close(run.last.state, [4.0])
}

test "a change that's set off doesn't set itself off by going back" {
  run = climb(
    [:change(:rising), :change(:either), :stop(:rising)],
    [1.0, -1.0, 9.0],
    [-2.0, -0.5, 0.0],
  )
  expect run.ending == :finished and conditions_of(run) == [0, 1]
}

test "a stop that's set off keeps only its own round's changes from being made" {
  run = climb(
    [:change(:rising), :change(:rising), :stop(:rising)],
    [1.0, 4.0, 5.0],
    [6.0, 0.0, 0.0],
  )
  expect run.ending == :stopped(2) and conditions_of(run) == [0, 1, 2]
  expect run.last.state == [6.0] and run.changes.size == 1
}

test "a change that comes round again before the time can move chatters" {
  // The copy is put well back from its mark, but at an enormous speed.
  run = solve_with_changes(
    [Start<2, 0> { state: [-1.0, 1.0], outputs: [2.0] }],
    (_, y, _) => [y[1], Lanes.of(0.0)],
    [:change(:rising)],
    (_, y, _) => [y[0]],
    (_, _, _, _) => [Lanes.of(-1.0), Lanes.of(1e20)],
  )[0]
  expect run.ending == :stalled(:chattering) and is_close([run.last.time], [1.0])
  expect run.events.size == 1 and run.changes.size == 1
}

// A level that leaves zero slowly is far smaller than the method's error, and may seem to come
// back.

import ensemble {
  Direction, Lanes, Options, Run, Start, Trigger, solve_with_changes, solve_with_events,
}

// Each compartment drains into the next, at the rate that's the parameter.
fn chain<n>(_t: Lanes, y: [Lanes; n], p: [Lanes; 1]) -> [Lanes; n] {
  var rates = y
  rates[0] = -p[0] * y[0]
  for i in 1..n { rates[i] = p[0] * (y[i - 1] - y[i]) }
  rates
}

fn fill(trigger: Trigger) -> List<Run<8>> {
  (state, outputs) = ([1.0, 0.0, 0.0, 0.0, 0.0, 0.0, 0.0, 0.0], [5.0])
  starts = List.filled_by(200, i => Start { state, parameters: [0.01 * F64(i + 1)], outputs })
  solve_with_events(starts, chain<8>, [trigger], (_, y, _) => [y[7]])
}

test "the last of eight compartments isn't taken to be empty while it fills" {
  runs = fill(each(Trigger.stop(:falling), Trigger.record(:either)))
  for run in runs {
    expect run.ending == :finished and run.samples.size == 1 and run.events.is_empty()
  }

  expect runs[99].samples[0].state[7].is_near(0.104445, 1e-6)
}

test "the last of eight compartments is seen to start filling" {
  run = fill(:stop(:rising))[99]
  expect run.ending == :stopped(0) and run.last.time < 0.01
}

type Compartment = Int where 0 <= it < 20
type Power = Int where 0 <= it <= 16
type Digits = Int where 3 <= it <= 9

// A compartment in a long chain, which is above zero ever after its start. The first is fed like a
// power of time, or else is given a dose at the start.
data Filling {
  watched: Compartment,
  feed: Power?,
  digits: Digits,
  is_capped: Bool,
  is_negated: Bool,
}

const until_3 = [3.0]

// The parameters are the rate of draining, and the time of a change that does nothing, if it's
// reached.
fn Filling.runs(self, direction: Direction, change_times: [F64]) -> List<Run<21>> {
  sign = if @is_negated { -1.0 } else { 1.0 }
  var state = [0.0; 21]
  if @feed is none { state[0] = sign }

  starts = List.filled_by(change_times.size, i => Start {
    state,
    parameters: [0.2 + 0.31 * F64(i), change_times[i]],
    outputs: until_3,
  })

  solve_with_changes(
    starts,
    (t, y, p) => {
      var rates = chain<21>(t, y, [p[0]])
      if @feed is some(power) { rates[0] = rates[0] + t.map(x => sign * x.powi(power)) }
      rates
    },
    [:record(direction), :change(:rising)],
    (t, y, p) => [y[@watched + 1], t - p[1]],
    (_, _, y, _) => y,
    Options<21> {
      relative: 0.1.powi(@digits),
      max_step: if @is_capped { 0.1 } else { F64.infinity() },
    },
  )
}

// Leaving zero is an event only for a trigger that watches just that way.
fn Filling.expect_no_return(self, direction: Direction, change_times: [F64]) {
  is_watched = direction == if @is_negated { :falling } else { :rising }
  for run in @runs(direction, change_times) {
    expect run.ending == :finished

    // After a change, a level hasn't left until it's beyond the error of the state at that change.
    count = run.events.count(event => event.condition == 0)
    may_be_unleft = not run.changes.is_empty() and run.last.state[@watched + 1].abs() < 16e-9
    expect count == Int(is_watched) or (count == 0 and may_be_unleft)
  }
}

test "a level that leaves zero slowly has no event for coming back" (filling: Filling) {
  set_time_limit(120s)
  filling.expect_no_return(each(Direction.all), [9.0; 8])
}

test "a change that does nothing gives a slow level no other events" (filling: Filling, seed: u8) {
  set_time_limit(120s)
  change_times = List.filled_by(8, i => 0.3.powi(i) * (0.3 + F64(seed) / 365.0))
  filling.expect_no_return(each(Direction.all), change_times)
}

test "a power of time has no event, wherever a change that does nothing comes" {
  (power, outputs) = (each(6, 9, 14), [1.0])
  starts =
    List.filled_by(100, i => Start { state: [0.0], parameters: [1e-3 * F64(i + 1)], outputs })
  runs = solve_with_changes(
    starts,
    (t, _, _) => [t.map(x => F64(power) * x.powi(power - 1))],
    [:change(:rising), :stop(each(Direction.falling, Direction.either))],
    (t, y, p) => [t - p[0], y[0]],
    (_, _, y, _) => y,
  )
  for run in runs { expect run.ending == :finished and run.events.size == 1 }
}

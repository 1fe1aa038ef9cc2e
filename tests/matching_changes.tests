// Compares runs that have changes with plain ones, and checks the rules that they always keep.

import ensemble { Options, Run, Trigger }
import ./kicked_balls { Ball, balls, outputs, solve, solve_plainly, usual_triggers }

fn expect_plain_runs(
  starts: [Ball],
  triggers: [Trigger; 4],
  options: Options<3>,
  skips: [Int; 4] = [0; 4],
) -> List<Run<3>> {
  runs = solve(starts, triggers, options, skips)
  expect runs.size == starts.size
  for i, run in runs {
    // Unlike `==`, text finds a NaN equal to itself.
    expect "{run}" == "{solve_plainly(starts[i], triggers, options, skips)}"
    expect_rules(run, starts[i], triggers, options)
  }

  runs
}

fn expect_rules(run: Run<3>, start: Ball, triggers: [Trigger; 4], options: Options<3>) {
  expect run.samples.map(sample => sample.time) == outputs.filter(time => time <= run.last.time)
  expect (run.events.map(event => event.time) + [run.last.time]).is_sorted()
  expect run.accepted + run.rejected <= options.max_tries

  // A run has a stop among its events just when it stopped, and no change is made twice at a time.
  stop = run.events.first_where(event => triggers[event.condition] is :stop(_))
  expect stop.map(event => (event.condition, event.time))
    == if run.ending is :stopped(c) { some((c, run.last.time)) } else { none }
  expect Set.of(run.changes.map(made => (made.condition, made.time.bits()))).size
    == run.changes.size

  // Every event of a change is made, unless the run ends at its time.
  due = run.events.filter(event => triggers[event.condition] is :change(_) | :barrier(_))
  for k, event in due {
    if run.changes.get(k) is some(made) {
      expect (made.condition, made.time, made.before) == (event.condition, event.time, event.state)
    } else {
      expect event.time == run.last.time and run.ending != :finished
    }
  }

  if triggers[0] == :barrier(:falling)
      and start.state[0] >= 0.1
      and run.ending != :stalled(:not_finite) {
    expect (run.samples + [run.last]).all(point => point.state[0] >= 0.1 - 1e-14)
  }
}

test "copies that change match plain runs, whatever the others do" {
  options = Options<3> { relative: each(1e-3, 1e-6), max_tries: 150 }
  runs = expect_plain_runs(balls(300, 1), usual_triggers, options)

  // Otherwise the comparison would show little.
  expect runs.count(run => run.ending == :finished and run.changes.size > 8) > 20
  expect runs.count(run => run.ending == :stalled(:chattering)) > 20
  expect runs.any(run => run.ending == :stalled(:not_finite))
  expect runs.any(run => run.ending == :stalled(:too_many_tries))
}

test "generated triggers give the plain runs" (triggers: [Trigger; 4], seed: u16, digits: u8) {
  options = Options<3> { relative: 0.1.powi(1 + digits % 7), max_tries: 60 }
  _ = expect_plain_runs(balls(10, seed), triggers, options)
}

type Skip = Int where 0 <= it <= 3
type Condition = Int where 0 <= it < 4

// A barrier's count has to be 0.
fn allowed(triggers: [Trigger; 4], drawn: [Skip; 4]) -> [Int; 4] {
  var skips = [0; 4]
  for c, trigger in triggers {
    if trigger is not :barrier(_) { skips[c] = drawn[c] }
  }

  skips
}

test "generated counts give the plain runs" (
  triggers: [Trigger; 4],
  drawn: [Skip; 4],
  seed: u16,
  digits: u8,
) {
  options = Options<3> { relative: 0.1.powi(1 + digits % 7), max_tries: 60 }
  _ = expect_plain_runs(balls(10, seed), triggers, options, allowed(triggers, drawn))
}

// Checks a run against one in which trigger `c` only records, and has no count.
fn expect_as_recorded(run: Run<3>, recorded: Run<3>, c: Int, skip: Int) {
  due = recorded.events.filter(event => event.condition == c).get(skip)?.time
  unseen = Run { ..recorded, events: recorded.events.filter(event => event.condition != c) }
  if due is none and recorded.ending is not :stalled(:chattering | :not_finite) {
    expect "{run}" == "{unseen}"
    return
  }

  // Those two stalls can leave events at their own time unlisted.
  time = due else recorded.last.time
  expect reports_until(time, run) == reports_until(time, unseen)
  if due is not none {
    first = run.events.first_where(event => event.condition == c)?.time
    expect first == time
      or (first is none
        and run.last.time == time
        and run.ending is :stalled(:chattering | :not_finite))
  }
}

fn reports_until(time: F64, run: Run<3>) -> Text {
  samples = run.samples.filter(sample => sample.time <= time)
  events = run.events.filter(event => event.time < time)
  "{samples} {events} {run.changes.filter(made => made.time < time)}"
}

test "until a trigger fires after its count, a copy runs as if it only recorded" (
  triggers: [Trigger; 4],
  drawn: [Skip; 4],
  c: Condition,
  seed: u16,
) {
  (starts, options) = (balls(10, seed), Options<3> { relative: 1e-3, max_tries: 60 })
  skips = allowed(triggers, drawn)
  var recording = copy triggers, others = copy skips
  others[c] = 0
  recording[c] = match triggers[c] {
    :stop(way) | :record(way) | :change(way) | :barrier(way) => :record(way)
  }

  recorded = solve(starts, recording, options, others)
  for i, run in solve(starts, triggers, options, skips) {
    expect_as_recorded(run, recorded[i], c, skips[c])
  }
}

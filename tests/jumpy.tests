// Compares runs that have changes with plain ones, and checks the rules that they always keep.

fn expect_plain_runs(starts: [Ball], triggers: [Trigger; 4], options: Options<3>) -> List<Run<3>> {
  runs = solve(starts, triggers, options)
  expect runs.size == starts.size
  for i, run in runs {
    // Unlike `==`, text finds a NaN equal to itself.
    expect "{run}" == "{solve_plainly(starts[i], triggers, options)}"
    expect_rules(run, starts[i], triggers, options)
  }

  runs
}

fn expect_rules(run: Run<3>, start: Ball, triggers: [Trigger; 4], options: Options<3>) {
  expect run.samples.map(sample => sample.time) == outputs.filter(time => time <= run.last.time)
  expect (run.events.map(event => event.time) + [run.last.time]).is_sorted()
  expect run.accepted + run.rejected <= options.max_tries

  // A run has a stop among its events just when it stopped, and no change is made twice at a time.
  stop = run.events.first_where(event => triggers[event.condition] is :stop(_))
  expect stop.map(event => (event.condition, event.time))
    == if run.ending is :stopped(c) { some((c, run.last.time)) } else { none }
  expect Set.of(run.changes.map(made => (made.condition, made.time.bits()))).size
    == run.changes.size

  // Every event of a change is made, unless the run ends at its time.
  due = run.events.filter(event => triggers[event.condition] is :change(_) | :barrier(_))
  for k, event in due {
    if run.changes.get(k) is some(made) {
      expect (made.condition, made.time, made.before) == (event.condition, event.time, event.state)
    } else {
      expect event.time == run.last.time and run.ending != :finished
    }
  }

  if triggers[0] == :barrier(:falling)
      and start.state[0] >= 0.1
      and run.ending != :stalled(:not_finite) {
    expect (run.samples + [run.last]).all(point => point.state[0] >= 0.1 - 1e-14)
  }
}

test "copies that change match plain runs, whatever the others do" {
  options = Options<3> { relative: each(1e-3, 1e-6), max_tries: 150 }
  runs = expect_plain_runs(balls(300, 1), usual_triggers, options)

  // Otherwise the comparison would show little.
  expect runs.count(run => run.ending == :finished and run.changes.size > 8) > 20
  expect runs.count(run => run.ending == :stalled(:chattering)) > 20
  expect runs.any(run => run.ending == :stalled(:not_finite))
  expect runs.any(run => run.ending == :stalled(:too_many_tries))
}

test "generated triggers give the plain runs" (triggers: [Trigger; 4], seed: u16, digits: u8) {
  options = Options<3> { relative: 0.1.powi(1 + digits % 7), max_tries: 60 }
  _ = expect_plain_runs(balls(10, seed), triggers, options)
}

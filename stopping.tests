const triggers: [Trigger; 3] = [:record(:either), :stop(:falling), :stop(:rising)]

fn run_with(events: [(Int, F64)]) -> Run<1> {
  Run {
    samples: [1.0, 2.0, 3.0].map(time => Point { time, state: [0.0] }),
    events: events.map(((condition, time)) => Event { condition, time, state: [F64(condition)] }),
    last: Point { time: 3.5, state: [0.0] },
    ending: :stalled(:too_many_tries),
    accepted: 4,
    rejected: 1,
  }
}

test "the earliest stop wins, and what's at the same time is kept" {
  var run = run_with([(1, 2.5), (0, 2.25), (2, 2.0), (0, 2.0), (0, 0.5)])
  cut_at_stop(edit run, triggers)
  expect run.ending == :stopped(2) and run.last == Point { time: 2.0, state: [2.0] }
  expect run.samples.map(sample => sample.time) == [1.0, 2.0]
  expect run.events == run_with([(0, 0.5), (0, 2.0), (2, 2.0)]).events
}

test "of two stops at one time, the first trigger is named" {
  var run = run_with([(2, 1.5), (1, 1.5)])
  cut_at_stop(edit run, triggers)
  expect run.ending == :stopped(1) and run.events.size == 2
}

test "with no stop, the events are only sorted" {
  var run = run_with([(0, 3.0), (0, 1.0)])
  cut_at_stop(edit run, triggers)
  expect run == run_with([(0, 1.0), (0, 3.0)])
}

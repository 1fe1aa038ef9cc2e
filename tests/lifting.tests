// A level that leaves zero slowly is far smaller than the method's error, and may seem to come
// back.

import ensemble { Lanes, Run, Start, Trigger, solve_with_events }

// Each compartment drains into the next, at the rate that's the parameter.
fn chain<n>(_t: Lanes, y: [Lanes; n], p: [Lanes; 1]) -> [Lanes; n] {
  var rates = y
  rates[0] = -p[0] * y[0]
  for i in 1..n { rates[i] = p[0] * (y[i - 1] - y[i]) }
  rates
}

fn fill(trigger: Trigger) -> List<Run<8>> {
  (state, outputs) = ([1.0, 0.0, 0.0, 0.0, 0.0, 0.0, 0.0, 0.0], [5.0])
  starts = List.filled_by(200, i => Start { state, parameters: [0.01 * F64(i + 1)], outputs })
  solve_with_events(starts, chain<8>, [trigger], (_, y, _) => [y[7]])
}

test "the last of eight compartments isn't taken to be empty while it fills" {
  runs = fill(each(Trigger.stop(:falling), Trigger.record(:either)))
  for run in runs {
    expect run.ending == :finished and run.samples.size == 1 and run.events.is_empty()
  }

  expect runs[99].samples[0].state[7].is_near(0.104445, 1e-6)
}

test "the last of eight compartments is seen to start filling" {
  run = fill(:stop(:rising))[99]
  expect run.ending == :stopped(0) and run.last.time < 0.01
}

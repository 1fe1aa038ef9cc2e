// Checks the samples and the endings of runs that have no events.

import ensemble { Lanes, Options, Point, Start, solve }
import ./helpers { is_close }

fn spring(_t: Lanes, y: [Lanes; 2], p: [Lanes; 1]) -> [Lanes; 2] { [y[1], -p[0] * p[0] * y[0]] }
fn decay(_t: Lanes, y: [Lanes; 1], _p: [Lanes; 0]) -> [Lanes; 1] { [-y[0]] }

test "each copy is reported at its own times, however many copies there are" {
  count = each(0, 1, 7, 8, 9, 15, 16, 17, 31, 32, 33, 50)
  times = List.filled_by(count, i => List.filled_by(1 + i % 7, j => F64(i) + 0.3 * F64(j + 1)))
  var starts = List<Start<2, 1>>()
  for i, outputs in times {
    starts.push(Start { state: [1.0, 0.0], parameters: [1.0 + F64(i % 5)], time: F64(i), outputs })
  }

  runs = solve(starts, spring, Options { relative: 1e-9, absolute: [1e-9; 2] })
  expect runs.size == count
  for i, run in runs {
    expect run.ending == :finished
    expect run.samples.map(sample => sample.time) == times[i]
    expect run.samples.last() == run.last
    for sample in run.samples {
      angle = starts[i].parameters[0] * (sample.time - F64(i))
      expect sample.state[0].is_near(angle.cos(), 1e-8)
    }
  }
}

test "the error follows the tolerance" {
  tolerance = each(1e-3, 1e-6, 1e-9, 1e-12)
  options = Options { relative: tolerance, absolute: [1e-300] }
  run = solve([Start<1, 0> { state: [1.0], outputs: [5.0] }], decay, options)[0]
  expect (run.last.state[0] / (-5.0).exp()).is_near(1.0, 3.0 * tolerance)
}

test "output times may repeat, or be the start" {
  run = solve([Start<1, 0> { state: [3.0], outputs: [0.0, 0.0, 0.5, 0.5, 1.0, 1.0] }], decay)[0]
  expect run.samples.map(sample => sample.time) == [0.0, 0.0, 0.5, 0.5, 1.0, 1.0]
  expect run.samples[1].state == [3.0] and run.samples[2] == run.samples[3]
}

test "a copy with nowhere to go takes no step" {
  outputs = List.filled(each(0, 2), 7.0)
  run = solve([Start<1, 0> { state: [3.0], time: 7.0, outputs }], decay)[0]
  expect run.ending == :finished and run.accepted + run.rejected == 0
  expect run.samples.size == outputs.size and run.last == Point { time: 7.0, state: [3.0] }
}

test "asking for more outputs doesn't change the steps" {
  many = List.filled_by(201, i => F64(i) / 40.0)
  runs = solve(
    [Start<1, 0> { state: [1.0], outputs: [5.0] }, Start { state: [1.0], outputs: many }],
    decay,
  )
  expect runs[0].last == runs[1].last and runs[0].accepted == runs[1].accepted
}

test "max_step keeps a brief pulse from being passed over" {
  options = Options<1> { max_step: 0.05 }
  run = solve(
    [Start<1, 0> { state: [0.0], outputs: [10.0] }],
    (t, _, _) => [(-2500.0 * (t - 7.0) * (t - 7.0)).exp()],
    options,
  )[0]
  expect run.accepted >= 200 and run.last.state[0].is_near(0.0354490770, 1e-7)
}

test "a copy can start at a Unix time, or just short of its end" {
  (time, span) = each((1.8e9, 2.0), (1.0, F64.epsilon()), (-5.0, 5.0))
  run = solve([Start<1, 0> { state: [1.0], time, outputs: [time + span] }], decay)[0]
  expect run.ending == :finished and run.last.state[0].is_near((-span).exp(), 1e-6)
}

test "a copy that blows up stalls there, and keeps its earlier samples" {
  run = solve([Start<1, 0> { state: [1.0], outputs: [0.5, 2.0] }], (_, y, _) => [y[0] * y[0]])[0]
  expect run.ending == :stalled(:step_too_small) and run.last.time.is_near(1.0, 1e-5)
  expect run.samples.size == 1 and run.samples[0].state[0].is_near(2.0, 1e-5)
}

test "a copy stalls where its rates stop being numbers" {
  run = solve([Start<1, 0> { state: [0.0], outputs: [2.0] }], (t, _, _) => [(1.0 - t).sqrt()])[0]
  expect run.ending == :stalled(:not_finite) and run.last.time.is_near(1.0, 1e-13)
  expect run.last.state[0].is_near(2.0 / 3.0, 1e-5)
}

test "a copy that starts from an infinity or a NaN stalls at once" {
  run = solve([Start<1, 0> { state: [each(F64.nan(), F64.infinity())], outputs: [1.0] }], decay)[0]
  expect run.ending == :stalled(:not_finite) and run.accepted + run.rejected == 0
}

test "a copy that can't start still has its samples at the start time" {
  outputs = [5.0, 5.0, 6.0]
  starts = [F64.nan(), 1.0].map(k => Start { state: [3.0], parameters: [k], time: 5.0, outputs })
  runs = solve(starts, (_, y, p) => [-p[0] * y[0]])
  expect runs[0].ending == :stalled(:not_finite) and runs[0].accepted + runs[0].rejected == 0
  expect runs[0].samples == [Point { time: 5.0, state: [3.0] }; 2]
  expect runs[1].ending == :finished and runs[1].samples[..2] == runs[0].samples
  expect is_close(runs[1].samples.map(sample => sample.state[0]), [3.0, 3.0, 1.103638])
}

test "a copy stalls at max_tries, unless that try finishes it" {
  starts = [Start<1, 0> { state: [1.0], outputs: [5.0] }]
  whole = solve(starts, decay)[0]
  tries = whole.accepted + whole.rejected
  expect solve(starts, decay, Options<1> { max_tries: tries })[0] == whole

  cut = solve(starts, decay, Options<1> { max_tries: tries - 1 })[0]
  expect cut.ending == :stalled(:too_many_tries) and cut.accepted + cut.rejected == tries - 1
}

test "a function may capture Lanes that are the same for every copy, even a NaN" {
  speed = each(2.0, F64.nan())
  (rate, outputs) = (Lanes.of(speed), [1.0])
  starts = List.filled_by(3, i => Start<1, 0> { state: [F64(i)], outputs })
  for i, run in solve(starts, (_, _, _) => [rate]) {
    expect if speed.is_nan() {
      run.ending == :stalled(:not_finite)
    } else {
      run.last.state[0].is_near(F64(i + 2), 1e-12)
    }
  }
}

// Solves z' = a + 2 b t from 0, up to the time 1.
fn integral(a: F64, b: F64) -> F64 {
  starts = [Start { state: [0.0], parameters: [a, b], outputs: [1.0] }]
  runs = solve(starts, (t, _, p) => [p[0] + 2.0 * p[1] * t]) catch _ { return F64.nan() }
  runs[0].last.state[0]
}

test "rates may make a call of their own for each copy's two numbers" {
  outputs = [1.0]
  starts = [1.0, 2.0, 3.0].map(a => Start { state: [0.0], parameters: [a, 10.0 * a], outputs })
  runs = solve(starts, (_, _, p) => [p[0].map_with(p[1], integral)])
  expect runs.size == 3
  for i, run in runs { expect run.last.state[0].is_near(11.0 * F64(i + 1), 1e-5) }
}

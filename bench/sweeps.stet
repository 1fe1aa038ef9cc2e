// Times three parameter sweeps, as a program that imports the package would write them.
//
//     sweeps [all|lorenz|projectiles|pendulums [REPEATS]]
//
// Each prints totals of all its results, so two builds can be compared. The times go to the log.

import ensemble { Lanes, Run, Start, Trigger }

fn lorenz(_time: Lanes, state: [Lanes; 3], parameters: [Lanes; 1]) -> [Lanes; 3] {
  [x, y, z] = state
  [10.0 * (y - x), x * (parameters[0] - z) - y, x * y - (8.0 / 3.0) * z]
}

fn sweep_lorenz() -> Totals {
  outputs = List.filled_by(100, i => 0.2 * F64(i + 1))
  starts = List.filled_by(50_000, i => Start {
    state: [1.0, 1.0, 1.0],
    parameters: [50.0 * F64(i) / 49_999.0],
    outputs,
  })

  totals(ensemble.solve(starts, lorenz))
}

// The state is the distance, the height, and the speed along each. The parameter is the drag.
fn flight(_time: Lanes, state: [Lanes; 4], parameters: [Lanes; 1]) -> [Lanes; 4] {
  [_, _, forward, up] = state
  slowing = parameters[0] * (forward * forward + up * up).sqrt()
  [forward, up, -slowing * forward, -slowing * up - 9.81]
}

fn sweep_projectiles() -> Totals {
  outputs = List.filled_by(20, i => 0.5 * F64(i + 1))
  var starts = List<Start<4, 1>>()
  for i in 0..1000 {
    angle = (90.0 * F64(i + 1) / 1001.0).to_radians()
    state = [0.0, 0.0, 50.0 * angle.cos(), 50.0 * angle.sin()]
    for j in 0..200 {
      starts.push(Start { state, parameters: [0.02 * F64(j) / 199.0], outputs })
    }
  }

  triggers: [Trigger; 2] = [:record(:falling), :stop(:falling)]
  totals(ensemble.solve_with_events(starts, flight, triggers, (_, y, _) => [y[3], y[1]]))
}

// The state is the angle and the angular speed. The parameter is the strength of the drive.
fn swing(time: Lanes, state: [Lanes; 2], parameters: [Lanes; 1]) -> [Lanes; 2] {
  [angle, speed] = state
  [speed, parameters[0] * ((2.0 / 3.0) * time).cos() - 0.5 * speed - angle.sin()]
}

fn sweep_pendulums() -> Totals {
  outputs = List.filled_by(10, i => 10.0 * F64(i + 1))
  starts = List.filled_by(20_000, i => Start {
    state: [0.2, 0.0],
    parameters: [1.5 * F64(i) / 19_999.0],
    outputs,
  })

  totals(ensemble.solve_with_events(starts, swing, [:record(:rising)], (_, y, _) => [y[1]]))
}

data Totals { accepted: Int, rejected: Int, samples: Int, events: Int, stops: Int, sum: F64 }

fn totals<n>(runs: [Run<n>]) -> Totals {
  var all = Totals { accepted: 0, rejected: 0, samples: 0, events: 0, stops: 0, sum: 0.0 }
  for run in runs {
    all.accepted += run.accepted
    all.rejected += run.rejected
    all.samples += run.samples.size
    all.events += run.events.size
    all.stops += Int(run.ending is :stopped(_))
    all.sum += sum_of(run.last.time, run.last.state)
    for sample in run.samples { all.sum += sum_of(sample.time, sample.state) }
    for event in run.events { all.sum += sum_of(event.time, event.state) }
  }

  all
}

fn sum_of<n>(time: F64, state: [F64; n]) -> F64 {
  var sum = time
  for x in state { sum += x }
  sum
}

fn timed(name: Str, repeats: Int, sweep: fn() -> Totals fails ensemble.Problem) {
  var times = List<F64>()
  for round in 0..repeats {
    began = Clock.monotonic()
    all = sweep()
    times.push((Clock.monotonic() - began).float_seconds() * 1e3)
    if round == 0 { Console.print("{name}: {all}") }
  }

  times.sort()
  Log.line("{name}: best {times[0].to_fixed(1)} ms, median {times[repeats / 2].to_fixed(1)} ms")
}

fn main() -> u8 {
  args = Env.args()
  repeats = args.get(1)?.to_int() else 1
  if repeats < 1 { return 2 }

  is_all = args.is_empty() or args[0] == "all"
  if is_all or args[0] == "lorenz" { timed("Lorenz", repeats, sweep_lorenz) }
  if is_all or args[0] == "projectiles" { timed("Projectiles", repeats, sweep_projectiles) }
  if is_all or args[0] == "pendulums" { timed("Pendulums", repeats, sweep_pendulums) }
  0
}

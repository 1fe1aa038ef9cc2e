// Times loads that are unlike the sweeps, so that tuning for those doesn't cost these.
// Each prints a hash of all its results, so two builds can be compared. The times go to the log.

import ensemble { Lanes, Options, Run, Start }

fn oscillator(_t: Lanes, y: [Lanes; 2], p: [Lanes; 1]) -> [Lanes; 2] {
  [y[1], p[0] * (1.0 - y[0] * y[0]) * y[1] - y[0]]
}

fn oscillators(count: Size, outputs: [F64], damping: fn(Int) -> F64) -> List<Run<2>> {
  starts =
    List.filled_by(count, i => Start { state: [2.0, 0.0], parameters: [damping(i)], outputs })
  ensemble.solve(starts, oscillator)
}

// Six masses in a ring, joined by springs.
fn ring(_t: Lanes, y: [Lanes; 12], p: [Lanes; 1]) -> [Lanes; 12] {
  var rates = y
  for i in 0..6 {
    rates[i] = y[6 + i]
    rates[6 + i] = p[0] * (y[(i + 1) % 6] + y[(i + 5) % 6] - 2.0 * y[i])
  }

  rates
}

fn rings() -> List<Run<12>> {
  outputs = [5.0, 10.0]
  var state = [0.0; 12]
  state[0] = 1.0
  starts = List.filled_by(5000, i => Start { state, parameters: [1.0 + F64(i) * 1e-3], outputs })
  ensemble.solve(starts, ring)
}

// Four phases that pull on each other, so the rates are too long to be inlined.
fn phases(t: Lanes, y: [Lanes; 4], p: [Lanes; 1]) -> [Lanes; 4] {
  (a, b, c) = ((y[1] - y[0]).sin(), (y[2] - y[1]).sin(), (y[3] - y[2]).sin())
  (d, pull) = ((y[0] - y[3]).sin(), p[0] * (-0.1 * t).exp())
  [
    pull * (a - d) + 1.0,
    pull * (b - a) + 2.0,
    pull * (c - b) + t.cos(),
    pull * (d - c) + (t + 1.0).ln(),
  ]
}

fn coupled_phases() -> List<Run<4>> {
  outputs = [20.0]
  starts =
    List.filled_by(2000, i => Start { state: [0.0; 4], parameters: [F64(i) * 1e-3], outputs })
  ensemble.solve(starts, phases)
}

// The compiler treats closures differently from named functions, and could leave these scalar.
fn closures() -> List<Run<2>> {
  outputs = [50.0]
  starts =
    List.filled_by(2000, i => Start { state: [0.2, 0.0], parameters: [F64(i) * 1e-3], outputs })
  ensemble.solve_with_events(
    starts,
    (t, y, p) => [y[1], p[0] * t.cos() - 0.5 * y[1] - y[0].map(x => x.sin())],
    [:record(:rising)],
    (_, y, _) => [y[0].map(x => x.cos()) - 0.5],
  )
}

// The steps are so long that most of them have several events.
fn ripples() -> List<Run<2>> {
  outputs = [20.0]
  starts =
    List.filled_by(5000, i => Start { state: [2.0, 0.0], parameters: [F64(i) * 1e-4], outputs })
  ensemble.solve_with_events(
    starts,
    oscillator,
    [:record(:either), :record(:rising)],
    (_, y, _) => [y[0] * y[1], y[0] * y[0] - 3.99],
    Options<2> { relative: 1e-2 },
  )
}

fn hash<n>(runs: [Run<n>]) -> u64 {
  var sum: u64 = 0
  for run in runs {
    sum = mixed(sum +% u64(run.accepted), F64(run.rejected), run.last.state)
    for sample in run.samples { sum = mixed(sum, sample.time, sample.state) }
    for event in run.events { sum = mixed(sum, event.time, event.state) }
  }

  sum
}

fn mixed<n>(sum: u64, time: F64, state: [F64; n]) -> u64 {
  var all = sum *% 31 +% time.bits()
  for x in state { all = all *% 31 +% x.bits() }
  all
}

fn timed<n>(name: Str, repeats: Int, work: fn() -> List<Run<n>> fails ensemble.Problem) {
  var best = F64.infinity(), runs = List<Run<n>>()
  for _ in 0..repeats {
    began = Clock.monotonic()
    runs = work()
    best = min(best, (Clock.monotonic() - began).float_seconds())
  }

  Console.print("{name}: {hash(runs).hex(16)}")
  Log.line("{name}: {(best * 1e6).to_fixed(1)} us")
}

fn main() {
  many = List.filled_by(2000, i => 0.005 * F64(i))
  timed("1 short copy", 1000, () => oscillators(1, [0.1], _ => 1.0))
  timed("1 long copy", 100, () => oscillators(1, [100.0], _ => 1.0))
  timed("16 copies", 100, () => oscillators(16, [100.0], i => 0.1 * F64(i)))
  timed("100 short copies", 100, () => oscillators(100, [0.1], i => 0.01 * F64(i)))
  timed("200 long copies", 10, () => oscillators(200, [1000.0], i => 0.01 * F64(i)))
  timed("2,000 outputs each", 5, () => oscillators(2000, many, i => 1e-3 * F64(i)))
  timed("1 in 100 stiff", 5, () => oscillators(10_000, [10.0], i => if i % 100 == 0 {
    1e3
  } else {
    1.0
  }))

  timed("12 equations", 5, rings)
  timed("7 long functions", 5, coupled_phases)
  timed("Sines in closures", 5, closures)
  timed("Events in most steps", 5, ripples)
}

// Times 20,000 neurons with about 150 resets each, in one call and by calling again by hand. It
// fails if the two disagree.

import ensemble { Lanes, Run, Start }

const outputs = [100.0]

// The state is the voltage, and the parameter is the current.
fn charge(_t: Lanes, v: [Lanes; 1], p: [Lanes; 1]) -> [Lanes; 1] { [p[0] - v[0]] }
fn threshold(_t: Lanes, v: [Lanes; 1], _p: [Lanes; 1]) -> [Lanes; 1] { [v[0] - 1.0] }

fn in_one_call(starts: [Start<1, 1>]) -> List<Run<1>> {
  ensemble.solve_with_changes(starts, charge, [:change(:rising)], threshold, (_, _, _, _) => [
    Lanes.of(0.0),
  ])
}

fn by_hand(starts: [Start<1, 1>]) -> List<Run<1>> {
  var runs = ensemble.solve_with_events(starts, charge, [:stop(:rising)], threshold)
  var going = List.filled_by(starts.size, i => i)
  loop {
    going.retain(i => runs[i].ending is :stopped(_))
    if going.is_empty() { return runs }

    again = going.map(i => Start {
      ..starts[i],
      state: [0.0],
      time: runs[i].last.time,
      outputs: outputs[runs[i].samples.size..],
    })

    for j, leg in ensemble.solve_with_events(again, charge, [:stop(:rising)], threshold) {
      edit run = runs[going[j]]
      run.samples.extend(leg.samples)
      run.events.extend(leg.events)
      (run.last, run.ending) = (leg.last, leg.ending)
      run.accepted += leg.accepted
      run.rejected += leg.rejected
    }
  }
}

// Prints the best of three times.
fn timed(name: Str, work: fn() -> List<Run<1>> fails ensemble.Problem) -> List<Run<1>> {
  var runs = List<Run<1>>(), best = F64.infinity()
  for _ in 0..3 {
    runs = []
    began = Clock.monotonic()
    runs = work()
    best = min(best, (Clock.monotonic() - began).float_seconds())
  }

  Console.print(
    "{name}: {(best * 1e3).to_fixed(1)} ms for {runs.sum(run => run.events.size)} resets"
  )
  runs
}

fn main() -> u8 {
  starts =
    List.filled_by(20_000, i => Start { state: [0.0], parameters: [1.1 + 1e-4 * F64(i)], outputs })
  expected = timed("By hand", () => by_hand(starts))
  for i, run in timed("In one call", () => in_one_call(starts)) {
    if (Run { ..run, changes: [] }) != expected[i] {
      Log.line("neuron {i} differs")
      return 1
    }
  }

  0
}

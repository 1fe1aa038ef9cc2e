// Times 20,000 copies of the Lorenz system against plain runs, and checks that they agree.

import ensemble { Lanes, Options, Run, Start }
import /tests/plain

const copies = 20_000

fn lorenz(_t: Lanes, y: [Lanes; 3], p: [Lanes; 1]) -> [Lanes; 3] {
  [10.0 * (y[1] - y[0]), y[0] * (p[0] - y[2]) - y[1], y[0] * y[1] - (8.0 / 3.0) * y[2]]
}

fn plain_lorenz(_t: F64, y: [F64; 3], p: [F64; 1]) -> [F64; 3] {
  [10.0 * (y[1] - y[0]), y[0] * (p[0] - y[2]) - y[1], y[0] * y[1] - (8.0 / 3.0) * y[2]]
}

// Prints the best of three times.
fn timed<n>(name: Str, work: fn() -> List<Run<n>> fails ensemble.Problem) -> List<Run<n>> {
  var runs = List<Run<n>>(), best = F64.infinity()
  for _ in 0..3 {
    began = Clock.monotonic()
    runs = work()
    best = min(best, (Clock.monotonic() - began).float_seconds())
  }

  tries = runs.sum(run => run.accepted + run.rejected)
  each_try = (best * 1e9 / F64(tries)).to_fixed(1)
  Console.print(
    "{name.pad_end(28)} {(best * 1e3).to_fixed(1).pad_start(6)} ms  {each_try} ns a step"
  )
  runs
}

fn does_lorenz_agree(output_count: Size) -> Bool {
  outputs = List.filled_by(output_count, i => 10.0 * F64(i + 1) / F64(output_count))
  var starts = List<Start<3, 1>>()
  for i in 0..copies {
    starts.push(Start {
      state: [1.0, 1.0, 1.0],
      parameters: [50.0 * F64(i) / F64(copies)],
      outputs,
    })
  }

  name = "Lorenz, {output_count.with_noun("output", "outputs")}"
  fast = timed(name, () => ensemble.solve(starts, lorenz))
  slow = timed(
    "{name}, plain",
    () => starts.map(start => plain.solve(start, plain_lorenz, Options<3> {})),
  )
  fast == slow
}

fn main() -> u8 {
  if does_lorenz_agree(1) and does_lorenz_agree(100) { return 0 }
  Log.line("the runs differ from the plain ones")
  1
}

// Pucks that land on a sloping wall and slide along it. The tests try a few, and `main` tries
// 1,000.

import ensemble { Lanes, Options, Run, Start }

const outputs = [20.0, 40.0, 100.0]

// The state is x, y and their two speeds. The wall bends upward at `bend`, and a stop is at 60.
fn slide(slopes: [F64], bend: F64, max_step: F64) -> List<Run<4>> {
  ensemble.solve_with_changes(
    slopes.map(m => Start { state: [0.0, 1.0, 1.0, -1.0], parameters: [m], outputs }),
    (_, y, _) => [y[2], y[3], Lanes.of(0.0), Lanes.of(0.0)],
    [:barrier(:falling), :stop(:rising)],
    (_, y, p) => [y[1] - p[0] * y[0] - (y[0] - Lanes.of(bend)).max(Lanes.of(0.0)), y[0] - 60.0],
    (_, _, y, p) => [y[0], y[1], y[2], p[0] * y[2]],
    Options<4> { max_step },
  )
}

// Returns those of `count` slopes, up to 1, whose pucks don't end as they should.
pub fn wrong_slopes(count: Size, bend: F64, max_step: F64) -> List<F64> {
  slopes = List.filled_by(count, i => F64(i + 1) / F64(count))
  var wrong = List<F64>()
  for i, run in slide(slopes, bend, max_step) {
    if not is_right(run, slopes[i], bend) { wrong.push(slopes[i]) }
  }

  wrong
}

fn is_right(run: Run<4>, slope: F64, bend: F64) -> Bool {
  ends_well = if bend < 60.0 {
    run.ending == :stalled(:chattering) and bend - 0.02 <= run.last.time <= bend + 1e-6
  } else {
    run.ending == :stopped(1) and run.last.time.is_near(60.0, 1e-6) and run.events.size == 2
  }

  is_on_wall = (run.samples + [run.last]).all(point => {
    [x, y, _, _] = point.state
    y.is_near(slope * x + max(x - bend, 0.0), 1e-9)
  })

  has_one_change = run.changes.size == 1 and run.changes[0].time.is_near(1.0 / (1.0 + slope), 1e-6)
  ends_well and is_on_wall and has_one_change and run.samples.size == 2
}

fn main() -> u8 {
  for (bend, max_step) in [(1e3, 0.01), (1e3, 0.1), (50.0, 0.01), (50.0, 1e3), (70.0, 1e3)] {
    if wrong_slopes(1000, bend, max_step).first() is some(slope) {
      Log.line("slope {slope} is wrong, with a bend at {bend} and a longest step of {max_step}")
      return 1
    }
  }

  0
}

// A system with every kind of trigger, and its plain twin, for comparing whole runs.

import ensemble { Lanes, Options, Run, Start, Trigger }
import random
import ./plain

// A driven ball on a spring, above a floor. The third component is the time of its next kick.
pub type Ball = Start<3, 4>

// The parameters are the gravity, the part of its speed that a bounce keeps, how far a kick moves
// it, and a height that's within rounding of the floor or well above it.
fn rates(t: Lanes, y: [Lanes; 3], p: [Lanes; 4]) -> [Lanes; 3] {
  [y[1], t.sin() - y[0] - p[0], Lanes.of(0.0)]
}

fn plain_rates(t: F64, y: [F64; 3], p: [F64; 4]) -> [F64; 3] { [y[1], t.sin() - y[0] - p[0], 0.0] }

fn conditions(t: Lanes, y: [Lanes; 3], p: [Lanes; 4]) -> [Lanes; 4] {
  [y[0] - 0.1, t - y[2], 3.0 * y[0] - 0.3 - p[3], y[1]]
}

fn plain_conditions(t: F64, y: [F64; 3], p: [F64; 4]) -> [F64; 4] {
  [y[0] - 0.1, t - y[2], 3.0 * y[0] - 0.3 - p[3], y[1]]
}

fn change(c: Int, t: Lanes, y: [Lanes; 3], p: [Lanes; 4]) -> [Lanes; 3] {
  match c {
    0 => [y[0].max(Lanes.of(0.1)), -p[1] * y[1], y[2]]
    1 => [y[0] + p[2], y[1] + p[2], t + 0.7]
    2 => [y[0], 0.9 * y[1], y[2]]
    else => [y[0] - p[2], y[1], y[2]]
  }
}

fn plain_change(c: Int, t: F64, y: [F64; 3], p: [F64; 4]) -> [F64; 3] {
  match c {
    0 => [max(y[0], 0.1), -p[1] * y[1], y[2]]
    1 => [y[0] + p[2], y[1] + p[2], t + 0.7]
    2 => [y[0], 0.9 * y[1], y[2]]
    else => [y[0] - p[2], y[1], y[2]]
  }
}

pub const outputs = [0.0, 0.35, 0.7, 1.0, 2.0, 2.5, 4.0]

// Some start on the floor or at rest, and a few are kicked to a NaN or an enormous height.
pub fn balls(count: Size, seed: Int) -> List<Ball> {
  var rng = random.new(seed), starts = List<Ball>()
  for _ in 0..count {
    state = [0.1 + F64(rng.below(3)) * rng.float(), F64(rng.below(3) - 1), 0.7 * F64(rng.below(2))]
    kept = [0.0, 0.05, 0.5, 0.9, 1.0][rng.below(5)]
    kick = [0.0, 0.0, 0.3, 0.5, 1.0, -0.2, -2.0, 1e308, F64.nan()][rng.below(9)]
    mark = [0.0, 1e-16, -1e-16, 1e-12, 0.6, 3.0][rng.below(6)]
    starts.push(Start { state, parameters: [8.0 * rng.float(), kept, kick, mark], outputs })
  }

  starts
}

pub fn solve(
  starts: [Ball],
  triggers: [Trigger; 4],
  options: Options<3>,
  skips: [Int; 4] = [0; 4],
) -> List<Run<3>> {
  ensemble.solve_with_changes(starts, rates, triggers, conditions, change, options, skips)
}

pub fn solve_plainly(
  start: Ball,
  triggers: [Trigger; 4],
  options: Options<3>,
  skips: [Int; 4] = [0; 4],
) -> Run<3> {
  plain.solve_with_changes(
    start,
    plain_rates,
    triggers,
    plain_conditions,
    plain_change,
    options,
    skips: skips,
  )
}

pub const usual_triggers: [Trigger; 4] = [
  :barrier(:falling),
  :change(:rising),
  :change(:either),
  :record(:either),
]

// What several of the test files use.

import ensemble { Lanes, Run, Trigger }

// The triggers that `solve_with_events` accepts.
pub type StopOrRecord = Trigger where it is :stop(_) | :record(_)

// Says that each number is right to 1e-5 of its size, or of 1 if it's smaller, and always to 1e-4.
pub fn is_close(found: [F64], expected: [F64]) -> Bool {
  if found.size != expected.size { return false }

  for i, x in expected {
    if not found[i].is_near(x, (1e-5 * x.abs()).clamp(1e-5, 1e-4)) { return false }
  }

  true
}

// Returns the times of a run's events, or of just one condition's.
pub fn times_of<n>(run: Run<n>, condition: Int? = none) -> List<F64> {
  run.events
    .filter(event => condition is none or condition == event.condition)
    .map(event => event.time)
}

pub fn conditions_of<n>(run: Run<n>) -> List<Int> { run.events.map(event => event.condition) }

// The rates of a copy with no forces on it. The state is x, y and their two speeds.
pub fn glide<p>(_t: Lanes, y: [Lanes; 4], _p: [Lanes; p]) -> [Lanes; 4] {
  [y[2], y[3], Lanes.of(0.0), Lanes.of(0.0)]
}

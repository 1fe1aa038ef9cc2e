// The terms that watching.stet's claims use.

part of watching

// The levels that `check` read in one slot.
internal spec fn Watch.checks_in<e>(self, slot: Slot) -> [[F64; e]; 4] {
  [
    column(@levels[1], slot),
    column(@levels[2], slot),
    column(@levels[3], slot),
    column(@levels[4], slot),
  ]
}

// The levels that it would read for one copy alone.
internal spec fn checks<n, p, e>(
  step: Step<n>,
  parameters: [F64; p],
  conditions: pure fn(Lanes, [Lanes; n], [Lanes; p]) -> [Lanes; e] uses nothing,
) -> [[F64; e]; 4] {
  (a, b, c) = (step.time_at(0.25), step.time_at(0.5), step.time_at(0.75))
  [
    alone(conditions, a, step.state_at(a), parameters),
    alone(conditions, b, step.state_at(b), parameters),
    alone(conditions, c, step.state_at(c), parameters),
    alone(conditions, step.end, step.end_state, parameters),
  ]
}

internal spec fn unless_nan<e>(ratio: F64, levels: [[F64; e]; 4]) -> F64 {
  if has_nan(levels) { F64.infinity() } else { ratio }
}

spec fn has_nan<e>(levels: [[F64; e]; 4]) -> Bool {
  any c in 0..e {
    levels[0][c].is_nan() or levels[1][c].is_nan() or levels[2][c].is_nan() or levels[3][c].is_nan()
  }
}

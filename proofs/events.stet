// The terms that events.stet's claims use.

part of events

// The levels that `check` read in one slot.
internal spec fn Watch.checks_in<e>(self, slot: Slot) -> [[F64; e]; 4] {
  [
    column(@levels[1], slot),
    column(@levels[2], slot),
    column(@levels[3], slot),
    column(@levels[4], slot),
  ]
}

// The levels that it would read for one copy alone.
internal spec fn checks<n, p, e>(
  step: Step<n>,
  parameters: [F64; p],
  conditions: pure fn(Lanes, [Lanes; n], [Lanes; p]) -> [Lanes; e] uses nothing,
) -> [[F64; e]; 4] {
  (a, b, c) = (step.time_at(0.25), step.time_at(0.5), step.time_at(0.75))
  [
    alone(conditions, a, step.state_at(a), parameters),
    alone(conditions, b, step.state_at(b), parameters),
    alone(conditions, c, step.state_at(c), parameters),
    alone(conditions, step.end, step.end_state, parameters),
  ]
}

internal spec fn unless_nan<e>(ratio: F64, levels: [[F64; e]; 4]) -> F64 {
  if has_nan(levels) { F64.infinity() } else { ratio }
}

spec fn has_nan<e>(levels: [[F64; e]; 4]) -> Bool {
  any c in 0..e {
    levels[0][c].is_nan() or levels[1][c].is_nan() or levels[2][c].is_nan() or levels[3][c].is_nan()
  }
}

// Among the first `done` crossings, one is skipped just when its copy has had fewer of that trigger
// before it than its count. Each count has gone down by those that were skipped.
spec fn is_counted_off<e>(
  before: [Crossing],
  after: [Crossing],
  counts: [[Int; e]; capacity],
  left: [[Int; e]; capacity],
  done: Int,
) -> Bool {
  require 0 <= done <= before.size

  after.size == before.size
    and (every j, crossing in after {
      Crossing { slot, condition, is_skipped, .. } = crossing
      identical(crossing, Crossing { ..before[j], is_skipped })
        and (j >= done
          or (0 <= condition < e
            and is_skipped == (tally(before[..j], slot, condition) < counts[slot][condition])))
    })
    and every slot in 0..capacity {
      every c in 0..e {
        left[slot][c]
          == counts[slot][c] - min(tally(before[..done], slot, c), max(counts[slot][c], 0))
      }
    }
}

spec fn tally(crossings: [Crossing], slot: Int, c: Int) -> Int {
  crossings.count(crossing => crossing.slot == slot and crossing.condition == c)
}

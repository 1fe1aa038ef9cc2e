// The terms that events.stet's claims use.

part of events

// Among the first `done` crossings, one is skipped just when its copy has had fewer of that trigger
// before it than its count. Each count has gone down by those that were skipped.
spec fn is_counted_off<e>(
  before: [Crossing],
  after: [Crossing],
  counts: [[Int; e]; capacity],
  left: [[Int; e]; capacity],
  done: Int,
) -> Bool {
  require 0 <= done <= before.size

  after.size == before.size
    and (every j, crossing in after {
      Crossing { slot, condition, is_skipped, .. } = crossing
      identical(crossing, Crossing { ..before[j], is_skipped })
        and (j >= done
          or (0 <= condition < e
            and is_skipped == (tally(before[..j], slot, condition) < counts[slot][condition])))
    })
    and every slot in 0..capacity {
      every c in 0..e {
        left[slot][c]
          == counts[slot][c] - min(tally(before[..done], slot, c), max(counts[slot][c], 0))
      }
    }
}

spec fn tally(crossings: [Crossing], slot: Int, c: Int) -> Int {
  crossings.count(crossing => crossing.slot == slot and crossing.condition == c)
}

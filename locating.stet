// Locates crossings, and adds them to their runs as events.
//
// A step only notes that a condition reached zero between two times. The searches for the exact
// times wait until there's a block of them, so that they too use every lane.

part proofs/locating

import cpu/simd512
import ./ensemble { Event, Run }
import ./events { Crossing }
import ./lanes { Lanes, width }
import ./method { Steps }
import ./past { RunKind, Skipped }
import ./roots { Brackets }
import ./rows { Row, Slot, capacity, column, load, load_all, set_column, store, store_all, zeros }

// Crossings that are waiting to be located, one in each of the first `count` slots.
internal type Searches<n, p> {
  count: Int where 0 <= it <= capacity,
  run: [Int; capacity],
  condition: [Int; capacity],
  is_skipped: [Bool; capacity],
  side: Row,  // This is -1 for a rising level, which is searched as a falling one.
  brackets: Brackets,
  steps: Steps<n>,  // Only their curves are set.
  parameters: [Row; p],
}

internal inline fn Searches.new<n, p>() -> Searches<n, p> {
  Searches {
    count: 0,
    run: [0; capacity],
    condition: [0; capacity],
    is_skipped: [false; capacity],
    side: zeros,
    brackets: Brackets(),
    steps: Steps(),
    parameters: [zeros; p],
  }
}

internal inline fn Searches.is_full<n, p>(self) -> Bool { @count == capacity }

internal inline fn Searches.add<n, p>(
  edit self,
  crossing: Crossing,
  run: Int,
  steps: Steps<n>,
  parameters: [Row; p],
) {
  claim every i: Int {
    @waiting(i, @count)
      == (old self).waiting(i, old @count)
        + if i == run and not crossing.is_skipped { [crossing.condition] } else { [] }
  }

  Crossing { slot, condition, before, after, is_skipped } = crossing
  at: Slot = @count
  side = if before.level > after.level { 1.0 } else { -1.0 }
  @count += 1
  @run[at] = run
  @condition[at] = condition
  @is_skipped[at] = is_skipped
  @side[at] = side
  @brackets.set(at, before.time, after.time, side * before.level, side * after.level)
  @steps.copy_curve(at, steps, slot)
  set_column(edit @parameters, at, column(parameters, slot))
}

// Locates the waiting crossings, and adds each to its run, or to its past if it's skipped.
internal simd fn Searches.finish<n, p, e>(
  edit self,
  edit runs: [Run<n>],
  edit kind: RunKind<e>,
  conditions: pure fn(Lanes, [Lanes; n], [Lanes; p]) -> [Lanes; e] uses nothing,
) {
  claim @is_empty()
  claim every i in 0..runs.size {
    @noted(i, runs[i].events) == (old self).noted(i, (old runs)[i].events)
  }

  claim differ_only_in_events(runs, old runs)

  simd512.enable()
  @brackets.narrow(@count, (tile, time) => {
    levels = conditions(time, @steps.state_at(tile, time), load_all(@parameters, tile))
    var chosen = levels[0]
    for c in 1..e {
      chosen = Lanes.by(k => if @condition[width * tile + k] == c {
        levels[c].lane[k]
      } else {
        chosen.lane[k]
      })
    }

    load(@side, tile) * chosen
  })

  var times = zeros, states = [zeros; n]
  for tile in 0..(@count + width - 1) / width {
    time = @brackets.times(tile)
    store(edit times, tile, time)
    store_all(edit states, tile, @steps.state_at(tile, time))
  }

  for slot in 0..@count {
    invariant differ_only_in_events(runs, old runs)
    invariant every i in 0..runs.size {
      conditions_of(runs[i].events)
        == conditions_of((old runs)[i].events) + (old self).waiting(i, slot)
    }

    (condition, time) = (@condition[slot], times[slot])
    if @is_skipped[slot] {
      kind.pasts()[@run[slot]].skipped.push(Skipped { condition, time })
    } else {
      runs[@run[slot]].events.push(Event { condition, time, state: column(states, slot) })
    }
  }

  @count = 0
}

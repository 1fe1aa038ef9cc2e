// Refuses a function that treats one lane differently from another.
//
// Only one that has captured a Lanes from an outer call can do that. Its own call returns plain
// floats, so it would read one of the outer copies' numbers, and hand it to all of them.

import ./ensemble { Run, Start }
import ./lanes { Lanes, spread }
import ./method { Steps }
import ./rows { Row, Slot, column }

// Panics unless each result is the same in every lane, as it has to be if each lane had the same
// copy. A failure wouldn't do, since the outer function has to catch that and return some number.
internal inline fn check_results<m>(results: [Lanes; m]) {
  for result in results {
    first = result.lane[0]
    if not result.lane.all(x => x == first or (x.is_nan() and first.is_nan())) {
      panic(
        "a function uses Lanes from an outer call, which would mix copies, so make the inner call within Lanes.map"
      )
    }
  }
}

// Tries the functions with one copy in every lane.
simd fn check_point<n, p, e>(
  time: F64,
  state: [F64; n],
  parameters: [F64; p],
  rates: pure fn(Lanes, [Lanes; n], [Lanes; p]) -> [Lanes; n] uses nothing,
  conditions: pure fn(Lanes, [Lanes; n], [Lanes; p]) -> [Lanes; e] uses nothing,
) {
  check_results(rates(Lanes.of(time), spread(state), spread(parameters)))
  check_results(conditions(Lanes.of(time), spread(state), spread(parameters)))
}

// Tries them at a call's first start and its last copy's end, which no check of a step may reach.
internal fn check_ends<n, p, e>(
  starts: [Start<n, p>],
  runs: [Run<n>],
  rates: pure fn(Lanes, [Lanes; n], [Lanes; p]) -> [Lanes; n] uses nothing,
  conditions: pure fn(Lanes, [Lanes; n], [Lanes; p]) -> [Lanes; e] uses nothing,
) {
  end = runs.last()?.last else return
  check_point(starts[0].time, starts[0].state, starts[0].parameters, rates, conditions)
  check_point(end.time, end.state, starts[runs.size - 1].parameters, rates, conditions)
}

// Tries them at `count` points on the straight line through a slot's step, of which one is its end.
internal inline fn check_step<n, p, e>(
  steps: Steps<n>,
  slot: Slot,
  count: Int,
  parameters: [Row; p],
  rates: pure fn(Lanes, [Lanes; n], [Lanes; p]) -> [Lanes; n] uses nothing,
  conditions: pure fn(Lanes, [Lanes; n], [Lanes; p]) -> [Lanes; e] uses nothing,
) {
  for j in 0..count {
    back = F64(j) / F64(count)
    var state = column(steps.end_state, slot)
    for i in 0..n { state[i] += back * (steps.start_state[i][slot] - state[i]) }
    time = steps.end[slot] - back * steps.size[slot]
    check_point(time, state, column(parameters, slot), rates, conditions)
  }
}

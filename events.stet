// Watches each copy's conditions through its steps, and locates the events.
//
// A step only notes that a condition reached zero between two times. The searches for the exact
// times wait until there's a block of them, so that they too use every lane.

import cpu/simd512
import ./control { smaller }
import ./ensemble { Direction, Event, Run, Trigger }
import ./lanes { Lane, Lanes, Mask, column, set_column, width }
import ./method { Curve }
import ./quartic
import ./roots { Bracket }

// The conditions' levels at a step's start, its three quarter points and its end.
internal data Checks<e> { times: [Lanes; 5], levels: [[Lanes; e]; 5] }

internal inline fn check_step<n, e>(
  curve: Curve<n>,
  first_levels: [Lanes; e],
  conditions: pure fn(Lanes, [Lanes; n]) -> [Lanes; e] uses nothing,
) -> Checks<e> {
  var times = [curve.start; 5], levels = [first_levels; 5]
  for j in 1..4 {
    times[j] = curve.start + (curve.end - curve.start) * (0.25 * F64(j))
    levels[j] = conditions(times[j], curve.at(times[j]))
  }

  times[4] = curve.end
  levels[4] = conditions(curve.end, curve.end_state)
  Checks { times, levels }
}

// A NaN has no sign, and could hide an event. So it fails the step, as a NaN in the rates does.
internal inline fn Checks.with_nans_rejected<e>(self, ratio: Lanes) -> Lanes {
  claim every k in 0..width {
    if result.lane[k] <= 1.0 { ratio.lane[k] <= 1.0 }
  }

  var worst = ratio
  for c in 0..e {
    for j in 1..5 {
      worst =
        @levels[j][c].map_with(worst, (level, r) => if level.is_nan() { F64.infinity() } else { r })
    }
  }

  worst
}

// Returns the quartic through condition `c`'s levels. The curve is a quartic too, so this is exact
// for a condition that's linear in the time and the state, and close for any smooth one.
inline fn Checks.fit<e>(self, c: Int) -> [Lanes; 5] {
  quartic.through([@levels[0][c], @levels[1][c], @levels[2][c], @levels[3][c], @levels[4][c]])
}

// Returns the lanes in which condition `c` may have been zero during the step.
inline fn Checks.suspects<e>(self, c: Int, fit: [Lanes; 5]) -> Mask {
  side = @levels[0][c].if_positive(Lanes.of(1.0), Lanes.of(-1.0))
  var least = side * @levels[0][c]
  for j in 1..5 { least = (side * @levels[j][c]).map_with(least, smaller) }
  for j in 1..4 { least = (side * fit[j]).map_with(least, smaller) }
  lanes.matching(k => least.lane[k] <= 0.0)
}

// One copy's condition at one time.
internal data Reading { time: F64, level: F64 }

// Lists condition `c`'s readings in lane `k`, in order. A level can cross zero and come back
// between two checks, as when a ball just clears a ceiling, so it's also read where it turns.
inline fn Checks.list_readings<e>(
  self,
  c: Int,
  k: Lane,
  fit: [F64; 5],
  edit readings: List<Reading>,
  levels_at: fn(Lanes) -> [Lanes; e],
) {
  readings.clear()
  for j in 0..5 {
    readings.push(Reading { time: @times[j].lane[k], level: @levels[j][c].lane[k] })
  }

  if not quartic.may_have_several_roots(fit) { return }

  (start, end) = (@times[0].lane[k], @times[4].lane[k])
  for fraction in quartic.turning_points(fit) {
    time = smaller(start + (end - start) * fraction, end)
    level = levels_at(Lanes.of(time))[c].lane[k]
    if not level.is_nan() { readings.push(Reading { time, level }) }
  }

  readings.sort_by(reading => reading.time)
}

// Two neighboring readings that have an event between them.
internal data Crossing { lane: Lane, condition: Int, before: Reading, after: Reading }

// What a block remembers of its conditions from one step to the next.
internal data Watch<e> {
  levels: [Lanes; e],
  leaving: [Mask; e],  // The lanes in which each started at zero, and isn't yet clear of it.
}

internal inline fn Watch.begin<e>(edit self, k: Lane, levels: [F64; e]) {
  set_column(edit @levels, k, levels)
  for c in 0..e {
    @leaving[c] = (@leaving[c] & ~lanes.only(k)) | (u64(levels[c] == 0.0) << k)
  }
}

// Passes on each crossing in the accepted steps, and returns the lanes that have to stop.
// `readings` is scratch space.
internal inline fn Watch.scan<e>(
  edit self,
  checks: Checks<e>,
  accepted: Mask,
  triggers: [Trigger; e],
  edit readings: List<Reading>,
  levels_at: fn(Lanes) -> [Lanes; e],
  found: fn(Crossing),
) -> Mask {
  var stopped: Mask = 0
  for c in 0..e {
    fit = checks.fit(c)
    var suspects = accepted & (checks.suspects(c, fit) | @leaving[c])
    while suspects != 0 {
      k = lanes.take_first(edit suspects)
      checks.list_readings(c, k, column(fit, k), edit readings, levels_at)
      last = readings.size - 1
      is_lifting = lanes.has(@leaving[c], k) and is_steep(readings[0].level, readings[last].level)
      if is_lifting { readings.remove_range(1, last) }

      for j in 1..readings.size {
        (before, after) = (readings[j - 1], readings[j])
        if before.level != 0.0 and not is_lifting { @leaving[c] &= ~lanes.only(k) }
        is_fresh = before.level == 0.0 and lanes.has(@leaving[c], k)
        if is_event(triggers[c], before.level, after.level, is_fresh) {
          found(Crossing { lane: k, condition: c, before, after })
          if triggers[c] is :stop(_) { stopped |= lanes.only(k) }
        }
      }
    }

    @levels[c] = Lanes.by(k => if lanes.has(accepted, k) {
      checks.levels[4][c].lane[k]
    } else {
      @levels[c].lane[k]
    })
  }

  stopped
}

// A level that leaves zero like a high power of time grows so steeply that the curve can't follow
// it, and dips back across zero. Until that's over, only the ends of its steps are believed.
inline fn is_steep(start: F64, end: F64) -> Bool {
  if start == 0.0 { end != 0.0 } else { end / start > 100.0 }
}

// Says whether there's an event between two levels. `is_fresh` means that the condition has been
// zero ever since the copy started. Leaving zero is then an event if it goes the one way that's
// watched, so that a ball dropped at ground level stops, and one that's thrown up doesn't.
inline fn is_event(trigger: Trigger, before: F64, after: F64, is_fresh: Bool) -> Bool {
  (falls, rises) = (before > 0.0 and after <= 0.0, before < 0.0 and after >= 0.0)
  match direction(trigger) {
    :falling => falls or (is_fresh and after < 0.0)
    :rising => rises or (is_fresh and after > 0.0)
    :either => falls or rises
  }
}

inline fn direction(trigger: Trigger) -> Direction {
  match trigger {
    :stop(way) | :record(way) => way
  }
}

// Events that are waiting to be located, one in each of the first `count` lanes.
internal type Searches<n, p> {
  count: Int,
  run: [Int; width],
  condition: [Int; width],
  side: Lanes,  // This is -1 for a rising level, which is searched as a falling one.
  bracket: Bracket,
  curve: Curve<n>,
  parameters: [Lanes; p],
}

internal inline fn Searches.new<n, p>() -> Searches<n, p> {
  zero = Lanes.of(0.0)
  Searches {
    count: 0,
    run: [0; width],
    condition: [0; width],
    side: zero,
    bracket: Bracket { low: zero, high: zero, low_level: zero, high_level: zero },
    curve: Curve { start: zero, end: zero, end_state: [zero; n], terms: [[zero; n]; 5] },
    parameters: [zero; p],
  }
}

internal inline fn Searches.is_full<n, p>(self) -> Bool { @count == width }

internal inline fn Searches.add<n, p>(
  edit self,
  crossing: Crossing,
  run: Int,
  curve: Curve<n>,
  parameters: [Lanes; p],
) {
  k = crossing.lane
  at: Lane = @count
  @count += 1
  @run[at] = run
  @condition[at] = crossing.condition

  side = if crossing.before.level > crossing.after.level { 1.0 } else { -1.0 }
  @side.lane[at] = side
  @bracket.low.lane[at] = crossing.before.time
  @bracket.high.lane[at] = crossing.after.time
  @bracket.low_level.lane[at] = side * crossing.before.level
  @bracket.high_level.lane[at] = side * crossing.after.level

  @curve.start.lane[at] = curve.start.lane[k]
  @curve.end.lane[at] = curve.end.lane[k]
  set_column(edit @curve.end_state, at, column(curve.end_state, k))
  for j in 0..5 {
    set_column(edit @curve.terms[j], at, column(curve.terms[j], k))
  }

  set_column(edit @parameters, at, column(parameters, k))
}

// Locates the waiting events, and adds each to its run.
internal simd fn Searches.finish<n, p, e>(
  edit self,
  edit runs: [Run<n>],
  conditions: pure fn(Lanes, [Lanes; n], [Lanes; p]) -> [Lanes; e] uses nothing,
) {
  simd512.enable()
  times = roots.locate(@bracket, time => {
    levels = conditions(time, @curve.at(time), @parameters)
    var chosen = Lanes.of(0.0)
    for c in 0..e {
      chosen = Lanes.by(k => if @condition[k] == c { levels[c].lane[k] } else { chosen.lane[k] })
    }

    @side * chosen
  })

  states = @curve.at(times)
  for k in 0..@count {
    event = Event { condition: @condition[k], time: times.lane[k], state: column(states, k) }
    runs[@run[k]].events.push(event)
  }

  @count = 0
}

// Watches each copy's conditions through its steps, and finds their crossings.

part proofs/events

import cpu/simd512
import ./approach
import ./contact { Contact }
import ./control { larger, smaller }
import ./doubts { certainty }
import ./ensemble { Direction, Trigger }
import ./hop
import ./lanes { Lanes, alone, is_lanewise, several, width }
import ./lift { Lift }
import ./method { Step, Steps }
import ./quartic
import ./rows { Mask, Row, Slot, Tile, Tiles, capacity, column, load, load_all, store, zeros }
import ./standing { Standing, Standings, are_others_same }

// What a block knows of its conditions.
internal data Watch<e> {
  levels: [[Row; e]; 5],  // At each step's start, its three quarter points and its end.
  margin: [Row; e],       // This is above zero if the quartic through the levels keeps to one side.
  dip_risk: [Row; e],     // This is above zero if it may have reached zero between its readings.
}

internal inline fn Watch.new<e>() -> Watch<e> {
  Watch { levels: [[zeros; e]; 5], margin: [zeros; e], dip_risk: [zeros; e] }
}

// Reads the levels through the steps of the first few tiles, whose curves have to be fitted.
internal simd fn Watch.check<e, n, p>(
  edit self,
  steps: Steps<n>,
  tiles: Tiles,
  parameters: [Row; p],
  conditions: pure fn(Lanes, [Lanes; n], [Lanes; p]) -> [Lanes; e] uses nothing,
) {
  claim identical(@levels[0], (old self).levels[0])
  claim every slot in 0..width * tiles {
    if is_lanewise(conditions) and steps.is_fitted(slot) {
      identical(@checks_in(slot), checks(steps.step_in(slot), column(parameters, slot), conditions))
    }
  }

  simd512.enable()
  for tile in 0..tiles { @check_tile(steps, tile, parameters, conditions) }
}

inline fn Watch.check_tile<e, n, p>(
  edit self,
  steps: Steps<n>,
  tile: Tile,
  parameters: [Row; p],
  conditions: pure fn(Lanes, [Lanes; n], [Lanes; p]) -> [Lanes; e] uses nothing,
) {
  claim identical(@levels[0], (old self).levels[0])
  claim every slot in 0..capacity {
    if slot / width != tile {
      identical(@checks_in(slot), (old self).checks_in(slot))
    } else if is_lanewise(conditions) and steps.is_fitted(slot) {
      identical(@checks_in(slot), checks(steps.step_in(slot), column(parameters, slot), conditions))
    }
  }

  for j in 1..4 {
    time = steps.time_at(tile, 0.25 * F64(j))
    rows.evaluate(edit @levels[j], tile, conditions, time, steps.state_at(tile, time), parameters)
  }

  (end, state) = (load(steps.end, tile), load_all(steps.end_state, tile))
  rows.evaluate(edit @levels[4], tile, conditions, end, state, parameters)
}

// A NaN has no sign, and could hide an event. So it fails the step, as a NaN in the rates does.
internal inline fn Watch.with_nans_rejected<e>(self, tile: Tile, ratio: Lanes) -> Lanes {
  claim every k in 0..width {
    if result.lane[k] <= 1.0 { ratio.lane[k] <= 1.0 }
  }

  claim every slot in 0..capacity {
    if slot / width == tile {
      identical(result.lane[slot % width], unless_nan(ratio.lane[slot % width], @checks_in(slot)))
    }
  }

  var worst = ratio
  for c in 0..e {
    for j in 1..5 {
      worst = load(@levels[j][c], tile)
        .map_with(worst, (level, r) => if level.is_nan() { F64.infinity() } else { r })
    }
  }

  worst
}

// Sets a tile's margins, from the quartic through each condition's levels. The curve is a quartic
// too, so that's exact for a condition that's linear in the time and the state, and close for any
// smooth one.
internal inline fn Watch.measure<e>(edit self, tile: Tile) {
  for c in 0..e {
    margin = Lanes.by(k => margin_of(@levels_in(c, width * tile + k)))
    store(edit @margin[c], tile, margin)
  }
}

inline fn margin_of(levels: [F64; 5]) -> F64 {
  [a, b, c, d, e] = levels
  [_, f, g, h, _] = quartic.through(levels)
  side = if a > 0.0 { 1.0 } else { -1.0 }
  least = smaller(side * e, smaller(side * d, smaller(side * c, smaller(side * b, side * a))))
  smaller(side * h, smaller(side * g, smaller(side * f, least)))
}

// Sets the risks of a dip in the first few tiles, once their levels are read. Five readings don't
// show a turn that's close to a step's end, so this takes one more just inside each end.
internal simd fn Watch.weigh_dips<e, n, p>(
  edit self,
  steps: Steps<n>,
  tiles: Tiles,
  parameters: [Row; p],
  conditions: pure fn(Lanes, [Lanes; n], [Lanes; p]) -> [Lanes; e] uses nothing,
) {
  simd512.enable()
  for tile in 0..tiles {
    (start, end) = (load(steps.start, tile), load(steps.end, tile))
    inset = start.map_with(end, approach.inset)
    (first, last, part) = (start + inset, end - inset, 4.0 * inset / (end - start))
    early = conditions(first, steps.state_at(tile, first), load_all(parameters, tile))
    late = conditions(last, steps.state_at(tile, last), load_all(parameters, tile))
    for c in 0..e {
      risk = Lanes.by(k => {
        levels = @levels_in(c, width * tile + k)
        if approach.may_dip(levels, early[c].lane[k], late[c].lane[k], part.lane[k]) {
          1.0
        } else {
          0.0
        }
      })

      store(edit @dip_risk[c], tile, risk)
    }
  }
}

inline fn Watch.levels_in<e>(self, c: Int, slot: Slot) -> [F64; 5] {
  [
    @levels[0][c][slot],
    @levels[1][c][slot],
    @levels[2][c][slot],
    @levels[3][c][slot],
    @levels[4][c][slot],
  ]
}

// One copy's condition at one time.
internal data Reading { time: F64, level: F64 }

// Two neighboring readings that have a crossing between them. It's an event unless it's skipped.
internal data Crossing {
  slot: Slot,
  condition: Int,
  before: Reading,
  after: Reading,
  is_skipped: Bool = false,
}

// A level's new standing at the end of a step. If it has left a contact, `departure` is its first
// reading that's clear of zero.
internal data Move { slot: Slot, condition: Int, to: Standing, departure: Reading? = none }

// What a scan finds in a block's steps.
internal data Findings { crossings: List<Crossing> = [], moves: List<Move> = [] }

// Marks the crossings that are passed over, and takes them off their copies' counts. One copy's
// crossings of one trigger have to be in order of time, as a scan finds them.
internal inline fn count_off<e>(edit crossings: [Crossing], edit skips: [[Int; e]; capacity]) {
  claim is_counted_off(old crossings, crossings, old skips, skips, crossings.size)

  for at, edit crossing in crossings {
    invariant is_counted_off(old crossings, crossings, old skips, skips, at)

    crossing.is_skipped = passes_over(edit skips[crossing.slot][crossing.condition])
  }
}

// Says whether a trigger's next crossing is passed over, and if so takes it off what's `left`.
internal inline fn passes_over(edit left: Int) -> Bool {
  if left <= 0 { return false }
  left -= 1
  true
}

// Returns the `j`th of the five readings that every step takes.
internal inline fn Watch.reading<e, n>(
  self,
  steps: Steps<n>,
  c: Int,
  slot: Slot,
  j: Int,
) -> Reading {
  inner = steps.start[slot] + steps.size[slot] * (0.25 * F64(j))
  time = if j == 0 { steps.start[slot] } else if j == 4 { steps.end[slot] } else { inner }
  Reading { time, level: @levels[j][c][slot] }
}

// Adds what's in the accepted steps to `found`. `firsts` are the copies that have had no step
// before.
internal inline fn Watch.scan<e, n>(
  self,
  steps: Steps<n>,
  accepted: Mask,
  firsts: Mask,
  triggers: [Trigger; e],
  edit standings: Standings<e>,
  edit found: Findings,
  levels_at: fn(Tile, Lanes) -> [Lanes; e],
  doubt_at: fn(Slot, Int, F64) -> F64,
  contact_doubt_at: fn(Slot, Int, F64) -> F64,
  rough_level: fn(Slot, Int) -> F64,
) {
  claim adds_only(old found, found, accepted)
  claim are_others_same(standings, old standings, accepted)

  for c in 0..e {
    near = rows.matching(slot => (@margin[c][slot] <= 0.0) | (@dip_risk[c][slot] > 0.0))
    var suspects = accepted & (near | @not_growing(c, standings))
    while suspects != 0 {
      invariant rows.has_all(accepted, suspects) and adds_only(old found, found, accepted)

      slot = rows.take_first(edit suspects)
      (tile, k, is_first) = (slot / width, slot % width, rows.has(firsts, slot))
      if standings.at(c, slot) is :in_contact(was) {
        var touch = was
        @scan_contact(
          steps,
          c,
          slot,
          is_first,
          triggers[c],
          edit touch,
          edit found,
          time => levels_at(tile, Lanes.of(time))[c].lane[k],
          time => contact_doubt_at(slot, c, time),
        )
        standings.set(c, slot, :in_contact(touch))
      } else {
        @scan_slot(
          steps,
          c,
          slot,
          is_first,
          triggers[c],
          standings.at(c, slot),
          edit found,
          time => levels_at(tile, Lanes.of(time))[c].lane[k],
          time => doubt_at(slot, c, time),
          () => rough_level(slot, c),
        )
      }
    }
  }
}

// Returns the slots in which a level is doubted, and doesn't move further from zero in this step.
inline fn Watch.not_growing<e>(self, c: Int, standings: Standings<e>) -> Mask {
  var left = standings.doubted[c], slots: Mask = 0
  while left != 0 {
    slot = rows.take_first(edit left)
    grows = standings.at(c, slot) is :leaving(lift)
      and lift.grows(@levels[0][c][slot], @levels[4][c][slot])
    rows.add_if(edit slots, slot, not grows)
  }

  slots
}

// A level that has just fired has no event for leaving zero, but may come back within the step. If
// it leaves through a barrier, that's noted as a crossing to end the leg, and the contact remains.
inline fn Watch.scan_contact<e, n>(
  self,
  steps: Steps<n>,
  c: Int,
  slot: Slot,
  is_first: Bool,
  trigger: Trigger,
  edit touch: Contact,
  edit found: Findings,
  level_at: fn(F64) -> F64,
  doubt_at: fn(F64) -> F64,
) {
  claim adds_only(old found, found, rows.only(slot))

  checks = List.filled_by(5, j => @reading(steps, c, slot, j))
  first = checks[0]
  if not is_first and checks.any(check => check.level != first.level) {
    touch.rounding = larger(doubt_at(first.time), touch.rounding)
  }

  readings = touch.believed(checks, is_first, level_at, doubt_at)
  departure = readings.first() else {
    touch.drift_to(checks[4].level)
    return
  }

  if touch.side * departure.level < 0.0 {
    time = touch.shortly_before(first.time, departure, level_at)
    before = Reading { time, level: 0.0 }
    found.crossings.push(Crossing { slot, condition: c, before, after: departure })
    return
  }

  for j in 1..readings.size {
    (before, after) = (readings[j - 1], readings[j])
    if is_event(trigger, before.level, after.level, false) {
      found.crossings.push(Crossing { slot, condition: c, before, after })
    }
  }

  // It may go on lifting off in the next step, unless it's back at zero.
  to = standing.on_side(Lift {}, readings[readings.size - 1].level.sign())
  found.moves.push(Move { slot, condition: c, to, departure })
}

inline fn Watch.scan_slot<e, n>(
  self,
  steps: Steps<n>,
  c: Int,
  slot: Slot,
  is_first: Bool,
  trigger: Trigger,
  was: Standing,
  edit found: Findings,
  level_at: fn(F64) -> F64,
  doubt_at: fn(F64) -> F64,
  rough_level: fn() -> F64,
) {
  claim adds_only(old found, found, rows.only(slot))

  levels = @levels_in(c, slot)
  (first, last) = (@reading(steps, c, slot, 0), @reading(steps, c, slot, 4))
  var top: Reading? = none
  if is_first and first.level == 0.0 {
    top = hop.find(first, @reading(steps, c, slot, 1), last, level_at, reading => {
      reading.level.abs() > certainty * doubt_at(reading.time)
    })
  }

  // A level that's at zero and has yet to leave isn't coming toward it.
  may_dip = @dip_risk[c][slot] > 0.0 and not (was is :leaving(_) and first.level == 0.0)
  var closely = List<Reading>()
  if quartic.may_have_several_roots(quartic.through(levels)) or may_dip or top is not none {
    closely = @close_readings(steps, c, slot, top, may_dip, level_at, doubt_at)
  }

  if was is :leaving(lift) {
    var known = lift
    is_end_believed = known.judge_end(first.time, last, level_at, rough_level)
    if not is_end_believed or known.is_steep(first.level, last.level) {
      inner = known.believed(closely, doubt_at)
      scan_lift(
        c,
        slot,
        known,
        first,
        inner,
        if is_end_believed { last } else { none },
        trigger,
        edit found,
      )
      return
    }

    if not known.grows(first.level, last.level) {
      found.moves.push(Move { slot, condition: c, to: :ordinary })
    }
  }

  // In the usual case, the five readings tell all.
  if closely.is_empty() {
    for j in 0..4 {
      if is_event(trigger, levels[j], levels[j + 1], false) {
        (before, after) = (@reading(steps, c, slot, j), @reading(steps, c, slot, j + 1))
        found.crossings.push(Crossing { slot, condition: c, before, after })
      }
    }
  }

  for j in 1..closely.size {
    (before, after) = (closely[j - 1], closely[j])
    if is_event(trigger, before.level, after.level, false) {
      found.crossings.push(Crossing { slot, condition: c, before, after })
    }
  }
}

// Follows a level that's leaving zero through those of a step's readings that are believed.
inline fn scan_lift(
  c: Int,
  slot: Slot,
  lift: Lift,
  first: Reading,
  inner: [Reading],
  last: Reading?,
  trigger: Trigger,
  edit found: Findings,
) {
  claim adds_only(old found, found, rows.only(slot))

  var known = lift
  var before = Reading { ..first, level: known.as_believed(first.level) }
  for j in 0..=inner.size {
    after = inner.get(j) else last else break
    if is_event(trigger, before.level, after.level, known.side == 0.0) {
      found.crossings.push(Crossing { slot, condition: c, before, after })
    }

    if after.level != 0.0 { known.side = after.level.sign() }
    before = after
  }

  has_come_back = before.level == 0.0 and known.side != 0.0
  found.moves.push(Move {
    slot,
    condition: c,
    to: if has_come_back { :ordinary } else { :leaving(known) },
  })
}

// A level can cross zero and come back between two readings, as when a ball just clears a ceiling,
// so this also reads it where its quartic turns, at its nearest approach, and at the `top` of any
// hop.
inline fn Watch.close_readings<e, n>(
  self,
  steps: Steps<n>,
  c: Int,
  slot: Slot,
  top: Reading?,
  may_dip: Bool,
  level_at: fn(F64) -> F64,
  doubt_at: fn(F64) -> F64,
) -> List<Reading> {
  (start, end) = (steps.start[slot], steps.end[slot])
  var readings = List.filled_by(5, j => @reading(steps, c, slot, j))
  if top is some(reading) { readings.push(reading) }

  fit = quartic.through(@levels_in(c, slot))
  if quartic.may_have_several_roots(fit) {
    for fraction in quartic.turning_points(fit) {
      time = smaller(start + (end - start) * fraction, end)
      level = level_at(time)
      if not level.is_nan() { readings.push(Reading { time, level }) }
    }
  }

  if may_dip {
    dip = approach.dip(readings, level_at, doubt_at)
    if dip is some(reading) { readings.push(reading) }
  }

  readings.sort_by(reading => reading.time)
  readings
}

// Says whether there's an event between two levels. `is_fresh` means that the condition has been
// zero ever since the copy started. Leaving zero is then an event if it goes the one way that's
// watched, so that a ball dropped at ground level stops, and one that's thrown up doesn't.
internal inline fn is_event(trigger: Trigger, before: F64, after: F64, is_fresh: Bool) -> Bool {
  (falls, rises) = (before > 0.0 and after <= 0.0, before < 0.0 and after >= 0.0)
  match direction(trigger) {
    :falling => falls or (is_fresh and after < 0.0)
    :rising => rises or (is_fresh and after > 0.0)
    :either => falls or rises
  }
}

internal inline fn direction(trigger: Trigger) -> Direction {
  match trigger {
    :stop(way) | :record(way) | :change(way) | :barrier(way) => way
  }
}

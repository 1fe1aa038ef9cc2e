// Finds one level's crossings in one step, and its standing at the step's end.
//
// Each standing has its own way to choose the readings that it believes. The crossings are between
// those.

part proofs/scanning

import ./approach
import ./contact { Contact }
import ./control { larger, smaller }
import ./doubts { certainty }
import ./ensemble { Trigger }
import ./events { Crossing, Reading }
import ./hop
import ./lift { Lift }
import ./quartic
import ./rows { Mask, Slot, capacity }
import ./standing { Standing, Standings }

// One copy's level through one accepted step.
internal data Track {
  slot: Slot,
  condition: Int,
  trigger: Trigger,
  checks: [Reading; 5],  // At the step's start, its three quarter points and its end.
  is_first_step: Bool,   // The copy has had no step since its start, or its latest change.
  may_dip: Bool,         // It may have reached zero between its checks.
}

// A level's new standing at the end of a step. If it has left a contact, `departure` is its first
// reading that's clear of zero.
internal data Move { slot: Slot, condition: Int, to: Standing, departure: Reading? = none }

// What the scans find in a block's steps.
internal data Findings { crossings: List<Crossing> = [], moves: List<Move> = [] }

internal inline fn make_moves<e>(moves: [Move], edit standings: Standings<e>) {
  claim every c in 0..e {
    every slot in 0..capacity {
      moves.any(move => move.slot == slot)
        or identical(standings.at(c, slot), (old standings).at(c, slot))
    }
  }

  for count, move in moves {
    invariant every c in 0..e {
      every slot in 0..capacity {
        moves[..count].any(made => made.slot == slot)
          or identical(standings.at(c, slot), (old standings).at(c, slot))
      }
    }

    standings.set(move.condition, move.slot, move.to)
  }
}

// Scans a level that's ordinary, or that's leaving zero if it has a `lift`. `doubt_at` says how
// wrong `level_at` may be, and `rough_level` is at the step's end, by the method's result of lower
// order.
internal inline fn Track.scan(
  self,
  lift: Lift?,
  edit found: Findings,
  level_at: fn(F64) -> F64,
  doubt_at: fn(F64) -> F64,
  rough_level: fn() -> F64,
) {
  claim adds_only(old found, found, rows.only(@slot))

  [first, .., last] = @checks
  closer = @closer_readings(lift is not none, level_at, doubt_at)
  if lift is some(was) {
    var now = was
    is_end_believed = now.judge_end(first.time, last, level_at, rough_level)
    if not is_end_believed or now.is_steep(first.level, last.level) {
      @follow_lift(now, now.believed(closer, doubt_at), is_end_believed, edit found)
      return
    }

    if not now.grows(first.level, last.level) { @add_move(:ordinary, edit found) }
  }

  var trail = Trail { latest: first }
  if closer.is_empty() {
    @follow(edit trail, @checks[1..], edit found)
  } else {
    @follow(edit trail, closer[1..], edit found)
  }
}

// Follows a level that's leaving zero through the `inner` readings that are believed.
inline fn Track.follow_lift(
  self,
  lift: Lift,
  inner: [Reading],
  is_end_believed: Bool,
  edit found: Findings,
) {
  claim adds_only(old found, found, rows.only(@slot))

  first = Reading { ..@checks[0], level: lift.as_believed(@checks[0].level) }
  var trail = Trail { latest: first, is_fresh: lift.side == 0.0 }
  @follow(edit trail, inner, edit found)
  if is_end_believed { @follow(edit trail, @checks[4..], edit found) }

  // One that has yet to leave zero hasn't come back to it.
  side = trail.latest.level.sign()
  @add_move(if trail.is_fresh { :leaving(lift) } else { standing.on_side(lift, side) }, edit found)
}

// A level that has just fired has no event for leaving zero, but may come back within the step. If
// it leaves through a barrier, that's noted as a crossing to end the leg, and the contact remains.
internal inline fn Track.scan_contact(
  self,
  edit touch: Contact,
  edit found: Findings,
  level_at: fn(F64) -> F64,
  doubt_at: fn(F64) -> F64,
) {
  claim adds_only(old found, found, rows.only(@slot))

  [first, .., last] = @checks
  if not @is_first_step and @checks.any(check => check.level != first.level) {
    touch.rounding = larger(doubt_at(first.time), touch.rounding)
  }

  readings = touch.believed(@checks, @is_first_step, level_at, doubt_at)
  departure = readings.first() else {
    touch.drift_to(last.level)
    return
  }

  if touch.side * departure.level < 0.0 {
    before = Reading { time: touch.shortly_before(first.time, departure, level_at), level: 0.0 }
    found.crossings.push(@crossing(before, departure))
    return
  }

  var trail = Trail { latest: departure }
  @follow(edit trail, readings[1..], edit found)

  // It may go on lifting off in the next step, unless it's back at zero.
  @add_move(standing.on_side(Lift {}, trail.latest.level.sign()), edit found, departure)
}

// A level can cross zero and come back between two checks, as when a ball just clears a ceiling. If
// that may be so, this adds readings at the top of any hop, where its quartic turns, and at its
// nearest approach. Usually the checks tell all, and then it returns nothing.
inline fn Track.closer_readings(
  self,
  is_leaving: Bool,
  level_at: fn(F64) -> F64,
  doubt_at: fn(F64) -> F64,
) -> List<Reading> {
  [first, .., last] = @checks
  top = @hop_from_zero(level_at, doubt_at)
  fit = events.quartic_through(@checks)
  may_turn = quartic.may_have_several_roots(fit)

  // A level that's at zero and has yet to leave isn't coming toward it.
  may_dip = @may_dip and not (is_leaving and first.level == 0.0)
  if top is none and not (may_turn or may_dip) { return [] }

  var readings = copy @checks[..]
  if top is some(reading) { readings.push(reading) }
  if may_turn {
    for fraction in quartic.turning_points(fit) {
      time = smaller(first.time + (last.time - first.time) * fraction, last.time)
      level = level_at(time)
      if not level.is_nan() { readings.push(Reading { time, level }) }
    }
  }

  if may_dip and approach.dip(readings, level_at, doubt_at) is some(dip) { readings.push(dip) }
  readings.sort_by(reading => reading.time)
  readings
}

inline fn Track.hop_from_zero(
  self,
  level_at: fn(F64) -> F64,
  doubt_at: fn(F64) -> F64,
) -> Reading? {
  if not (@is_first_step and @checks[0].level == 0.0) { return none }

  hop.find(@checks[0], @checks[1], @checks[4], level_at, reading => {
    reading.level.abs() > certainty * doubt_at(reading.time)
  })
}

// How far a level has been followed. It's fresh if it has been zero ever since its copy started.
type Trail { latest: Reading, is_fresh: Bool = false }

// Follows a level on through some more readings, and adds the crossings on the way.
inline fn Track.follow(self, edit trail: Trail, readings: [Reading], edit found: Findings) {
  claim adds_only(old found, found, rows.only(@slot))

  for reading in readings {
    if events.is_event(@trigger, trail.latest.level, reading.level, trail.is_fresh) {
      found.crossings.push(@crossing(trail.latest, reading))
    }

    trail = Trail { latest: reading, is_fresh: trail.is_fresh and reading.level == 0.0 }
  }
}

inline fn Track.crossing(self, before: Reading, after: Reading) -> Crossing {
  Crossing { slot: @slot, condition: @condition, before, after }
}

inline fn Track.add_move(self, to: Standing, edit found: Findings, departure: Reading? = none) {
  claim adds_only(old found, found, rows.only(@slot))

  found.moves.push(Move { slot: @slot, condition: @condition, to, departure })
}

// What a copy brings to a leg of its run from the legs before, and what it takes on to the next.

import ./changing
import ./contact { Contact }
import ./doubts { Gauge }
import ./ensemble { Event, Trigger }
import ./events { Crossing, Reading }
import ./lift { Lift }

internal data Past<e> {
  skips: [Int; e],  // How many more crossings of each trigger it has to pass over.
  tries: Size = 0,
  contacts: [Contact?; e] = [none; e],
  lifts: [Lift?; e] = [none; e],  // A level has one if it's leaving zero, and isn't in contact.
  sides: [F64; e] = [0.0; e],     // The sign that a barrier's level has to keep, once it has fired.

  // A block sets these for the step that ends a leg at a change.
  first_readings: [Reading; e] = [Reading { time: 0.0, level: 0.0 }; e],
  crossings: List<Crossing> = [],

  // It also locates the crossings that the leg passes over, since a change may come before some.
  skipped: List<Skipped> = [],
}

internal data Skipped { condition: Int, time: F64 }

// Returns which of the crossings at one time are events, and takes the others off their counts.
internal inline fn Past.count_off<e>(edit self, crossed: [Bool; e]) -> [Bool; e] {
  claim every c in 0..e {
    left = (old self).skips[c]
    result[c] == (crossed[c] and left <= 0) and @skips[c] == left - Int(crossed[c] and left > 0)
  }

  var fired = [false; e]
  for c in 0..e {
    fired[c] = crossed[c] and not events.passes_over(edit @skips[c])
  }

  fired
}

internal inline fn Past.is_in_contact<e>(self, c: Int) -> Bool {
  @contacts[c] is some(touch) and touch.departure is none
}

// Says that a level was out of any contact by this time.
internal inline fn Past.has_left_by<e>(self, c: Int, time: F64) -> Bool {
  touch = @contacts[c] else return true
  touch.departure is some(departure) and departure.time <= time
}

// Says that a level is past a barrier that has fired, by more than rounding.
internal inline fn Past.is_through<e>(self, c: Int, gauge: Gauge) -> Bool {
  touch = @contacts[c] else Contact { gap: 0.0, rounding: 0.0 }
  @sides[c] * gauge.level < 0.0 and not touch.is_at_zero(gauge.level, gauge.doubt)
}

// Notes which side a barrier was reached from, by a level that it had before.
inline fn Past.note_side<e>(edit self, c: Int, trigger: Trigger, before: F64) {
  if trigger is :barrier(way) and @sides[c] == 0.0 {
    @sides[c] = match way {
      :falling => 1.0
      :rising => -1.0
      :either => before.sign()
    }
  }
}

// A block scans the whole of the step that a change interrupts. This takes what's known of a
// condition back to the change's time, and returns whether it has a crossing then, which has yet to
// be counted off. `located` are the leg's events, and `began` is its start.
internal fn Past.rewind<e, n>(
  edit self,
  c: Int,
  trigger: Trigger,
  gauge: Gauge,
  located: [Event<n>],
  began: F64,
  time: F64,
) -> Bool {
  @skips[c] -= @skipped.count(each => each.condition == c and each.time < time)

  Gauge { level, doubt } = gauge
  var known = @first_readings[c]
  if @contacts[c].take() is some(earlier) {
    if earlier.departure is some(departure) and departure.time <= time {
      if departure.time > known.time { known = departure }
    } else {
      if time == began or earlier.is_at_zero(level, doubt) {
        @contacts[c] = Contact { ..earlier, departure: none }
      }

      return false
    }
  }

  crossing = @crossings.last_where(each => each.condition == c and each.before.time <= time)
  if crossing is some(latest) { known = latest.before }

  skipped_at = @skipped.last_where(each => each.condition == c and each.time <= time)?.time
  crossed_at =
    located.last_where(event => event.condition == c)?.time else skipped_at else -F64.infinity()

  // Rounding can take a level to zero a little before the time that its own search settles on.
  has_crossed = crossed_at >= known.time
  if has_crossed and @lifts[c] is some(lift) {
    side = crossing.map(latest => latest.after.level.sign()) else 0.0
    @lifts[c] = if side == 0.0 { none } else { Lift { ..lift, side } }
  }

  is_fresh = @lifts[c]?.side == 0.0 and known.level == 0.0
  crosses = crossed_at == time
    or (not (has_crossed or @is_in_doubt(c, level))
      and events.is_event(trigger, known.level, level, is_fresh))
  @follow_lift(c, level, crosses)

  if crosses { @note_side(c, trigger, known.level) }

  is_near = contact.is_at_zero(level, crossing.map(latest => blur(latest, time)) else 0.0, doubt)
  if crosses or (has_crossed and is_near) {
    // A level that jumps across zero is located well short of it, and not through rounding.
    @lifts[c] = none
    @contacts[c] = Contact { gap: if is_near { level.abs() } else { 0.0 }, rounding: doubt }
  }

  crosses
}

inline fn Past.is_in_doubt<e>(self, c: Int, level: F64) -> Bool {
  @lifts[c] is some(lift) and lift.is_in_doubt(level)
}

// Takes a level that's leaving zero to where it now is. It's no longer leaving if it's come back.
inline fn Past.follow_lift<e>(edit self, c: Int, level: F64, crosses: Bool) {
  lift = @lifts[c] else return
  if crosses or not (lift.is_in_doubt(level) or lift.side == 0.0 or lift.side * level > 0.0) {
    @lifts[c] = none
  } else if not lift.is_in_doubt(level) {
    @lifts[c] = Lift { ..lift, side: level.sign() }
  }
}

// Returns how far a crossing's level moves in a float or two of time.
inline fn blur(crossing: Crossing, time: F64) -> F64 {
  span = crossing.after.time - crossing.before.time
  change = (crossing.after.level - crossing.before.level).abs()
  if change.is_finite() and span > 0.0 {
    change * (2.0 * F64.epsilon() * (time.abs() + span) / span)
  } else {
    0.0
  }
}

// Follows a condition through a round of changes that take it from one level to another, and
// returns whether they set it off. `has_crossed` says that it had a crossing in that round, and
// `has_fired` that this was an event.
internal inline fn Past.jump<e>(
  edit self,
  c: Int,
  trigger: Trigger,
  has_crossed: Bool,
  has_fired: Bool,
  before: F64,
  after: Gauge,
) -> Bool {
  if after.level == before { return false }
  if @is_in_doubt(c, before) and @is_in_doubt(c, after.level) { return false }

  is_own = has_fired and changing.is_change(trigger)  // A change doesn't set itself off.
  if @contacts[c] is some(touch) {
    if touch.is_at_zero(after.level, after.doubt) { return false }

    @contacts[c] = none
    return not is_own and @is_through(c, after)
  }

  known = @lifts[c].map(lift => lift.as_believed(before)) else before
  crosses = not is_own and events.is_event(trigger, known, after.level, @lifts[c]?.side == 0.0)
  @follow_lift(c, after.level, crosses)
  if crosses { @note_side(c, trigger, known) }
  if (crosses or has_crossed) and contact.is_at_zero(after.level, 0.0, after.doubt) {
    @contacts[c] = Contact { gap: 0.0, rounding: after.doubt }
  }

  crosses
}

// What a copy brings to a leg of its run from the legs before, and what it takes on to the next.

import ./changing
import ./contact { Contact }
import ./doubts { Gauge }
import ./ensemble { Event, Trigger }
import ./events { Crossing, Reading }
import ./standing { Standing }

// What the runs in a block's share are.
internal type RunKind<e> =
  | whole([Int; e])      // Each is all of its copy's run, and starts with these counts of skips.
  | legs(List<Past<e>>)  // Each is one leg of a longer run, and has the past at its position.

// Returns the most tries that any copy has had in its earlier legs.
internal inline fn RunKind.most_tries<e>(self) -> Size {
  var most: Size = 0
  if self is :legs(pasts) {
    for past in pasts { most = max(most, past.tries) }
  }

  most
}

// Returns the pasts of runs that are known to be legs.
internal inline fn RunKind.pasts<e>(self) -> edit List<Past<e>> {
  :legs(pasts) = edit self else panic("only a leg has a past")
  pasts
}

internal data Past<e> {
  skips: [Int; e],  // How many more crossings of each trigger it has to pass over.
  tries: Size = 0,
  sides: [F64; e] = [0.0; e],  // The sign that a barrier's level has to keep, once it has fired.

  // A block leaves these as they were at the start of the step that ends a leg. `rewind` takes them
  // on to the time of the change, and `jump` through the change, ready for the next leg.
  standings: [Standing; e] = [Standing.ordinary; e],
  last_step: LastStep<e> = LastStep {},

  // A block also locates the crossings that a leg passes over, since a change may come before some.
  skipped: List<Skipped> = [],
}

// What was found in the step that ends a leg. That's in all of it, even after the leg's end.
internal data LastStep<e> {
  first_readings: [Reading; e] = [Reading { time: 0.0, level: 0.0 }; e],  // As they're believed.
  departures: [Reading?; e] = [none; e],  // Where a level that was in contact got clear of zero.
  crossings: List<Crossing> = [],
}

internal data Skipped { condition: Int, time: F64 }

// Returns which of the crossings at one time are events, and takes the others off their counts.
internal inline fn Past.count_off<e>(edit self, crossed: [Bool; e]) -> [Bool; e] {
  claim every c in 0..e {
    left = (old self).skips[c]
    result[c] == (crossed[c] and left <= 0) and @skips[c] == left - Int(crossed[c] and left > 0)
  }

  var fired = [false; e]
  for c in 0..e {
    fired[c] = crossed[c] and not events.passes_over(edit @skips[c])
  }

  fired
}

// Notes how each level began the step that ends a leg, given that step's checks. One that's leaving
// zero steeply takes on the error of starting again from the step's curve.
internal inline fn Past.begin_last_step<e>(
  edit self,
  standing_of: fn(Int) -> Standing,
  checks_of: fn(Int) -> [Reading; 5],
  restart_error: fn(Int) -> F64,
) {
  @last_step.crossings.clear()
  for c in 0..e {
    [first, .., last] = checks_of(c)
    var was = standing_of(c)
    if edit was is :leaving(lift) and lift.is_steep(first.level, last.level) {
      lift.error = max(lift.error, restart_error(c))
    }

    @last_step.first_readings[c] = Reading { ..first, level: was.as_believed(first.level) }
    @last_step.departures[c] = none
    @standings[c] = was
  }
}

// Says that a level was in contact all through the last step.
internal inline fn Past.has_stayed_in_contact<e>(self, c: Int) -> Bool {
  @standings[c] is :in_contact(_) and @last_step.departures[c] is none
}

// Says that a level is past a barrier that has fired, by more than rounding.
internal inline fn Past.is_through<e>(self, c: Int, gauge: Gauge) -> Bool {
  is_at_zero = match @standings[c] {
    :in_contact(touch) => touch.is_at_zero(gauge.level, gauge.doubt)
    :ordinary | :leaving(_) => contact.is_at_zero(gauge.level, 0.0, gauge.doubt)
  }

  @sides[c] * gauge.level < 0.0 and not is_at_zero
}

// Notes which side a barrier was reached from, by a level that it had before.
inline fn Past.note_side<e>(edit self, c: Int, trigger: Trigger, before: F64) {
  if trigger is :barrier(way) and @sides[c] == 0.0 {
    @sides[c] = match way {
      :falling => 1.0
      :rising => -1.0
      :either => before.sign()
    }
  }
}

// A block scans the whole of the step that a change interrupts. This takes what's known of a
// condition back to the change's time, and returns whether it has a crossing then, which has yet to
// be counted off. `located` are the leg's events, and `began` is its start.
internal fn Past.rewind<e, n>(
  edit self,
  c: Int,
  trigger: Trigger,
  gauge: Gauge,
  located: [Event<n>],
  began: F64,
  time: F64,
) -> Bool {
  @skips[c] -= @skipped.count(each => each.condition == c and each.time < time)

  Gauge { level, doubt } = gauge
  var known = @last_step.first_readings[c], now = @standings[c]
  if now is :in_contact(touch) {
    if @last_step.departures[c] is some(departure) and departure.time <= time {
      (known, now) = (departure, :ordinary)
    } else {
      if time != began and not touch.is_at_zero(level, doubt) { @standings[c] = :ordinary }
      return false
    }
  }

  // The level is last known before the latest crossing that may have come by now.
  crossing =
    @last_step.crossings.last_where(each => each.condition == c and each.before.time <= time)
  if crossing is some(latest) { known = latest.before }

  crossed_at = @latest_crossing(c, located, time)
  has_crossed = crossed_at >= known.time
  if has_crossed and now is :leaving(lift) {
    now = standing.on_side(lift, crossing.map(latest => latest.after.level.sign()) else 0.0)
  }

  // Rounding can take a level to zero a little before the time that its own search settles on.
  is_early =
    not (has_crossed or now.is_in_doubt(level)) and now.is_crossing(trigger, known.level, level)
  crosses = crossed_at == time or is_early
  if crosses { @note_side(c, trigger, known.level) }

  // A level that jumps across zero is located well short of it, and that gap isn't rounding.
  is_near = contact.is_at_zero(level, crossing.map(latest => blur(latest, time)) else 0.0, doubt)
  @standings[c] = if crosses or (has_crossed and is_near) {
    @contact(c, if is_near { level.abs() } else { 0.0 }, doubt)
  } else {
    now.moved_to(level)
  }

  crosses
}

// Returns when a leg last located a condition's crossing, by `time`, even one that it passed over.
inline fn Past.latest_crossing<e, n>(self, c: Int, located: [Event<n>], time: F64) -> F64 {
  skipped_at = @skipped.last_where(each => each.condition == c and each.time <= time)?.time
  located.last_where(event => event.condition == c)?.time else skipped_at else -F64.infinity()
}

inline fn Past.contact<e>(self, c: Int, gap: F64, rounding: F64) -> Standing {
  :in_contact(Contact { gap, rounding, side: @sides[c] })
}

// Returns how far a crossing's level moves in a float or two of time.
inline fn blur(crossing: Crossing, time: F64) -> F64 {
  span = crossing.after.time - crossing.before.time
  change = (crossing.after.level - crossing.before.level).abs()
  if change.is_finite() and span > 0.0 {
    change * (2.0 * F64.epsilon() * (time.abs() + span) / span)
  } else {
    0.0
  }
}

// Follows a condition through a round of changes that take it from one level to another, and
// returns whether they set it off. `has_crossed` says that it had a crossing in that round, and
// `has_fired` that this was an event.
internal inline fn Past.jump<e>(
  edit self,
  c: Int,
  trigger: Trigger,
  has_crossed: Bool,
  has_fired: Bool,
  before: F64,
  after: Gauge,
) -> Bool {
  was = @standings[c]
  if after.level == before or (was.is_in_doubt(before) and was.is_in_doubt(after.level)) {
    return false
  }

  // A level that's in contact has no event for leaving zero, unless that's through its barrier.
  is_own = has_fired and changing.is_change(trigger)  // A change doesn't set itself off.
  if was is :in_contact(touch) {
    if touch.is_at_zero(after.level, after.doubt) { return false }

    @standings[c] = :ordinary
    return not is_own and @is_through(c, after)
  }

  known = was.as_believed(before)
  crosses = not is_own and was.is_crossing(trigger, known, after.level)
  if crosses { @note_side(c, trigger, known) }

  @standings[c] = if not (crosses or has_crossed) {
    was.moved_to(after.level)
  } else if contact.is_at_zero(after.level, 0.0, after.doubt) {
    @contact(c, 0.0, after.doubt)
  } else {
    :ordinary
  }

  crosses
}

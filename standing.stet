// The states that a level can be in, and what moves it between them.
//
// A level that's at zero, or has only just left, may be smaller than its errors. Its standing says
// how far to trust its sign. A scan moves it from one standing to another within a step, and
// past.stet does so at the time of a change.
//
//     From        To          When
//     a start     leaving     It starts at exactly zero. Any other level starts as ordinary.
//     leaving     ordinary    It stops moving away or comes back to zero, or a change sets it off.
//     any         in contact  It has a crossing at the time of a change, or is still at zero from
//                             one just before. Or a change sets it off, and leaves it at zero.
//     in contact  leaving     It gets clear of zero within a step. It's ordinary instead if it ends
//                             that step at zero, or if a change interrupts the step.
//     in contact  ordinary    A change takes it clear of zero.

import ./contact { Contact }
import ./ensemble { Trigger }
import ./events
import ./lift { Lift }
import ./rows { Mask, Row, Slot, capacity, zeros }

internal type Standing =
  | ordinary             // Its sign is believed.
  | leaving(Lift)        // It started or fired at zero, and has been moving away ever since.
  | in_contact(Contact)  // It fired at a change, and counts as zero.

internal inline fn at_start(level: F64) -> Standing {
  if level == 0.0 { :leaving(Lift {}) } else { :ordinary }
}

// Returns the standing of a lift whose level is now believed to be on `side`, or else back at zero.
internal inline fn on_side(lift: Lift, side: F64) -> Standing {
  if side == 0.0 { :ordinary } else { :leaving(Lift { ..lift, side }) }
}

internal inline fn Standing.lift(self) -> Lift? {
  if self is :leaving(lift) { lift } else { none }
}

internal inline fn Standing.is_in_doubt(self, level: F64) -> Bool {
  self is :leaving(lift) and lift.is_in_doubt(level)
}

internal inline fn Standing.as_believed(self, level: F64) -> F64 {
  if self is :leaving(lift) { lift.as_believed(level) } else { level }
}

// Says whether there's a crossing on the way from a level that's believed to a later one.
internal inline fn Standing.is_crossing(self, trigger: Trigger, before: F64, after: F64) -> Bool {
  is_fresh = self is :leaving(lift) and lift.side == 0.0 and before == 0.0
  events.is_event(trigger, before, after, is_fresh)
}

// Returns the standing of a level that has got to `level` with no crossing.
internal inline fn Standing.moved_to(self, level: F64) -> Standing {
  :leaving(lift) = self else return self
  if lift.is_in_doubt(level) { return self }

  has_come_back = lift.side != 0.0 and not (lift.side * level > 0.0)
  if has_come_back { :ordinary } else { :leaving(Lift { ..lift, side: level.sign() }) }
}

// The standings of a block's levels. Nearly all are ordinary, so masks pick out the others. A lift
// or a contact applies only where its mask says so.
internal type Standings<e> {
  leaving: [Mask; e],
  sides: [Row; e],  // These two are the lifts, in rows for vector code.
  errors: [Row; e],
  in_contact: [Mask; e],
  contacts: [[Contact; capacity]; e],
}

internal inline fn Standings.new<e>() -> Standings<e> {
  Standings {
    leaving: [0; e],
    sides: [zeros; e],
    errors: [zeros; e],
    in_contact: [0; e],
    contacts: [[Contact { gap: 0.0, rounding: 0.0, side: 0.0 }; capacity]; e],
  }
}

internal inline fn Standings.at<e>(self, c: Int, slot: Slot) -> Standing {
  require 0 <= c < e

  if rows.has(@leaving[c], slot) {
    :leaving(@lift_in(c, slot))
  } else if rows.has(@in_contact[c], slot) {
    :in_contact(@contacts[c][slot])
  } else {
    :ordinary
  }
}

inline fn Standings.lift_in<e>(self, c: Int, slot: Slot) -> Lift {
  require 0 <= c < e

  Lift { side: @sides[c][slot], error: @errors[c][slot] }
}

// Returns the slots in which a level isn't ordinary, and doesn't move further from zero in its
// step.
internal inline fn Standings.not_growing<e>(self, c: Int, start: Row, end: Row) -> Mask {
  if @leaving[c] == 0 { return @in_contact[c] }

  growing = rows.matching(slot => @lift_in(c, slot).grows(start[slot], end[slot]))
  @in_contact[c] | (@leaving[c] & ~growing)
}

// Returns one copy's standings.
internal inline fn Standings.column<e>(self, slot: Slot) -> [Standing; e] {
  claim every c in 0..e { identical(result[c], @at(c, slot)) }

  var all = [Standing.ordinary; e]
  for c in 0..e { all[c] = @at(c, slot) }
  all
}

internal inline fn Standings.set<e>(edit self, c: Int, slot: Slot, value: Standing) {
  require 0 <= c < e
  claim identical(@at(c, slot), value) and are_others_same(self, old self, rows.only(slot))
  claim every other in 0..e {
    other == c or identical(@at(other, slot), (old self).at(other, slot))
  }

  rows.clear(edit @leaving[c], slot)
  rows.clear(edit @in_contact[c], slot)
  match value {
    :ordinary => {}
    :leaving(lift) => {
      @leaving[c] |= rows.only(slot)
      @sides[c][slot] = lift.side
      @errors[c][slot] = lift.error
    }
    :in_contact(touch) => {
      @in_contact[c] |= rows.only(slot)
      @contacts[c][slot] = touch
    }
  }
}

internal inline fn Standings.set_column<e>(edit self, slot: Slot, values: [Standing; e]) {
  claim identical(@column(slot), values)
  claim every other in 0..capacity {
    other == slot or identical(@column(other), (old self).column(other))
  }

  for c in 0..e { @set(c, slot, values[c]) }
}

internal spec fn are_others_same<e>(a: Standings<e>, b: Standings<e>, slots: Mask) -> Bool {
  every c in 0..e {
    every slot in 0..capacity {
      has_bit(slots, slot) or identical(a.at(c, slot), b.at(c, slot))
    }
  }
}

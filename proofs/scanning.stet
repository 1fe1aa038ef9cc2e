// The terms that scanning.stet's claims use.

part of scanning

// Every crossing and every move that `after` adds is in one of these slots.
internal spec fn adds_only(before: Findings, after: Findings, slots: Mask) -> Bool {
  adds_crossings(before.crossings, after.crossings, slots)
    and adds_moves(before.moves, after.moves, slots)
}

spec fn adds_crossings(before: [Crossing], after: [Crossing], slots: Mask) -> Bool {
  before.size <= after.size and every j, crossing in after {
    if j < before.size { crossing.slot == before[j].slot } else { has_bit(slots, crossing.slot) }
  }
}

spec fn adds_moves(before: [Move], after: [Move], slots: Mask) -> Bool {
  before.size <= after.size and every j, move in after {
    if j < before.size { move.slot == before[j].slot } else { has_bit(slots, move.slot) }
  }
}

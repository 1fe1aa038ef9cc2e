// A number for each copy that a block holds, in memory. Vector code takes a row a tile at a time.

import masks
import ./lanes { Lanes, width }

// A step is one long chain of dependent operations. With several tiles, each link is a short loop
// whose passes don't wait for each other. With many more, the rows wouldn't stay in the cache.
internal const tile_count = 4
internal const capacity = tile_count * width

internal type Tile = Int where 0 <= it < tile_count
internal type Tiles = Int where 0 <= it <= tile_count
internal type Slot = Int where 0 <= it < capacity
internal type Row = [F64; capacity]

internal const zeros: Row = [0.0; capacity]

internal inline fn load(row: Row, tile: Tile) -> Lanes { Lanes.by(k => row[width * tile + k]) }

internal inline fn store(edit row: Row, tile: Tile, values: Lanes) {
  for k in 0..width { row[width * tile + k] = values.lane[k] }
}

internal inline fn load_all<n>(rows: [Row; n], tile: Tile) -> [Lanes; n] {
  claim every slot in 0..capacity {
    if slot / width == tile {
      identical(lanes.column(result, slot % width), column(rows, slot))
    }
  }

  lanes.several<n>(i => load(rows[i], tile))
}

internal inline fn store_all<n>(edit rows: [Row; n], tile: Tile, values: [Lanes; n]) {
  claim every slot in 0..capacity {
    identical(
      column(rows, slot),
      if slot / width == tile {
        lanes.column(values, slot % width)
      } else {
        column(old rows, slot)
      },
    )
  }

  for i in 0..n { store(edit rows[i], tile, values[i]) }
}

// Stores what a modeler's function returns for one tile.
internal inline fn evaluate<n, p, m>(
  edit into: [Row; m],
  tile: Tile,
  f: pure fn(Lanes, [Lanes; n], [Lanes; p]) -> [Lanes; m] uses nothing,
  time: Lanes,
  state: [Lanes; n],
  parameters: [Row; p],
) {
  claim every slot in 0..capacity {
    k = slot % width
    if slot / width != tile {
      identical(column(into, slot), column(old into, slot))
    } else if lanes.is_lanewise(f) {
      identical(
        column(into, slot),
        lanes.alone(f, time.lane[k], lanes.column(state, k), column(parameters, slot)),
      )
    }
  }

  store_all(edit into, tile, lanes.call(f, time, state, load_all(parameters, tile)))
}

// Returns one copy's numbers.
internal inline fn column<n>(rows: [Row; n], slot: Slot) -> [F64; n] {
  claim every i in 0..n { identical(result[i], rows[i][slot]) }

  var values = [0.0; n]
  for i in 0..n { values[i] = rows[i][slot] }
  values
}

internal inline fn set_column<n>(edit rows: [Row; n], slot: Slot, values: [F64; n]) {
  claim identical(column(rows, slot), values)
  claim every other in 0..capacity {
    other == slot or identical(column(rows, other), column(old rows, other))
  }

  for i in 0..n { rows[i][slot] = values[i] }
}

// A set of slots, with a bit for each.
internal type Mask = u64

internal const all_slots: Mask = (1 << capacity) - 1

internal inline fn matching(test: fn(Slot) -> Bool) -> Mask { masks.bitmask_x32(test) }

internal inline fn only(slot: Slot) -> Mask {
  claim every k in 0..64 { has_bit(result, k) == (k == slot) }

  u64(1) << slot
}

internal inline fn has(mask: Mask, slot: Slot) -> Bool { (mask & only(slot)) != 0 }

internal spec fn has_all(mask: Mask, part: Mask) -> Bool {
  every slot in 0..capacity {
    if has_bit(part, slot) { has_bit(mask, slot) }
  }
}

internal inline fn add_if(edit mask: Mask, slot: Slot, is_added: Bool) {
  claim every k in 0..64 {
    has_bit(mask, k) == (has_bit(old mask, k) or (is_added and k == slot))
  }

  mask |= u64(is_added) << slot
}

internal inline fn clear(edit mask: Mask, slot: Slot) {
  claim every k in 0..64 { has_bit(mask, k) == (has_bit(old mask, k) and k != slot) }

  mask &= ~only(slot)
}

internal inline fn has_any_in(mask: Mask, tile: Tile) -> Bool {
  claim result == any k in 0..width { has_bit(mask, width * tile + k) }

  ((mask >> (width * tile)) & ((1 << width) - 1)) != 0
}

// Removes the lowest slot from a mask that isn't empty, and returns it.
internal inline fn take_first(edit mask: Mask) -> Slot {
  claim has_bit(old mask, result)
  claim every k in 0..64 { has_bit(mask, k) == (has_bit(old mask, k) and k != result) }

  slot = masks.first_set_bit(mask)
  mask = masks.clear_first_set_bit(mask)
  slot
}

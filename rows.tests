test "storing a tile leaves the others alone" (tile: Tile) {
  var row = zeros
  values = Lanes.by(k => F64(k + 1))
  store(edit row, tile, values)
  expect load(row, tile) == values
  expect matching(slot => row[slot] != 0.0) == u64(0xff) << (width * tile)
}

test "a slot is in just one tile" (slot: Slot, tile: Tile) {
  expect has_any_in(only(slot), tile) == (slot / width == tile)
}

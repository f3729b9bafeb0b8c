test "weaving adds its strips over the old ones" (old_cloth: Cloth, count: u8, seed: Int) {
  var woven = old_cloth, rng = random.new(seed)
  weave(edit woven, count % 16, edit rng)
  expect woven.strips.size == old_cloth.strips.size + count % 16
  expect woven.strips[..old_cloth.strips.size] == old_cloth.strips
}

test "weaving uses every color, length and direction, and reaches every square" {
  var woven = Cloth.new(), rng = random.new(1)
  weave(edit woven, 200, edit rng)
  expect Set.of(woven.strips.map(strip => (strip.piece, strip.direction))).size == 4 * 4 * 2
  expect cloth.all_squares().all(square => woven.dye_at(square) is not none)
}

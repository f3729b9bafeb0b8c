import ./samples { across, at, cloth_of, down }

test "a square shows the newest strip on it" {
  woven = cloth_of([across(:red, "A2", 3), down(:blue, "B1", 3)])
  expect ["A2", "B2", "C2", "D2"].map(name => woven.dye_at(at(name))) == [:red, :blue, :red, none]
}

test "a strip covers as many squares as it's long" (strip: Strip) {
  expect all_squares().filter(square => strip.covers(square)) == strip.squares()
  expect strip.squares().size == strip.piece.length
}

test "a piece that would overhang the loom slides back onto it" {
  piece = Piece { dye: :red, length: 3 }
  expect piece.placed(at("B7"), :across) == across(:red, "B7", 3)
  expect piece.placed(at("H7"), :across) == across(:red, "F7", 3)
  expect piece.placed(at("H7"), :down) == down(:red, "H6", 3)
}

test "a strip comes off only after those that lie across it" {
  var woven = cloth_of([across(:red, "A2", 3), down(:blue, "B1", 3), across(:green, "A4", 2)])
  expect woven.lift(0) is none and woven.strips.size == 3
  expect woven.lift(1) == down(:blue, "B1", 3)
  expect woven.lift(0) == across(:red, "A2", 3)
  expect woven.strips == [across(:green, "A4", 2)]
}

test "a strip that overlaps another end to end pins it, and one that only touches doesn't" {
  expect not cloth_of([across(:red, "A1", 3), across(:red, "C1", 2)]).is_free(0)
  expect cloth_of([across(:red, "A1", 3), across(:red, "D1", 2), across(:red, "A2", 3)]).is_free(0)
}

test "a strip is free just when all of it shows" (woven: Cloth) {
  for index, strip in woven.strips {
    expect woven.is_free(index) == strip.squares().all(square => woven.top_at(square) == index)
  }
}

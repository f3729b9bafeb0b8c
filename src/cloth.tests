import ./samples { across, at, cloth_of, down }

test "a square shows the newest strip on it" {
  woven = cloth_of([across(:red, "A2", 3), down(:blue, "B1", 3)])
  expect ["A2", "B2", "C2", "D2"].map(name => woven.dye_at(at(name))) == [:red, :blue, :red, none]
}

test "a strip covers as many squares as it's long" (strip: Strip) {
  expect all_squares().filter(square => strip.covers(square)) == strip.squares()
  expect strip.squares().size == strip.piece.length
}

test "a piece that would overhang the loom slides back onto it" {
  piece = Piece { dye: :red, length: 3 }
  expect piece.placed(at("B7"), :across) == across(:red, "B7", 3)
  expect piece.placed(at("H7"), :across) == across(:red, "F7", 3)
  expect piece.placed(at("H7"), :down) == down(:red, "H6", 3)
}

import ./samples { across, at, cloth_of, down }

// Blue lies across red at B2.
fn crossed() -> Night {
  Night.new(cloth_of([across(:red, "A2", 3), down(:blue, "B1", 4)]))
}

test "lifted strips go into the basket" {
  var night = crossed()
  night.lift(at("B2"))
  night.lift(at("B2"))
  expect night.work.cloth.strips.is_empty()
  expect night.work.basket == [Piece { dye: :blue, length: 4 }, Piece { dye: :red, length: 3 }]
}

test "a move that's refused changes nothing" {
  var night = crossed()
  expect night.lift(at("A2")) fails :pinned
  expect night.lift(at("H8")) fails :bare_square
  expect night.undo() fails :nothing_to_undo
  expect night == crossed()
}

test "undo takes back one move at a time" {
  var night = crossed()
  night.lift(at("B1"))
  after_one = night
  night.lift(at("A2"))
  night.undo()
  expect night == after_one
  night.undo()
  expect night == crossed()
}

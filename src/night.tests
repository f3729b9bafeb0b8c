import ./samples { across, at, cloth_of, down }

// Blue lies across red at B2.
fn crossed() -> Night {
  Night.new(cloth_of([across(:red, "A2", 3), down(:blue, "B1", 4)]))
}

test "lifted strips go into the basket" {
  var night = crossed()
  night.lift(at("B2"))
  night.lift(at("B2"))
  expect night.work.cloth.strips.is_empty()
  expect night.work.basket == [Piece { dye: :blue, length: 4 }, Piece { dye: :red, length: 3 }]
}

test "a move that's refused changes nothing" {
  var night = crossed()
  expect night.lift(at("A2")) fails :pinned
  expect night.lift(at("H8")) fails :bare_square
  expect night.undo() fails :nothing_to_undo
  expect night == crossed()
}

test "undo takes back one move at a time" {
  var night = crossed()
  night.lift(at("B1"))
  after_one = night
  night.lift(at("A2"))
  night.undo()
  expect night == after_one
  night.undo()
  expect night == crossed()
}

test "a relaid strip lies on top, even of one that used to pin it" {
  var night = crossed()
  night.lift(at("B2"))
  night.lift(at("B2"))
  night.relay(0, at("A1"), :across)
  night.relay(0, at("B1"), :down)
  expect night.work.cloth.strips == [across(:blue, "A1", 4), down(:red, "B1", 3)]
  expect night.work.basket.is_empty()
}

test "lifting a relaid strip doesn't give its relay back, but undo does" {
  var night = crossed()
  for _ in 0..3 {
    night.lift(at("B1"))
    night.relay(0, at("B1"), :down)
  }

  night.lift(at("B1"))
  expect night.relay(0, at("B1"), :down) fails :no_relays_left
  night.undo()
  night.undo()
  expect night.work.relays_left == 1
}

type Move = lift(Square) | relay(Size, Square, Direction) | undo

test "any night can be undone to the evening's cloth" (evening: Cloth, moves: List<Move>) {
  var night = Night.new(evening)
  for move in moves {
    held = night.work.basket.size
    {
      match move {
        :lift(square) => night.lift(square)
        :relay(slot, start, direction) => if held > 0 { night.relay(slot % held, start, direction) }
        :undo => night.undo()
      }
    } catch _ {}

    expect night.work.cloth.strips.size + night.work.basket.size == evening.strips.size
  }

  while not night.past.is_empty() { night.undo() }
  expect night == Night.new(evening)
}

// The day's work, which the player has no say in.
import random
import ./cloth { Cloth, Direction, Dye, Piece, Square, Strip, longest_strip, shortest_strip, side }

// Lays `count` new strips over the cloth.
pub fn weave(edit woven: Cloth, count: Size, edit rng: random.Rng) {
  claim woven.strips.size == old woven.strips.size + count
  claim woven.strips[..old woven.strips.size] == old woven.strips

  for _ in 0..count { woven.lay(next_strip(woven, edit rng)) }
}

// Takes the barer of two places, so that the cloth spreads over the loom but still tangles.
fn next_strip(woven: Cloth, edit rng: random.Rng) -> Strip {
  dye = Dye.all[rng.below(Dye.all.size)]
  piece = Piece { dye, length: rng.between(shortest_strip, longest_strip) }
  first = anywhere(piece, edit rng)
  second = anywhere(piece, edit rng)
  if bare_under(second, woven) > bare_under(first, woven) { second } else { first }
}

fn anywhere(piece: Piece, edit rng: random.Rng) -> Strip {
  line = rng.below(side)
  offset = rng.between(0, side - piece.length)
  match Direction.all[rng.below(Direction.all.size)] {
    :across => piece.placed(Square { row: line, column: offset }, :across)
    :down => piece.placed(Square { row: offset, column: line }, :down)
  }
}

fn bare_under(strip: Strip, woven: Cloth) -> Int {
  strip.squares().count(square => woven.top_at(square) is none)
}

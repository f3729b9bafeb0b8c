// One night's work: lifting strips into a basket, and taking moves back.
import ./cloth { Cloth, Piece, Square }

pub table Refusal | message: Str {
  bare_square     | "There's no strip there."
  pinned          | "Another strip lies across that one."
  nothing_to_undo | "The cloth is just as it was this evening."
}

// How things stand between two moves.
pub data Work { cloth: Cloth, basket: List<Piece> }

pub type Night {
  pub readonly evening: Cloth,
  pub readonly work: Work,
  // How things stood before each move, for undo.
  past: List<Work>,
}

pub fn Night.new(evening: Cloth) -> Night {
  Night { evening, work: Work { cloth: evening, basket: [] }, past: [] }
}

// Moves the strip that shows at this square into the basket.
pub fn Night.lift(edit self, square: Square) {
  var next = @work
  top = next.cloth.top_at(square) else fail Refusal.bare_square
  lifted = next.cloth.lift(top) else fail Refusal.pinned
  next.basket.push(lifted.piece)
  @past.push(replace(edit @work, next))
}

pub fn Night.undo(edit self) { @work = @past.pop() else fail Refusal.nothing_to_undo }

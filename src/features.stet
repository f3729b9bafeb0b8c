// The features of a cloth that a suitor can memorize, and what he makes of them in the morning.
import ./cloth { Cloth, Coordinate, Dye, Square, side, squares_between }

// A corner is this many squares each way.
pub const corner_side = 3

pub type Line = row(Coordinate) | column(Coordinate)

pub table Corner | title: Str     | is_top: Bool | is_left: Bool {
  top_left       | "top left"     | true         | true
  top_right      | "top right"    | true         | false
  bottom_left    | "bottom left"  | false        | true
  bottom_right   | "bottom right" | false        | false
}

pub type Feature =
  | dye_in_line(Dye, Line)  // how many squares of the line show the color
  | gaps_in_line(Line)      // how many are bare
  | outline(Corner)         // which squares of the corner are covered, in any color
  | dye_at(Square)          // the color of one square
  | dye_in_all(Dye)         // how many squares of the whole cloth show the color

// A feature's value. A shape says, row by row, whether each square is covered.
pub type Reading = count(Size) | shape(List<Bool>) | color(Dye?)

pub data Complaint { evening: Reading, morning: Reading }

pub fn Line.squares(self) -> List<Square> {
  match self {
    :row(row) => squares_between(Square { row, column: 0 }, Square { row, column: side - 1 })
    :column(column) => squares_between(Square { row: 0, column }, Square { row: side - 1, column })
  }
}

pub fn Corner.squares(self) -> List<Square> {
  row = if @is_top { 0 } else { side - corner_side }
  column = if @is_left { 0 } else { side - corner_side }
  far = Square { row: row + corner_side - 1, column: column + corner_side - 1 }
  squares_between(Square { row, column }, far)
}

pub fn Corner.nearest(square: Square) -> Corner {
  match (square.row < side / 2, square.column < side / 2) {
    (true, true) => :top_left
    (true, false) => :top_right
    (false, true) => :bottom_left
    (false, false) => :bottom_right
  }
}

// The squares that a suitor looks at for this feature.
pub fn Feature.squares(self) -> List<Square> {
  match self {
    :dye_in_line(_, line) | :gaps_in_line(line) => line.squares()
    :outline(corner) => corner.squares()
    :dye_at(square) => [square]
    :dye_in_all(_) => cloth.all_squares()
  }
}

pub fn Feature.read(self, woven: Cloth) -> Reading {
  showing = @squares().map(square => woven.dye_at(square))
  match self {
    :dye_in_line(dye, _) | :dye_in_all(dye) => :count(showing.count(each => each == dye))
    :gaps_in_line(_) => :count(showing.count(each => each is none))
    :outline(_) => :shape(showing.map(each => each is not none))
    :dye_at(square) => :color(woven.dye_at(square))
  }
}

pub fn Feature.complaint(self, evening: Cloth, morning: Cloth) -> Complaint? {
  claim (result is not none) == (@read(evening) != @read(morning))
  claim if result is some(made) {
    made.evening == @read(evening) and made.morning == @read(morning)
  }

  (before, after) = (@read(evening), @read(morning))
  if before == after { none } else { Complaint { evening: before, morning: after } }
}

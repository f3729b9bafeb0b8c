// The features of a cloth that a suitor can memorize, and what he makes of them in the morning.
import ./cloth { Cloth, Coordinate, Dye, Square, side, squares_between }

// A corner is this many squares each way.
pub const corner_side = 3

pub type Line = row(Coordinate) | column(Coordinate)

pub table Corner | title: Str     | is_top: Bool | is_left: Bool {
  top_left       | "top left"     | true         | true
  top_right      | "top right"    | true         | false
  bottom_left    | "bottom left"  | false        | true
  bottom_right   | "bottom right" | false        | false
}

pub type Feature =
  | dye_in_line(Dye, Line)  // how many squares of the line show the color
  | gaps_in_line(Line)      // how many are bare
  | outline(Corner)         // which squares of the corner are covered, in any color
  | dye_at(Square)          // the color of one square
  | dye_in_all(Dye)         // how many squares of the whole cloth show the color

// A feature's value. A shape says, row by row, whether each square is covered.
pub type Reading = count(Size) | shape(List<Bool>) | color(Dye?)

pub data Complaint { evening: Reading, morning: Reading }

pub fn Line.squares(self) -> List<Square> {
  claim result.size == side and every along, square in result {
    match self {
      :row(row) => square.row == row and square.column == along
      :column(column) => square.row == along and square.column == column
    }
  }

  match self {
    :row(row) => squares_between(Square { row, column: 0 }, Square { row, column: side - 1 })
    :column(column) => squares_between(Square { row: 0, column }, Square { row: side - 1, column })
  }
}

pub fn Corner.squares(self) -> List<Square> {
  row = if @is_top { 0 } else { side - corner_side }
  column = if @is_left { 0 } else { side - corner_side }
  far = Square { row: row + corner_side - 1, column: column + corner_side - 1 }
  squares_between(Square { row, column }, far)
}

pub fn Corner.nearest(square: Square) -> Corner {
  match (square.row < side / 2, square.column < side / 2) {
    (true, true) => :top_left
    (true, false) => :top_right
    (false, true) => :bottom_left
    (false, false) => :bottom_right
  }
}

// The squares that a suitor looks at for this feature.
pub fn Feature.squares(self) -> List<Square> {
  match self {
    :dye_in_line(_, line) | :gaps_in_line(line) => line.squares()
    :outline(corner) => corner.squares()
    :dye_at(square) => [square]
    :dye_in_all(_) => cloth.all_squares()
  }
}

// How many squares of a line show this color, or are bare if it's none.
spec fn count_in_line(woven: Cloth, line: Line, dye: Dye?) -> Int {
  match line {
    :row(row) => range_list(0, 8).count(column => woven.dye_at(Square { row, column }) == dye)
    :column(column) => range_list(0, 8).count(row => woven.dye_at(Square { row, column }) == dye)
  }
}

spec fn count_all_over(woven: Cloth, dye: Dye) -> Int {
  range_list(0, 64).count(cell => woven.dye_at(Square { row: cell / 8, column: cell % 8 }) == dye)
}

// Whether `covered` says, row by row, which of a corner's nine squares aren't bare.
spec fn is_outline(covered: [Bool], woven: Cloth, corner: Corner) -> Bool {
  top = if corner is :top_left | :top_right { 0 } else { 5 }
  left = if corner is :top_left | :bottom_left { 0 } else { 5 }
  covered.size == 9 and every cell in 0..9 {
    square = Square { row: top + cell / 3, column: left + cell % 3 }
    covered[cell] == (woven.dye_at(square) is not none)
  }
}

pub fn Feature.read(self, woven: Cloth) -> Reading {
  // This names the squares afresh, so that a slip in `squares` can't change the claim too.
  claim match self {
    :dye_in_line(dye, line) => result is :count(count) and count == count_in_line(woven, line, dye)
    :gaps_in_line(line) => result is :count(count) and count == count_in_line(woven, line, none)
    :outline(corner) => result is :shape(covered) and is_outline(covered, woven, corner)
    :dye_at(square) => result == :color(woven.dye_at(square))
    :dye_in_all(dye) => result is :count(count) and count == count_all_over(woven, dye)
  }

  showing = @squares().map(square => woven.dye_at(square))
  match self {
    :dye_in_line(dye, _) | :dye_in_all(dye) => :count(showing.count(each => each == dye))
    :gaps_in_line(_) => :count(showing.count(each => each is none))
    :outline(_) => :shape(showing.map(each => each is not none))
    :dye_at(square) => :color(woven.dye_at(square))
  }
}

pub fn Feature.complaint(self, evening: Cloth, morning: Cloth) -> Complaint? {
  claim (result is not none) == (@read(evening) != @read(morning))
  claim if result is some(made) {
    made.evening == @read(evening) and made.morning == @read(morning)
  }

  (before, after) = (@read(evening), @read(morning))
  if before == after { none } else { Complaint { evening: before, morning: after } }
}

// The cloth: colored strips on a square loom, each lying over the older ones that it crosses.

// The loom has this many rows, and as many columns.
pub const side = 8
pub const shortest_strip = 2
pub const longest_strip = 5

pub type Coordinate = Int where 0 <= it < side
pub type Length = Int where shortest_strip <= it <= longest_strip
pub type Dye = red | blue | yellow | green
pub type Direction = across | down

pub data Square { row: Coordinate, column: Coordinate }

// What a strip is, wherever it lies.
pub data Piece { dye: Dye, length: Length }

// A piece on the loom. `start` is its top or left end.
pub data Strip { piece: Piece, start: Square, direction: Direction }
  where (if direction is :across { start.column } else { start.row }) + piece.length <= side

// The strips are in the order that they were laid, so the last is on top.
pub type Cloth { pub readonly strips: List<Strip> = [] }

// Places a piece with its first end at `start`, or as near as the loom's edge allows.
pub fn Piece.placed(self, start: Square, direction: Direction) -> Strip {
  last_start = side - @length
  fitted = match direction {
    :across => Square { row: start.row, column: min(start.column, last_start) }
    :down => Square { row: min(start.row, last_start), column: start.column }
  }

  Strip { piece: self, start: fitted, direction }
}

// The bottom or right end.
pub fn Strip.end(self) -> Square {
  match @direction {
    :across => Square { row: @start.row, column: @start.column + @piece.length - 1 }
    :down => Square { row: @start.row + @piece.length - 1, column: @start.column }
  }
}

pub fn Strip.covers(self, square: Square) -> Bool {
  @start.row <= square.row <= @end().row and @start.column <= square.column <= @end().column
}

pub fn Strip.squares(self) -> List<Square> { squares_between(@start, @end()) }

// The squares of a rectangle, row by row.
pub fn squares_between(top_left: Square, bottom_right: Square) -> List<Square> {
  var squares = List<Square>()
  for row in top_left.row..=bottom_right.row {
    for column in top_left.column..=bottom_right.column { squares.push(Square { row, column }) }
  }

  squares
}

pub fn all_squares() -> List<Square> {
  squares_between(Square { row: 0, column: 0 }, Square { row: side - 1, column: side - 1 })
}

pub fn Cloth.new() -> Cloth { Cloth {} }

pub fn Cloth.lay(edit self, strip: Strip) { @strips.push(strip) }

// The position in `strips` of the strip that shows at this square.
pub fn Cloth.top_at(self, square: Square) -> Size? {
  @strips.find_last_where(strip => strip.covers(square))
}

// The color that shows at this square, or none if it's bare.
pub fn Cloth.dye_at(self, square: Square) -> Dye? {
  top = try @top_at(square)
  @strips[top].piece.dye
}

// The cloth: colored strips on a square loom, each lying over the older ones that it crosses.
import bytes { Bytes }

// The loom has this many rows, and as many columns.
pub const side = 8
pub const shortest_strip = 2
pub const longest_strip = 5

pub type Coordinate = Int where 0 <= it < side
pub type Length = Int where shortest_strip <= it <= longest_strip
pub type Dye = red | blue | yellow | green
pub type Direction = across | down

pub data Square { row: Coordinate, column: Coordinate }

// What a strip is, wherever it lies.
pub data Piece { dye: Dye, length: Length }

// A piece on the loom. `start` is its top or left end.
pub data Strip { piece: Piece, start: Square, direction: Direction }
  where (if direction is :across { start.column } else { start.row }) + piece.length <= side

// The strips are in the order that they were laid, so the last is on top.
pub type Cloth { pub readonly strips: List<Strip> = [] }

pub Cloth is Bytes

// Places a piece with its first end at `start`, or as near as the loom's edge allows.
pub fn Piece.placed(self, start: Square, direction: Direction) -> Strip {
  claim result.piece == self and result.direction == direction and result.covers(start)
  claim result.start == start or match direction {
    :across => result.end().column == side - 1
    :down => result.end().row == side - 1
  }

  last_start = side - @length
  fitted = match direction {
    :across => Square { row: start.row, column: min(start.column, last_start) }
    :down => Square { row: min(start.row, last_start), column: start.column }
  }

  Strip { piece: self, start: fitted, direction }
}

// The bottom or right end.
pub fn Strip.end(self) -> Square {
  match @direction {
    :across => Square { row: @start.row, column: @start.column + @piece.length - 1 }
    :down => Square { row: @start.row + @piece.length - 1, column: @start.column }
  }
}

pub fn Strip.covers(self, square: Square) -> Bool {
  claim result == match @direction {
    :across => square.row == @start.row and 0 <= square.column - @start.column < @piece.length
    :down => square.column == @start.column and 0 <= square.row - @start.row < @piece.length
  }

  @start.row <= square.row <= @end().row and @start.column <= square.column <= @end().column
}

// Whether the two strips share a square, even if they run the same way.
pub fn Strip.crosses(self, other: Strip) -> Bool {
  claim result == any square: Square { @covers(square) and other.covers(square) }

  // If they share any square, they share this one.
  first_shared = Square {
    row: max(@start.row, other.start.row),
    column: max(@start.column, other.start.column),
  }

  @covers(first_shared) and other.covers(first_shared)
}

pub fn Strip.squares(self) -> List<Square> {
  claim result.size == @piece.length and every square in result { @covers(square) }

  squares_between(@start, @end())
}

// The squares of a rectangle, row by row.
pub fn squares_between(top_left: Square, bottom_right: Square) -> List<Square> {
  require top_left.row <= bottom_right.row and top_left.column <= bottom_right.column
  spec width = bottom_right.column - top_left.column + 1
  claim result.size == (bottom_right.row - top_left.row + 1) * width
  claim every place, square in result {
    square.row == top_left.row + place / width and square.column == top_left.column + place % width
  }

  var squares = List<Square>()
  for row in top_left.row..=bottom_right.row {
    for column in top_left.column..=bottom_right.column { squares.push(Square { row, column }) }
  }

  squares
}

pub fn all_squares() -> List<Square> {
  squares_between(Square { row: 0, column: 0 }, Square { row: side - 1, column: side - 1 })
}

pub fn Square.name(self) -> Text { "{column_name(@column)}{@row + 1}" }

pub fn column_name(column: Coordinate) -> Str { "ABCDEFGH"[column..column + 1] }

pub fn Cloth.new() -> Cloth { Cloth {} }

pub fn Cloth.lay(edit self, strip: Strip) { @strips.push(strip) }

// Whether no other strip lies across the one at this position.
pub fn Cloth.is_free(self, index: Size) -> Bool {
  require index < @strips.size
  claim result
    == every later in index + 1..@strips.size { not @strips[later].crosses(@strips[index]) }

  not @strips[index + 1..].any(later => later.crosses(@strips[index]))
}

// Takes a strip off the cloth, or returns none if another lies across it.
pub fn Cloth.lift(edit self, index: Size) -> Strip? {
  require index < @strips.size
  spec before = old @strips
  claim (result is not none) == (old self).is_free(index)
  claim match result {
    some(lifted) => lifted == before[index] and @strips == before[..index] + before[index + 1..]
    none => @strips == before
  }

  // Nothing is pulled out from under another strip: a lifted one showed at every square.
  claim if result is some(lifted) {
    every square: Square {
      if lifted.covers(square) { (old self).top_at(square) == index }
    }
  }

  if not @is_free(index) { return none }
  @strips.remove(index)
}

// The position in `strips` of the strip that shows at this square.
pub fn Cloth.top_at(self, square: Square) -> Size? {
  claim match result {
    some(top) => top < @strips.size
      and @strips[top].covers(square)
      and every later in top + 1..@strips.size { not @strips[later].covers(square) }
    none => every strip in @strips { not strip.covers(square) }
  }

  @strips.find_last_where(strip => strip.covers(square))
}

// The color that shows at this square, or none if it's bare.
pub fn Cloth.dye_at(self, square: Square) -> Dye? {
  claim match @top_at(square) {
    some(top) => result == @strips[top].piece.dye
    none => result is none
  }

  top = try @top_at(square)
  @strips[top].piece.dye
}

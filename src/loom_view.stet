// Draws the loom and the cloth on it. Each function takes a frame of the loom's own size.
import extra/tui { Color, Frame, Style }
import ./cloth { Cloth, Dye, Square, Strip, side }

const square_width = 4
const square_height = 2

// The labels and the wooden frame lie above and to the left of the first square.
const left = 3
const top = 2
const right = left + side * square_width
const bottom = top + side * square_height

pub const size = (right + 1, bottom + 1)

const wood = Style { color: :numbered(137) }
const warp = Style { color: :numbered(239), background: :numbered(234) }

// A strip's letter tells its color without the need to see it.
data Paint { letter: Str, bright: u8, dark: u8 }

table paint(dye: Dye) -> Paint {
  :red    => Paint { letter: "R", bright: 203, dark: 88 }
  :blue   => Paint { letter: "B", bright: 75, dark: 25 }
  :yellow => Paint { letter: "Y", bright: 221, dark: 94 }
  :green  => Paint { letter: "G", bright: 77, dark: 22 }
}

pub fn column_name(column: cloth.Coordinate) -> Str { "ABCDEFGH"[column..column + 1] }

// The column and row of a square's top left cell.
fn origin(square: Square) -> (Int, Int) {
  (left + square.column * square_width, top + square.row * square_height)
}

pub fn draw(woven: Cloth) -> Frame {
  var frame = Frame.new(size)
  draw_bare_loom(edit frame)
  for strip in woven.strips {
    colors = paint(strip.piece.dye)
    style = Style { color: :numbered(colors.dark), background: :numbered(colors.bright) }
    draw_strip(edit frame, strip, colors.letter, style)
  }

  frame
}

fn draw_bare_loom(edit frame: Frame) {
  draw_box(edit frame, (left - 1, top - 1), (right, bottom), wood)
  for line in 0..side {
    (x, y) = origin(Square { row: line, column: line })
    frame.put(x + 1, 0, column_name(line), wood)
    frame.put(0, y, "{line + 1}", wood)
  }

  for square in cloth.all_squares() {
    (x, y) = origin(square)
    frame.put(x, y, " ·  ", warp)
    frame.put(x, y + 1, "    ", warp)
  }
}

fn draw_strip(edit frame: Frame, strip: Strip, letter: Str, style: Style) {
  (end_x, end_y) = origin(strip.end())
  far_corner = (end_x + square_width - 1, end_y + square_height - 1)
  draw_box(edit frame, origin(strip.start), far_corner, style)
  for square in strip.squares() {
    (x, y) = origin(square)
    frame.put(x + 1, y, letter, style)
  }
}

// Draws an outline through two opposite corners, and blanks what's inside it.
fn draw_box(edit frame: Frame, from: (Int, Int), to: (Int, Int), style: Style) {
  inner_width = to.0 - from.0 - 1
  frame.put(from.0, from.1, "╭{"─".repeat(inner_width)}╮", style)
  for y in from.1 + 1..to.1 { frame.put(from.0, y, "│{" ".repeat(inner_width)}│", style) }
  frame.put(from.0, to.1, "╰{"─".repeat(inner_width)}╯", style)
}

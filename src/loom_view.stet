// Draws the loom and the cloth on it. Each function takes a frame of the loom's own size.
import extra/tui { Frame, Run, Style }
import ./cloth { Cloth, Dye, Square, Strip, side }
import ./features { Corner, Feature, Line }

const square_width = 4
const square_height = 2

// The labels and the wooden frame lie above and to the left of the first square.
const left = 3
const top = 2
const right = left + side * square_width
const bottom = top + side * square_height

pub const size = (right + 1, bottom + 1)

// A column and a row of the frame.
type Cell = (Size, Size)

const black: u8 = 16
pub const wood = Style { color: :numbered(136) }
const cursor_style = Style { color: :numbered(black), background: :numbered(231), bold: true }
const warp = Style { color: :numbered(239), background: :numbered(234) }

// A strip's letter tells its color without the need to see it. The numbers are of 256 colors, and
// each has to keep its hue on a terminal with only 16.
data Paint { letter: Str, bright: u8, dark: u8 }

table paint(dye: Dye) -> Paint {
  :red    => Paint { letter: "R", bright: 203, dark: 88 }
  :blue   => Paint { letter: "B", bright: 75, dark: 19 }
  :yellow => Paint { letter: "Y", bright: 221, dark: 94 }
  :green  => Paint { letter: "G", bright: 77, dark: 22 }
}

// The characters of a box.
table Outline | top: (Str, Str) | bottom: (Str, Str) | level: Str | upright: Str {
  solid       | ("╭", "╮")      | ("╰", "╯")         | "─"        | "│"
  dashed      | ("╭", "╮")      | ("╰", "╯")         | "┄"        | "┊"
  double      | ("╔", "╗")      | ("╚", "╝")         | "═"        | "║"
}

// The style for text that names this color.
pub fn dye_style(dye: Dye) -> Style { Style { color: :numbered(paint(dye).bright) } }

// A square's top left cell.
fn origin(square: Square) -> Cell {
  (left + square.column * square_width, top + square.row * square_height)
}

// A strip that can be lifted is bright and has capital letters. The one at the cursor stands out.
pub fn draw(woven: Cloth, cursor: Square?) -> Frame {
  var frame = Frame.new(size)
  draw_bare_loom(edit frame)
  selected = if cursor is some(square) { woven.top_at(square) } else { none }
  for index, strip in woven.strips {
    draw_strip(edit frame, strip, woven.is_free(index), selected == index)
  }

  if cursor is some(square) { draw_cursor(edit frame, square) }
  frame
}

fn draw_cursor(edit frame: Frame, square: Square) {
  (x, y) = origin(square)
  frame.put(x + 1, y + 1, "▲▲", cursor_style)
  frame.put(x, 0, " {cloth.column_name(square.column)} ", cursor_style)
  frame.put(0, y, "{square.row + 1}", cursor_style)
}

fn draw_bare_loom(edit frame: Frame) {
  draw_box(edit frame, (left - 1, top - 1), (right, bottom), :solid, wood)
  for line in 0..side {
    (x, y) = origin(Square { row: line, column: line })
    frame.put(x + 1, 0, cloth.column_name(line), wood)
    frame.put(0, y, "{line + 1}", wood)
  }

  for square in cloth.all_squares() {
    (x, y) = origin(square)
    frame.put(x, y, " ·  ", warp)
    frame.put(x, y + 1, "    ", warp)
  }
}

fn draw_strip(edit frame: Frame, strip: Strip, is_free: Bool, is_selected: Bool) {
  colors = paint(strip.piece.dye)
  (thread, ground) = if is_free { (black, colors.bright) } else { (colors.bright, colors.dark) }
  style = Style { color: :numbered(thread), background: :numbered(ground), bold: is_selected }
  outline: Outline = if is_selected { :double } else if is_free { :solid } else { :dashed }
  letter = if is_free { "{colors.letter}" } else { colors.letter.lower_ascii() }
  (end_x, end_y) = origin(strip.end())
  far_corner = (end_x + square_width - 1, end_y + square_height - 1)
  draw_box(edit frame, origin(strip.start), far_corner, outline, style)
  for square in strip.squares() {
    (x, y) = origin(square)
    frame.put(x + 1, y, letter, style)
  }
}

// Draws an outline through two opposite corners, and blanks what's inside it.
fn draw_box(edit frame: Frame, from: Cell, to: Cell, outline: Outline, style: Style) {
  inner_width = to.0 - from.0 - 1
  edge = outline.level.repeat(inner_width)
  middle = "{outline.upright}{" ".repeat(inner_width)}{outline.upright}"
  frame.put(from.0, from.1, "{outline.top.0}{edge}{outline.top.1}", style)
  for y in from.1 + 1..to.1 { frame.put(from.0, y, middle, style) }
  frame.put(from.0, to.1, "{outline.bottom.0}{edge}{outline.bottom.1}", style)
}

// Puts a suitor's badge beside the part of the cloth that he watches. Each kind of feature has a
// place of its own, so that two badges for one line don't hide each other.
pub fn draw_watch(edit frame: Frame, feature: Feature, badge: Run) {
  (x, y) = match feature {
    :dye_in_line(_, line) => end_of_line(line, 0)
    :gaps_in_line(line) => end_of_line(line, 1)
    :outline(corner) =>
      (if corner.is_left { left - 1 } else { right }, if corner.is_top { top - 1 } else { bottom })
    :dye_at(square) => (origin(square).0 + 2, origin(square).1)
    :dye_in_all(_) => return
  }

  frame.put_row(x, y, [badge])
}

fn end_of_line(line: Line, offset: u8) -> Cell {
  match line {
    :row(row) => (right, top + row * square_height + offset)
    :column(column) => (left + column * square_width + 1 + offset, bottom)
  }
}

// Thickens the loom's frame along both sides of a corner.
pub fn draw_bracket(edit frame: Frame, corner: Corner, style: Style) {
  for square in corner.squares() {
    (x, y) = origin(square)
    frame.put(x, if corner.is_top { top - 1 } else { bottom }, "━".repeat(square_width), style)
    for row in y..y + square_height {
      frame.put(if corner.is_left { left - 1 } else { right }, row, "┃", style)
    }
  }
}

// Flags a square whose change gives an outline away.
pub fn draw_flaw(edit frame: Frame, square: Square, style: Style) {
  (x, y) = origin(square)
  frame.put(x + 3, y, "!", style)
}

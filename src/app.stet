// The state of the interface, and what the player can do to it.
import random
import ./cloth { Cloth, Square, side }
import ./night { Night }
import ./weaving

pub data App {
  night: Night,
  cursor: Square = Square { row: 3, column: 3 },
  // Why the last key did nothing.
  notice: Text = "",
  has_quit: Bool = false,
}

pub fn App.new(seed: Int) -> App {
  var woven = Cloth.new(), rng = random.new(seed)
  weaving.weave(edit woven, 10, edit rng)
  App { night: Night.new(woven) }
}

// The cursor stops at the loom's edge.
pub fn App.move_cursor(edit self, rows: Int, columns: Int) {
  @cursor = Square {
    row: (@cursor.row + rows).clamp(0, side - 1),
    column: (@cursor.column + columns).clamp(0, side - 1),
  }
}

// Moves the cursor to the next strip that can be lifted, in reading order.
pub fn App.jump_to_free_strip(edit self) {
  woven = @night.work.cloth
  var starts = List<Square>()
  for index, strip in woven.strips {
    if woven.is_free(index) { starts.push(strip.start) }
  }

  starts.sort_by(reading_order)
  here = reading_order(@cursor)
  next = starts.first_where(start => reading_order(start) > here) else starts.first()
  if next is some(start) { @cursor = start }
}

fn reading_order(square: Square) -> Int { square.row * side + square.column }

pub fn App.lift(edit self) {
  @night.lift(@cursor) catch refusal { @notice = refusal.message }
}

pub fn App.undo(edit self) {
  @night.undo() catch refusal { @notice = refusal.message }
}

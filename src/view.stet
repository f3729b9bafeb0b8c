// Lays out the screen, and passes it the keys.
import extra/term_ui as ui
import extra/tui { Frame, Run }
import ./app { App }
import ./cloth { Cloth, Piece, Square }
import ./hall_view
import ./ink { Line, alarm, faint, plain, strong }
import ./keys
import ./loom_view

const screen_size = (80, 24)
const pieces_in_sight = 5

// This runs again after every key or timer, so change the state only inside a handler.
pub fn show(edit app: App) {
  ui.intercept_keys(event => {
    :key(key, :plain) = event else return false
    keys.press(edit app, key)
    if app.has_quit { ui.quit() }
    true
  })

  ui.canvas((edit frame) => frame.put_frame(0, 0, screen(app)))
}

fn screen(app: App) -> Frame {
  var frame = Frame.new(screen_size)
  shown = app.shown_cloth()
  frame.put_row(1, 0, [strong("Unpicked by Night")])
  frame.put_frame(1, 1, loom_view.draw(shown, app.cursor))
  for row, line in hall_view.lines(app.game, shown) { frame.put_row(39, 1 + row, line) }
  frame.put_row(1, 20, pile_line(shown, app.cursor))
  frame.put_row(1, 21, basket_line(app))
  frame.put_row(65, 21, [faint("Relays left  "), strong("{app.game.night.work.relays_left}")])
  frame.put_row(1, 22, [alarm(app.notice)])
  frame.put_row(1, 23, hint_line(app))
  frame
}

fn piece_run(piece: Piece) -> Run {
  Run { text: "{piece.dye.name} {piece.length}", style: loom_view.ink(piece.dye) }
}

// Lists every strip at a square from the top down, since some may be wholly hidden.
fn pile_line(woven: Cloth, square: Square) -> Line {
  var line: Line = [faint("At {square.name()}   ")]
  pile = woven.strips.filter(strip => strip.covers(square)).reversed()
  if pile.is_empty() { line.push(faint("bare")) }
  for depth, strip in pile {
    if depth > 0 { line.push(faint(" over ")) }
    line.extend([piece_run(strip.piece), faint(" {strip.start.name()}-{strip.end().name()}")])
  }

  line
}

// Lists the newest piece first. The line starts at the piece in hand if that would be out of sight.
fn basket_line(app: App) -> Line {
  basket = app.game.night.work.basket
  in_hand = if app.mode is :holding(held) { held.slot } else { none }
  end = if in_hand is some(slot) { min(slot + pieces_in_sight, basket.size) } else { basket.size }
  start = max(end - pieces_in_sight, 0)
  var line: Line = [faint("Basket  ")]
  if basket.is_empty() { line.push(faint("empty")) }
  for slot in reverse start..end {
    var run = piece_run(basket[slot])
    if in_hand == slot { run.text = "[{run.text}]" }
    line.extend([run, plain("  ")])
  }

  if basket.size > pieces_in_sight { line.push(faint("+{basket.size - pieces_in_sight}")) }
  line
}

fn hint_line(app: App) -> Line {
  var line: Line = []
  for (key, action) in keys.hints(app) { line.extend([strong(key), faint(" {action}  ")]) }
  line
}

// Lays out the screen, and passes it the keys.
import extra/term_ui as ui
import extra/tui { Frame, Run }
import ./app { App }
import ./cloth { Cloth, Piece, Square }
import ./ink { Line, alarm, faint, plain, strong }
import ./keys
import ./loom_view

const screen_size = (80, 24)

// This runs again after every key or timer, so change the state only inside a handler.
pub fn show(edit app: App) {
  ui.intercept_keys(event => {
    :key(key, :plain) = event else return false
    keys.press(edit app, key)
    if app.has_quit { ui.quit() }
    true
  })

  ui.canvas((edit frame) => frame.put_frame(0, 0, screen(app)))
}

fn screen(app: App) -> Frame {
  var frame = Frame.new(screen_size)
  work = app.night.work
  frame.put_row(1, 0, [strong("Unpicked by Night")])
  frame.put_frame(1, 1, loom_view.draw(work.cloth, app.cursor))
  frame.put_row(1, 20, pile_line(work.cloth, app.cursor))
  frame.put_row(1, 21, basket_line(work.basket))
  frame.put_row(1, 22, [alarm(app.notice)])
  frame.put_row(1, 23, hint_line(app))
  frame
}

fn piece_run(piece: Piece) -> Run {
  Run { text: "{piece.dye.name} {piece.length}", style: loom_view.ink(piece.dye) }
}

// Lists every strip at a square from the top down, since some may be wholly hidden.
fn pile_line(woven: Cloth, square: Square) -> Line {
  var line: Line = [faint("At {square.name()}   ")]
  pile = woven.strips.filter(strip => strip.covers(square)).reversed()
  if pile.is_empty() { line.push(faint("bare")) }
  for depth, strip in pile {
    if depth > 0 { line.push(faint(" over ")) }
    line.extend([piece_run(strip.piece), faint(" {strip.start.name()}-{strip.end().name()}")])
  }

  line
}

// The newest piece comes first, so that it's in sight however full the basket is.
fn basket_line(basket: [Piece]) -> Line {
  var line: Line = [faint("Basket  ")]
  if basket.is_empty() { line.push(faint("empty")) }
  for piece in basket.reversed() { line.extend([piece_run(piece), plain("  ")]) }
  line
}

fn hint_line(app: App) -> Line {
  var line: Line = []
  for (key, action) in keys.hints(app) { line.extend([strong(key), faint(" {action}  ")]) }
  line
}

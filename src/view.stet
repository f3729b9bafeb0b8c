// Lays out the screen.
import extra/term_ui as ui
import extra/tui { Frame, Run, Style }
import ./app { App, Weaving }
import ./book_view
import ./cloth { Cloth, Piece, Square }
import ./game { Game }
import ./hall_view
import ./help_view
import ./ink { TextLine, alarm, faint, plain, strong }
import ./keys
import ./loom_view
import ./story

pub const screen_size = (80, 24)
const panel_column = 39
const not_saved_column = 71
const pile_in_sight = 3
const pieces_in_sight = 5

pub fn fits(columns: Size, rows: Size) -> Bool {
  columns >= screen_size.0 and rows >= screen_size.1
}

// Centers the screen in a terminal of this size.
pub fn draw(app: App, columns: Size, rows: Size) {
  if not fits(columns, rows) { return ask_for_room(app, columns, rows) }
  (left, top) = ((columns - screen_size.0) / 2, (rows - screen_size.1) / 2)
  ui.canvas((edit frame) => frame.put_frame(left, top, screen(app)))
}

fn ask_for_room(app: App, columns: Size, rows: Size) {
  if story.save_warning(app.keeping) is some(warning) { ui.text(warning) }
  ui.text(
    "The game needs a terminal of {screen_size.0} by {screen_size.1}, and this one is {columns} by {rows}."
  )
  ui.text("Enlarge it, or press Ctrl-C to quit.")
}

pub fn screen(app: App) -> Frame {
  var frame = Frame.new(screen_size)
  if app.overlay is some(overlay) {
    lines = match overlay {
      :rules => help_view.lines()
      :book => book_view.lines(app.book())
    }

    for row, line in lines { frame.put_row(1, row, line) }
  } else if app.mode is :weaving(weaving) {
    draw_day(edit frame, app, weaving)
  } else {
    draw_game(edit frame, app)
  }

  if story.save_warning(app.keeping) is some(warning) {
    frame.put_row(not_saved_column, 0, [alarm(warning)])
  }

  frame.put_row(1, 23, hint_line(app))
  frame
}

fn draw_title(edit frame: Frame, state: Game, time_of_day: Str) {
  frame.put_row(1, 0, [strong("Unpicked by Night"), faint("  game {state.seed}")])
  score = [faint("Score "), strong("{state.score()}")]
  frame.put_row(panel_column, 0, [strong(time_of_day.pad_end(22))] + score)
}

fn draw_day(edit frame: Frame, app: App, weaving: Weaving) {
  draw_title(edit frame, app.game, "Day {app.game.day}")
  frame.put_frame(1, 1, loom_view.draw(app.shown_cloth(), none))
  meter = hall_view.cloth_meter(weaving.laid, weaving.strips.size - weaving.laid, "today")
  for row, line in meter { frame.put_row(panel_column, 2 + row, line) }
  frame.put_row(1, 20, [plain("You weave, with the whole hall watching.")])
}

fn draw_game(edit frame: Frame, app: App) {
  shown = app.shown_cloth()
  cursor = if app.game.phase is :night { app.cursor } else { none }
  draw_title(edit frame, app.game, story.time_of_day(app.game))
  frame.put_frame(1, 1, marked_loom(app.game, shown, cursor))
  for row, line in hall_view.lines(app.game, shown) { frame.put_row(panel_column, 2 + row, line) }
  var below = footer(app, shown)
  if message(app) is some(run) {
    // Blanks can't cover the last row, since `put_row` drops those at the end of a line.
    below.truncate(2)
    frame.put_row(1, 22, [run])
  }

  for row, line in below { frame.put_row(1, 20 + row, line) }
}

// The loom, with marks for what the suitors watch. The bracket comes first, as badges may lie on
// it.
fn marked_loom(state: Game, shown: Cloth, cursor: Square?) -> Frame {
  var frame = loom_view.draw(shown, cursor)
  badges =
    state.watches.map(watch => hall_view.badge(watch.suitor, state.complaint(watch, shown) is none))
  for place, watch in state.watches {
    :outline(corner) = watch.feature else continue
    style = badges[place].style
    loom_view.draw_bracket(edit frame, corner, Style { color: style.color })
    for square in corner.squares() {
      was_bare = state.night.evening.dye_at(square) is none
      if was_bare != (shown.dye_at(square) is none) {
        loom_view.draw_flaw(edit frame, square, style)
      }
    }
  }

  for place, watch in state.watches {
    loom_view.draw_watch(edit frame, watch.feature, badges[place])
  }

  frame
}

// The three rows under the loom.
fn footer(app: App, shown: Cloth) -> List<TextLine> {
  match app.game.phase {
    :night => [pile_line(shown, app.cursor), basket_line(app), [plain(story.arrivals(app.game))]]
    :morning => story.morning(app.game)
    :over(how) => story.ending(app, how)
  }
}

// A question or a refusal, which takes the place of the footer's last row.
fn message(app: App) -> Run? {
  if app.question is some(question) { return alarm(story.question(app, question)) }
  if app.notice.is_empty() { none } else { alarm(app.notice) }
}

fn piece_run(piece: Piece) -> Run {
  Run { text: "{piece.dye.name} {piece.length}", style: loom_view.dye_style(piece.dye) }
}

// Lists the strips at a square from the top down, since some may be wholly hidden.
fn pile_line(woven: Cloth, square: Square) -> TextLine {
  var line: TextLine = [faint("At {square.name()}   ")]
  pile = woven.strips.filter(strip => strip.covers(square)).reversed()
  if pile.is_empty() { line.push(faint("bare")) }
  for depth, strip in pile.first_items(pile_in_sight) {
    if depth > 0 { line.push(faint(" over ")) }
    line.extend([piece_run(strip.piece), faint(" {strip.start.name()}-{strip.end().name()}")])
  }

  if pile.size > pile_in_sight { line.push(faint(" over {pile.size - pile_in_sight} more")) }
  line
}

// Lists the newest piece first. The line starts at the piece in hand if that would be out of sight.
fn basket_line(app: App) -> TextLine {
  basket = app.game.night.work.basket
  in_hand = if app.mode is :holding(held) { held.slot } else { none }
  end = if in_hand is some(slot) { min(slot + pieces_in_sight, basket.size) } else { basket.size }
  start = max(end - pieces_in_sight, 0)
  var line: TextLine = [
    faint("Relays left "),
    strong("{app.game.night.work.relays_left}"),
    faint("   Basket  "),
  ]
  if basket.is_empty() { line.push(faint("empty")) }
  for slot in reverse start..end {
    var run = piece_run(basket[slot])
    if in_hand == slot { run.text = "[{run.text}]" }
    line.extend([run, plain("  ")])
  }

  if basket.size > pieces_in_sight { line.push(faint("+{basket.size - pieces_in_sight}")) }
  line
}

fn hint_line(app: App) -> TextLine {
  var line: TextLine = []
  for (key, action) in keys.hints(app) { line.extend([strong(key), faint(" {action}  ")]) }
  line
}

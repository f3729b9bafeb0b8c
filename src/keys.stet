// What each key does, and the line of hints that says so.
import extra/tui { Key }
import ./app { App, Held }

// Keys, each with what it does.
pub fn hints(app: App) -> List<(Str, Str)> {
  match app.mode {
    :playing => [("Tab", "next"), ("Space", "lift"), ("r", "relay"), ("u", "undo"), ("q", "quit")]
    :holding(_) => [
      ("←↑↓→", "move"),
      ("t", "turn"),
      ("Tab", "another strip"),
      ("Space", "lay"),
      ("Esc", "put back"),
    ]
  }
}

// The rows and columns that a key moves the cursor by.
table step(key: Key) -> (Int, Int)? {
  :up or :char('k')    => (-1, 0)
  :down or :char('j')  => (1, 0)
  :left or :char('h')  => (0, -1)
  :right or :char('l') => (0, 1)
  else                 => none
}

pub fn press(edit app: App, key: Key) {
  app.notice.clear()
  if step(key) is some((rows, columns)) { return app.move_cursor(rows, columns) }
  if key == :char('q') { app.has_quit = true }
  match app.mode {
    :playing => press_at_night(edit app, key)
    :holding(held) => press_while_holding(edit app, key, held)
  }
}

fn press_at_night(edit app: App, key: Key) {
  match key {
    :tab => app.jump_to_free_strip()
    :char(' ') => app.lift()
    :char('u') | :backspace => app.undo()
    :char('r') => app.pick_from_basket()
    else => {}
  }
}

fn press_while_holding(edit app: App, key: Key, held: Held) {
  match key {
    :char('t') => app.mode = :holding(held.turned())
    :tab | :char('r') => app.mode = :holding(held.next(app.game.night.work.basket.size))
    :char(' ') | :enter => app.lay(held)
    :escape | :char('u') | :backspace => app.mode = :playing
    else => {}
  }
}

// What each key does, and the line of hints that says so.
import extra/tui { Key }
import ./app { App }

// Keys, each with what it does.
pub fn hints(_app: App) -> List<(Str, Str)> {
  [("←↑↓→", "move"), ("Tab", "next"), ("Space", "lift"), ("u", "undo"), ("q", "quit")]
}

// The rows and columns that a key moves the cursor by.
table step(key: Key) -> (Int, Int)? {
  :up or :char('k')    => (-1, 0)
  :down or :char('j')  => (1, 0)
  :left or :char('h')  => (0, -1)
  :right or :char('l') => (0, 1)
  else                 => none
}

pub fn press(edit app: App, key: Key) {
  app.notice.clear()
  if step(key) is some((rows, columns)) { return app.move_cursor(rows, columns) }
  match key {
    :tab => app.jump_to_free_strip()
    :char(' ') => app.lift()
    :char('u') | :backspace => app.undo()
    :char('q') => app.has_quit = true
    else => {}
  }
}

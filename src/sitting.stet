// One sitting at the terminal: passes the keys and the clock to the game, and says when it's saved.
//
// It's saved as the screen opens, at each key and at each strip of the weaving. Every save comes
// before the drawing, so that she never sees a move that a kill would undo.
import screen_io { ScreenIo }
import terminal
import extra/term_ui as ui
import extra/tui { Key }
import ./app { App }
import ./keeper { Keeper }
import ./keys
import ./view

pub const time_per_strip = 300ms

// How long the program has to finish after a signal such as SIGTERM.
const time_to_stop = 5s

// The game has no use for the mouse or Alt, so text can be selected, and Esc is always just Esc.
const screen_options = ui.Options { uses_mouse: false, uses_alt: false }

// There's no keeper with --no-save.
pub data Sitting { app: App, keeper: Keeper? }

// Takes over the terminal, plays until she quits, and then puts the terminal back.
pub fn Sitting.run(edit self) -> ui.Ending {
  (ending, received) = terminal.full_screen(time_to_stop, screen => with ScreenIo = screen.io() {
    @save()
    ui.run(edit self, screen_options, (edit draft, edit provider) => with ui.View = edit provider {
      draft.show()
    })
  })

  // If a signal stopped the program, it exits by that signal once main has returned.
  if received is some(signal) { Signals.exit_with_signal(signal) }
  ending
}

// This runs again after every key or timer, so change the state only inside a handler.
pub fn Sitting.show(edit self) {
  ui.with_size((columns, rows) => {
    // The game waits in a terminal that's too small, so that no move is made unseen.
    has_room = view.fits(columns, rows)
    ui.intercept_keys(event => @handle(event, has_room))
    if has_room and @app.mode is :weaving(weaving) and ui.every("shuttle", time_per_strip) {
      @app.show_next_strip(weaving)
      @save()
    }

    view.draw(@app, columns, rows)
  })
}

// Returns false to leave the event to the terminal library.
fn Sitting.handle(edit self, event: tui.Event, has_room: Bool) -> Bool {
  :key(pressed, mods) = event else return false
  match keys.route(pressed, mods) {
    :quit_at_once => false
    :game(key) if has_room => {
      @play(key)
      true
    }
    // It changes nothing, but she still learns whether the game is kept.
    :game(_) | :terminal => {
      @save()
      false
    }
  }
}

fn Sitting.play(edit self, key: Key) {
  // Whether q asks depends on the latest save, and the file may have changed since then.
  if @app.can_quit_unasked() { @save() }
  keys.press(edit @app, key)
  @save()
  if @app.has_quit { ui.quit() }
}

fn Sitting.save(edit self) {
  if edit @keeper is some(opened) { opened.keep(edit @app) }
}

// unpicked [--seed N]
//
// Plays Unpicked by Night on the terminal.
must only panic explicitly

import cli
import io
import screen_io { ScreenIo }
import terminal
import extra/term_ui as ui
import ./app { App }
import ./game
import ./view

// Unpicked by Night, a patience game of undoing a cloth without being noticed.
data Options is cli.Cli {
  seed: game.Seed?,  // play the game with this number, and not a random one
}

// How long the program has to finish after a signal such as SIGTERM.
const time_to_stop = 5s

// The game has no use for the mouse or Alt, so text can be selected, and Esc is always just Esc.
const screen_options = ui.Options { uses_mouse: false, uses_alt: false }

// Takes over the terminal, runs the view until it ends, and then puts the terminal back.
fn run_on_screen(edit app: App) -> ui.Ending {
  (ending, received) = terminal.full_screen(time_to_stop, screen => with ScreenIo = screen.io() {
    ui.run(edit app, screen_options, (edit draft, edit provider) => with ui.View = edit provider {
      view.show(edit draft)
    })
  })

  // If a signal stopped the program, it exits by that signal once main has returned.
  if received is some(signal) { Signals.exit_with_signal(signal) }
  ending
}

fn main() -> u8 {
  options = cli.read<Options>("unpicked") catch e { return cli.report(e) }
  var app = App.new(options.seed else game.random_seed())
  app.overlay = :rules
  ending = run_on_screen(edit app) catch e {
    return io.report(1, "unpicked: can't use the terminal: {e}")
  }

  match ending {
    :quit => 0
    :interrupted => 130  // as a shell reports Ctrl-C
  }
}

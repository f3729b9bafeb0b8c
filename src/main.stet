// unpicked [--seed N] [--no-save]
//
// Plays Unpicked by Night on the terminal.
must only panic explicitly

import cli
import io
import screen_io { ScreenIo }
import terminal
import extra/term_ui as ui
import ./app { App }
import ./game
import ./keeper { Keeper }
import ./view

// The keeper's claims say what may be overwritten, and nothing goes round it.
claim never uses files except [keeper.open, Keeper.keep]

// Unpicked by Night, a patience game of undoing a cloth without being noticed.
data Options is cli.Cli {
  seed: game.Seed?,  // play the game with this number, and not a random one
  no_save: Bool,     // don't read or write the kept game and the book
}

// How long the program has to finish after a signal such as SIGTERM.
const time_to_stop = 5s

// The game has no use for the mouse or Alt, so text can be selected, and Esc is always just Esc.
const screen_options = ui.Options { uses_mouse: false, uses_alt: false }

// There's no keeper with --no-save.
data Sitting { app: App, keeper: Keeper? }

// Takes over the terminal, runs the view until it ends, and then puts the terminal back.
fn run_on_screen(edit sitting: Sitting) -> ui.Ending {
  (ending, received) = terminal.full_screen(time_to_stop, screen => with ScreenIo = screen.io() {
    keep(edit sitting.keeper, edit sitting.app)
    ui.run(
      edit sitting,
      screen_options,
      (edit draft, edit provider) => with ui.View = edit provider {
        view.show(edit draft.app, (edit app) => keep(edit draft.keeper, edit app))
      },
    )
  })

  // If a signal stopped the program, it exits by that signal once main has returned.
  if received is some(signal) { Signals.exit_with_signal(signal) }
  ending
}

fn keep(edit store: Keeper?, edit app: App) {
  if edit store is some(opened) { opened.keep(edit app) }
}

fn play(take store: Keeper?, seed: game.Seed?) -> u8 {
  app = match store?.at_start {
    some(kept) => App.resume(kept, seed)
    none => App { ..App.new(seed else game.random_seed()), overlay: :rules }
  }

  var sitting = Sitting { app, keeper: store }
  ending = run_on_screen(edit sitting) catch e {
    return io.report(1, "unpicked: can't use the terminal: {e}")
  }

  match ending {
    :quit => 0
    :interrupted => 130  // as a shell reports Ctrl-C
  }
}

fn main() -> u8 {
  options = cli.read<Options>("unpicked") catch e { return cli.report(e) }
  if options.no_save { return play(none, options.seed) }
  (store, _lock) = keeper.open() catch e {
    return io.report(1, "unpicked: {e}. Use --no-save to play without saving.")
  }

  play(store, options.seed)
}

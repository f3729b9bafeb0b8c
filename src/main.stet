// unpicked [--seed N] [--no-save]
//
// Plays Unpicked by Night on the terminal.
must only panic explicitly

import cli
import io
import ./app { App }
import ./game
import ./keeper { Keeper }
import ./sitting { Sitting }

// The keeper's claims say what may be overwritten, and nothing goes round it.
claim never uses files except [keeper.open, Keeper.keep]

// Unpicked by Night, a patience game of undoing a cloth without being noticed.
data Options is cli.Cli {
  seed: game.Seed?,  // play the game with this number, and not a random one
  no_save: Bool,     // don't read or write the kept game and the book
}

fn play(take store: Keeper?, seed: game.Seed?) -> u8 {
  app = match store?.at_start {
    some(kept) => App.resume(kept, seed)
    none => App { ..App.new(seed else game.random_seed()), overlay: :rules }
  }

  var sitting = Sitting { app, keeper: store }
  ending = sitting.run() catch e { return io.report(1, "unpicked: can't use the terminal: {e}") }

  match ending {
    :quit => 0
    :interrupted => 130  // as a shell reports Ctrl-C
  }
}

fn main() -> u8 {
  options = cli.read<Options>("unpicked") catch e { return cli.report(e) }
  if options.no_save { return play(none, options.seed) }
  (store, _lock) = keeper.open() catch e {
    return io.report(1, "unpicked: {e}. Use --no-save to play without saving.")
  }

  play(store, options.seed)
}

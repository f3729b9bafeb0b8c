// Coming back to a game after a quit, a kill or a power cut.
import server/scenarios { becomes_true, wait }
import ../moves {
  ctrl_c, enter, give_up, go_right, lay, lift, lift_next, lift_watched_strip, open_book, pass_night,
  play_again, quit_game, sleep, sleep_anyway, take_in_hand, undo, weave,
}
import ../typist { state_of_game_7 }
import ./machine { first_launch, kept_progress, kill, launch, on_machine, press, quit, screen }

with scenarios

test "a game goes on after a quit, with all of the night's undo" {
  on_machine(() => {
    first = first_launch()
    expect press(first, lift_next + take_in_hand + lay + "q").contains("Quit? Your game is kept.")
    quit(first, "y")

    run = launch("")
    expect screen(run)
        .missing(["Night 1", "Game 7 goes on.", "10 of 24", "Relays left 2 Basket empty"])
      == []
    expect press(run, undo).missing([" 9 of 24", "Relays left 3 Basket yellow 4"]) == []
    expect press(run, undo).contains("10 of 24")
    expect press(run, sleep).contains("You haven't touched the cloth tonight. Sleep anyway?")
  })
}

test "a kill doesn't take back a complaint" {
  on_machine(() => {
    first = first_launch()
    expect press(first, lift_watched_strip + sleep_anyway).contains("Morning of day 2")
    kill(first)

    run = launch("--seed 7")
    expect screen(run).missing([
      "Morning of day 2 Score 1",
      " 9 of 24",
      "2 of 5",
      "Antinous red in row 4",
      "evening 1 morning 0",
    ]) == []
    expect press(run, undo) == press(run, "x") and screen(run).contains(" 9 of 24")
    _ = press(run, weave)
    wait(2s)
    kill(run)

    // The weaving ended by itself, and that was kept too.
    expect screen(launch("")).missing(["Night 2", "12 of 24", "2 of 5"]) == []
  })
}

test "the notice of a resumed game covers a suitor's words until the next key" {
  on_machine(() => {
    first = first_launch()
    morning = press(first, lift_watched_strip + sleep_anyway)
    expect morning.contains("Antinous: “") and morning.message().starts_with("Eurymachus: “")
    quit(first)

    run = launch("")
    expect screen(run).message() == "Game 7 goes on." and screen(run).contains("Antinous: “")
    expect press(run, "x") == morning and morning.contains("Morning of day 2")
  })
}

test "a strip in hand at Ctrl-C is back in the basket" {
  on_machine(() => {
    first = first_launch()
    expect press(first, lift_next + take_in_hand).contains("[yellow 4]")
    first.type_text(ctrl_c)
    expect first.wait_for_exit(1s) == 130
    expect screen(launch("")).missing([" 9 of 24", "Relays left 3 Basket yellow 4", "Space lift"])
      == []
  })
}

test "another number replaces a game that she has played in only after y" {
  on_machine(() => {
    quit(first_launch(), pass_night + quit_game)
    declined = launch("--seed 9")
    expect press(declined, enter).contains("Give up game 7 and start game 9?")
    expect press(declined, "n").missing(["game 7 Night 2", "13 of 24"]) == []
    quit(declined)

    agreed = launch("--seed 9")
    rows: List<Text> = ["1 game entered", "1 game 7 1 day gave up 1 try"]
    expect press(agreed, "y").missing(["game 9 Night 1"]) == []
    expect press(agreed, open_book).book_rows() == rows
    quit(agreed, "q" + quit_game)  // The first q closes the book.

    unasked = launch("--seed 7")
    expect screen(unasked).missing(["game 7 Night 1", "Space lift"]) == []
    expect press(unasked, open_book).book_rows() == rows
  })
}

// Each step makes at most one change, and ends with its words on the screen, unless a simulated
// panic has dropped a key. The lift draws two complaints.
const steps: List<(Text, Text)> = [
  (go_right(1), "At E4"),
  (go_right(1), "At F4"),
  (go_right(1), "At G4"),
  (lift, "Basket  red 4"),
  (sleep_anyway, "Morning of day 2"),
  (give_up, "You gave up."),
  (play_again, "Night 1"),
]

test "whatever stops it, she comes back to what she saw or was typing, entered once" {
  on_machine(() => {
    run = first_launch()
    var typed = "", seen = 0
    simulate(() => {
      for (move, words) in steps {
        run.type_text(move)
        typed.add(move)
        if not becomes_true(2s, () => screen(run).contains(words)) { break }
        if not screen(run).contains("Not saved") { seen = typed.size }
      }
    })

    scenarios.power_loss()
    found = kept_progress() else panic("what was kept is gone or damaged")
    moments = List.filled_by(typed.size - seen + 1, more => state_of_game_7(typed[..seen + more]))
    moment = moments.first_where(app => app.progress() == found) else panic("it's another game")

    // Two more starts neither lose the game that she gave up nor enter it again.
    for _ in 0..2 {
      later = launch("")
      heading = press(later, open_book).book_rows()[0]
      expect heading.starts_with(
        if moment.book().entries.is_empty() { "The book is empty" } else { "1 game entered" }
      )
      kill(later)
    }
  })
}

// Starting a game from the book, by its line's digit.
import server/scenarios { main_host }
import ../moves {
  idle_game, one_day_game, open_book, open_rules, pick_line, play_again, sleep_anyway,
}
import ./machine { first_launch, kill, launch, on_machine, press, quit, screen, sleep_through }

with scenarios

const book_of_9_and_7: List<Text> = [
  "2 games entered",
  "1 game 9 5 days married 1 try",
  "2 game 7 5 days married 1 try",
]

test "a digit in the book starts that line's game afresh" {
  on_machine(() => {
    run = sleep_through([9, 7])
    page = press(run, open_book)
    expect page.book_rows() == book_of_9_and_7
    expect page.hints() == "Digit play that game  Any other key close"
    expect press(run, "1").missing([
      "game 9 Night 1 Score 0",
      "10 of 24",
      "Relays left 3 Basket empty",
      "0 of 5",
      "Antinous green in row 5",
    ]) == []
    expect screen(run).inspections()[0].evening == "1"
    expect press(run, open_book) == page
  })
}

test "a game from the book is entered as another try" {
  on_machine(() => {
    run = sleep_through([9, 7])
    expect press(run, pick_line(2)).missing(["game 7 Night 1", "Antinous red in row 4"]) == []
    expect press(run, one_day_game + open_book).book_rows()
      == ["3 games entered", "1 game 9 5 days married 1 try", "2 game 7 5 days married 2 tries"]
  })
}

test "a digit with no line, or outside the book, leaves the ending as it was" {
  on_machine(() => {
    run = sleep_through([9, 7])
    ending = screen(run)
    for typed in [pick_line(3), pick_line(0), open_book + "a", open_rules + "1", "1"] {
      expect press(run, typed) == ending
    }
  })
}

test "a digit only closes an empty book" {
  on_machine(() => {
    run = first_launch()
    night = screen(run)
    expect press(run, open_book).missing(["The book is empty.", "Any key play"]) == []
    expect press(run, "1") == night
  })
}

test "0 is the key of the tenth line" {
  on_machine(() => {
    quit(first_launch("--seed 101"), one_day_game + "q")
    for seed in 102..=110 { quit(launch("--seed {seed}"), one_day_game + "q") }
    run = launch("--seed 111")
    rows = press(run, one_day_game + open_book).book_rows()
    expect rows[..2] == ["11 games entered", "1 game 101 1 day gave up 1 try"]
    expect rows[9..] == ["9 game 109 1 day gave up 1 try", "0 game 110 1 day gave up 1 try"]
    expect press(run, "0").missing(["game 110 Night 1"]) == []
  })
}

test "a game from the book goes on after a kill" {
  on_machine(() => {
    quit(sleep_through([9, 7]), "q")
    killed = launch("--seed 12")
    expect screen(killed).missing(["game 12 Night 1"]) == []
    expect press(killed, pick_line(1)).missing(["game 9 Night 1"]) == []
    kill(killed)

    run = launch("")
    expect screen(run).contains("Game 9 goes on.")
    expect press(run, open_book).book_rows() == book_of_9_and_7
  })
}

test "a kill at a digit's question keeps the old game, and one after y the new" {
  on_machine(() => {
    asked = sleep_through([9, 7])
    expect press(asked, play_again + sleep_anyway + pick_line(1))
      .contains("Give up game 7 and start game 9?")
    kill(asked)

    agreed = launch("--seed 12")
    expect screen(agreed).missing(["game 7 Morning of day 2", "start game 12?"]) == []
    expect press(agreed, pick_line(1) + "y").missing(["game 9 Night 1"]) == []
    kill(agreed)

    run = launch("")
    expect screen(run).contains("Game 9 goes on.")
    expect press(run, open_book).book_rows()[2] == "2 game 7 5 days married 2 tries"
  })
}

test "--no-save plays from the sitting's book, and writes nothing" {
  on_machine(() => {
    run = first_launch("--no-save --seed 7")
    expect press(run, idle_game).contains("The cloth is done")
    expect press(run, pick_line(1)).missing(["game 7 Night 1"]) == []
    expect press(run, "q").contains("Abandon this game and quit?")
    quit(run, "y")
    expect main_host().edit_disk((edit disk) => disk.files.size) == 0
  })
}

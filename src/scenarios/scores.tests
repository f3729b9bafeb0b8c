// The book and the best score, from one sitting to the next.
import server/scenarios { becomes_true }
import ../moves { idle_game, one_day_game, open_book, play_again, skip_weaving }
import ./machine { first_launch, kill, launch, on_machine, press, quit, screen }

with scenarios

test "the book and the best score outlast a sitting" {
  on_machine(() => {
    first = first_launch("--seed 9")
    expect press(first, idle_game).contains("5 days.  Best ever: 5  A new best!")
    quit(first, "q")

    second = launch("--seed 7")
    expect press(second, idle_game).scores() == "You held out for 5 days.  Best ever: 5"
    ending = press(second, play_again + one_day_game)
    expect ending.missing(["You gave up. You held out for 1 day. Best ever: 5"]) == []
    rows: List<Text> = [
      "3 games entered",
      "1 game 9 5 days married 1 try",
      "2 game 7 5 days married 2 tries",
    ]
    expect press(second, open_book).book_rows() == rows
    quit(second, "qq")  // The first q closes the book.

    third = launch("")
    expect screen(third).contains("Night 1") and not screen(third).contains("goes on")
    expect press(third, open_book).book_rows() == rows
  })
}

test "a game that the weaving ends by itself is entered, even after a kill" {
  on_machine(() => {
    first = first_launch()
    expect press(first, idle_game.trim_suffix(skip_weaving)).contains("You weave")
    expect becomes_true(2s, () => screen(first).contains("The cloth is done"))
    kill(first)
    expect press(launch(""), open_book).book_rows()
      == ["1 game entered", "1 game 7 5 days married 1 try"]
  })
}

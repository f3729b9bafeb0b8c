// Closing the book and the rules.
import server/scenarios
import ../moves { escape, idle_game, lift_next, open_book, open_rules, take_in_hand }
import ./machine { first_launch, launch, on_machine, press, quit, screen }

with scenarios

test "q in the book or the rules gives the ending again, and loses no book" {
  on_machine(() => {
    run = first_launch("--no-save --seed 7")
    ending = press(run, idle_game)
    for typed in [open_book + "q", open_rules + "q"] {
      expect press(run, typed) == ending and run.exit_code() is none
    }

    expect press(run, open_book).book_rows() == ["1 game entered", "1 game 7 5 days married 1 try"]
    expect press(run, "q") == ending
    quit(run, "q")
  })
}

test "q in the book or the rules asks nothing, and leaves a strip or a question" {
  on_machine(() => {
    run = launch("--seed 7")
    expect screen(run).contains("You must marry when")
    expect press(run, "q").missing(["Night 1", "Space lift"]) == []
    holding = press(run, lift_next + take_in_hand + open_book + "q")
    expect holding.missing(["[yellow 4]", "Space lay"]) == []
    expect not press(run, escape).contains("[yellow 4]")
    expect press(run, "g" + open_rules + "q").contains("Give up this game?")
  })
}

// The three endings, the scores, starting again and quitting.
import ../app { App, Keeping }
import ../moves {
  enter, escape, give_up, go_right, idle_game, lift, lift_next, one_day_game, pass_night,
  play_again, quit_game, skip_weaving, sleep, sleep_anyway, tab, take_in_hand, to_last_idle_night,
  turn, undo, weave,
}
import ../sample_games { book_of, last_night, sample }
import ../typist { game_7_after, screen_after, type_keys }

test "completion ends the game, which can be played again" {
  var app = App.new(7)
  expect type_keys(edit app, to_last_idle_night + enter.repeat(20))
    .contains("The cloth will be finished tomorrow.")
  end = type_keys(edit app, "y" + weave + skip_weaving)
  expect end.contains("The cloth is done") and end.contains("You held out for 5 days.")
  _ = type_keys(edit app, play_again)
  expect app == App { ..App.new(7), earlier: book_of(7, 5) }
}

test "discovery ends the game, with its complaints still in sight" {
  var app = sample(complaints: 3)
  expect type_keys(edit app, lift + sleep).contains("You will be discovered in the morning.")
  end = type_keys(edit app, "y")
  expect end.contains("Discovered!") and end.contains("You held out for 1 day.")
  expect end.panel().contains("evening 2 morning 3 ✗ objects")
  expect type_keys(edit app, enter + " " + undo) == end
}

test "discovery comes before the weaving that would have finished the cloth" {
  var app = last_night([:antinous], complaints: 4)
  expect type_keys(edit app, lift + sleep).contains("You will be discovered in the morning.")
  expect type_keys(edit app, "y" + weave + skip_weaving).contains("Discovered! Antinous complained")
}

test "g asks before it gives up, at night or in the morning, and only y agrees" {
  (typed, days) = each(("", "0 days"), (sleep_anyway, "1 day"), (pass_night + lift_next, "1 day"))
  asked = game_7_after(typed + "g")
  expect asked.message() == "Give up this game?"
  expect game_7_after(typed + "g" + enter + "g" + " ") == asked
  expect game_7_after(typed + "g" + each("n", escape)) == game_7_after(typed)

  end = game_7_after(typed + give_up)
  expect end.contains("You gave up.") and end.contains("You held out for {days}.")
  expect game_7_after(typed + give_up + play_again) == game_7_after("")
}

test "nobody objects to a night that she gave up on" {
  end = screen_after(lift + give_up).panel()
  expect end.contains("0 of 5") and not end.contains("✗")
}

test "the best score outlasts shorter games" {
  var app = App { ..App.new(7), earlier: book_of(1, 9) }
  for again in ["a", "n", "a"] {
    expect type_keys(edit app, idle_game).contains("You held out for 5 days.  Best this sitting: 9")
    expect type_keys(edit app, again).contains("Night 1")
  }
}

test "a new best has to be above 0, and to beat every earlier score" {
  var app = App.new(7)
  for (typed, scores) in [
    (give_up, "0 days.  Best this sitting: 0"),
    (play_again + one_day_game, "1 day.  Best this sitting: 1  A new best!"),
    (play_again + idle_game, "5 days.  Best this sitting: 5  A new best!"),
    (play_again + idle_game, "5 days.  Best this sitting: 5"),
  ] {
    expect type_keys(edit app, typed).scores() == "You held out for {scores}"
  }

  expect app.book().entries.map(entry => entry.score) == [1, 5, 5]
}

test "n starts another game, which q leaves without asking once it's over" {
  var app = App.new(4_000_000)
  _ = type_keys(edit app, idle_game + "n")
  expect app == App { ..App.new(app.game.seed), earlier: book_of(4_000_000, 5) }
    and app.game.seed != 4_000_000
  _ = type_keys(edit app, idle_game + "q")
  expect app.has_quit
}

test "q asks before it abandons a game" {
  var app = sample()
  expect type_keys(edit app, "q").contains("Abandon this game") and not app.has_quit
  expect type_keys(edit app, "n") == screen_after("")
  _ = type_keys(edit app, quit_game)
  expect app.has_quit
}

test "the question before quitting and the best score say whether the game is kept" {
  (keeping, question, best) = each(
    (Keeping.off, "Abandon this game and quit?", "Best this sitting: 5"),
    (Keeping.working, "Quit? Your game is kept.", "Best ever: 5"),
    (Keeping.failing, "Quit without saving?", "Best ever: 5"),
  )
  var app = App { ..App.new(7), keeping }
  expect type_keys(edit app, give_up + play_again + "q").message() == question
  expect type_keys(edit app, "n" + idle_game).contains("5 days.  {best}  A new best!")

  // At the ending, there's something to lose only if it isn't saved.
  expect type_keys(edit app, "q").contains(question) == (keeping is :failing)
  expect app.has_quit == (keeping is not :failing)
  _ = type_keys(edit app, "y")
  expect app.has_quit
}

test "q during the last day's weaving shows the ending, and doesn't quit unasked" {
  var app = App.new(7)
  expect type_keys(edit app, to_last_idle_night + sleep_anyway + weave).contains("You weave")
  expect type_keys(edit app, "q").contains("You held out for 5 days.") and not app.has_quit
}

test "a strip is still in hand after she thinks better of quitting" {
  holding = lift + lift + take_in_hand + tab + turn + go_right(2)
  expect screen_after(holding + "q" + "n") == screen_after(holding)
}

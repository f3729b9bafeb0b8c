// Starting a game from the book, by its line's digit.
import extra/tui
import ../app { App, Keeping }
import ../book { Entry }
import ../game { Game, Seed }
import ../moves {
  close_page, escape, give_up, go_right, idle_game, lift_next, lift_watched_strip, one_day_game,
  open_book, open_rules, pass_night, pick_line, play_again, sleep, sleep_anyway, stages,
  take_in_hand, turn, undo,
}
import ../sample_games { book_of }
import ../typist { after_event, game_7_after, state_of_game_7, type_keys }

// Game 7 after these keys, with a book whose first line is game 9.
fn with_game_9_in_book(typed: Str) -> App {
  App { ..state_of_game_7(typed), earlier: book_of(9, 5) }
}

test "only a book with lines offers its digits" {
  var app = with_game_9_in_book("")
  expect type_keys(edit app, open_book).hints() == "Digit play that game  Any other key close"
  expect type_keys(edit app, close_page + open_rules).hints() == "Any key play"
  expect game_7_after(each("", sleep_anyway, give_up) + open_book).hints() == "Any key play"
  expect game_7_after(one_day_game + open_book).contains("Digit play that game")
}

test "each digit starts the game on its line, or only closes the book if it has none" {
  (lines, digit) = (each(0, 1, 9, 10, 11), each(0..10))
  var app = App.new(7)
  for score in 1..=lines {
    app.earlier.entries.push(Entry { seed: Seed(100 + score), score, how: :finished })
  }

  before = copy app
  line =
    type_keys(edit app, open_book).book_rows()[1..].first_where(row => row.starts_with("{digit} "))
  _ = type_keys(edit app, "{digit}")
  if line is some(row) {
    expect row.starts_with("{digit} game {app.game.seed} ")
    expect app == App { ..App.new(app.game.seed), earlier: before.earlier }
  } else {
    expect app == before
  }
}

test "a digit starts its game at once if there's none to lose, and answers no question" {
  var app = App {
    ..with_game_9_in_book(
      each("", go_right(1), lift_next + undo, sleep, "g", "q", give_up, idle_game)
    ),
    keeping: each(Keeping.all),
  }

  expected = App { ..App.new(9), earlier: app.book(), keeping: app.keeping }
  _ = type_keys(edit app, pick_line(1))
  expect app == expected
}

test "a digit asks first over a game that she has played in, and only y agrees" {
  (typed, score) = each(
    (lift_next, 0),
    (lift_next + take_in_hand + turn + go_right(1), 0),
    (sleep_anyway, 1),
    (pass_night, 1),
  )
  before = with_game_9_in_book(typed)
  var app = copy before
  asked = type_keys(edit app, pick_line(1))
  expect asked.message() == "Give up game 7 and start game 9?"
  no_answers = "1\r uqga"
  expect type_keys(edit app, no_answers + pick_line(2)) == asked

  var declined = copy app
  _ = type_keys(edit declined, each("n", escape))
  expect declined == before

  _ = type_keys(edit app, "y")
  var earlier = book_of(9, 5)
  if score > 0 {
    earlier.entries.push(Entry { seed: 7, score, how: :gave_up })
  }

  expect app == App { ..App.new(9), earlier }
}

test "a digit's question takes the place of one that was open under the book" {
  var app = with_game_9_in_book(lift_watched_strip + each(sleep, "g", "q"))
  expect app.question is not none
  _ = type_keys(edit app, pick_line(1))
  expect app == App { ..with_game_9_in_book(lift_watched_strip), question: :replace(9) }
}

test "the digit of the game that she's playing starts it afresh" {
  second_try = one_day_game + play_again
  expect game_7_after(second_try + lift_next + pick_line(1))
    .contains("Give up game 7 and start game 7?")
  expect state_of_game_7(second_try + lift_next + pick_line(1) + "y") == state_of_game_7(second_try)
}

test "a digit starts the game that she saw, though giving up moves it down the book" {
  var app = App { ..state_of_game_7(pass_night + sleep_anyway), earlier: book_of(9, 1) }
  expect type_keys(edit app, open_book).book_rows()[1..] == ["1 game 9 1 day married 1 try"]
  expect type_keys(edit app, "1" + "y" + open_book).book_rows()[1]
    == "1 game 7 2 days gave up 1 try"
  expect app.game == Game.new(9)
}

test "a digit does nothing outside the book, or with a modifier" {
  before = with_game_9_in_book(each(stages).0)
  for typed in ["1", open_rules + "1", open_book + escape + "1"] {
    var app = copy before
    _ = type_keys(edit app, typed)
    expect app == before
  }

  for mods in tui.Mods.all.filter(mods => mods is not :plain) {
    expect after_event(App { ..before, overlay: :book }, :key(:char('1'), mods)) == before
  }
}

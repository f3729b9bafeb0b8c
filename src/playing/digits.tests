// Starting a game from the book, by its line's digit.
import extra/tui
import ../app { App, Keeping }
import ../book { Entry }
import ../game { Game, Seed }
import ../moves { idle_game, stages }
import ../sample_games { book_of }
import ../typist { after_event, game_7_after, state_of_game_7, type_keys }

// Game 7 after these keys, with a book whose first line is game 9.
fn with_game_9_in_book(typed: Str) -> App {
  App { ..state_of_game_7(typed), earlier: book_of(9, 5) }
}

test "only a book with lines offers its digits" {
  var app = with_game_9_in_book("")
  expect type_keys(edit app, "b").hints() == "Digit play that game  Any other key close"
  expect type_keys(edit app, " ?").hints() == "Any key play"
  expect game_7_after(each("", "\ry", "gy") + "b").hints() == "Any key play"
  expect game_7_after("\rygyb").contains("Digit play that game")
}

test "each digit starts the game on its line, or only closes the book if it has none" {
  (lines, digit) = (each(0, 1, 9, 10, 11), each(0..10))
  var app = App.new(7)
  for score in 1..=lines {
    app.earlier.entries.push(Entry { seed: Seed(100 + score), score, how: :finished })
  }

  before = copy app
  line = type_keys(edit app, "b").book_rows()[1..].first_where(row => row.starts_with("{digit} "))
  _ = type_keys(edit app, "{digit}")
  if line is some(row) {
    expect row.starts_with("{digit} game {app.game.seed} ")
    expect app == App { ..App.new(app.game.seed), earlier: before.earlier }
  } else {
    expect app == before
  }
}

test "a digit starts its game at once if there's none to lose, and answers no question" {
  var app = App {
    ..with_game_9_in_book(each("", "l", "\t u", "\r", "g", "q", "gy", idle_game)),
    keeping: each(Keeping.all),
  }

  expected = App { ..App.new(9), earlier: app.book(), keeping: app.keeping }
  _ = type_keys(edit app, "b1")
  expect app == expected
}

test "a digit asks first over a game that she has played in, and only y agrees" {
  (typed, score) = each(("\t ", 0), ("\t rtl", 0), ("\ry", 1), ("\ry\r ", 1))
  before = with_game_9_in_book(typed)
  var app = copy before
  asked = type_keys(edit app, "b1")
  expect asked.message() == "Give up game 7 and start game 9?"
  expect type_keys(edit app, "1\r uqgab2") == asked

  var declined = copy app
  _ = type_keys(edit declined, each("n", "\x1b"))
  expect declined == before

  _ = type_keys(edit app, "y")
  var earlier = book_of(9, 5)
  if score > 0 {
    earlier.entries.push(Entry { seed: 7, score, how: :gave_up })
  }

  expect app == App { ..App.new(9), earlier }
}

test "a digit's question takes the place of one that was open under the book" {
  var app = with_game_9_in_book("lll " + each("\r", "g", "q"))
  expect app.question is not none
  _ = type_keys(edit app, "b1")
  expect app == App { ..with_game_9_in_book("lll "), question: :replace(9) }
}

test "the digit of the game that she's playing starts it afresh" {
  expect game_7_after("\rygya\t b1").contains("Give up game 7 and start game 7?")
  expect state_of_game_7("\rygya\t b1y") == state_of_game_7("\rygya")
}

test "a digit starts the game that she saw, though giving up moves it down the book" {
  var app = App { ..state_of_game_7("\ry\r \ry"), earlier: book_of(9, 1) }
  expect type_keys(edit app, "b").book_rows()[1..] == ["1 game 9 1 day married 1 try"]
  expect type_keys(edit app, "1yb").book_rows()[1] == "1 game 7 2 days gave up 1 try"
  expect app.game == Game.new(9)
}

test "a digit does nothing outside the book, or with a modifier" {
  before = with_game_9_in_book(each(stages).0)
  for typed in ["1", "?1", "b\x1b1"] {
    var app = copy before
    _ = type_keys(edit app, typed)
    expect app == before
  }

  for mods in tui.Mods.all.filter(mods => mods is not :plain) {
    expect after_event(App { ..before, overlay: :book }, :key(:char('1'), mods)) == before
  }
}

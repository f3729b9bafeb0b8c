import ./book { Entry }
import ./moves { idle_game }
import ./typist { state_of_game_7, type_keys }

fn resumed(typed: Str, wanted: Seed? = none) -> App {
  App.resume(state_of_game_7(typed).progress(), wanted)
}

test "an unfinished game goes on, unless another number is asked for" {
  typed = each("", "\t r ", "\ry", "\ry\r \t ")
  var app = resumed(typed, each(none, some(Seed(7))))
  expect app
    == App { game: state_of_game_7(typed).game, notice: "Game 7 goes on.", keeping: :working }
  expect type_keys(edit app, "").message() == "Game 7 goes on."
}

test "a strip in hand, a question, a page and a weaving that was cut short aren't kept" {
  (typed, more) = each(("\t ", "rtl"), ("", "\r"), ("\t ", "g"), ("", "b"), ("\ry", "\r"))
  expect state_of_game_7(typed + more) != state_of_game_7(typed)
  expect resumed(typed + more) == resumed(typed)
}

test "a game that has ended gives way to a new one, and is in the book once" {
  wanted = each(none, some(Seed(7)), some(Seed(9)))
  app = resumed(idle_game, wanted)
  earlier = Book { entries: [Entry { seed: 7, score: 5, how: :finished }] }
  expect app == App { ..App.new(wanted else app.game.seed), earlier, keeping: :working }
  expect App.resume(app.progress(), none).book() == earlier
}

test "another number replaces a game on night 1 with nothing to undo, unasked" {
  expect resumed(each("", "\t u"), 9) == App { ..App.new(9), keeping: :working }
}

test "another number asks first after a move or a night, and only y agrees" {
  (typed, score) = each(("\t ", 0), ("\t r ", 0), ("\ry", 1), ("\ry\r ", 1))
  var app = resumed(typed, 9)
  asked = type_keys(edit app, "")
  expect asked.message() == "Give up game 7 and start game 9?"
  expect type_keys(edit app, "\r uqga") == asked

  var declined = copy app
  _ = type_keys(edit declined, each("n", "\x1b"))
  expect declined == App { game: state_of_game_7(typed).game, keeping: :working }

  _ = type_keys(edit app, "y")
  entries: List<Entry> = if score > 0 { [Entry { seed: 7, score, how: :gave_up }] } else { [] }
  expect app == App { ..App.new(9), earlier: Book { entries }, keeping: :working }
}

test "another game can be offered with a strip in hand, which stays there if she declines" {
  holding = state_of_game_7("\t rtl")
  var app = copy holding
  app.offer_game(9)
  expect type_keys(edit app, "").message() == "Give up game 7 and start game 9?"

  (answer, expected) = each(("n", holding), ("\x1b", holding), ("y", App.new(9)))
  _ = type_keys(edit app, answer)
  expect app == expected
}

import ./book { Entry }
import ./moves {
  escape, go_right, idle_game, lay, lift_next, open_book, pass_night, sleep, sleep_anyway,
  take_in_hand, turn, undo, weave,
}
import ./typist { state_of_game_7, type_keys }

fn resumed(typed: Str, wanted: Seed? = none) -> App {
  App.resume(state_of_game_7(typed).progress(), wanted)
}

test "an unfinished game goes on, unless another number is asked for" {
  typed = each("", lift_next + take_in_hand + lay, sleep_anyway, pass_night + lift_next)
  var app = resumed(typed, each(none, some(Seed(7))))
  expect app
    == App { game: state_of_game_7(typed).game, notice: "Game 7 goes on.", keeping: :working }
  expect type_keys(edit app, "").message() == "Game 7 goes on."
}

test "a strip in hand, a question, a page and a weaving that was cut short aren't kept" {
  (typed, more) = each(
    (lift_next, take_in_hand + turn + go_right(1)),
    ("", sleep),
    (lift_next, "g"),
    ("", open_book),
    (sleep_anyway, weave),
  )
  expect state_of_game_7(typed + more) != state_of_game_7(typed)
  expect resumed(typed + more) == resumed(typed)
}

test "a game that has ended gives way to a new one, and is in the book once" {
  wanted = each(none, some(Seed(7)), some(Seed(9)))
  app = resumed(idle_game, wanted)
  earlier = Book { entries: [Entry { seed: 7, score: 5, how: :finished }] }
  expect app == App { ..App.new(wanted else app.game.seed), earlier, keeping: :working }
  expect App.resume(app.progress(), none).book() == earlier
}

test "another number replaces a game on night 1 with nothing to undo, unasked" {
  expect resumed(each("", lift_next + undo), 9) == App { ..App.new(9), keeping: :working }
}

test "another number asks first after a move or a night, and only y agrees" {
  (typed, score) =
    each((lift_next, 0), (lift_next + take_in_hand + lay, 0), (sleep_anyway, 1), (pass_night, 1))
  var app = resumed(typed, 9)
  asked = type_keys(edit app, "")
  expect asked.message() == "Give up game 7 and start game 9?"
  no_answers = "\r uqga"
  expect type_keys(edit app, no_answers) == asked

  var declined = copy app
  _ = type_keys(edit declined, each("n", escape))
  expect declined == App { game: state_of_game_7(typed).game, keeping: :working }

  _ = type_keys(edit app, "y")
  entries: List<Entry> = if score > 0 { [Entry { seed: 7, score, how: :gave_up }] } else { [] }
  expect app == App { ..App.new(9), earlier: Book { entries }, keeping: :working }
}

test "another game can be offered with a strip in hand, which stays there if she declines" {
  holding = state_of_game_7(lift_next + take_in_hand + turn + go_right(1))
  var app = copy holding
  app.offer_game(9)
  expect type_keys(edit app, "").message() == "Give up game 7 and start game 9?"

  (answer, expected) = each(("n", holding), (escape, holding), ("y", App.new(9)))
  _ = type_keys(edit app, answer)
  expect app == expected
}

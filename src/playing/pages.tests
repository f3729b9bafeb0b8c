// Opening, reading and closing the rules and the book.
import extra/tui
import ../app { App }
import ../book { Entry }
import ../game { Seed }
import ../help_view
import ../moves {
  any_moment, close_page, enter, escape, give_up, idle_game, lift, lift_next, one_day_game,
  open_book, sleep, sleep_anyway, take_in_hand,
}
import ../sample_games { book_of }
import ../typist { game_7_after, screen_after, state_of_game_7, type_keys }
import ../view { screen_size }

test "? shows the rules, and the key that closes them does nothing else" {
  expect screen_after("?").contains("You must marry")
  expect screen_after("?" + close_page) == screen_after("")
  expect screen_after(lift + take_in_hand + "?" + "?") == screen_after(lift + take_in_hand)
  expect screen_after("?").contains("g          give up        b          the book of scores")
  expect help_view.lines().size < screen_size.1
  expect help_view.lines().all(line => tui.row_width(line) < screen_size.0)
}

test "the hints in the morning and at the ending offer the rules" {
  (typed, hints) = each(
    (lift_next + sleep, "Enter weave  ? help  q quit"),
    (idle_game, "n new game  a this game again  b book  ? help  q quit"),
  )
  expect game_7_after(typed).hints() == hints
  expect game_7_after(typed + "?").contains("You must marry when")
}

test "b opens the book wherever ? opens the rules, and it closes as they do" {
  typed = each(any_moment)
  (rules, scores) = (state_of_game_7(typed + "?"), state_of_game_7(typed + "b"))
  expect scores == App { ..rules, overlay: if rules.overlay is none { none } else { :book } }
  if scores.overlay is none { return }
  for key in [" ", "?", "b", "q", "y", "g", enter, escape] {
    var after_rules = copy rules, after_book = copy scores
    expect type_keys(edit after_book, key) == type_keys(edit after_rules, key)
  }
}

test "the book is empty until a game has ended with a score" {
  expect game_7_after(each("", sleep_anyway, give_up) + open_book).contains("The book is empty.")
  expect game_7_after(one_day_game + open_book).book_rows()
    == ["1 game entered", "1 game 7 1 day gave up 1 try"]
}

test "the book counts every game, and lists the best ten numbers" {
  var app = App { ..App.new(7), earlier: book_of(9, 5) }
  for seed in Seed(11)..=20 {
    app.earlier.entries.push(Entry { seed, score: 2, how: :gave_up })
  }

  app.earlier.entries.append(List.filled(100, Entry {
    seed: 4294967295,
    score: 125,
    how: :discovered,
  }))

  rows = type_keys(edit app, open_book).book_rows()
  expect rows.size == 11 and rows[10] == "0 game 18 2 days gave up 1 try"
  expect rows[..3] == [
    "111 games entered",
    "1 game 4294967295 125 days discovered 100 tries",
    "2 game 9 5 days married 1 try",
  ]
}

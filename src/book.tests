fn entry(seed: Seed, score: Int, how: Ending = :finished) -> Entry { Entry { seed, score, how } }

test "only a game that has ended with a score is entered" {
  var book = Book {}, unplayed = Game.new(7), played = Game.new(9)
  unplayed.give_up()
  played.sleep()
  book.enter(unplayed)
  book.enter(played)
  expect book.entries.is_empty() and book.best_score() == 0 and book.standings().is_empty()

  played.give_up()
  book.enter(played)
  expect book.entries == [entry(9, 1, :gave_up)] and book.best_score() == 1
}

test "equal scores go to the one reached first, also within one number" {
  entries = [entry(7, 2), entry(9, 5), entry(7, 5, :discovered), entry(7, 5), entry(9, 5, :gave_up)]
  expect Book { entries }.standings() == [
    Standing { best: entry(9, 5), tries: 2 },
    Standing { best: entry(7, 5, :discovered), tries: 3 },
  ]
}

test "a number that drops out of the ten and returns has all its tries counted" {
  var book = Book { entries: [entry(7, 1), entry(7, 2)] }
  for seed in Seed(11)..=20 { book.entries.push(entry(seed, 3)) }
  expect book.standings().map(standing => standing.best.seed)
    == [11, 12, 13, 14, 15, 16, 17, 18, 19, 20]

  book.entries.push(entry(7, 4))
  expect book.standings().size == 10
  expect book.standings()[0] == Standing { best: entry(7, 4), tries: 3 }
}

// A table that's kept by hand, one game at a time. A number moves only when it beats its own best,
// and then goes below all who have reached that score already.
fn kept_by_hand(entries: [Entry]) -> List<Standing> {
  var rows = List<Standing>()
  for next in entries {
    var tries = 1
    if rows.find_where(row => row.best.seed == next.seed) is some(place) {
      rows[place].tries += 1
      if next.score <= rows[place].best.score { continue }
      tries = rows.remove(place).tries
    }

    rows.insert(rows.count(row => row.best.score >= next.score), Standing { best: next, tries })
  }

  rows.first_items(10)
}

// There are few numbers and few scores, so that both repeat.
test "the standings are those of a table that's kept by hand" (games: List<(u8, u8, Ending)>) {
  entries = games.map(((number, days, how)) => entry(number % 16, days % 4 + 1, how))
  expect Book { entries }.standings() == kept_by_hand(entries)
}

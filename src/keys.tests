import random
import ./game { LaterDay, OldStrips, joined_on }
import ./onlooker { Onlooker }
import ./typist { read_screen }

// The keys that make moves come up more often, so that a run gets well into a game.
const likely_keys: List<Key> = [
  :tab,
  :tab,
  :tab,
  :enter,
  :enter,
  :escape,
  :backspace,
  :up,
  :down,
  :left,
  :right,
]

const likely_letters = "      rrrttuyynaq?bhjkl"

// A run's book seldom has more than two lines.
const likely_digits = "11120"

fn any_key(app: App, edit rng: random.Rng) -> Key {
  if rng.chance(if app.overlay is none { 0.02 } else { 0.5 }) {
    return :char(Char(likely_digits[rng.below(likely_digits.size)]))
  }

  if rng.chance(0.01) { return :char('g') }  // Any more often, and few games would get far.
  if rng.chance(0.4) { return likely_keys[rng.below(likely_keys.size)] }
  :char(Char(likely_letters[rng.below(likely_letters.size)]))
}

// The keys go straight to the game, since a Session would recover from a panic.
test "whatever is typed, no complaint comes without a question first" (seed: u32) {
  var app = App.new(seed), rng = random.new(seed)
  for _ in 0..300 {
    before = app
    key = any_key(app, edit rng)
    press(edit app, key)
    _ = app.shown_cloth()
    if app.game.complainers.size > before.game.complainers.size {
      expect before.question == :sleep and key == :char('y')
    }
  }
}

// What opens a question, the rules or the book, and a key that dismisses it.
const interruptions: List<(Key, Key)> = [
  (:char('q'), :char('n')),
  (:char('q'), :escape),
  (:char('g'), :char('n')),
  (:char('g'), :escape),
  (:enter, :char('n')),
  (:enter, :escape),
  (:char('?'), :char(' ')),
  (:char('?'), :char('q')),
  (:char('b'), :char(' ')),
  (:char('b'), :char('q')),
]

fn is_interrupted(app: App) -> Bool { app.overlay is not none or app.question is not none }

test "dismissing a question, the rules or the book leaves everything as it was" (seed: Seed) {
  var app = App.new(seed), rng = random.new(seed)
  for _ in 0..200 {
    press(edit app, any_key(app, edit rng))

    // Any key skips the weaving, so there's no going back to that.
    if is_interrupted(app) or app.mode is :weaving(_) { continue }
    app.notice.clear()
    for (opener, closer) in interruptions {
      var trial = copy app
      press(edit trial, opener)
      if not is_interrupted(trial) { continue }
      press(edit trial, closer)
      expect trial == app
    }
  }
}

// Random keys seldom last a week, so some runs join a game on a later day.
type Start = first_night | later(day: LaterDay, old_strips: OldStrips)

// Presses random keys with an onlooker at the screen, and returns the sights that she saw.
fn play_watched(start: Start, seed: Seed) -> Set<Text> {
  var app = match start {
    :first_night => App.new(seed)
    :later(day, old_strips) => App { game: joined_on(day, old_strips, seed) }
  }

  var onlooker = Onlooker.new(app.game.day), rng = random.new(seed)
  for _ in 0..200 {
    onlooker.look(read_screen(app))
    key = any_key(app, edit rng)
    onlooker.hear(key)
    press(edit app, key)
  }

  onlooker.sights
}

test "whatever is typed, the screen tells the truth" (start: Start, seed: Seed) {
  _ = play_watched(start, seed)
}

test "the onlooker sees every kind of warning, and every ending" {
  var sights = play_watched(:first_night, 1)
  for day in 2..=18 {
    sights.add_all(play_watched(:later(day, 15), Seed(day)))
    sights.add_all(play_watched(:later(day, 8), Seed(100 + day)))
  }

  expect sights.keys().sorted() == [
    "discovered",
    "finished",
    "gave up",
    "gave up for a picked game",
    "picked a game",
    "warned of a complaint",
    "warned of an idle night",
    "warned of both",
    "warned of discovery",
    "warned of the finish",
  ]
}

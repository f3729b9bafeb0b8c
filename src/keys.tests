import random

// The keys that make moves come up more often, so that a run gets well into a game.
const likely_keys: List<Key> = [
  :tab,
  :tab,
  :tab,
  :enter,
  :enter,
  :escape,
  :backspace,
  :up,
  :down,
  :left,
  :right,
]

const likely_letters = "      rrrttuyynaq?hjkl"

fn any_key(edit rng: random.Rng) -> Key {
  if rng.chance(0.4) { return likely_keys[rng.below(likely_keys.size)] }
  :char(Char(likely_letters[rng.below(likely_letters.size)]))
}

// The keys go straight to the game, since a Session would recover from a panic.
test "whatever is typed, no complaint comes without a question first" (seed: u32) {
  var app = App.new(seed), rng = random.new(seed)
  for _ in 0..300 {
    before = app
    key = any_key(edit rng)
    press(edit app, key)
    _ = app.shown_cloth()
    if app.game.complainers.size > before.game.complainers.size {
      expect before.mode == :asking(:sleep) and key == :char('y')
    }
  }
}

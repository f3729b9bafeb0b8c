// Simple players, whose scores show that care and relaying pay, and that no game goes on for ever.
import ./cloth { Direction, Square }
import ./game { Game, Seed }

// An idle player only sleeps. A careful one lifts what nobody would miss. A cunning one also lifts
// two strips and relays one of them, wherever that hides the loss.
type Player = idle | careful | cunning

// Every game that's one lift away from this one.
fn lifts(state: Game) -> List<Game> {
  woven = state.night.work.cloth
  var after = List<Game>()
  for index, strip in woven.strips {
    if not woven.is_free(index) { continue }
    var next = state
    next.lift(strip.start)
    after.push(next)
  }

  after
}

// Relays one of the last two strips that were lifted, so that nobody objects.
fn disguised(state: Game) -> Game? {
  var trial = state
  basket = state.night.work.basket
  for slot in basket.size - 2..basket.size {
    for square in cloth.all_squares() {
      for direction in Direction.all {
        trial.relay(slot, square, direction)
        if trial.objectors().is_empty() { return trial }
        trial.undo()
      }
    }
  }

  none
}

// Shortens the cloth by one strip without a complaint, if the player can see how.
fn Player.improve(self, state: Game) -> Game? {
  if self is :idle { return none }
  options = lifts(state)
  if options.first_where(next => next.objectors().is_empty()) is some(next) { return next }
  if self is :careful or state.night.work.relays_left == 0 { return none }
  for first in options {
    for second in lifts(first) {
      if disguised(second) is some(next) { return next }
    }
  }

  none
}

fn Player.score(self, seed: Seed) -> Int {
  var state = Game.new(seed)
  while state.phase is :night {
    while @improve(state) is some(next) { state = next }
    state.sleep()
    state.weave()
  }

  expect state.phase == :over(:finished) and state.complainers.is_empty()
  state.score()
}

fn Player.scores(self, games: Size) -> List<Int> {
  List.filled_by(games, seed => @score(Seed(seed)))
}

// These are exact, so that a change to the rules or the weaving shows what it does to the balance.
test "care outlasts idleness, and cunning outlasts care" {
  set_time_limit(120s)
  expect Player.idle.scores(3) == [5, 5, 5]
  expect Player.careful.scores(3) == [15, 16, 13]
  expect Player.cunning.scores(3) == [27, 26, 20]
}

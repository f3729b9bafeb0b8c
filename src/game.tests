import ./samples { across, at, cloth_of, down }

// A number of complaints that doesn't yet end the game.
pub type Tolerated = Int where 0 <= it < complaints_to_discover

// A game at night, with just these strips and watches.
pub fn staged(strips: [cloth.Strip], watches: [Watch], complaints: Tolerated = 0) -> Game {
  require strips.size < strips_to_finish
  require Set.of(watches.map(watch => watch.suitor)).size == watches.size

  complainers = List.filled(complaints, Suitor.antinous)
  Game { seed: 1, night: Night.new(cloth_of(strips)), watches, complainers }
}

// With any pair of these, the cloth isn't yet done by the evening.
pub type LaterDay = Int where 2 <= it <= 30
pub type OldStrips = Int where 0 <= it <= 15

// The night of a later day, which has woven over this many older strips.
pub fn joined_on(day: Day, old_strips: Size, seed: Seed) -> Game {
  require 2 <= day <= 30 and old_strips + pace(day) < strips_to_finish

  var woven = Cloth.new(), rng = random.new(seed)
  weaving.weave(edit woven, old_strips, edit rng)
  var game = Game { seed, day, phase: :morning, night: Night.new(woven), watches: [] }
  game.weave()
  game
}

// Blue lies across red at B2. Antinous counts the red in row 2, and Ctesippus looks at H8.
fn watched(complaints: Tolerated) -> Game {
  watches = [
    Watch { suitor: :antinous, feature: :dye_in_line(:red, :row(1)) },
    Watch { suitor: :ctesippus, feature: :dye_at(at("H8")) },
  ]
  staged([across(:red, "A2", 3), down(:blue, "B1", 4)], watches, complaints)
}

test "only the suitor whose feature changed grows suspicious" {
  var game = watched(0)
  game.lift(at("B2"))
  game.sleep()
  expect game.complainers == [:antinous] and game.phase == :morning
  expect game.complaint(game.watches[0], game.night.work.cloth)
    == Complaint { evening: :count(2), morning: :count(3) }
}

test "relaid strips can restore a feature in another place" {
  var game = watched(0)
  game.lift(at("B2"))
  game.lift(at("B2"))
  game.relay(1, at("B2"), :across)
  expect game.objectors() == [:antinous]
  game.relay(0, at("D1"), :down)
  game.sleep()
  expect game.complainers.is_empty()
}

test "the fifth complaint ends the game, and the fourth doesn't" {
  earlier = each(3, 4)
  var game = watched(earlier)
  game.lift(at("B2"))
  game.sleep()
  expect game.phase == if earlier == 4 { :over(:discovered) } else { :morning }
  expect game.score() == 1
}

test "a weaver who undoes nothing has finished on the sixth day" (seed: Seed) {
  var game = Game.new(seed)
  while game.phase is :night {
    game.sleep()
    game.weave()
  }

  expect game.phase == :over(:finished) and game.score() == 5 and game.complainers.is_empty()
  expect game.night.evening.strips.size == 24
}

test pace {
  2  => 3
  5  => 3
  6  => 4
  11 => 4
  12 => 5
  18 => 6
}

test "a seed decides the game" {
  expect Game.new(7) == Game.new(7)
  expect Game.new(7).night != Game.new(8).night
}

test "each night's forecast comes true" (seed: Seed, nights: List<List<Square>>) {
  var game = Game.new(seed)
  for squares in nights {
    for square in squares {
      game.lift(square) catch _ {}
    }

    forecast = game.fate()
    game.sleep()
    if game.phase is :morning { game.weave() }
    expect game.phase == match forecast {
      some(:finished) => :over(:finished)
      some(:discovered) => :over(:discovered)
      none => :night
    }

    if forecast is not none { break }
    expect Set.of(game.watches.map(watch => watch.suitor)).size == game.watches.size
  }
}

test "each evening's features are near a strip that was woven that day" (seed: Seed) {
  game = joined_on(11, 15, seed)
  fresh = game.night.evening.strips[15..]
  expect fresh.size == 4 and game.watches.size == 6
  for watch in game.watches {
    expect fresh.flat_map(strip => strip.squares()).any(square => match watch.feature {
      :outline(corner) => features.Corner.nearest(square) == corner
      else => watch.feature.squares().has(square)
    })
  }
}

// The values were recorded from the game, and hold later versions to it.
test "game 7, with each evening's top strip lifted, goes as it always has" {
  var game = Game.new(7), first_features = List<features.Feature>()
  while game.phase is :night {
    first_features.push(game.watches[0].feature)
    strips = game.night.evening.strips
    game.lift(strips[strips.size - 1].start)
    game.sleep()
    if game.phase is :morning { game.weave() }
  }

  expect first_features == [
    :dye_in_line(:red, :row(3)),
    :dye_in_line(:blue, :row(6)),
    :dye_in_line(:red, :row(5)),
    :dye_in_line(:blue, :row(2)),
    :dye_in_line(:blue, :row(1)),
  ]
  expect game.complainers == [:antinous, :amphinomus, :amphinomus, :eurymachus, :amphinomus]
  woven = game.night.evening.strips.map(
    strip => "{strip.piece.dye.name} {strip.start.name()}-{strip.end().name()}"
  )
  expect woven.chunks(6).map(row => row.join(", ")) == [
    "yellow E2-E5, blue H3-H7, blue B8-F8, red D8-E8, red G3-G6, green B6-B7",
    "blue A5-A6, blue F3-F6, yellow A5-D5, yellow D3-F3, blue B7-C7, green D4-D7",
    "red D6-G6, green D2-F2, yellow E1-E3, yellow E2-H2, blue G1-G2, blue C1-E1",
  ]
}

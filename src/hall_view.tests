// What the panel beside the loom shows.
import random
import ./app { App }
import ./features { Corner }
import ./game { staged }
import ./moves { lift, lift_next, sleep_anyway, take_in_hand, to_last_idle_night, turn, weave }
import ./typist { game_7_after, read_screen, screen_after, type_keys }
import ./weaving

test "the panel shows what each suitor remembers, and what he would see now" {
  expect screen_after("").panel().contains("1 Antinous red in row 4 evening 2 now 2 ✓")
  lifted = screen_after(lift).panel()
  expect lifted.contains("2 of 24 strips, +3 tomorrow")
  expect lifted.contains("Suspicion ◐ ◐ ○ ○ ○ 0 of 5, +2 at dawn")
  expect lifted.contains("red in row 4 evening 2 now 3 ✗ will see")
  expect lifted.contains("the color at D6 evening blue now bare ✗ will see")
}

test "an outline is drawn as it was and as it is" {
  expect screen_after(lift_next)
    .panel()
    .contains("bottom left outline evening · · · now · · · ✗ will see · · · · · · ■ ■ · · · ·")
}

test "an outline's covered squares stand apart" {
  rows = game_7_after("").panel_lines()[9..13]
  expect rows == [
    "2 Eurymachus top right outline",
    "  evening · · ·  now · · ·  ✓",
    "          · · ·      · · ·",
    "          ■ ■ ■      ■ ■ ■",
  ]
}

test "the panel judges a strip in hand before it's laid" {
  expect screen_after(lift + take_in_hand).panel().contains("red in row 4 evening 2 now 1 ✗")
  expect screen_after(lift + take_in_hand + turn).panel().contains("red in row 4 evening 2 now 2 ✓")
}

test "each complaint shows the evening and morning values" {
  morning = screen_after(lift + sleep_anyway)
  expect morning.contains("You unpicked 1 strip in the night. Antinous and Ctesippus complained.")
  expect morning.panel().contains("red in row 4 ● evening 2 morning 3 ✗ objects")
  expect morning.panel().contains("the color at D6 ● evening blue morning bare ✗ objects")
  expect morning.panel().contains("2 of 5")
}

test "the last morning forecasts just the strips that will finish the cloth" {
  var app = App.new(7)
  expect type_keys(edit app, to_last_idle_night + sleep_anyway)
    .contains("22 of 24 strips, +2 today")
  expect type_keys(edit app, weave).contains("22 of 24 strips, +2 today")
}

fn every_feature() -> List<Feature> {
  var all = Corner.all.map(corner => Feature.outline(corner))
  all.append(cloth.all_squares().map(square => Feature.dye_at(square)))
  all.append(cloth.Dye.all.map(dye => Feature.dye_in_all(dye)))
  for place in 0..cloth.side {
    for line in [features.Line.row(place), :column(place)] {
      all.push(:gaps_in_line(line))
      all.append(cloth.Dye.all.map(dye => Feature.dye_in_line(dye, line)))
    }
  }

  all
}

test "every feature is named, marked and valued as it's seen on the loom" {
  var woven = Cloth.new(), rng = random.new(1)
  weaving.weave(edit woven, 20, edit rng)
  for feature in every_feature() {
    var app = App { game: staged(woven.strips, [Watch { suitor: :leiodes, feature }]) }
    evening = read_screen(app).loom()
    for strip in reverse woven.strips[8..] { app.game.lift(strip.start) }
    read_screen(app).check_suitors(evening, is_night: true)
    app.game.sleep()
    morning = read_screen(app)
    morning.check_suitors(evening, is_night: false)
    expect morning.inspections().map(inspection => inspection.complaints)
      == [app.game.complainers.size]
  }
}

// What the screen shows, apart from the panel's words and the pages.
import ./game { staged }
import ./hues { hue }
import ./moves {
  any_moment, go_left, go_up, lift, lift_next, pass_night, sleep, sleep_anyway, tab, take_in_hand,
}
import ./sample_games { last_night, sample }
import ./samples { across, at }
import ./suitors { Watch }
import ./typist { read_screen, screen_after, state_of_game_7, type_keys }

test "the screen lists the strips under the cursor" {
  expect screen_after("").contains("At D4   blue 4 D3-D6 over red 3 C4-E4")
}

test "a question or a refusal leaves nothing of a longer row that it replaces" {
  expect screen_after(lift + sleep_anyway).message().contains("I put my thumb on this very square")
  expect screen_after(lift + sleep_anyway + "q").message() == "Abandon this game and quit?"

  // The second night starts with "Amphinomus has joined the suitors."
  expect screen_after(pass_night + "q").message() == "Abandon this game and quit?"
  expect screen_after(pass_night + go_up(3) + go_left(3) + lift).message()
    == "There's no strip there."
}

test "the piece in hand stays in sight in a full basket" {
  strips = List.filled(7, across(:yellow, "C4", 2)) + [across(:red, "C4", 2)]
  var app = App { game: staged(strips, []) }
  expect type_keys(edit app, lift.repeat(8)).contains("yellow 2  +3")
  expect type_keys(edit app, take_in_hand + tab.repeat(7)).contains("[red 2]  +3")
}

test "every screen says so while the game isn't saved, and loses nothing by it" {
  working = App { ..state_of_game_7(each(any_moment)), keeping: :working, question: none }
  (with_warning, without) =
    (read_screen(App { ..working, keeping: :failing }), read_screen(working))
  expect with_warning.lines[0] == without.lines[0].pad_end(71) + "Not saved"
  expect with_warning.lines[1..] == without.lines[1..] and not without.contains("Not saved")
}

test "the loom marks what's watched, and the squares that spoil an outline" {
  before = screen_after("")
  expect before.loom_line("4").contains(" ·   ·   ·  1")
  expect before.contains("║B4║")
  expect before.contains("2━━━━━━━━━━━━──") and not before.contains("!")
  expect screen_after(lift_next).contains("8 ┃ · ! · ! ·  ")
}

// The color of each bold run of this text on the screen, from the top down.
fn colors_of(text: Str, take app: App, typed: Str) -> List<tui.Color> {
  _ = type_keys(edit app, typed)
  runs = screen(app).runs().join([])
  runs.filter(run => run.text == text and run.style.bold).map(run => run.style.color)
}

test "a badge turns red, on the loom and in the panel, when its suitor would object" {
  expect colors_of("1", sample(), "") == [:cyan, :cyan]
  expect colors_of("1", sample(), lift) == [:red, :red]
}

test "the forecast turns red on the night that it would finish the cloth" {
  expect colors_of(", +3 tomorrow", last_night([]), lift) == [:red]
  expect colors_of(", +3 tomorrow", last_night([]), lift + lift_next).is_empty()
}

test "a color's name is in its own ink, in the panel, the pile and the basket" {
  (dye, other) = (each(cloth.Dye.all), each(cloth.Dye.all))
  strips = [dye, other, dye, other].map(each_dye => across(each_dye, "C4", 3))
  watches = [
    Watch { suitor: :antinous, feature: :dye_in_line(dye, :row(3)) },
    Watch { suitor: :ctesippus, feature: :dye_at(at("D4")) },
    Watch { suitor: :agelaus, feature: :dye_in_all(other) },
  ]
  var app = App { game: staged(strips, watches) }
  _ = type_keys(edit app, each(lift + lift, lift + lift + take_in_hand + tab))
  var names_seen = 0
  for run in screen(app).runs().join([]) {
    for word in run.text.replace("[", "").words() {
      if cloth.Dye.from_name(word) is none { continue }
      expect hue(run.style.color) == word
      names_seen += 1
    }
  }

  // The panel has four and the basket two. The pile has two, and the strip in hand.
  expect names_seen == if app.mode is :holding(_) { 9 } else { 8 }
}

test "a deep pile says how much more there is" {
  var app = App { game: staged(List.filled(12, across(:yellow, "C4", 2)), []) }
  expect type_keys(edit app, "").contains("yellow 2 C4-D4 over 9 more")
}

test "the fullest panel fits on the screen" {
  watches = [
    Watch { suitor: :antinous, feature: :dye_in_line(:yellow, :row(3)) },
    Watch { suitor: :eurymachus, feature: :outline(:bottom_right) },
    Watch { suitor: :amphinomus, feature: :dye_in_line(:yellow, :column(3)) },
    Watch { suitor: :ctesippus, feature: :dye_at(at("D4")) },
    Watch { suitor: :leiodes, feature: :gaps_in_line(:column(3)) },
    Watch { suitor: :agelaus, feature: :dye_in_all(:yellow) },
  ]
  var app = App { game: staged([across(:red, "F8", 3), across(:yellow, "D4", 5)], watches, 4) }
  for typed in [lift + lift_next, sleep, "y"] {
    page = type_keys(edit app, typed)
    lines = hall_view.lines(app.game, app.shown_cloth())
    expect lines.size <= 18 and lines.all(line => panel_column + tui.row_width(line) <= 80)
    expect page.lines.sum(line => line.count("✗")) == 6 and page.panel().contains("yellow all over")
  }
}

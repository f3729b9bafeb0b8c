// The weaving's clock, and the terminal's size.
import ./game { LaterDay, OldStrips, Seed, joined_on }
import ./moves { enter, lift, pass_night, sleep_anyway, weave }
import ./sample_games { sample }
import ./typist { read_screen, render, screen_after, type_keys }
import ./view { screen_size }

test "the game waits while the terminal is too small, and is centered in a large one" {
  var app = sample(), session = ui.Session.new(each((79, 24), (80, 23)))
  session.send_keys(lift)
  small = render(edit session, edit app)
  expect small.contains("needs a terminal of 80 by 24") and app == sample()

  session.resize((100, 30))
  large = render(edit session, edit app)
  expect large.lines[3].starts_with("{" ".repeat(11)}Unpicked")
}

test "the day's strips appear one by one, and end as they do when skipped" {
  var app = sample(), session = ui.Session.new(screen_size)
  session.send_keys(sleep_anyway + weave)
  for strips in 3..=6 {
    page = render(edit session, edit app)
    expect page.contains("Day 2") and page.contains(" {strips} of 24 strips")
    session.advance(time_per_strip)
  }

  page = render(edit session, edit app)
  expect page == screen_after(pass_night)
}

test "any day is shown strip by strip, and may be skipped at any strip" (
  day: LaterDay,
  old_strips: OldStrips,
  seed: Seed,
) {
  var app = App { game: joined_on(day, old_strips, seed) }, session = ui.Session.new(screen_size)
  app.game.sleep()
  var evening = copy app
  evening.game.weave()
  strips = evening.game.night.evening.strips

  session.send_keys(weave)
  for laid in app.game.night.work.cloth.strips.size..=strips.size {
    _ = render(edit session, edit app)
    expect app.shown_cloth().strips == strips[..laid]
    due = if laid < strips.size { ", +{strips.size - laid} today" } else { "" }
    expect read_screen(app).panel_row(3) == "{laid} of 24 strips{due}"

    var skipped = copy app
    _ = type_keys(edit skipped, enter)
    expect skipped == evening
    session.advance(time_per_strip)
  }

  _ = render(edit session, edit app)
  expect app == evening
}

// Going to sleep, the questions before it, and the morning.
import extra/term_ui as ui
import ../app { App }
import ../moves {
  enter, escape, go_right, lay, lift, lift_next, pass_night, skip_weaving, sleep, sleep_anyway, tab,
  take_in_hand, to_last_idle_night, undo, weave,
}
import ../sample_games { last_night }
import ../samples { across }
import ../typist { game_7_after, render, screen_after, type_keys }
import ../view { screen_size }

test "a night that's slept through brings the morning, and Enter weaves the next day" {
  morning = screen_after(sleep_anyway)
  expect morning.contains("Morning of day 2") and morning.contains("Nobody suspects a thing.")
  evening = screen_after(pass_night)
  expect evening.contains("Night 2") and evening.contains("6 of 24 strips")
  expect evening.contains("Amphinomus has joined the suitors.")
}

const untouched_question = "You haven't touched the cloth tonight. Sleep anyway?"

test "sleeping with no move made asks first, and Enter is no answer" {
  asked = game_7_after(enter)
  expect asked.contains(untouched_question) and asked.title() == "Night 1 Score 0"
  expect game_7_after(enter + each("n", escape)) == game_7_after("")
  expect game_7_after(enter.repeat(30)) == asked
}

test "a safe move ends the night at Enter, unless it's undone" {
  expect game_7_after(tab).contains("At A5   yellow 4 A5-D5")
  expect game_7_after(lift_next + sleep).contains("You unpicked 1 strip in the night.")
  expect game_7_after(lift_next + undo + enter).contains(untouched_question)
}

test "a strip that's laid back where it was counts as a move" {
  var app = App.new(7)
  _ = type_keys(edit app, lift_next + take_in_hand + lay)
  expect app.shown_cloth().strips.last() == across(:yellow, "A5", 4)
  expect type_keys(edit app, enter).contains("The cloth is no shorter.")
}

test "an Enter that comes too late to skip the weaving doesn't sleep through the night" {
  var app = App.new(7), session = ui.Session.new(screen_size)
  session.send_keys(sleep_anyway + weave)
  for _ in 0..13 {
    _ = render(edit session, edit app)
    session.advance(100ms)
  }

  expect type_keys(edit app, "").contains("Night 2")
  late = type_keys(edit app, enter)
  expect late.title() == "Night 2 Score 1" and late.contains("13 of 24 strips")
  expect late.contains(untouched_question)
}

test "a complaint is warned of, and only y accepts it" {
  warning = screen_after(lift + sleep)
  expect warning.contains("Antinous and Ctesippus will complain in the morning. Sleep anyway?")
  expect screen_after(lift + enter.repeat(3) + " ") == warning
  expect screen_after(lift + sleep + "n") == screen_after(lift)
}

test "a night that brings both a complaint and the finished cloth warns of both" {
  // These two have the longest names.
  var app = last_night([:eurymachus, :amphinomus])
  expect type_keys(edit app, lift + sleep)
    .contains("Eurymachus and Amphinomus will complain, and the cloth will be finished. Sleep?")
  expect type_keys(edit app, "y").contains("Eurymachus and Amphinomus complained.")
  expect type_keys(edit app, weave + skip_weaving).contains("The cloth is done")
}

test "an untouched night that would finish the cloth asks only about that" {
  var app = App.new(7)
  asked = type_keys(edit app, to_last_idle_night + enter)
  expect asked.title() == "Night 5 Score 4" and asked.contains("22 of 24 strips")
  expect asked.message() == "The cloth will be finished tomorrow. Sleep anyway?"
  expect type_keys(edit app, "y").title() == "Morning of day 6 Score 5"
  expect type_keys(edit app, weave + skip_weaving).contains("You held out for 5 days.")
}

test "the night's keys do nothing in the morning" {
  expect screen_after(lift + sleep_anyway + undo + take_in_hand + tab + go_right(1))
    == screen_after(lift + sleep_anyway)
}

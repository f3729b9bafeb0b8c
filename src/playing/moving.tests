// The cursor, lifting, relaying and undo.
import ../moves {
  backspace, enter, escape, go_down, go_left, go_right, go_up, lay, lift, lift_next, sleep,
  sleep_anyway, tab, take_in_hand, turn, undo,
}
import ../sample_games { sample }
import ../samples { down }
import ../typist { screen_after, type_keys }

const up_arrow = "\x1b[A"
const down_arrow = "\x1b[B"
const right_arrow = "\x1b[C"
const left_arrow = "\x1b[D"

// Lifts the sample's blue strip and then its red one, and takes the red in hand.
const hold_red = lift + lift + take_in_hand

test "arrows and letters move the cursor, which stops at the edge" {
  expect screen_after(up_arrow + right_arrow).contains("At E3")
  expect screen_after(down_arrow + left_arrow).contains("At C5")
  expect screen_after(go_up(5) + go_left(5)).contains("At A1   bare")
  expect screen_after(go_down(5) + go_right(5)).contains("At H8")
}

test "Tab goes round the strips that can be lifted" {
  expect screen_after(tab).contains("At A8")
  expect screen_after(tab.repeat(2)).contains("At D3")
  expect screen_after(tab.repeat(3)).contains("At A8")
  expect screen_after(lift + lift + lift_next + tab).contains("At A8   bare")
}

test "Space lifts a strip, and u puts it back" {
  expect screen_after(lift + lift).contains("Basket  red 3  blue 4")
  expect screen_after(lift + lift + undo + undo) == screen_after("")
}

test "a refusal shows until the next key" {
  expect screen_after(go_left(1) + lift).contains("Another strip lies across that one.")
  expect screen_after(go_left(1) + lift + go_right(1)) == screen_after("")
}

test "a strip in hand is shown where it would lie, and Esc puts it back" {
  expect screen_after(hold_red).contains("Basket  [red 3]  blue 4")
  expect screen_after(hold_red + tab + turn + go_right(2)).contains("At F4   blue 4 F4-F7")
  expect screen_after(hold_red + turn + turn) == screen_after(hold_red)
  expect screen_after(hold_red + tab + turn + escape) == screen_after(lift + lift)
}

test "Space lays the strip where it was shown" {
  var app = sample()
  _ = type_keys(edit app, hold_red + tab + turn + go_down(4))
  shown = app.shown_cloth()
  expect type_keys(edit app, lay).contains("Relays left 2")
  expect app.game.night.work.cloth == shown and shown.strips.last() == down(:blue, "D5", 4)
}

test "r says why no strip can be relaid" {
  expect screen_after(take_in_hand).contains("The basket is empty.")
  expect screen_after((lift + take_in_hand + lay).repeat(3) + lift + take_in_hand)
    .contains("no time to relay another")
}

test "a move's other keys do just what its first does" {
  (before, first, other) = each(
    (lift, "u", backspace),
    (lift + take_in_hand, " ", enter),
    (lift + take_in_hand, escape, "u"),
    (lift + take_in_hand, escape, backspace),
    (hold_red, tab, "r"),
    (lift + sleep, "n", escape),
    (sleep_anyway, enter, " "),
  )
  expect screen_after(before + other) == screen_after(before + first)
  expect screen_after(before + first) != screen_after(before)
}

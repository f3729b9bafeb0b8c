// The cursor, lifting, relaying and undo.
import ../sample_games { sample }
import ../samples { down }
import ../typist { screen_after, type_keys }

test "arrows and letters move the cursor, which stops at the edge" {
  expect screen_after("\x1b[A\x1b[C").contains("At E3")
  expect screen_after("\x1b[B\x1b[D").contains("At C5")
  expect screen_after("kkkkkhhhhh").contains("At A1   bare")
  expect screen_after("jjjjjlllll").contains("At H8")
}

test "Tab goes round the strips that can be lifted" {
  expect screen_after("\t").contains("At A8")
  expect screen_after("\t\t").contains("At D3")
  expect screen_after("\t\t\t").contains("At A8")
  expect screen_after("  \t \t").contains("At A8   bare")
}

test "Space lifts a strip, and u puts it back" {
  expect screen_after("  ").contains("Basket  red 3  blue 4")
  expect screen_after("  uu") == screen_after("")
}

test "a refusal shows until the next key" {
  expect screen_after("h ").contains("Another strip lies across that one.")
  expect screen_after("h l") == screen_after("")
}

test "a strip in hand is shown where it would lie, and Esc puts it back" {
  expect screen_after("  r").contains("Basket  [red 3]  blue 4")
  expect screen_after("  r\ttll").contains("At F4   blue 4 F4-F7")
  expect screen_after("  rtt") == screen_after("  r")
  expect screen_after("  r\tt\x1b") == screen_after("  ")
}

test "Space lays the strip where it was shown" {
  var app = sample()
  _ = type_keys(edit app, "  r\ttjjjj")
  shown = app.shown_cloth()
  expect type_keys(edit app, " ").contains("Relays left 2")
  expect app.game.night.work.cloth == shown and shown.strips.last() == down(:blue, "D5", 4)
}

test "r says why no strip can be relaid" {
  expect screen_after("r").contains("The basket is empty.")
  expect screen_after(" r  r  r  r").contains("no time to relay another")
}

test "a move's other keys do just what its first does" {
  (before, first, other) = each(
    (" ", "u", "\x7f"),
    (" r", " ", "\r"),
    (" r", "\x1b", "u"),
    (" r", "\x1b", "\x7f"),
    ("  r", "\t", "r"),
    (" \r", "n", "\x1b"),
    ("\ry", "\r", " "),
  )
  expect screen_after(before + other) == screen_after(before + first)
  expect screen_after(before + first) != screen_after(before)
}

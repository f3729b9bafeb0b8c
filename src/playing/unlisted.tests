// Keys that the game doesn't list.
import extra/tui
import ../moves {
  any_moment, ctrl_a, enter, lift_next, open_book, open_rules, sleep, stages, tab, undo, weave,
}
import ../typist { after_event, game_7_after, state_of_game_7, type_keys }

const shift_tab = "\x1b[Z"

// Keys that the game never lists, as a terminal sends them.
fn unlisted_keys() -> List<Text> {
  var found: List<Text> = ["é", "\x1b[H", "\x1b[F", "\x1b[2~", "\x1b[3~", "\x1b[5~", "\x1b[6~"]
  found.append(["\x1bOP", "\x1b[24~"])  // F1 and F12
  for code in u8(33)..127 {
    if not "hjklrutynaq?gb".bytes.has(code) { found.push("{Char(code)}") }
  }

  found
}

test "c doesn't lift the strip at the cursor" {
  before = game_7_after(tab)
  expect before.contains("At A5") and game_7_after(tab + "c") == before
  expect before.contains("10 of 24 strips") and before.contains("Basket  empty")
}

test "an unlisted key changes nothing" {
  (typed, listed_elsewhere) = each(stages)
  before = state_of_game_7(typed)
  for key in unlisted_keys() + listed_elsewhere.char_list().map(char => "{char}") {
    var app = copy before
    _ = type_keys(edit app, key)
    expect (key, app) == (key, before)
  }
}

test "an unlisted key clears a notice, closes the rules or the book, and skips the weaving" {
  (typed, like) = each(
    (undo, ""),
    (tab + open_rules, tab),
    (tab + open_book, tab),
    (lift_next + sleep + weave, lift_next + sleep + weave + enter),
  )
  (before, after) = (state_of_game_7(typed), state_of_game_7(like))
  expect before != after
  for key in unlisted_keys() {
    var app = copy before
    _ = type_keys(edit app, key)
    expect (key, app) == (key, after)
  }
}

test "Ctrl-A and Shift-Tab skip the weaving" {
  expect game_7_after(lift_next + sleep + weave + each(ctrl_a, shift_tab)).contains("Night 2")
}

// Ctrl-C, Ctrl-Z and Ctrl-L quit, suspend and redraw, which is the terminal library's job.
test "a key with any modifier is an unlisted key, unless it's the terminal's own" {
  (typed, mods) = (each(any_moment), each(tui.Mods.all.filter(mods => mods is not :plain)))
  before = state_of_game_7(typed)
  after_unlisted = after_event(before, :key(:char('c'), :plain))
  named: List<tui.Key> = [:enter, :tab, :backspace, :escape, :up, :down, :left, :right, :home]
  for key in named + "hjklrutynaq?gb cz".char_list().map(char => tui.Key.char(char)) {
    is_terminals = mods is :ctrl and key is :char('c' | 'z' | 'l')
    expected = if is_terminals { before } else { after_unlisted }
    expect (key, after_event(before, :key(key, mods))) == (key, expected)
  }
}

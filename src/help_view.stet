// The page of rules and keys.
import ./game { complaints_to_discover, strips_to_finish }
import ./ink { TextLine, faint, plain, strong }
import ./night { relays_per_night }

pub fn lines() -> List<TextLine> {
  [
    [strong("Unpicked by Night")],
    [],
    [
      plain(
        "You must marry when your cloth is done, at {strips_to_finish} strips. Each day you weave more,"
      ),
    ],
    [plain("and each night you undo what you can. Your score is the days that you last.")],
    [],
    topic("Lift", "Take off any strips that no other lies across. Those are bright, with"),
    topic("", "capital letters for their colors. Pinned strips are dark and dashed."),
    topic(
      "Relay",
      "Lay up to {relays_per_night} lifted strips back on top, anywhere and either way, to",
    ),
    topic("", "disguise the loss. What's left in the basket is gone by morning."),
    topic("Suitors", "Each evening, each memorizes one feature, and his number marks it on"),
    topic("", "the loom. Only the squares that show count. If it differs in the"),
    topic(
      "",
      "morning he complains, and {complaints_to_discover} complaints in all give you away.",
    ),
    topic("Outlines", "An outline is which of a corner's nine squares are covered, in any"),
    topic("", "color. A ! marks each square that has changed."),
    [],
    key_help("←↑↓→ hjkl", "move") + key_help("Tab", "next free strip, or next in the basket"),
    key_help("Space", "lift or lay") + key_help("r", "take a strip to relay"),
    key_help("u", "undo") + key_help("t", "turn it"),
    key_help("Enter", "go to sleep") + key_help("Esc", "put it back"),
    key_help("g", "give up") + key_help("b", "the book of scores"),
    key_help("?", "these rules") + key_help("q", "quit"),
    [],
    [faint("Doing nothing lasts 5 days, careful lifting about 14, and cunning 20 or more.")],
  ]
}

fn topic(title: Str, text: Str) -> TextLine { [strong(title.pad_end(9)), plain(text)] }

fn key_help(key: Str, action: Str) -> TextLine {
  [strong(key.pad_end(11)), plain(action.pad_end(15))]
}

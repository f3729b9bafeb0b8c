// The page of rules and keys.
import ./game { complaints_to_discover, strips_to_finish }
import ./ink { Line, faint, plain, strong }
import ./night { relays_per_night }

pub fn lines() -> List<Line> {
  [
    [strong("Unpicked by Night")],
    [],
    [
      plain(
        "You must marry when your cloth is done, at {strips_to_finish} strips. Each day you weave more,"
      ),
    ],
    [plain("and each night you undo what you can. Your score is the days that you last.")],
    [],
    topic("Lift", "Take off any strips that no other lies across. Those are bright, with"),
    topic("", "capital letters for their colors. Pinned strips are dark and dashed."),
    topic(
      "Relay",
      "Lay up to {relays_per_night} lifted strips back on top, anywhere and either way, to",
    ),
    topic("", "disguise the loss. What's left in the basket is gone by morning."),
    topic("Suitors", "Each evening, each memorizes one feature, and his number marks it on"),
    topic("", "the loom. Only the squares that show count. If it differs in the"),
    topic(
      "",
      "morning he complains, and {complaints_to_discover} complaints in all give you away.",
    ),
    topic("Outlines", "An outline is which of a corner's nine squares are covered, in any"),
    topic("", "color. A ! marks each square that has changed."),
    [],
    keys("←↑↓→ hjkl", "move") + keys("Tab", "next free strip, or next in the basket"),
    keys("Space", "lift or lay") + keys("r", "take a strip to relay"),
    keys("u", "undo") + keys("t", "turn it"),
    keys("Enter", "go to sleep") + keys("Esc", "put it back"),
    keys("g", "give up") + keys("b", "the book of scores"),
    keys("?", "these rules") + keys("q", "quit"),
    [],
    [faint("Doing nothing lasts 5 days, careful lifting about 14, and cunning 20 or more.")],
  ]
}

fn topic(title: Str, text: Str) -> Line { [strong(title.pad_end(9)), plain(text)] }

fn keys(key: Str, action: Str) -> Line { [strong(key.pad_end(11)), plain(action.pad_end(15))] }

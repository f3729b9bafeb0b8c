// Names for the keys that tests type.

// Sleeps through four nights untouched, and skips each day's weaving.
pub const to_last_idle_night = "\ry\r\r".repeat(4)

// Sleeps through a whole game, which lasts five days.
pub const idle_game = to_last_idle_night + "\ry\r "

// How to reach each part of game 7, and the keys that are listed elsewhere but not there.
pub const stages: List<(Text, Text)> = [
  ("\t", "tyna\x1b"),                     // at night, on a free strip
  ("\t \t", "tyna\x1b"),                  // with a move to undo
  ("\t r", "ynag"),                       // with a strip in hand
  ("\t\r", "hjklrutaqg \t\r\x7f"),        // at the question before sleep
  ("\t rq", "hjklrutaqg \t\r\x7f"),       // at the one before quitting
  ("\t g", "hjklrutaqg \t\r\x7f"),        // at the one before giving up
  ("\t \r", "hjklrutyna\t\x1b\x7f"),      // in the morning
  (idle_game, "hjklrutyg \t\r\x1b\x7f"),  // at the ending
]

pub const any_moment: List<Text> = stages.map(stage => stage.0) + ["u", "\t?", "\tb", "\t \r\r"]

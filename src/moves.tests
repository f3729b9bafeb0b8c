// Names for the keys that tests type. Join them with +.

// Keys, as a terminal sends them.
pub const enter = "\r"
pub const tab = "\t"
pub const escape = "\x1b"
pub const backspace = "\x7f"
pub const ctrl_a = "\x01"
pub const ctrl_c = "\x03"
pub const ctrl_l = "\x0c"

pub fn go_left(squares: Size) -> Text { "h".repeat(squares) }
pub fn go_down(squares: Size) -> Text { "j".repeat(squares) }
pub fn go_up(squares: Size) -> Text { "k".repeat(squares) }
pub fn go_right(squares: Size) -> Text { "l".repeat(squares) }

pub const lift = " "
pub const undo = "u"
pub const take_in_hand = "r"
pub const turn = "t"
pub const lay = " "

// At the start of game 7, this lifts the yellow 4 at A5, which nobody will miss.
pub const lift_next = tab + lift

// At the start of game 7, this lifts the red 4 at G4, which both suitors will miss.
pub const lift_watched_strip = go_right(3) + lift

// Enter only asks if sleeping would cost anything, or if no move has been made.
pub const sleep = enter
pub const sleep_anyway = sleep + "y"
pub const weave = enter
pub const skip_weaving = " "

// Goes from one night to the next, if sleeping asks first.
pub const pass_night = sleep_anyway + weave + skip_weaving

// Sleeps through four nights untouched, and skips each day's weaving with Enter.
pub const to_last_idle_night = (sleep_anyway + weave + enter).repeat(4)

// Sleeps through a whole game, which lasts five days.
pub const idle_game = to_last_idle_night + pass_night

pub const give_up = "gy"
pub const one_day_game = sleep_anyway + give_up
pub const play_again = "a"
pub const quit_game = "qy"

pub const open_rules = "?"
pub const open_book = "b"
pub const close_page = " "

// Opens the book, and types a line's digit.
pub fn pick_line(digit: Int) -> Text { "{open_book}{digit}" }

// How to reach each part of game 7, and the keys that are listed elsewhere but not there.
pub const stages: List<(Text, Text)> = [
  (tab, "tyna\x1b"),                                        // at night, on a free strip
  (lift_next + tab, "tyna\x1b"),                            // with a move to undo
  (lift_next + take_in_hand, "ynag"),                       // with a strip in hand
  (tab + sleep, "hjklrutaqg \t\r\x7f"),                     // at the question before sleep
  (lift_next + take_in_hand + "q", "hjklrutaqg \t\r\x7f"),  // at the one before quitting
  (lift_next + "g", "hjklrutaqg \t\r\x7f"),                 // at the one before giving up
  (lift_next + sleep, "hjklrutyna\t\x1b\x7f"),              // in the morning
  (idle_game, "hjklrutyg \t\r\x1b\x7f"),                    // at the ending
]

// Those, and then a notice, the rules, the book and the weaving.
pub const any_moment: List<Text> = stages.map(stage => stage.0)
  + [undo, tab + open_rules, tab + open_book, lift_next + sleep + weave]

// What each key does, and the line of hints that says so.
must not panic

import extra/tui { Key, Mods }
import ./app { App, Held, Overlay, Question, Step }
import ./book
import ./game { Game, Seed }

// The key for each line of the book, from the top down.
pub const line_keys: [Char; 10] = ['1', '2', '3', '4', '5', '6', '7', '8', '9', '0']

// Keys, each with what it does.
pub fn hints(app: App) -> List<(Str, Str)> {
  if app.overlay == :book and not app.book().entries.is_empty() {
    return [("Digit", "play that game"), ("Any other key", "close")]
  }

  if app.overlay is not none { return [("Any key", "play")] }
  if app.question is not none { return [("y", "yes"), ("n", "no")] }
  match (app.mode, app.game.phase) {
    (:weaving(_), _) => [("Any key", "skip")]
    (:holding(_), _) => [
      ("←↑↓→", "move"),
      ("t", "turn"),
      ("Tab", "another strip"),
      ("Space", "lay"),
      ("Esc", "put back"),
    ]
    (:playing, :night) => [
      ("←↑↓→", "move"),
      ("Tab", "next"),
      ("Space", "lift"),
      ("r", "relay"),
      ("u", "undo"),
      ("Enter", "sleep"),
      ("?", "help"),
      ("q", "quit"),
    ]
    (:playing, :morning) => [("Enter", "weave"), ("?", "help"), ("q", "quit")]
    (:playing, :over(_)) => [
      ("n", "new game"),
      ("a", "this game again"),
      ("b", "book"),
      ("?", "help"),
      ("q", "quit"),
    ]
  }
}

// The key that `press` is given. Ctrl-C, Ctrl-Z and Ctrl-L are left to the terminal library. Any
// other key with a modifier is unlisted, so it goes in as F0, which no keyboard has.
pub table for_game(key: Key, mods: Mods) -> Key? {
  _                                      | :plain => key
  :char('c') or :char('z') or :char('l') | :ctrl  => none
  _                                      | _      => :function(0)
}

// The rows and columns that a key moves the cursor by.
table step(key: Key) -> (Step, Step)? {
  :up or :char('k')    => (-1, 0)
  :down or :char('j')  => (1, 0)
  :left or :char('h')  => (0, -1)
  :right or :char('l') => (0, 1)
  else                 => none
}

table opens(key: Key) -> Overlay? {
  :char('?') => :rules
  :char('b') => :book
  else       => none
}

// The number on this key's line, if the book is open and has such a line.
fn picked_game(app: App, key: Key) -> Seed? {
  require app.mode is not :weaving(_)
  claim result == number_beside(app, key)

  if app.overlay != :book { return none }
  :char(typed) = key else return none
  place = try line_keys.find(typed)
  app.book().standings().get(place).map(standing => standing.best.seed)
}

// The number that README.md says a key picks: 1 is the open book's first line, and 0 its tenth.
spec fn number_beside(app: App, key: Key) -> Seed? {
  :char(typed) = key else return none
  if app.overlay != :book or app.mode is :weaving(_) or typed is not '0'..='9' { return none }
  line = if typed == '0' { 10 } else { Int(typed) - Int('0') }
  lines = app.book().standings()
  if line <= lines.size { lines[line - 1].best.seed } else { none }
}

// The keys that the hints, the rules and README.md give for this moment. They're written out
// afresh, so that a stray key in the code below can't change the claim too.
spec fn is_listed(app: App, key: Key) -> Bool {
  if number_beside(app, key) is not none { return true }
  if app.overlay is not none { return false }
  if app.mode is :weaving(_) { return key is :char('q') }
  if key is :char('?' | 'b') { return true }
  if app.question is not none { return key is :char('y' | 'n') | :escape }
  is_for_loom = key is :up | :down | :left | :right | :char('h' | 'j' | 'k' | 'l')
    or key is :tab | :enter | :backspace | :char(' ' | 'r' | 'u')
  key is :char('q') or match (app.game.phase, app.mode) {
    (:night, :holding(_)) => is_for_loom or key is :char('t') | :escape
    (:night, _) => is_for_loom or key is :char('g')
    (:morning, _) => key is :enter | :char(' ' | 'g')
    (:over(_), _) => key is :char('n' | 'a')
  }
}

pub fn press(edit app: App, key: Key) {
  spec before = old app
  spec says_yes = before.overlay is none and key == :char('y')
  spec has_agreed = before.question == :sleep and says_yes
  spec has_given_up = before.question == :give_up and says_yes
  spec has_replaced = before.question is some(:replace(_)) and says_yes
  spec chosen = number_beside(before, key)

  // No key brings a complaint, or a night that ends the game, without a question first.
  claim if app.game.complainers.size > before.game.complainers.size { has_agreed }
  claim if before.game.phase is :night and app.game.phase is not :night {
    has_agreed or has_given_up or before.game.fate() is none
  }

  // She gives up just by saying y to that, and it leaves her score as it stands.
  claim if before.game.phase != :over(:gave_up) {
    (app.game.phase == :over(:gave_up)) == has_given_up
  }

  claim if has_given_up { app.game.score() == before.game.score() }

  // No night goes by without a move, unless she said y. That includes a night that this very key
  // began, by skipping the weaving.
  spec has_moved = before.game.phase is :night and not before.game.night.past.is_empty()
  claim if app.game.day > before.game.day {
    app.game.day == before.game.day + 1 and (has_moved or has_agreed)
  }

  // She can't quit a game until she has seen its end or said y. Nor can she quit unasked while it
  // isn't saved, and no key hides that.
  spec is_under_way = before.game.phase is not :over(_)
  spec has_agreed_to_quit = before.question == :quit and says_yes
  claim app.keeping == before.keeping
  claim if is_under_way or before.keeping is :failing {
    app.has_quit == (before.has_quit or has_agreed_to_quit)
  }

  // Nor can she lose it to a new one without y, unless she picks that before she has played at all.
  spec is_at_stake = before.game.is_at_stake()
  claim if is_under_way and not has_replaced and (is_at_stake or chosen is none) {
    app.game.seed == before.game.seed and app.game.day >= before.game.day
  }

  claim if has_replaced {
    before.question == :replace(app.game.seed) and app.game.is_at_dusk() and app.game.score() == 0
  }

  // A line's digit starts the very game that its number gives, or only asks about that number.
  claim if chosen is some(seed) {
    if is_at_stake {
      app == App { ..before, notice: "", overlay: none, question: :replace(seed) }
    } else {
      app.game == Game.new(seed)
        and app.mode is :playing
        and app.question is none
        and app.overlay is none
    }
  }

  // No other key asks that or changes the number in it, and y starts that very game.
  claim if chosen is none and app.question is some(:replace(_)) { app.question == before.question }
  claim if has_replaced { app.game == Game.new(app.game.seed) }

  // A key that isn't listed only clears the notice, and skips the weaving or closes a page.
  claim if not is_listed(before, key) {
    if before.mode is :weaving(_) {
      app == App { ..before, notice: "", mode: :playing, game: app.game }
        and app.game.day == before.game.day
        and app.game.complainers == before.game.complainers
        and (app.game.is_at_dusk() or app.game.phase == :over(:finished))
    } else {
      app == App { ..before, notice: "", overlay: none }
    }
  }

  // A key that closes the book or the rules does nothing else, unless it's a line's digit.
  claim if before.overlay is not none and chosen is none {
    app == App { ..before, notice: "", overlay: none }
  }

  // Nothing moves while the question before sleep is open, so it's still true when she answers.
  // A game that she picks before she has played takes the question away with the old one.
  claim if before.question == :sleep and not has_agreed {
    if is_at_stake or chosen is none { app.game == before.game } else { app.question is none }
  }

  // A game that ignored her would meet those, so Space does lift, and y does sleep.
  spec work = before.game.night.work
  spec is_playing = before.mode is :playing and before.question is none and before.overlay is none
  claim if is_playing and before.game.phase is :night and key == :char(' ') {
    work.can_lift(before.cursor) == app.game.night.work.follows_lift(work, before.cursor)
  }

  // Enter sleeps at once after a move that costs nothing, and otherwise asks.
  claim if is_playing and before.game.phase is :night and key == :enter {
    if has_moved and before.game.objectors().is_empty() and before.game.fate() is none {
      app.game.phase is :morning and app.question is none
    } else {
      app.question == :sleep and app.game == before.game
    }
  }

  claim if has_agreed { app.game.score() == before.game.score() + 1 }

  // Space and Enter lay a strip in hand just where it was shown.
  spec is_holding =
    before.mode is :holding(_) and before.question is none and before.overlay is none
  claim if is_holding and key is :char(' ') | :enter {
    app.game.night.work.cloth == before.shown_cloth()
  }

  // The best score is never lost, even to a new game, and only this game's score can raise it.
  claim app.best_score() == max(before.best_score(), app.game.score())

  // The book gains an entry just when a game ends with a score, and otherwise stays as it is.
  claim app.book().entries
    == before.book().entries
      + if has_replaced {
        book.entries_for(before.game, :over(:gave_up))
      } else if is_under_way {
        book.entries_for(app.game, app.game.phase)
      } else {
        []
      }

  app.notice.clear()
  if app.mode is :weaving(_) {
    app.finish_weaving()

    // If that finished the cloth, q would quit before she had seen the ending.
    if key != :char('q') or app.game.phase is :over(_) { return }
  }

  if app.overlay is not none {
    picked = picked_game(app, key)
    app.overlay = none
    if picked is some(seed) { app.offer_game(seed) }
    return
  }

  app.overlay = opens(key)
  if app.overlay is not none { return }

  if app.question is some(question) { return answer(edit app, key, question) }
  if key == :char('q') { return app.offer_quit() }
  match app.game.phase {
    :night => {
      if step(key) is some((rows, columns)) { return app.move_cursor(rows, columns) }
      if app.mode is :holding(held) { return press_while_holding(edit app, key, held) }
      press_at_night(edit app, key)
    }
    :morning => match key {
      :enter | :char(' ') => app.start_weaving()
      :char('g') => app.question = :give_up
      else => {}
    }
    :over(_) => match key {
      :char('n') => app.restart(game.random_seed())
      :char('a') => app.restart(app.game.seed)
      else => {}
    }
  }
}

// Enter isn't an answer, so that holding it down can't lose the game.
fn answer(edit app: App, key: Key, question: Question) {
  require app.question == question

  match key {
    :char('y') => app.agree(question)
    :char('n') | :escape => app.question = none
    else => {}
  }
}

fn press_at_night(edit app: App, key: Key) {
  require app.is_free_to_move()

  match key {
    :tab => app.jump_to_free_strip()
    :char(' ') => app.lift()
    :char('u') | :backspace => app.undo()
    :char('r') => app.pick_from_basket()
    :enter => app.offer_sleep()
    :char('g') => app.question = :give_up
    else => {}
  }
}

fn press_while_holding(edit app: App, key: Key, held: Held) {
  require app.mode == :holding(held)

  match key {
    :char('t') => app.mode = :holding(held.turned())
    :tab | :char('r') => app.mode = :holding(held.next(app.game.night.work.basket.size))
    :char(' ') | :enter => app.lay(held)
    :escape | :char('u') | :backspace => app.mode = :playing
    else => {}
  }
}

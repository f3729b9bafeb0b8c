// What each key does, and the line of hints that says so.
must not panic

part key_claims

import extra/tui { Key, Mods }
import ./app { App, Held, Overlay, Question, Step }
import ./book
import ./game { Game, Seed }

// The key for each line of the book, from the top down.
pub const line_keys: [Char; 10] = ['1', '2', '3', '4', '5', '6', '7', '8', '9', '0']

// Keys, each with what it does.
pub fn hints(app: App) -> List<(Str, Str)> {
  if app.overlay == :book and not app.book().entries.is_empty() {
    return [("Digit", "play that game"), ("Any other key", "close")]
  }

  if app.overlay is not none { return [("Any key", "play")] }
  if app.question is not none { return [("y", "yes"), ("n", "no")] }
  match (app.mode, app.game.phase) {
    (:weaving(_), _) => [("Any key", "skip")]
    (:holding(_), _) => [
      ("←↑↓→", "move"),
      ("t", "turn"),
      ("Tab", "another strip"),
      ("Space", "lay"),
      ("Esc", "put back"),
    ]
    (:playing, :night) => [
      ("←↑↓→", "move"),
      ("Tab", "next"),
      ("Space", "lift"),
      ("r", "relay"),
      ("u", "undo"),
      ("Enter", "sleep"),
      ("?", "help"),
      ("q", "quit"),
    ]
    (:playing, :morning) => [("Enter", "weave"), ("?", "help"), ("q", "quit")]
    (:playing, :over(_)) => [
      ("n", "new game"),
      ("a", "this game again"),
      ("b", "book"),
      ("?", "help"),
      ("q", "quit"),
    ]
  }
}

// Who deals with a key. The terminal library quits at Ctrl-C, suspends at Ctrl-Z and redraws at
// Ctrl-L. The game's key is the one that `press` is given.
pub type Route = game(Key) | terminal | quit_at_once

// Any other key with a modifier is unlisted, so it goes in as F0, which no keyboard has.
pub table route(key: Key, mods: Mods) -> Route {
  _                        | :plain => :game(key)
  :char('c')               | :ctrl  => :quit_at_once
  :char('z') or :char('l') | :ctrl  => :terminal
  _                        | _      => :game(:function(0))
}

// The rows and columns that a key moves the cursor by.
table step(key: Key) -> (Step, Step)? {
  :up or :char('k')    => (-1, 0)
  :down or :char('j')  => (1, 0)
  :left or :char('h')  => (0, -1)
  :right or :char('l') => (0, 1)
  else                 => none
}

table opens(key: Key) -> Overlay? {
  :char('?') => :rules
  :char('b') => :book
  else       => none
}

// The number on this key's line, if the book is open and has such a line.
fn picked_game(app: App, key: Key) -> Seed? {
  require app.mode is not :weaving(_)
  claim result == number_beside(app, key)

  if app.overlay != :book { return none }
  :char(typed) = key else return none
  place = try line_keys.find(typed)
  app.book().standings().get(place).map(standing => standing.best.seed)
}

// key_claims.stet spells out these claims, in the same order.
pub fn press(edit app: App, key: Key) {
  spec before = old app

  // Moves
  claim space_lifts_a_free_strip(before, key, app)
  claim strip_is_laid_where_shown(before, key, app)

  // Sleeping
  claim costly_night_needs_yes(before, key, app)
  claim idle_night_needs_yes(before, key, app)
  claim game_waits_for_the_answer(before, key, app)
  claim sleeps_when_told(before, key, app)

  // Giving up and quitting
  claim giving_up_needs_yes(before, key, app)
  claim quitting_needs_yes(before, key, app)

  // Replacing a game
  claim replacing_needs_yes(before, key, app)
  claim digit_starts_or_offers_its_game(before, key, app)
  claim yes_starts_the_offered_game(before, key, app)

  // Scores. The best is never lost, even to a new game, and only this game's score can raise it.
  claim app.best_score() == max(before.best_score(), app.game.score())
  claim app.book().entries == before.book().entries + new_entries(before, key, app)

  // Other keys
  claim closing_a_page_does_nothing_else(before, key, app)
  claim unlisted_key_makes_no_move(before, key, app)

  app.notice.clear()
  if app.mode is :weaving(_) {
    app.finish_weaving()

    // If that finished the cloth, q would quit before she had seen the ending.
    if key != :char('q') or app.game.phase is :over(_) { return }
  }

  if app.overlay is not none {
    picked = picked_game(app, key)
    app.overlay = none
    if picked is some(seed) { app.offer_game(seed) }
    return
  }

  app.overlay = opens(key)
  if app.overlay is not none { return }

  if app.question is some(question) { return answer(edit app, key, question) }
  if key == :char('q') { return app.offer_quit() }
  match app.game.phase {
    :night => {
      if step(key) is some((rows, columns)) { return app.move_cursor(rows, columns) }
      if app.mode is :holding(held) { return press_while_holding(edit app, key, held) }
      press_at_night(edit app, key)
    }
    :morning => match key {
      :enter | :char(' ') => app.start_weaving()
      :char('g') => app.question = :give_up
      else => {}
    }
    :over(_) => match key {
      :char('n') => app.restart(game.random_seed())
      :char('a') => app.restart(app.game.seed)
      else => {}
    }
  }
}

// Enter isn't an answer, so that holding it down can't lose the game.
fn answer(edit app: App, key: Key, question: Question) {
  require app.question == question

  match key {
    :char('y') => app.agree(question)
    :char('n') | :escape => app.question = none
    else => {}
  }
}

fn press_at_night(edit app: App, key: Key) {
  require app.is_free_to_move()

  match key {
    :tab => app.jump_to_free_strip()
    :char(' ') => app.lift()
    :char('u') | :backspace => app.undo()
    :char('r') => app.pick_from_basket()
    :enter => app.offer_sleep()
    :char('g') => app.question = :give_up
    else => {}
  }
}

fn press_while_holding(edit app: App, key: Key, held: Held) {
  require app.mode == :holding(held)

  match key {
    :char('t') => app.mode = :holding(held.turned())
    :tab | :char('r') => app.mode = :holding(held.next(app.game.night.work.basket.size))
    :char(' ') | :enter => app.lay(held)
    :escape | :char('u') | :backspace => app.mode = :playing
    else => {}
  }
}

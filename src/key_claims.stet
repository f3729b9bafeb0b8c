// What `press` claims of every key, by subject. Each claim compares the state before the key with
// the state after it. Keep them apart from the code that they check, however alike they look.
part of keys

// ---- Terms that the claims share

// Whether the key is y, with no page over the question.
spec fn says_yes(app: App, key: Key) -> Bool { app.overlay is none and key == :char('y') }

spec fn agrees_to(app: App, key: Key, question: Question) -> Bool {
  app.question == question and says_yes(app, key)
}

spec fn agrees_to_replace(app: App, key: Key) -> Bool {
  app.question is some(:replace(_)) and says_yes(app, key)
}

// Whether no question or page lies over the game.
spec fn is_in_view(app: App) -> Bool { app.question is none and app.overlay is none }

spec fn is_at_the_loom(app: App) -> Bool {
  is_in_view(app) and app.mode is :playing and app.game.phase is :night
}

spec fn has_moved(state: Game) -> Bool { state.phase is :night and not state.night.past.is_empty() }

spec fn is_under_way(state: Game) -> Bool { state.phase is not :over(_) }

// The number that README.md says a key picks: 1 is the open book's first line, and 0 its tenth.
spec fn number_beside(app: App, key: Key) -> Seed? {
  :char(typed) = key else return none
  if app.overlay != :book or app.mode is :weaving(_) or typed is not '0'..='9' { return none }
  line = if typed == '0' { 10 } else { Int(typed) - Int('0') }
  lines = app.book().standings()
  if line <= lines.size { lines[line - 1].best.seed } else { none }
}

// Whether the key picks a game from the book while she has none to lose.
spec fn picks_with_nothing_at_stake(app: App, key: Key) -> Bool {
  number_beside(app, key) is not none and not app.game.is_at_stake()
}

// The keys that the hints, the rules and README.md give for this moment. They're written out
// afresh, so that a stray key in `press` can't change the claim too.
spec fn is_listed(app: App, key: Key) -> Bool {
  if number_beside(app, key) is not none { return true }
  if app.overlay is not none { return false }
  if app.mode is :weaving(_) { return key is :char('q') }
  if key is :char('?' | 'b') { return true }
  if app.question is not none { return key is :char('y' | 'n') | :escape }
  is_for_loom = key is :up | :down | :left | :right | :char('h' | 'j' | 'k' | 'l')
    or key is :tab | :enter | :backspace | :char(' ' | 'r' | 'u')
  key is :char('q') or match (app.game.phase, app.mode) {
    (:night, :holding(_)) => is_for_loom or key is :char('t') | :escape
    (:night, _) => is_for_loom or key is :char('g')
    (:morning, _) => key is :enter | :char(' ' | 'g')
    (:over(_), _) => key is :char('n' | 'a')
  }
}

// ---- Moves

spec fn space_lifts_a_free_strip(before: App, key: Key, after: App) -> Bool {
  work = before.game.night.work
  if is_at_the_loom(before) and key == :char(' ') {
    work.can_lift(before.cursor) == after.game.night.work.follows_lift(work, before.cursor)
  }
}

spec fn strip_is_laid_where_shown(before: App, key: Key, after: App) -> Bool {
  if is_in_view(before) and before.mode is :holding(_) and key is :char(' ') | :enter {
    after.game.night.work.cloth == before.shown_cloth()
  }
}

// ---- Sleeping

// No key brings a complaint, or a night that ends the game, without a question first.
spec fn costly_night_needs_yes(before: App, key: Key, after: App) -> Bool {
  if agrees_to(before, key, :sleep) { return true }
  if after.game.complainers.size > before.game.complainers.size { return false }
  if before.game.phase is :night and after.game.phase is not :night {
    agrees_to(before, key, :give_up) or before.game.fate() is none
  }
}

// No night goes by without a move, unless she said y. That includes a night that this very key
// began, by skipping the weaving.
spec fn idle_night_needs_yes(before: App, key: Key, after: App) -> Bool {
  if after.game.day > before.game.day {
    after.game.day == before.game.day + 1
      and (has_moved(before.game) or agrees_to(before, key, :sleep))
  }
}

// Nothing moves while the question before sleep is open, so it's still true when she answers.
// A game that she picks before she has played takes the question away with the old one.
spec fn game_waits_for_the_answer(before: App, key: Key, after: App) -> Bool {
  if before.question == :sleep and not says_yes(before, key) {
    if picks_with_nothing_at_stake(before, key) {
      after.question is none
    } else {
      after.game == before.game
    }
  }
}

// A game that ignored her would meet those three. So one y does sleep, and Enter sleeps at once
// after a move that costs nothing, and otherwise asks.
spec fn sleeps_when_told(before: App, key: Key, after: App) -> Bool {
  if agrees_to(before, key, :sleep) { return after.game.score() == before.game.score() + 1 }
  if is_at_the_loom(before) and key == :enter {
    is_safe = before.game.objectors().is_empty() and before.game.fate() is none
    if has_moved(before.game) and is_safe {
      after.game.phase is :morning and after.question is none
    } else {
      after.question == :sleep and after.game == before.game
    }
  }
}

// ---- Giving up and quitting

// She gives up just by saying y to that, and it leaves her score as it stands.
spec fn giving_up_needs_yes(before: App, key: Key, after: App) -> Bool {
  if agrees_to(before, key, :give_up) {
    after.game.phase == :over(:gave_up) and after.game.score() == before.game.score()
  } else {
    before.game.phase == :over(:gave_up) or after.game.phase != :over(:gave_up)
  }
}

// She can't quit a game until she has seen its end or said y. Nor can she quit unasked while it
// isn't saved, and no key hides that.
spec fn quitting_needs_yes(before: App, key: Key, after: App) -> Bool {
  after.keeping == before.keeping
    and if is_under_way(before.game) or before.keeping is :failing {
      after.has_quit == (before.has_quit or agrees_to(before, key, :quit))
    }
}

// ---- Replacing a game

// She can't lose a game to a new one without y, unless she picks that before she has played at all.
spec fn replacing_needs_yes(before: App, key: Key, after: App) -> Bool {
  if agrees_to_replace(before, key) or picks_with_nothing_at_stake(before, key) { return true }
  if is_under_way(before.game) {
    after.game.seed == before.game.seed and after.game.day >= before.game.day
  }
}

// A line's digit starts the very game that its number gives, or only asks about that number. No
// other key asks that, or changes the number in it.
spec fn digit_starts_or_offers_its_game(before: App, key: Key, after: App) -> Bool {
  if number_beside(before, key) is some(seed) {
    if before.game.is_at_stake() {
      after == App { ..before, notice: "", overlay: none, question: :replace(seed) }
    } else {
      after.game == Game.new(seed) and after.mode is :playing and is_in_view(after)
    }
  } else {
    after.question is not some(:replace(_)) or after.question == before.question
  }
}

// `Game.new` claims that the game is then at its first dusk, with a score of 0.
spec fn yes_starts_the_offered_game(before: App, key: Key, after: App) -> Bool {
  if agrees_to_replace(before, key) {
    before.question == :replace(after.game.seed) and after.game == Game.new(after.game.seed)
  }
}

// ---- Scores

// The book gains an entry just when a game ends with a score, and otherwise stays as it is.
spec fn new_entries(before: App, key: Key, after: App) -> [book.Entry] {
  if agrees_to_replace(before, key) { return book.entries_for(before.game, :over(:gave_up)) }
  if is_under_way(before.game) { book.entries_for(after.game, after.game.phase) } else { [] }
}

// ---- Other keys

// A key that closes the book or the rules does nothing else, unless it's a line's digit.
spec fn closing_a_page_does_nothing_else(before: App, key: Key, after: App) -> Bool {
  if before.overlay is not none and number_beside(before, key) is none {
    after == App { ..before, notice: "", overlay: none }
  }
}

// A key that isn't listed only clears the notice, and skips the weaving or closes a page.
spec fn unlisted_key_makes_no_move(before: App, key: Key, after: App) -> Bool {
  if is_listed(before, key) { return true }
  if before.mode is :weaving(_) {
    after == App { ..before, notice: "", mode: :playing, game: after.game }
      and after.game.day == before.game.day
      and after.game.complainers == before.game.complainers
      and (after.game.is_at_dusk() or after.game.phase == :over(:finished))
  } else {
    after == App { ..before, notice: "", overlay: none }
  }
}

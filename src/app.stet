// The state of the interface, and what the player can do to it.
import ./book { Book }
import ./cloth { Cloth, Direction, Square, Strip, side }
import ./game { Game, Seed }
import ./progress { Progress }

// A piece that's being tried out on the loom. It stays in the basket, at `slot`, until it's laid.
pub data Held { slot: Size, direction: Direction }

// The day's work as it's watched: the evening's strips, and how many are on the screen so far.
pub data Weaving { strips: List<Strip>, laid: Size } where laid <= strips.size

// What the keys are doing just now.
pub type Mode = playing | holding(Held) | weaving(Weaving)
pub type Overlay = rules | book
pub type Question = sleep | quit | give_up | replace(Seed)  // with the game of this number

// Whether the game is kept between sittings, and if so, whether the latest save worked.
pub type Keeping = off | working | failing

// How many rows or columns one key moves the cursor by.
pub type Step = Int where -1 <= it <= 1

pub data App {
  game: Game,
  mode: Mode = :playing,
  // These two lie over the mode, which goes on as it was once they're dismissed.
  question: Question? = none,
  overlay: Overlay? = none,
  cursor: Square = Square { row: 3, column: 3 },
  // Why the last key did nothing.
  notice: Text = "",
  // The games before this one. A game goes in only as it's replaced, so it can't go in twice.
  earlier: Book = Book {},
  keeping: Keeping = :off,
  has_quit: Bool = false,
}
  where mode.suits(game),
    question != :sleep or (mode is :playing and game.phase is :night),
    question != :give_up or mode is :playing,
    question is not some(:give_up | :replace(_)) or game.phase is not :over(_),
    (question is none and overlay is none) or mode is not :weaving(_)

// A piece in hand can always be laid, and the weaving that's watched is still to be done.
fn Mode.suits(self, state: Game) -> Bool {
  work = state.night.work
  match self {
    :playing => true
    :holding(held) =>
      state.phase is :night and held.slot < work.basket.size and work.relays_left > 0
    :weaving(weaving) => state.phase is :morning and work.cloth.strips.size <= weaving.laid
  }
}

pub fn App.new(seed: Seed) -> App { App { game: Game.new(seed) } }

// All that outlasts a sitting. A piece in hand is still in the game's basket, and a weaving that's
// being watched is still at its morning.
pub fn App.progress(self) -> Progress { Progress { game: @game, earlier: @earlier } }

// Starts a sitting from what was kept. `wanted` is the game's number, if she asked for one.
pub fn App.resume(kept: Progress, wanted: Seed?) -> App {
  spec has_ended = kept.game.phase is :over(_)
  spec wants_another = wanted is not none and wanted != kept.game.seed

  // A start never loses a game that she has played in, or one that she didn't ask to leave.
  claim if has_ended or (wants_another and not kept.game.is_at_stake()) {
    result.game.is_at_dusk()
      and result.game.score() == 0
      and (wanted is none or wanted == result.game.seed)
      and result.question is none
  } else {
    result.game == kept.game
      and result.question
        == if wants_another { wanted.map(seed => Question.replace(seed)) } else { none }
  }

  // It leaves the book as she last saw it.
  claim result.book().entries == kept.earlier.entries + book.entries_for(kept.game, kept.game.phase)
  claim result.best_score() == max(kept.earlier.best_score(), kept.game.score())

  var app = App { game: kept.game, earlier: kept.earlier, keeping: :working }
  if app.game.phase is :over(_) {
    app.restart(wanted else game.random_seed())
  } else if wanted is some(seed) and seed != app.game.seed {
    app.offer_game(seed)
  } else {
    app.notice = "Game {app.game.seed} goes on."
  }

  app
}

// Whether it's night, with no piece in hand and no question open.
pub fn App.is_free_to_move(self) -> Bool {
  @game.phase is :night and @mode is :playing and @question is none
}

// The cloth with the piece in hand, or with as much of the day's weaving as has been watched.
pub fn App.shown_cloth(self) -> Cloth {
  var shown = @game.night.work.cloth
  if @mode is :holding(held) {
    shown.lay(@game.night.work.basket[held.slot].placed(@cursor, held.direction))
  }

  if @mode is :weaving(weaving) {
    for strip in weaving.strips[shown.strips.size..weaving.laid] { shown.lay(strip) }
  }

  shown
}

// The cursor stops at the loom's edge.
pub fn App.move_cursor(edit self, rows: Step, columns: Step) {
  @cursor = Square {
    row: (@cursor.row + rows).clamp(0, side - 1),
    column: (@cursor.column + columns).clamp(0, side - 1),
  }
}

// Moves the cursor to the next strip that can be lifted, in reading order.
pub fn App.jump_to_free_strip(edit self) {
  woven = @game.night.work.cloth
  var starts = List<Square>()
  for index, strip in woven.strips {
    if woven.is_free(index) { starts.push(strip.start) }
  }

  starts.sort_by(reading_order)
  here = reading_order(@cursor)
  next = starts.first_where(start => reading_order(start) > here) else starts.first()
  if next is some(start) { @cursor = start }
}

fn reading_order(square: Square) -> Int { square.row * side + square.column }

pub fn App.lift(edit self) {
  require @is_free_to_move()
  spec before = old @game.night.work
  claim if before.can_lift(@cursor) {
    @game.night.work.follows_lift(before, @cursor)
  } else {
    @game == old @game
  }

  @game.lift(@cursor) catch refusal { @notice = refusal.message }
}

pub fn App.undo(edit self) {
  require @is_free_to_move()
  claim match (old @game.night.past).last() {
    some(earlier) => @game.night.work == earlier
    none => @game == old @game
  }

  @game.undo() catch refusal { @notice = refusal.message }
}

// Takes the newest piece in hand.
pub fn App.pick_from_basket(edit self) {
  require @is_free_to_move()

  if @game.night.relay_refusal() is some(refusal) { return @notice.add(refusal.message) }
  @mode = :holding(Held { slot: @game.night.work.basket.size - 1, direction: :across })
}

pub fn App.lay(edit self, held: Held) {
  require @mode == :holding(held)

  // The strip lands just where it was shown, so the suitors see what the panel said they would.
  claim @game.night.work.cloth == (old self).shown_cloth()

  @mode = :playing
  @game.relay(held.slot, @cursor, held.direction) catch _ { panic("a piece in hand has a relay") }
}

pub fn Held.turned(self) -> Held {
  Held { ..self, direction: if @direction is :across { :down } else { :across } }
}

// The next older piece in the basket, or the newest after the oldest.
pub fn Held.next(self, basket_size: Size) -> Held {
  require @slot < basket_size

  Held { ..self, slot: (@slot - 1).floor_mod(basket_size) }
}

// Asks first if going to sleep now would cost anything. With no move made, it would cost the night,
// and the key may only have been meant to skip the weaving.
pub fn App.offer_sleep(edit self) {
  require @is_free_to_move()

  is_safe = @game.objectors().is_empty() and @game.fate() is none
  has_moved = not @game.night.past.is_empty()
  if is_safe and has_moved { @game.sleep() } else { @question = :sleep }
}

// At an ending she has nothing to lose by quitting, unless it isn't saved.
pub fn App.can_quit_unasked(self) -> Bool { @game.phase is :over(_) and @keeping is not :failing }

pub fn App.offer_quit(edit self) {
  require @mode is not :weaving(_)

  if @can_quit_unasked() { @has_quit = true } else { @question = :quit }
}

// Starts the game of this number, but asks first if that would lose one that she has played in.
// Any question that was open is dropped.
pub fn App.offer_game(edit self, seed: Seed) {
  require @mode is not :weaving(_)

  @question = none
  if @game.phase is :over(_) { return @restart(seed) }
  is_unplayed = @game.day == 1 and @game.night.past.is_empty()
  if is_unplayed { @give_up_for(seed) } else { @question = :replace(seed) }
}

pub fn App.agree(edit self, question: Question) {
  require @question == question

  @question = none
  match question {
    :sleep => @game.sleep()
    :quit => @has_quit = true
    :give_up => @game.give_up()
    :replace(seed) => @give_up_for(seed)
  }
}

fn App.give_up_for(edit self, seed: Seed) {
  require @game.phase is not :over(_) and @question is none

  @mode = :playing
  @game.give_up()
  @restart(seed)
}

// The book as she sees it, which has this game too once it has ended.
pub fn App.book(self) -> Book {
  claim result.entries == @earlier.entries + book.entries_for(@game, @game.phase)

  var all = copy @earlier
  all.enter(@game)
  all
}

// The best score, counting this game.
pub fn App.best_score(self) -> Int { max(@earlier.best_score(), @game.score()) }

pub fn App.is_new_best(self) -> Bool {
  claim result
    == (@game.score() > 0 and every entry in @earlier.entries { entry.score < @game.score() })

  @game.score() > @earlier.best_score()
}

pub fn App.restart(edit self, seed: Seed) {
  require @game.phase is :over(_)
  claim @earlier.best_score() == max((old @earlier).best_score(), (old @game).score())
  claim @game.seed == seed and @game.score() == 0

  self = App { game: Game.new(seed), earlier: @book(), keeping: @keeping, has_quit: @has_quit }
}

// The weaving is settled by the seed, so a copy of the game says what there is to watch.
pub fn App.start_weaving(edit self) {
  require @game.phase is :morning and @question is none and @overlay is none

  var evening = copy @game
  evening.weave()
  strips = evening.night.evening.strips
  @mode = :weaving(Weaving { strips, laid: @game.night.work.cloth.strips.size })
}

pub fn App.show_next_strip(edit self, weaving: Weaving) {
  require @mode == :weaving(weaving)

  // The clock calls this with no key pressed, so it must never take a night from her.
  claim @game.day == old @game.day

  if weaving.laid == weaving.strips.size { return @finish_weaving() }
  @mode = :weaving(Weaving { ..weaving, laid: weaving.laid + 1 })
}

pub fn App.finish_weaving(edit self) {
  require @mode is :weaving(_)

  @mode = :playing
  @game.weave()
}

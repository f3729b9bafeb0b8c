// A whole game: each day's weaving, the night's work and the morning's inspection, until it ends.
import bytes { Bytes }
import random
import ./cloth { Cloth, Direction, Square }
import ./features { Complaint }
import ./night { Night }
import ./suitors { Suitor, Watch }
import ./weaving

pub const strips_on_first_day = 10
pub const strips_to_finish = 24
pub const complaints_to_discover = 5

// The same seed and the same moves make the same game.
pub type Seed = u32
pub type Day = Int where 1 <= it <= 126  // No game lasts longer, as Game claims.
pub type Ending = finished | discovered | gave_up
pub type Fate = finished | discovered  // The endings that a night's sleep can bring.
pub type Phase = night | morning | over(Ending)

pub type Game {
  pub readonly seed: Seed,
  // A night belongs to the day before it.
  pub readonly day: Day = 1,
  pub readonly phase: Phase = :night,
  // In the morning, these two are still last night's.
  pub readonly night: Night,
  pub readonly watches: List<Watch>,
  // Who made each complaint so far.
  pub readonly complainers: List<Suitor> = [],
}
  // Unless she gives up, the game ends when the cloth is done or the weaver is discovered, and not
  // before. The numbers are written out, so that a slip in a constant can't change the claim too.
  claim (@phase == :over(:finished)) == (@night.evening.strips.size >= 24)
  claim (@phase == :over(:discovered)) == (@complainers.size >= 5)

  // Every game ends, since day 126 weaves a whole cloth.
  claim @day < 126 or (@day == 126 and @phase is not :night)

  // Nobody watches two features, so nobody can complain twice of one night. It's claimed in two
  // forms. `Game.sleep` isn't proved without the first, and only the second can be run on a saved
  // game as it's read.
  claim every suitor: Suitor { @watches.count(watch => watch.suitor == suitor) <= 1 }
  claim every suitor in Suitor.all { @watches.count(watch => watch.suitor == suitor) <= 1 }

pub Game is Bytes

// How many strips are woven on a day after the first. The pace keeps rising, so every game ends.
pub fn pace(day: Day) -> Size { 3 + day / 6 }

// A night starts with three relays, an empty basket and nothing to undo. Each suitor who has
// arrived has memorized one feature.
pub spec fn Game.is_at_dusk(self) -> Bool {
  @phase is :night
    and @night.work.is_untouched(@night.evening)
    and @night.work.relays_left == 3
    and @night.past.is_empty()
    and suitors.is_one_for_each_guest(@watches, @day)
}

// Whether she would lose anything with this game: it's unfinished, with a night slept or a move to
// undo. `App.offer_game` has a test of its own, so that one slip can't change it and its claims.
pub spec fn Game.is_at_stake(self) -> Bool {
  @phase is not :over(_) and (@score() > 0 or @night.past.size > 0)
}

pub fn Game.new(seed: Seed) -> Game {
  claim result.is_at_dusk() and result.night.evening.strips.size == strips_on_first_day
  claim result.seed == seed and result.score() == 0 and result.complainers.is_empty()

  var woven = Cloth.new(), rng = random.stream(seed, 1)
  weaving.weave(edit woven, strips_on_first_day, edit rng)
  Game {
    seed,
    night: Night.new(woven),
    watches: suitors.memorize(1, woven, woven.strips, edit rng),
  }
}

// Picks a game whose number is short enough to pass on to a friend.
pub fn random_seed() -> Seed { Seed(Random.below(1_000_000)) }

// The number of days before this one.
pub fn Game.score(self) -> Int { @day - 1 }

pub fn Game.suspicion(self, suitor: Suitor) -> Size { @complainers.count(each => each == suitor) }

// What a suitor says if he finds this cloth in the morning.
pub fn Game.complaint(self, watch: Watch, morning: Cloth) -> Complaint? {
  spec before = watch.feature.read(@night.evening)
  spec after = watch.feature.read(morning)
  claim match result {
    some(made) => before != after and made.evening == before and made.morning == after
    none => before == after
  }

  watch.feature.complaint(@night.evening, morning)
}

// Who complains of the cloth as it stands. The warning at night and the inspection both ask this.
pub fn Game.objectors(self) -> List<Suitor> {
  @watches
    .filter(watch => @complaint(watch, @night.work.cloth) is not none)
    .map(watch => watch.suitor)
}

// How the game would end tomorrow if the weaver went to sleep now.
pub fn Game.fate(self) -> Fate? {
  require @phase is :night

  if @complainers.size + @objectors().size >= complaints_to_discover { return :discovered }
  if @night.work.cloth.strips.size + pace(@day + 1) >= strips_to_finish { :finished } else { none }
}

// A move at night leaves the seed, the score, the suitors and their memories as they were.
spec fn Game.differs_only_in_work(self, before: Game) -> Bool {
  @seed == before.seed
    and @day == before.day
    and @score() == before.score()
    and @phase == before.phase
    and @complainers == before.complainers
    and @watches == before.watches
    and @night.evening == before.night.evening
}

pub fn Game.lift(edit self, square: Square) {
  require @phase is :night
  spec before = old @night.work
  claim succeeds == before.can_lift(square)
  claim if succeeds { @night.work.follows_lift(before, square) }
  claim if succeeds { @night.past == old @night.past + [before] } else { self == old self }
  claim @differs_only_in_work(old self)

  @night.lift(square)
}

pub fn Game.relay(edit self, slot: Size, start: Square, direction: Direction) {
  require @phase is :night and slot < @night.work.basket.size
  spec before = old @night.work
  claim succeeds == (before.relays_left > 0)
  claim if succeeds { @night.work.follows_relay(before, slot, start, direction) }
  claim if succeeds { @night.past == old @night.past + [before] } else { self == old self }
  claim @differs_only_in_work(old self)

  @night.relay(slot, start, direction)
}

pub fn Game.undo(edit self) {
  require @phase is :night
  claim succeeds == not (old @night.past).is_empty()
  claim if succeeds { @night.past + [@night.work] == old @night.past } else { self == old self }
  claim @differs_only_in_work(old self)

  @night.undo()
}

// Ends the night, and lets the suitors inspect the cloth.
pub fn Game.sleep(edit self) {
  require @phase is :night

  // A suitor's suspicion grows just when the feature that he memorized has changed.
  claim every suitor: Suitor {
    @suspicion(suitor)
      == (old self).suspicion(suitor) + @watches.count(watch => {
        watch.suitor == suitor
          and watch.feature.read(@night.evening) != watch.feature.read(@night.work.cloth)
      })
  }

  // Nobody suspects a weaver who left the cloth as it was.
  claim if @night.work.cloth == @night.evening { @complainers == old @complainers }
  claim every suitor: Suitor { @suspicion(suitor) <= (old self).suspicion(suitor) + 1 }
  claim @night == old @night and @watches == old @watches and @seed == old @seed
  claim @score() == (old self).score() + 1 and @phase is not :night

  // The night's forecast comes true.
  claim @complainers == old @complainers + (old self).objectors()
  claim (@phase == :over(:discovered)) == ((old self).fate() == :discovered)
  claim ((old self).fate() == :finished)
    == (@phase is :morning and @night.work.cloth.strips.size + pace(@day) >= strips_to_finish)

  @complainers.append(@objectors())
  @day += 1
  @phase = if @complainers.size >= complaints_to_discover { :over(:discovered) } else { :morning }
}

// Ends the game as it stands. There's no inspection, so the suitors forget what they memorized.
pub fn Game.give_up(edit self) {
  require @phase is not :over(_)
  claim @phase == :over(:gave_up) and @seed == old @seed and @score() == (old self).score()
  claim @complainers == old @complainers and @night == old @night

  (@phase, @watches) = (:over(:gave_up), [])
}

// How many strips today will add. The weaving stops when the cloth is done.
pub fn Game.due_today(self) -> Size {
  require @phase is :morning

  min(pace(@day), strips_to_finish - @night.work.cloth.strips.size)
}

// Weaves until the evening, when the suitors memorize the cloth afresh. The basket is emptied.
pub fn Game.weave(edit self) {
  require @phase is :morning
  spec left = old @night.work.cloth.strips
  claim @night.evening.strips.size == min(left.size + pace(@day), strips_to_finish)
  claim @night.evening.strips[..left.size] == left and @night.work.cloth == @night.evening
  claim @day == old @day and @complainers == old @complainers and @seed == old @seed
  claim @score() == (old self).score()
  claim @is_at_dusk() or @phase == :over(:finished)

  var woven = copy @night.work.cloth, rng = random.stream(@seed, @day)
  old_strips = woven.strips.size
  weaving.weave(edit woven, @due_today(), edit rng)
  @night = Night.new(woven)
  if woven.strips.size >= strips_to_finish {
    (@phase, @watches) = (:over(:finished), [])
  } else {
    @phase = :night
    @watches = suitors.memorize(@day, woven, woven.strips[old_strips..], edit rng)
  }
}

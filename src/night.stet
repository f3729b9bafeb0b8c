// One night's work: lifting strips into a basket, relaying a few, and taking moves back.
import bytes { Bytes }
import ./cloth { Cloth, Direction, Dye, Piece, Square }

pub const relays_per_night = 3

pub table Refusal | message: Str {
  bare_square     | "There's no strip there."
  pinned          | "Another strip lies across that one."
  empty_basket    | "The basket is empty. Lift a strip first."
  no_relays_left  | "There's no time to relay another strip tonight."
  nothing_to_undo | "The cloth is just as it was this evening."
}

pub type Relays = Int where 0 <= it <= relays_per_night

// How things stand between two moves.
pub data Work { cloth: Cloth, basket: List<Piece>, relays_left: Relays }

pub type Night {
  pub readonly evening: Cloth,
  pub readonly work: Work,
  // How things stood before each move, for undo.
  pub readonly past: List<Work>,
}
  // No strip appears, vanishes or changes in the night.
  claim accounts_for(@work, @evening)
  // allow(slow-guard): a saved night has at most 24 strips, and fewer than 30 moves.
  claim every earlier in @past { accounts_for(earlier, @evening) }

  // Each strip that lies where it didn't in the evening has cost a relay.
  // allow(slow-guard): a saved night has at most 24 strips.
  claim has_paid_for_relays(@work, @evening)
  // allow(slow-guard): as above.
  claim every earlier in @past { has_paid_for_relays(earlier, @evening) }

  // Undo reaches back to the evening, and no further.
  claim (@past.first() else @work).is_untouched(@evening)

pub Night is Bytes

// Whether the loom and the basket together hold just the evening's pieces. It lists the colors and
// the lengths, so that it can be run on a saved night.
spec fn accounts_for(work: Work, evening: Cloth) -> Bool {
  work.cloth.strips.size + work.basket.size == evening.strips.size and every dye in Dye.all {
    every length in cloth.shortest_strip..=cloth.longest_strip {
      piece = Piece { dye, length }
      count_on(work.cloth, piece) + work.basket.count(each => each == piece)
        == count_on(evening, piece)
    }
  }
}

spec fn count_on(woven: Cloth, piece: Piece) -> Int {
  woven.strips.count(strip => strip.piece == piece)
}

spec fn has_paid_for_relays(work: Work, evening: Cloth) -> Bool {
  work.cloth.strips.count(strip => not evening.strips.has(strip)) + work.relays_left
    <= relays_per_night
}

// Whether this is how a night starts: the evening's cloth, an empty basket and every relay.
pub spec fn Work.is_untouched(self, evening: Cloth) -> Bool {
  @cloth == evening and @basket.is_empty() and @relays_left == relays_per_night
}

// Whether a strip shows at this square, with no other across it.
pub spec fn Work.can_lift(self, square: Square) -> Bool {
  @cloth.top_at(square) is some(top) and @cloth.is_free(top)
}

// Whether the strip that showed at this square has gone to the basket, and nothing else has moved.
pub spec fn Work.follows_lift(self, before: Work, square: Square) -> Bool {
  top = before.cloth.top_at(square) else return false
  @cloth.strips == before.cloth.strips[..top] + before.cloth.strips[top + 1..]
    and @basket == before.basket + [before.cloth.strips[top].piece]
    and @relays_left == before.relays_left
}

// Whether the piece at `slot` has left the basket to lie on top, at the cost of one relay.
pub spec fn Work.follows_relay(
  self,
  before: Work,
  slot: Size,
  start: Square,
  direction: Direction,
) -> Bool {
  slot < before.basket.size
    and @cloth.strips == before.cloth.strips + [before.basket[slot].placed(start, direction)]
    and @basket == before.basket[..slot] + before.basket[slot + 1..]
    and @relays_left == before.relays_left - 1
}

pub fn Night.new(evening: Cloth) -> Night {
  claim result.evening == evening and result.work.is_untouched(evening) and result.past.is_empty()

  work = Work { cloth: evening, basket: [], relays_left: relays_per_night }
  Night { evening, work, past: [] }
}

// Moves the strip that shows at this square into the basket.
pub fn Night.lift(edit self, square: Square) {
  spec before = old @work
  claim succeeds == before.can_lift(square)
  claim if succeeds { @work.follows_lift(before, square) }
  claim if succeeds { @past == old @past + [before] } else { self == old self }
  claim @evening == old @evening

  var next = @work
  top = next.cloth.top_at(square) else fail Refusal.bare_square
  lifted = next.cloth.lift(top) else fail Refusal.pinned
  next.basket.push(lifted.piece)
  @past.push(replace(edit @work, next))
}

// Says why no strip can be relaid now, if that's so.
pub fn Night.relay_refusal(self) -> Refusal? {
  if @work.relays_left == 0 { return :no_relays_left }
  if @work.basket.is_empty() { :empty_basket } else { none }
}

// Lays the basket's piece at position `slot` on top of the cloth.
pub fn Night.relay(edit self, slot: Size, start: Square, direction: Direction) {
  require slot < @work.basket.size
  spec before = old @work
  claim succeeds == (before.relays_left > 0)
  claim if succeeds { @work.follows_relay(before, slot, start, direction) }
  claim if succeeds { @past == old @past + [before] } else { self == old self }
  claim @evening == old @evening

  if @relay_refusal() is some(refusal) { fail refusal }
  var next = @work
  next.cloth.lay(next.basket.remove(slot).placed(start, direction))
  next.relays_left -= 1
  @past.push(replace(edit @work, next))
}

pub fn Night.undo(edit self) {
  claim succeeds == not (old @past).is_empty()
  claim if succeeds { @past + [@work] == old @past } else { self == old self }
  claim @evening == old @evening

  @work = @past.pop() else fail Refusal.nothing_to_undo
}

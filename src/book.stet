// The book of scores: every game that has ended with one.
import ./game { Ending, Game, Phase, Seed }

pub const places = 10

pub data Entry { seed: Seed, score: Int, how: Ending } where score > 0

// The entries are in the order that their games ended.
pub data Book { entries: List<Entry> = [] }

// A game number's best try, and how many it has had.
pub data Standing { best: Entry, tries: Int }

// What the book should hold of a game in this phase: one entry if it's over with a score, or none.
pub spec fn entries_for(state: Game, phase: Phase) -> [Entry] {
  :over(how) = phase else return []
  if state.day > 1 { [Entry { seed: state.seed, score: state.day - 1, how }] } else { [] }
}

pub fn Book.enter(edit self, state: Game) {
  claim @entries == old @entries + entries_for(state, state.phase)

  if state.phase is :over(how) and state.score() > 0 {
    @entries.push(Entry { seed: state.seed, score: state.score(), how })
  }
}

// It's 0 for an empty book.
pub fn Book.best_score(self) -> Int {
  claim every entry in @entries { entry.score <= result }
  claim if @entries.is_empty() { result == 0 } else { @entries.any(entry => entry.score == result) }

  @entries.map(entry => entry.score).max() else 0
}

// The best numbers, best first. The sort is stable, so equal scores go to the one reached first.
pub fn Book.standings(self) -> List<Standing> {
  var best = List<Standing>()
  for entry in @entries.sorted_by(entry => -entry.score) {
    if best.size == places { break }
    if best.any(standing => standing.best.seed == entry.seed) { continue }
    best.push(Standing { best: entry, tries: @entries.count(each => each.seed == entry.seed) })
  }

  best
}

// Who the suitors are, and what each chooses to memorize.
import random
import ./cloth { Cloth, Square, Strip }
import ./features { Corner, Feature }

// `arrives` is the day of his first visit.
pub table Suitor | title: Str   | arrives: Int {
  antinous       | "Antinous"   | 1
  eurymachus     | "Eurymachus" | 1
  amphinomus     | "Amphinomus" | 2
  ctesippus      | "Ctesippus"  | 4
  leiodes        | "Leiodes"    | 7
  agelaus        | "Agelaus"    | 11
}

// A suitor, and the one feature that he'll look at again in the morning.
pub data Watch { suitor: Suitor, feature: Feature }

// Whether each suitor who has arrived by this day has just one watch, and the others have none.
pub spec fn is_one_for_each_guest(watches: [Watch], day: Int) -> Bool {
  every suitor: Suitor {
    watches.count(watch => watch.suitor == suitor) == if suitor.arrives <= day { 1 } else { 0 }
  }
}

// Each suitor who has arrived memorizes something near one of the `fresh` strips, which were woven
// today. Otherwise he would often stare at a part that the weaver had no wish to touch.
pub fn memorize(day: Int, woven: Cloth, fresh: [Strip], edit rng: random.Rng) -> List<Watch> {
  require not fresh.is_empty() and fresh.all(strip => woven.strips.has(strip))
  claim is_one_for_each_guest(result, day)

  in_sight = fresh.flat_map(strip => strip.squares())
  var watches = List<Watch>()
  for suitor in Suitor.all {
    if suitor.arrives > day { continue }
    square = rng.choice(in_sight) else panic("something is woven every day")
    watches.push(Watch { suitor, feature: suitor.feature_near(square, woven, edit rng) })
  }

  watches
}

fn Suitor.feature_near(self, square: Square, woven: Cloth, edit rng: random.Rng) -> Feature {
  require woven.dye_at(square) is not none

  dye = woven.dye_at(square) else panic("a fresh square is covered")
  match self {
    :antinous => :dye_in_line(dye, :row(square.row))
    :eurymachus => :outline(Corner.nearest(square))
    :amphinomus => :dye_in_line(dye, :column(square.column))
    :ctesippus => :dye_at(square)
    :leiodes =>
      :gaps_in_line(if rng.chance(0.5) { :row(square.row) } else { :column(square.column) })
    :agelaus => :dye_in_all(dye)
  }
}

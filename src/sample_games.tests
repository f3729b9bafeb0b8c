// Games and books that tests start from.
import ./app { App }
import ./book { Book, Entry }
import ./game { Seed, Tolerated, staged }
import ./samples { across, at, down }
import ./suitors { Watch }

// Blue lies across red at D4, where the cursor starts, and green lies apart.
pub fn sample(complaints: Tolerated = 0) -> App {
  strips = [across(:red, "C4", 3), down(:blue, "D3", 4), across(:green, "A8", 2)]
  watches = [
    Watch { suitor: :antinous, feature: :dye_in_line(:red, :row(3)) },
    Watch { suitor: :eurymachus, feature: :outline(:bottom_left) },
    Watch { suitor: :ctesippus, feature: :dye_at(at("D6")) },
  ]
  App { game: staged(strips, watches, complaints) }
}

// Lifting at D4 offends these suitors, and leaves a cloth that tomorrow's three strips will finish.
pub fn last_night(watchers: [suitors.Suitor], complaints: Tolerated = 0) -> App {
  watches = watchers.map(suitor => Watch { suitor, feature: :dye_at(at("D4")) })
  strips = List.filled(21, across(:green, "A8", 2)) + [across(:red, "C4", 3)]
  App { game: staged(strips, watches, complaints) }
}

pub fn book_of(seed: Seed, score: Int) -> Book {
  Book { entries: [Entry { seed, score, how: :finished }] }
}

// The page of best scores.
import ./book { Book, Standing }
import ./game { Ending }
import ./ink { TextLine, faint, plain, strong }
import ./keys { line_keys }

pub fn lines(scores: Book) -> List<TextLine> {
  var page: List<TextLine> = [[strong("The book of scores")], []]
  if scores.entries.is_empty() {
    return page + [[plain("The book is empty. Every game that ends with a score is entered.")]]
  }

  page.extend([[plain("{scores.entries.size.with_noun("game", "games")} entered")], []])
  for place, standing in scores.standings() { page.push(standing_line(line_keys[place], standing)) }
  page
}

table outcome(how: Ending) -> Str {
  :finished   => "married"
  :discovered => "discovered"
  :gave_up    => "gave up"
}

fn standing_line(key: Char, standing: Standing) -> TextLine {
  best = standing.best
  [
    strong("{key}  "),
    plain("game {best.seed}".pad_end(18)),
    strong(best.score.with_noun("day", "days").pad_end(11)),
    plain(outcome(best.how).pad_end(13)),
    faint(standing.tries.with_noun("try", "tries")),
  ]
}

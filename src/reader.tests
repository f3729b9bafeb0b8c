// Reads the screen's text as a player would: by the labels round the loom, the letters on the
// strips and the words in the panel. It imports none of the game, so it can't share its mistakes.

// The columns and rows of the loom's frame, and where the panel starts.
const left_edge = 3
const right_edge = 36
const top_edge = 2
const bottom_edge = 19
const panel_start = 39

// The rows below the loom.
const news_row = 20
const tally_row = 21
const message_row = 22
const hint_row = 23

// Both fields hold the whole screen, from the top down.
pub type Page { pub readonly lines: List<Text>, cells: List<List<Char>> }

// A square, such as "C4", which is "bare" or shows a color. A flagged one has a "!".
pub data Spot { name: Text, color: Text, is_capital: Bool, is_flagged: Bool }

// A suitor's part of the panel. A value is a number, a color, or a shape such as "##./#../...".
pub data Inspection {
  badge: Char,
  suitor: Text,
  feature: Text,
  complaints: Size,
  evening: Text,
  // This is "now" or "morning", and `later` is the value that follows it.
  when: Text,
  later: Text,
  verdict: Text,
}

table color_of(mark: Char) -> Str? {
  'r'  => "red"
  'b'  => "blue"
  'y'  => "yellow"
  'g'  => "green"
  '·'  => "bare"
  else => none
}

pub fn Page.new(screen: Str) -> Page {
  lines = screen.lines().map(line => "{line}")
  Page { lines, cells: lines.map(line => line.char_list()) }
}

pub fn Page.contains(self, text: Str) -> Bool { @lines.any(line => line.contains(text)) }

// The phrases that aren't on the screen, where a run of blanks counts as one space.
pub fn Page.missing(self, phrases: [Str]) -> List<Str> {
  text = @lines.join(" ").words().list().join(" ")
  phrases.filter(phrase => not text.contains(phrase))
}

// By day, this says what has happened.
pub fn Page.news(self) -> Str { @lines[news_row].trim() }

// At night, this has the relays and the basket, with each run of blanks made into one space.
pub fn Page.basket(self) -> Text { @text(tally_row) }

// At an ending, this has the score and the best score.
pub fn Page.scores(self) -> Str { @lines[tally_row].trim() }

// A question or a notice, if there is one.
pub fn Page.message(self) -> Str { @lines[message_row].trim() }

pub fn Page.hints(self) -> Str { @lines[hint_row].trim() }

fn Page.cell(self, x: Int, y: Int) -> Char { @cells[y].get(x) else ' ' }

// Part of a row, with each run of blanks made into one space.
pub fn Page.text(self, y: Int, from: Int = 0, to: Int = 80) -> Text {
  var text = ""
  for x in from..to { text.push_char(@cell(x, y)) }
  text.words().list().join(" ")
}

pub fn Page.panel_row(self, y: Int) -> Text { @text(y, panel_start) }

// The time of day and the score, as in "Night 1 Score 0".
pub fn Page.title(self) -> Text { @panel_row(0) }

// The panel beside the loom, with each run of blanks made into one space.
pub fn Page.panel(self) -> Text {
  List.filled_by(bottom_edge, y => @panel_row(y + 1)).filter(row => not row.is_empty()).join(" ")
}

// The lines with the loom cut off, and their blanks left as they are.
pub fn Page.panel_lines(self) -> List<Text> {
  @cells.map(row => row[min(panel_start, row.size)..].map(char => "{char}").join(""))
}

// The line that begins with the label of this row of the loom.
pub fn Page.loom_line(self, label: Str) -> Text {
  @lines.first_where(line => line.starts_with(" {label} ")) else panic("there's no row {label}")
}

// The rows of the book that aren't blank, with each run of blanks made into one space.
pub fn Page.book_rows(self) -> List<Text> {
  expect @text(0) == "The book of scores"
  List.filled_by(22, row => @text(row + 1)).filter(row => not row.is_empty())
}

// Every square, row by row. Its letter is under its column's label, and beside its row's.
pub fn Page.loom(self) -> List<Spot> {
  var spots = List<Spot>()
  for y in top_edge..bottom_edge {
    if @cell(1, y) == ' ' { continue }
    for x in left_edge..right_edge {
      if @cell(x, 1) == ' ' { continue }
      mark = @cell(x, y)
      spots.push(Spot {
        name: "{@cell(x, 1)}{@cell(1, y)}",
        color: color_of(mark.lower_ascii()) else panic("{mark} isn't a color"),
        is_capital: mark is 'A'..='Z',
        is_flagged: @cell(x + 2, y) == '!',
      })
    }
  }

  spots
}

// Where this badge is on the loom, in the panel's words, such as "column C" or "top left outline".
fn Page.places_of(self, badge: Char) -> List<Text> {
  var places = List<Text>()
  for y in top_edge..=bottom_edge {
    for x in left_edge..=right_edge {
      if @cell(x, y) == badge { places.push(@place_name(x, y)) }
    }
  }

  places
}

fn Page.place_name(self, x: Int, y: Int) -> Text {
  // A badge may be one cell past its label.
  row = @text(y, 1, 2) + @text(y - 1, 1, 2)
  column = @text(1, x - 1, x + 1)
  end = if y == top_edge { "top" } else if y == bottom_edge { "bottom" } else { "" }
  flank = if x == left_edge { "left" } else if x == right_edge { "right" } else { "" }
  match (end.is_empty(), flank.is_empty()) {
    (false, false) => "{end} {flank} outline"
    (false, true) => "column {column}"
    (true, false) => "row {row}"
    (true, true) => "at {column}{row}"
  }
}

pub fn Page.inspections(self) -> List<Inspection> {
  var inspections = List<Inspection>()
  for y in top_edge..bottom_edge {
    if @cell(panel_start, y).is_digit() { inspections.push(@inspection(y)) }
  }

  inspections
}

fn Page.inspection(self, y: Int) -> Inspection {
  heading = @panel_row(y)
  title = heading.replace("●", "").words().map(word => "{word}")
  words = @panel_row(y + 1).words().map(word => "{word}")
  when = words.first_where(word => word is "now" | "morning") else panic("there's only one value")
  verdict_at = words.find_where(word => word is "✓" | "✗") else panic("there's no verdict")
  expect words[0] == "evening"
  (evening, later) = if title.has("outline") {
    start = panel_start + "  evening ".size
    (@shape(start, y + 1), @shape(start + 8 + when.size, y + 1))
  } else {
    (words[1], words[3])
  }

  Inspection {
    badge: @cell(panel_start, y),
    suitor: title[1],
    feature: title[2..].join(" "),
    complaints: heading.count("●"),
    evening,
    when,
    later,
    verdict: words[verdict_at..].join(" "),
  }
}

fn Page.shape(self, x: Int, top: Int) -> Text {
  rows = [top, top + 1, top + 2].map(y => [x, x + 2, x + 4].map(at => @mark(at, y)).join(""))
  rows.join("/").replace("■", "#").replace("·", ".")
}

// Each square of a shape is a mark and then a blank.
fn Page.mark(self, x: Int, y: Int) -> Text {
  expect @cell(x + 1, y) == ' '
  "{@cell(x, y)}"
}

// The squares that the panel's words for a feature point to.
fn spots_of(feature: Str, loom: [Spot]) -> List<Spot> {
  (columns, rows) = match feature.words().list() {
    [_, "in", "row", row] => ("ABCDEFGH", row)
    [_, "in", "column", column] => (column, "12345678")
    ["top", "left", "outline"] => ("ABC", "123")
    ["top", "right", "outline"] => ("FGH", "123")
    ["bottom", "left", "outline"] => ("ABC", "678")
    ["bottom", "right", "outline"] => ("FGH", "678")
    ["the", "color", "at", name] => (name[..1], name[1..])
    [_, "all", "over"] => ("ABCDEFGH", "12345678")
    else => panic("{feature} isn't a feature")
  }

  loom.filter(spot => columns.contains(spot.name[..1]) and rows.contains(spot.name[1..]))
}

// What a player would find if she worked the feature out for herself.
fn value_of(feature: Str, loom: [Spot]) -> Text {
  colors = spots_of(feature, loom).map(spot => spot.color)
  match feature.words().list() {
    [_, _, "outline"] => {
      marks = colors.map(color => if color == "bare" { "." } else { "#" })
      marks.chunks(3).map(row => row.join("")).join("/")
    }
    ["the", ..] => colors[0]
    ["gaps", ..] => "{colors.count(color => color == "bare")}"
    [dye, ..] => "{colors.count(color => color == dye)}"
    [] => panic("the feature has no name")
  }
}

// Checks each suitor's values, verdict and marks against the loom, as it was in the evening and as
// it is on this page.
pub fn Page.check_suitors(self, evening: [Spot], is_night: Bool) {
  loom = @loom()
  var flaws = List<Text>()
  for inspection in @inspections() {
    expect inspection.evening == value_of(inspection.feature, evening)
    expect inspection.later == value_of(inspection.feature, loom)
    expect inspection.when == if is_night { "now" } else { "morning" }
    objection = if is_night { "✗ will see" } else { "✗ objects" }
    expect inspection.verdict
      == if inspection.evening == inspection.later { "✓" } else { objection }

    places = @places_of(inspection.badge)
    expect places.size == if inspection.feature.ends_with("all over") { 0 } else { 1 }
    expect places.all(place => inspection.feature.ends_with(place))

    if not inspection.feature.ends_with("outline") { continue }
    before = spots_of(inspection.feature, evening)
    for place, spot in spots_of(inspection.feature, loom) {
      if (spot.color == "bare") != (before[place].color == "bare") { flaws.push(spot.name) }
    }
  }

  expect loom.filter(spot => spot.is_flagged).map(spot => spot.name) == flaws
}

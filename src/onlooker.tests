// Someone who knows the rules in NOTES.md, and looks at the screen after every key. She keeps her
// own count of the days and the complaints, and expects all that the screen says to agree with it.
import extra/tui { Key }
import ./reader { Page, Spot }

type Stage = night | morning | over

pub type Onlooker {
  day: Int,
  // The best score of the games before this one.
  earlier_best: Int = 0,
  // What the last page showed, apart from the rules, the book and the day's weaving.
  stage: Stage = :morning,
  evening: List<Spot> = [],
  strips_at_dusk: Int = 0,
  memorized: List<Text> = [],
  complainers: List<Text> = [],
  // How things stood on the night's latest page.
  loom: List<Spot> = [],
  strips: Int? = none,
  objectors: List<Text> = [],
  has_moved: Bool = false,
  was_asked: Bool = false,
  was_asked_to_give_up: Bool = false,
  // The rows of the rules or the book, while one is open.
  overlay: List<Text>? = none,
  // A number that was picked in the book, while it's being asked about, and once it's due to start.
  offered: Text? = none,
  starting: Text? = none,
  // The kinds of question and ending that she has seen, so a test can tell how far it got.
  pub readonly sights: Set<Text> = Set(),
}

const guests: List<(Text, Int)> = [
  ("Antinous", 1),
  ("Eurymachus", 1),
  ("Amphinomus", 2),
  ("Ctesippus", 4),
  ("Leiodes", 7),
  ("Agelaus", 11),
]

fn pace_on(day: Int) -> Int {
  var pace = 3
  for earlier in 2..=day {
    if earlier % 6 == 0 { pace += 1 }
  }

  pace
}

fn names(group: [Text]) -> Text {
  match group {
    [one] => one
    [first, second] => "{first} and {second}"
    else => "{group.size} suitors"
  }
}

fn strips_on(page: Page) -> Int {
  page.panel_row(3).cut(' ').0.to_int() else panic("the strips aren't counted")
}

fn game_number(row: Str) -> Text {
  (_, some(rest)) = row.cut_text("game ") else panic("no game is named")
  rest.cut(' ').0
}

fn memorized_on(page: Page) -> List<Text> {
  page.inspections().map(inspection => "{inspection.suitor}: {inspection.feature}")
}

// She starts to watch as this day's night begins, in a game that has had no complaints.
pub fn Onlooker.new(day: Int) -> Onlooker { Onlooker { day } }

// She follows only the keys that pick a game in the book, or answer the question about it.
pub fn Onlooker.hear(edit self, key: Key) {
  if @overlay is some(rows) {
    :char(typed) = key else return
    line = rows.first_where(row => row.starts_with("{typed} game ") and row != "1 game entered")
      else return
    @offered = game_number(line)
    if @stage is :over or (@day == 1 and not @has_moved) {
      @starting = @offered.take()
      @sights.add("picked a game")
    }
  } else if @offered is not none and key == :char('y') {
    @starting = @offered.take()
    @sights.add("gave up for a picked game")
  } else if key is :char('n') | :escape {
    @offered = none
  }
}

pub fn Onlooker.look(edit self, page: Page) {
  title = page.title()
  @overlay = if title.is_empty() { List.filled_by(23, row => page.text(row)) } else { none }
  if @overlay is not none { return }
  @check_picked_game(page)
  if page.news() == "You gave up." {
    @check_giving_up(page)
  } else if title.starts_with("Night") {
    if @stage is not :night { @begin_night(page) }
    @check_night(page)
  } else if title.starts_with("Morning") {
    if @stage is :night { @begin_morning() }
    @check_morning(page)
  } else {
    @check_day(page)
  }

  @was_asked_to_give_up = page.message() == "Give up this game?"
}

fn Onlooker.check_picked_game(edit self, page: Page) {
  playing = game_number(page.text(0))
  if @offered is some(number) {
    expect page.message() == "Give up game {playing} and start game {number}?"
  } else {
    expect not page.message().contains("start game")
  }

  if @starting.take() is some(number) {
    expect playing == number and page.title() == "Night 1 Score 0"
    @stage = :over
  }
}

fn Onlooker.left_at_dawn(self) -> Int { @strips else panic("no night has been seen") }

// The strips that today adds. Each screen that says "today" has to promise just what then appears.
fn Onlooker.due_today(self) -> Int { min(pace_on(@day), 24 - @left_at_dawn()) }

fn Onlooker.begin_night(edit self, page: Page) {
  if @stage is :over {
    @earlier_best = max(@earlier_best, @day - 1)
    (@day, @complainers) = (1, [])
    expect strips_on(page) == 10
  } else if @strips is some(left) {
    expect strips_on(page) == left + @due_today()
  }

  expect strips_on(page) < 24 and page.basket() == "Relays left 3 Basket empty"
  expect page.inspections().map(inspection => inspection.suitor)
    == guests.filter(guest => guest.1 <= @day).map(guest => guest.0)
  (@stage, @evening, @memorized) = (:night, page.loom(), memorized_on(page))
  @strips_at_dusk = strips_on(page)
}

fn Onlooker.check_night(edit self, page: Page) {
  @check_title(page, "Night")
  @check_inspections(page, is_night: true)
  (@loom, @strips) = (page.loom(), strips_on(page))
  @objectors = page.inspections()
    .filter(inspection => inspection.evening != inspection.later)
    .map(inspection => inspection.suitor)
  @check_cloth_meter(page, strips_on(page), pace_on(@day + 1), "tomorrow")
  @check_suspicion_meter(page, @objectors.size)

  // A move that stands has left a strip in the basket, or used a relay.
  @has_moved = page.basket() != "Relays left 3 Basket empty"
  @was_asked = page.message().contains("Sleep")
  if @was_asked {
    (kind, words) = @warning() else panic("there's nothing to warn of")
    expect page.message() == words
    @sights.add(kind)
  }
}

// The kind of question that sleeping now should bring, and its words.
fn Onlooker.warning(self) -> (Text, Text)? {
  if @complainers.size + @objectors.size >= 5 {
    return ("warned of discovery", "You will be discovered in the morning. Sleep anyway?")
  }

  who = names(@objectors)
  match (@objectors.is_empty(), @left_at_dawn() + pace_on(@day + 1) >= 24) {
    (true, false) if @has_moved => none
    (true, false) =>
      ("warned of an idle night", "You haven't touched the cloth tonight. Sleep anyway?")
    (true, true) => ("warned of the finish", "The cloth will be finished tomorrow. Sleep anyway?")
    (false, false) => ("warned of a complaint", "{who} will complain in the morning. Sleep anyway?")
    (false, true) =>
      ("warned of both", "{who} will complain, and the cloth will be finished. Sleep?")
  }
}

fn Onlooker.begin_morning(edit self) {
  expect @was_asked == (@warning() is not none)
  @complainers.extend(@objectors)
  @day += 1
  @stage = :morning
}

fn Onlooker.check_morning(edit self, page: Page) {
  @check_title(page, "Morning of day")
  expect page.loom() == @loom
  @check_inspections(page, is_night: false)
  @check_suspicion_meter(page, 0)
  if @complainers.size >= 5 {
    @check_cloth_meter(page, @left_at_dawn(), 0, "")
    @check_ending(page, "Discovered! {names(@objectors)} complained, and now they all know.")
    @sights.add("discovered")
    return
  }

  @check_cloth_meter(page, @left_at_dawn(), @due_today(), "today")
  loss = match @strips_at_dusk - @left_at_dawn() {
    0 => "The cloth is no shorter."
    1 => "You unpicked 1 strip in the night."
    lost => "You unpicked {lost} strips in the night."
  }

  news = if @objectors.is_empty() {
    "Nobody suspects a thing."
  } else {
    "{names(@objectors)} complained."
  }

  expect page.news() == "{loss} {news}"
  for place, name in @objectors.first_items(2) {
    row = page.text(21 + place)
    is_asking = @offered is not none or row is "Abandon this game and quit?" | "Give up this game?"
    is_hidden = place == 1 and is_asking
    expect is_hidden or (row.starts_with("{name}: “") and row.ends_with("”"))
  }
}

// A day's page shows either the weaving as it starts, or the finished cloth.
fn Onlooker.check_day(edit self, page: Page) {
  @check_title(page, "Day")
  left = @left_at_dawn()
  if page.news().starts_with("You weave") {
    expect page.loom().map(spot => spot.color) == @loom.map(spot => spot.color)
    return @check_cloth_meter(page, left, @due_today(), "today")
  }

  expect left + @due_today() == 24
  @check_cloth_meter(page, 24, 0, "")
  @check_ending(page, "The cloth is done, and you must marry.")
  @sights.add("finished")
}

// She was asked first, and the cloth and the complaints are as they stood.
fn Onlooker.check_giving_up(edit self, page: Page) {
  expect @was_asked_to_give_up or @stage is :over
  @check_title(page, "Day")
  expect page.loom().map(spot => spot.color) == @loom.map(spot => spot.color)
  expect page.inspections().is_empty()
  @check_cloth_meter(page, @left_at_dawn(), 0, "")
  @check_suspicion_meter(page, 0)
  @check_ending(page, "You gave up.")
  @sights.add("gave up")
}

fn Onlooker.check_ending(edit self, page: Page, headline: Str) {
  expect page.news() == headline
  days = if @day == 2 { "1 day" } else { "{@day - 1} days" }
  best = if @day - 1 > @earlier_best { "{@day - 1}  A new best!" } else { "{@earlier_best}" }
  expect page.scores() == "You held out for {days}.  Best this sitting: {best}"
  @stage = :over
}

fn Onlooker.check_title(self, page: Page, time_of_day: Str) {
  expect page.title() == "{time_of_day} {@day} Score {@day - 1}"
}

fn Onlooker.check_inspections(self, page: Page, is_night: Bool) {
  page.check_suitors(@evening, is_night)
  expect memorized_on(page) == @memorized
  for inspection in page.inspections() {
    expect inspection.complaints == @complainers.count(name => name == inspection.suitor)
  }
}

fn Onlooker.check_cloth_meter(self, page: Page, woven: Int, due: Int, when: Str) {
  expect page.panel_row(3) == "{woven} of 24 strips" + if due > 0 { ", +{due} {when}" } else { "" }
  bar = page.panel_row(2)
  expect bar.count("█") == woven and bar.count("▒") == min(due, 24 - woven)
}

fn Onlooker.check_suspicion_meter(self, page: Page, coming: Int) {
  made = @complainers.size
  marks = "●".repeat(made) + "◐".repeat(coming) + "○○○○○"
  bar = marks.char_list()[..5].map(mark => "{mark}").join(" ")
  forecast = if coming > 0 { ", +{coming} at dawn" } else { "" }
  expect page.panel_row(4) == "Suspicion {bar} {made} of 5{forecast}"
}

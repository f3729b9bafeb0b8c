// The words that tell what has happened, and ask before a costly step.
import ./app { App, Keeping, Question }
import ./game { Ending, Fate, Game }
import ./ink { TextLine, alarm, calm, faint, plain, strong }
import ./suitors { Suitor }

table remark(suitor: Suitor) -> Str {
  :antinous   => "I can count, my lady, and this row has changed."
  :eurymachus => "Charming work. But that corner had another shape."
  :amphinomus => "Forgive me, but this column isn't as I left it."
  :ctesippus  => "I put my thumb on this very square last night!"
  :leiodes    => "The gaps are different. That is an ill omen."
  :agelaus    => "I know what dye costs, and I know how much there was."
}

// As in "Antinous", "Antinous and Leiodes" or, since a longer list wouldn't fit, "3 suitors".
fn names(group: [Suitor]) -> Text {
  if group.size > 2 { return "{group.size} suitors" }
  group.map(suitor => suitor.title).join(" and ")
}

fn quote(suitor: Suitor) -> TextLine { [strong("{suitor.title}: "), plain("“{remark(suitor)}”")] }

pub fn morning(state: Game) -> List<TextLine> {
  lost = state.night.work.basket.size
  loss = if lost == 0 {
    "The cloth is no shorter."
  } else {
    "You unpicked {lost.with_noun("strip", "strips")} in the night."
  }

  objectors = state.objectors()
  if objectors.is_empty() {
    return [[plain("{loss} "), calm("Nobody suspects a thing.")]]
  }

  [[plain("{loss} "), alarm("{names(objectors)} complained.")]]
    + objectors.first_items(2).map(quote)
}

pub fn ending(app: App, how: Ending) -> List<TextLine> {
  headline = match how {
    :finished => "The cloth is done, and you must marry."
    :discovered => "Discovered! {names(app.game.objectors())} complained, and now they all know."
    :gave_up => "You gave up."
  }

  score = app.game.score().with_noun("day", "days")
  span = if app.keeping is :off { "this sitting" } else { "ever" }
  var scores: TextLine = [
    strong("You held out for {score}."),
    faint("  Best {span}: {app.best_score()}"),
  ]
  if app.is_new_best() { scores.push(calm("  A new best!")) }
  [[alarm(headline)], scores]
}

// Every screen shows this, even that of a terminal that's too small.
pub fn save_warning(keeping: Keeping) -> Str? {
  if keeping is :failing { "Not saved" } else { none }
}

table quit_question(keeping: Keeping) -> Str {
  :off     => "Abandon this game and quit?"
  :working => "Quit? Your game is kept."
  :failing => "Quit without saving?"
}

pub fn question(app: App, asked: Question) -> Text {
  require app.question == asked

  match asked {
    :quit => quit_question(app.keeping)
    :give_up => "Give up this game?"
    :replace(seed) => "Give up game {app.game.seed} and start game {seed}?"
    :sleep => warning(app.game.fate(), app.game.objectors())
  }
}

// With the two longest names, the warning of both a complaint and the finish just fills its row.
fn warning(fate: Fate?, objectors: [Suitor]) -> Text {
  match fate {
    some(:discovered) => "You will be discovered in the morning. Sleep anyway?"
    some(:finished) if objectors.is_empty() => "The cloth will be finished tomorrow. Sleep anyway?"
    some(:finished) => "{names(objectors)} will complain, and the cloth will be finished. Sleep?"
    // With no complaint and no end ahead, she's only asked if she has made no move.
    none if objectors.is_empty() => "You haven't touched the cloth tonight. Sleep anyway?"
    none => "{names(objectors)} will complain in the morning. Sleep anyway?"
  }
}

pub fn time_of_day(state: Game) -> Text {
  match state.phase {
    :night => "Night {state.day}"
    :morning | :over(:discovered) => "Morning of day {state.day}"
    :over(:finished | :gave_up) => "Day {state.day}"
  }
}

// Introduces anyone who is here for the first time.
pub fn arrivals(state: Game) -> Text {
  if state.day == 1 { return "" }
  newcomers = Suitor.all.filter(suitor => suitor.arrives == state.day)
  if newcomers.is_empty() { "" } else { "{names(newcomers)} has joined the suitors." }
}

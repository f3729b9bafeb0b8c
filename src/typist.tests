// Types keys into the game with no terminal and no file, and reads what it then shows.
import extra/term_ui as ui
import extra/tui
import ./app { App }
import ./reader { Page }
import ./sample_games { sample }
import ./samples { at }
import ./sitting { Sitting }
import ./view { screen_size }

pub fn render(edit session: ui.Session, edit app: App) -> Page {
  var sitting = Sitting { app, keeper: none }
  frame = session.render((edit provider) => with ui.View = edit provider { sitting.show() })
  app = sitting.app
  Page.new(frame.text())
}

// Types the keys, and returns the screen.
pub fn type_keys(edit app: App, typed: Str) -> Page {
  var session = ui.Session.new(screen_size)
  session.send_keys(typed, uses_alt: false)
  render(edit session, edit app)
}

// The screen after these keys, in the sample game.
pub fn screen_after(typed: Str) -> Page {
  var app = sample()
  type_keys(edit app, typed)
}

// The screen after these keys, in game 7.
pub fn game_7_after(typed: Str) -> Page {
  var app = App.new(7)
  type_keys(edit app, typed)
}

pub fn state_of_game_7(typed: Str) -> App {
  var app = App.new(7)
  _ = type_keys(edit app, typed)
  app
}

pub fn after_event(take app: App, take event: tui.Event) -> App {
  var session = ui.Session.new(screen_size)
  session.send_event(event)
  _ = render(edit session, edit app)
  app
}

// Draws the screen without a Session, which would recover from a panic, and checks that the loom on
// it is the cloth that it should show.
pub fn read_screen(app: App) -> Page {
  page = Page.new(view.screen(app).text())
  if app.overlay is not none { return page }
  woven = app.shown_cloth()
  loom = page.loom()
  expect loom.size == 64
  for spot in loom {
    top = woven.top_at(at(spot.name))
    expect spot.color
      == if top is some(index) { woven.strips[index].piece.dye.name } else { "bare" }
    expect spot.is_capital == (top is some(index) and woven.is_free(index))
  }

  page
}

// What the screen shows, and what each key does.
import extra/term_ui as ui
import extra/tui { Style }
import ./app { App }
import ./loom_view

// This runs again after every key or timer, so change the state only inside a handler.
pub fn show(edit app: App) {
  ui.canvas((edit frame) => {
    frame.put(1, 0, "Unpicked by Night", Style { bold: true })
    frame.put_frame(1, 1, loom_view.draw(app.woven))
  })

  if ui.is_pressed(:char('q')) { ui.quit() }
}

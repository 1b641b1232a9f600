// The main screen, and what each key does there.
import extra/term_ui as ui
import extra/tui { Style }
import ./app { App }
import ./outline_view

const welcome = "There are no letters yet."

pub fn show(edit app: App) {
  title = app.collection.outline.title
  ui.label(if title.is_blank() { "Undated Letter Sequencer" } else { title }, style: Style {
    bold: true,
  })

  if app.row_count() == 0 {
    ui.panel("Outline", height: :fill, () => ui.text(welcome))
  } else {
    outline_view.rows(edit app)
    outline_view.evidence_panel(app)
  }

  if ui.is_pressed(:char('j')) { app.select(app.selected + 1) }
  if ui.is_pressed(:char('k')) { app.select(app.selected - 1) }
  if ui.is_pressed(:char('q'), help: "quit") { ui.quit() }
  ui.key_help()
}

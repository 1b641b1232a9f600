// The main screen, and what each key does there.
import extra/term_ui as ui
import extra/tui { Style }
import ./app { App }
import ./dialogs
import ./form { Form }
import ./outline { Change, Place }
import ./outline_view
import ./trial { Refusal }

// A form or a refusal is drawn over the rest, and takes every key.
pub type Screen { app: App, form: Form? = none, refusal: Frozen<Refusal>? = none }

const welcome = """
  There are no letters yet.

  Press a to add a letter, or b to start a bundle. Enter each date just as the letter gives it, even if that's only Tuesday or March. Then nest replies under the letters they answer, and mark the bundles whose order you're sure of.
  """

pub fn Screen.new(take app: App) -> Screen { Screen { app } }

// This runs several times for each key, so the state changes only inside a key's handler.
pub fn Screen.show(edit self) {
  title = @app.collection.outline.title
  ui.label(if title.is_blank() { "Undated Letter Sequencer" } else { title }, style: Style {
    bold: true,
  })

  @browse()
  if @refusal is some(refusal) {
    if dialogs.explain(refusal.value) { @refusal = none }
  } else {
    @show_form()
  }
}

fn is_typed(key: Char) -> Bool { ui.is_pressed(:char(key)) }

fn Screen.browse(edit self) {
  if @app.row_count() == 0 {
    ui.panel("Outline", height: :fill, padding: (1, 1), () => ui.text(welcome))
  } else {
    outline_view.rows(edit @app)
    outline_view.evidence_panel(@app)
    @row_keys()
  }

  ui.label(@app.notice)
  dialogs.hint("a add  r reply  b bundle  e edit  o order  q quit")
  if is_typed('a') {
    @form = form.new_letter(@app.collection.outline, @place_to_add())
  }

  if is_typed('n') { @form = form.new_letter(@app.collection.outline, :at_end) }
  if is_typed('b') { @form = form.new_bundle(:at_end) }
  if is_typed('q') { ui.quit() }
}

fn Screen.place_to_add(self) -> Place {
  if @app.row_count() == 0 { return :at_end }
  if @app.collection.subject(@app.selected) is none {
    :inside(@app.selected)
  } else {
    :after(@app.selected)
  }
}

// The keys that act on the selected row.
fn Screen.row_keys(edit self) {
  row = @app.selected
  if is_typed('j') { @app.select(row + 1) }
  if is_typed('k') { @app.select(row - 1) }
  if is_typed('r') {
    @form = form.new_letter(@app.collection.outline, :inside(row))
  }

  if is_typed('e') or ui.is_pressed(:enter) { @form = form.for_row(@app.collection.outline, row) }
  if is_typed('o') { _ = @attempt(:toggle_order(row)) }
}

// Returns whether the change was made.
fn Screen.attempt(edit self, change: Change) -> Bool {
  @app.change(change) catch refusal {
    @refuse(refusal)
    return false
  }

  true
}

fn Screen.refuse(edit self, take refusal: Refusal) {
  @app.notice = "Refused. {refusal.summary}"
  @refusal = Frozen.of(refusal)
}

// A form that's turned down stays open, so nothing has to be typed again.
fn Screen.show_form(edit self) {
  edit open = @form else return
  match dialogs.fill_in(edit open) {
    :waiting => return
    :canceled => {}
    :accepted => @app.change(open.change()) catch refusal {
      open.problem = refusal.summary
      if refusal.field is some(field) { ui.focus(field.title) }
      if not refusal.details.is_empty() { @refuse(refusal) }
      return
    }
  }

  @form = none
}

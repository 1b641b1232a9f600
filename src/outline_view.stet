// Draws the outline, and the evidence for the selected row.
import extra/term_ui as ui
import extra/tui { Run, Style }
import ./app { App }
import ./collection { Collection }
import ./dates
import ./evidence
import ./network { Subject }

const inferred_style = Style { color: :yellow }
const carried_style = Style { color: :cyan, bold: true, underline: true }

// A long exchange of replies would otherwise run off the screen.
const max_indent = 8

pub const lower_panel_height: ui.Length = :percent(40)

pub fn rows(edit app: App, carried: Size?) {
  ui.panel("Outline", height: :fill, () => {
    selected = ui.list("outline", app.row_count(), app.selected, at => ui.row(gap: 1, () => {
      ui.label(
        row_text(app, at),
        style: if at == carried { carried_style } else { Style {} },
        width: :fill,
      )
      ui.column(width: :percent(50), () => {
        if app.collection.subject(at) is some(subject) {
          ui.row(() => {
            ui.label(
              if app.redated.has(subject.letter.number) { "*" } else { "" },
              width: :fixed(2),
            )
            date(app.collection.value, subject)
          })
        }
      })
    }))

    app.select(selected)
    if ui.is_pressed(:char('j')) { app.select(selected + 1) }
    if ui.is_pressed(:char('k')) { app.select(selected - 1) }
  })
}

fn row_text(app: App, at: Size) -> Text {
  row = app.collection.outline.rows[at]
  indent = "  ".repeat(min(row.depth, max_indent))
    + if row.depth > max_indent { "({row.depth}) " } else { "" }
  is_reply = app.collection.network.parents[at] is some(parent)
    and app.collection.subject(parent) is not none
  match row.item {
    :bundle(name) => "{indent}{if row.is_ordered { "▼ in order:" } else { "▽ any order:" }} {name}"
    :letter(letter) => "{indent}{if is_reply { "↳ " } else { "" }}{if row.is_ordered { "▼ " } else { "" }}{evidence.name(letter.value)}"
  }
}

// A date wraps and is never cut short, so an inference can't lose its brackets.
pub fn date(collection: Collection, subject: Subject) {
  shown = dates.shown(collection, subject)
  written = subject.letter.written.size
  ui.styled_text(
    [Run { text: shown[..written] }, Run { text: shown[written..], style: inferred_style }],
    width: :fill,
  )
}

pub fn evidence_panel(app: App) {
  row = app.collection.outline.rows[app.selected]
  title = match row.item {
    :letter(letter) => evidence.name(letter.value)
    :bundle(name) => name
  }

  ui.panel(title, height: lower_panel_height, () => {
    if app.collection.subject(app.selected) is some(subject) {
      for line in evidence.for_letter(app.collection.value, subject) { ui.text(line) }
      if row.is_ordered { ui.text("Its replies are in order.") }
    } else if row.is_ordered {
      ui.text(
        "This bundle is in order: each letter or bundle in it is no earlier than the one above."
      )
    } else {
      ui.text("This bundle's order is unknown, so nothing is inferred from it.")
    }
  })
}

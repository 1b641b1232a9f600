// Draws the outline, and the evidence for the selected row.
import extra/term_ui as ui
import extra/tui { Run, Style }
import ./app { App }
import ./choices { Choice }
import ./collection { Collection }
import ./dates { Cover, End }
import ./evidence
import ./network { Subject }
import ./outline { Row }
import ./referring

const inferred_style = Style { color: :yellow }
const picked_style = Style { color: :cyan, bold: true, underline: true }

// A long exchange of replies would otherwise run off the screen.
const max_indent = 8

const lower_panel_height: ui.Length = :percent(40)

// `picked` is the row that she's moving or cross-referencing, if there is one.
pub fn rows(edit app: App, picked: Size?) {
  ui.panel("Outline", height: :fill, () => {
    selected = ui.list("outline", app.row_count(), app.selected, at => ui.row(gap: 1, () => {
      ui.label(
        row_text(app, at),
        style: if at == picked { picked_style } else { Style {} },
        width: :fill,
      )
      ui.column(width: :percent(50), () => {
        if app.collection.subject(at) is some(subject) {
          ui.row(() => {
            ui.label(
              if app.redated.has(subject.letter.number) { "*" } else { "" },
              width: :fixed(2),
            )
            date(app.collection.value, subject)
          })
        } else if app.covers.by_row[at] is some(cover) {
          ui.row(() => {
            ui.label("", width: :fixed(2))
            covering_dates(cover)
          })
        }
      })
    }))

    app.select(selected)
    if ui.is_pressed(:char('j')) { app.select(selected + 1) }
    if ui.is_pressed(:char('k')) { app.select(selected - 1) }
  })
}

fn row_text(app: App, at: Size) -> Text {
  row = app.collection.outline.rows[at]
  indent = "  ".repeat(min(row.depth, max_indent))
    + if row.depth > max_indent { "({row.depth}) " } else { "" }
  is_reply = app.collection.network.parents[at] is some(parent)
    and app.collection.subject(parent) is not none
  match row.item {
    :bundle(name) => "{indent}{if row.is_ordered { "▼ in order:" } else { "▽ any order:" }} {name}"
    :letter(letter) => {
      var marks = ""
      if is_reply { marks.add("↳ ") }
      if row.is_ordered { marks.add("▼ ") }
      if app.collection.web.has_any(letter.number) { marks.add("⇄ ") }
      "{indent}{marks}{evidence.name(letter.value)}"
    }
  }
}

// A date wraps and is never cut short, so an inference can't lose its brackets.
pub fn date(collection: Collection, subject: Subject) {
  shown = dates.shown(collection, subject)
  written = subject.letter.written.size
  ui.styled_text(
    [Run { text: shown[..written] }, Run { text: shown[written..], style: inferred_style }],
    width: :fill,
  )
}

// These wrap too.
fn covering_dates(cover: Cover) {
  var runs: List<Run> = [end_run(cover.first)]
  if not cover.is_one_day() { runs.extend([Run { text: dates.dash }, end_run(cover.last)]) }
  ui.styled_text(runs, width: :fill)
}

fn end_run(end: End) -> Run {
  Run { text: end.text(), style: if end is :inferred(_) { inferred_style } else { Style {} } }
}

fn show_choices(offered: [Choice]) {
  for choice in offered {
    ui.row(gap: 2, () => {
      ui.label("{choice.key}", style: Style { bold: true })

      // The verdict comes first, since a long list of names is cut short.
      ui.text(
        "{if choice.is_refused { "(refused) " } else { "" }}{choice.label}: {choice.effect}",
        style: if choice.is_refused { ui.theme().error } else { Style {} },
        width: :fill,
      )
    })
  }
}

// Shows where the row that she's moving could be put down.
pub fn places_panel(collection: Collection, row: Size, offered: [Choice]) {
  name = evidence.item_name(collection.outline.rows[row].item)
  ui.panel("Where does {name} go?", height: lower_panel_height, () => {
    if offered.is_empty() { ui.text("Select the row that it goes beside or under.") }
    show_choices(offered)
  })
}

// Shows the cross-references of the letter in `row`, or just the one that it has with `target`.
pub fn references_panel(collection: Collection, row: Size, target: Size, offered: [Choice]) {
  letter = referring.number_at(collection, row) else panic("only a letter has any")
  ui.panel("Cross-references of #{letter}", height: lower_panel_height, () => {
    if referring.between(collection, row, target) is some(reference) {
      ui.label(evidence.reference_line(reference, letter))
      show_choices(offered)
    } else {
      if offered.is_empty() {
        ui.text("Select another letter that it answers or mentions.")
      }

      show_choices(offered)
      for line in evidence.references_of(collection, letter) { ui.text(line) }
    }
  })
}

pub fn evidence_panel(app: App) {
  row = app.collection.outline.rows[app.selected]
  name = match row.item {
    :letter(letter) => evidence.name(letter.value)
    :bundle(words) => words
  }

  // A tab's width depends on where it's drawn, so a title that has one couldn't be measured.
  title = name.replace("\t", " ")
  lines = panel_lines(app, row)
  var is_whole = true
  ui.with_size(height: lower_panel_height, (columns, height) => {
    is_whole = fits_panel(title, lines, columns, height)
    ui.panel(title, height: :fill, () => for line in lines { ui.text(line) })
  })

  // This is outside the panel, so it takes no room from the evidence, and shows if there's none.
  if not is_whole {
    ui.label("l shows the rest, in the listing", style: Style { bold: true })
  }
}

fn panel_lines(app: App, row: Row) -> List<Text> {
  if app.collection.subject(app.selected) is some(subject) {
    evidence.references_of(app.collection.value, subject.letter.number)
      + evidence.for_letter(app.collection.value, subject)
      + order_note(row)
  } else if row.is_ordered {
    ["This bundle is in order: each letter or bundle in it is no earlier than the one above."]
  } else {
    ["This bundle's order is unknown, so nothing is inferred from it."]
  }
}

// What the screen adds to a letter's evidence, in the panel and in the listing.
pub fn order_note(row: Row) -> List<Text> {
  if row.is_ordered { ["Its replies are in order."] } else { [] }
}

// A panel's border takes a cell on each side, and its title has a space at each end too.
fn fits_panel(title: Str, lines: [Text], columns: Size, height: Size) -> Bool {
  if tui.display_width(title) + 4 > columns { return false }
  lines.sum(line => tui.wrap([Run { text: line }], columns - 2).size) + 2 <= height
}

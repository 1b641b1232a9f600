// The boxes that open over the main screen.
import extra/term_ui as ui
import extra/tui { Style }
import ./form { Form }
import ./refusals { Refusal }

pub type Answer = waiting | accepted | canceled

const width: ui.Length = :percent(92)
const label_width = 16

pub fn hint(text: Str) { ui.text(text, style: ui.theme().muted) }

pub fn fill_in(edit form: Form) -> Answer {
  var answer = Answer.waiting
  ui.dialog("form", form.title, width: width, () => {
    for edit entry in form.entries {
      ui.row(() => {
        ui.label(
          entry.label,
          style: Style { bold: ui.has_focus(entry.label) },
          width: :fixed(label_width),
        )
        if ui.text_input(entry.label, edit entry.value, placeholder: entry.hint) {
          answer = :accepted
        }
      })
    }

    ui.text(form.problem, style: ui.theme().error)
    hint(
      if form.entries.size > 1 {
        "Enter save   Tab or ↑↓ other fields   Esc cancel"
      } else {
        "Enter save   Esc cancel"
      }
    )
    if ui.is_pressed(:escape) { answer = :canceled }
  })

  answer
}

// Returns true when it's dismissed.
pub fn explain(refusal: Refusal) -> Bool {
  var is_dismissed = false
  ui.dialog("refusal", "Refused", width: width, () => {
    ui.text(refusal.summary, style: Style { ..ui.theme().error, bold: true })
    hint("{refusal.outcome()}   Enter or Esc close   PgUp PgDn scroll")
    for line in refusal.details {
      ui.label("")
      ui.text(line)
    }

    is_dismissed = ui.is_pressed(:escape) or ui.is_pressed(:enter)
  })

  is_dismissed
}

pub fn confirm_deletion(name: Str) -> Answer {
  var answer = Answer.waiting
  ui.dialog("delete", "Delete", () => {
    ui.text("Delete {name}?")
    hint("y delete   n or Esc keep")
    if ui.is_pressed(:char('y')) { answer = :accepted }
    if ui.is_pressed(:char('n')) or ui.is_pressed(:escape) { answer = :canceled }
  })

  answer
}

pub fn ask_query(edit query: Text, last_query: Str) -> Answer {
  var answer = Answer.waiting
  ui.dialog("find", "Find", () => {
    if ui.text_input("query", edit query, placeholder: last_query) { answer = :accepted }
    hint("Words, or #12   Enter find next   Esc cancel")
    if ui.is_pressed(:escape) { answer = :canceled }
  })

  answer
}

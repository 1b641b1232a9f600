// The screens that are only for reading: the listing and the help.
import extra/term_ui as ui
import extra/tui { Style }
import ./collection { Collection }
import ./covering { Covering }
import ./dialogs
import ./listing
import ./outline_view

const scrolling_hint = "↑↓ PgUp PgDn scroll  Esc back"

// `order` is the collection's `listing.order`, and `start` is a position in it to scroll to.
pub fn show_listing(collection: Collection, covers: Covering, order: [Size], start: Size?) {
  ui.panel("Listing", height: :fill, () => {
    ui.text(listing.legend)
    ui.separator()
    ui.scroll_list("listing", order.size + covers.bundles.size, at => {
      if at >= order.size {
        // If there are letters, the last one ends with this blank line.
        if at == 0 { ui.label("") }
        if at == order.size {
          ui.label(listing.bundles_heading, style: Style { bold: true })
        }

        entry = listing.bundle_entry(collection, covers, covers.bundles[at - order.size])
        ui.column(padding: (4, 0), () => ui.text(entry))
        return
      }

      subject = collection.subject(order[at]) else panic("only letters are listed")
      ui.row(gap: 2, style: Style { bold: true }, () => {
        ui.label("#{subject.letter.number}")
        outline_view.date(collection, subject)
      })

      lines = listing.details(collection, subject)
        + outline_view.order_note(collection.outline.rows[subject.row])
      ui.column(padding: (4, 0), () => for line in lines { ui.text(line) })
      ui.label("")
    })

    if start is some(at) { ui.scroll_to("listing", at) }
  })

  dialogs.hint("{scrolling_hint}    To print it, run the program with --list.")
}

const keys: [(Str, Str); 20] = [
  ("↑ ↓ j k", "Select a row. PgUp, PgDn, Home and End go further."),
  ("/", "Find a letter by its words, or by its number, as in #12."),
  ("a", "Add a letter after the selected letter, or in the selected bundle."),
  ("r", "Add a reply to the selected letter."),
  ("n", "Add a letter on its own, to place later."),
  ("b", "Start a bundle."),
  ("e Enter", "Correct the selected letter, or rename the bundle."),
  ("m", "Pick the row up, to see what each place would do to the dates."),
  ("K J", "Move the row up or down."),
  ("> <", "Nest it under the row above, or take it out again."),
  ("o", "Say that a bundle, or a letter's replies, are in order, or aren't."),
  ("x", "Say that the letter answers or mentions another, or take that back."),
  ("⇄", "This mark is on a letter that has a cross-reference, from or to it."),
  ("d", "Delete the row."),
  ("u U", "Undo or redo."),
  ("t", "Set the least time that the mail took on each route."),
  ("c", "Give the collection a title, and limits for all its letters."),
  ("l", "Read the listing, from the selected letter."),
  ("?", "Show these keys."),
  ("q", "Quit. Every change has been saved already."),
]

pub fn show_help() {
  ui.panel(
    "Keys",
    height: :fill,
    () => ui.scroll(
      "keys",
      () => for (key, use) in keys {
        ui.row(() => {
          ui.label(key, style: Style { bold: true }, width: :fixed(9))
          ui.text(use, width: :fill)
        })
      },
    ),
  )
  dialogs.hint(scrolling_hint)
}

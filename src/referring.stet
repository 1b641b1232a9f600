// Cross-referencing a letter: what she could say of it and another, and what each would do to the
// dates.
import ./choices { Choice }
import ./collection { Collection }
import ./dates
import ./outline { Kind, Number, Reference }
import ./trial { Trial }

pub fn number_at(collection: Collection, row: Size) -> Number? {
  collection.subject(row)?.letter.number
}

// Returns the cross-reference between two rows, whichever way it goes. Both ways would be a circle.
pub fn between(collection: Collection, row: Size, target: Size) -> Reference? {
  (letter, other) = (try number_at(collection, row), try number_at(collection, target))
  collection.outline.references.first_where(each => each.other_end(letter) == other)
}

// Returns the changes that she could make between the letter in `row` and the target row.
pub fn offered(collection: Collection, row: Size, target: Size) -> List<Choice> {
  (some(from), some(to)) =
    (number_at(collection, row), number_at(collection, target)) else return []
  if from == to { return [] }

  existing = between(collection, row, target)
  note = if existing is some(replaced) and replaced.from == from { replaced.note } else { "" }
  var found = [('a', Kind.answers), ('m', Kind.mentions)].map(
    ((key, kind)) => choices.preview(
      collection,
      key,
      "{kind.name} #{to}",
      :set_reference(Reference { from, to, kind, note }),
      tried => effect(tried, [row, target]),
    )
  )

  if existing is some(reference) {
    found.push(
      choices.preview(
        collection,
        'd',
        "remove it",
        :remove_reference(reference.from, reference.to),
        tried => effect(tried, [row, target]),
      )
    )
  }

  found
}

fn effect(tried: Trial, rows: [Size]) -> Text {
  both = rows.map(row => {
    subject = tried.collection.subject(row) else panic("a cross-reference moves no row")
    "#{subject.letter.number} {dates.shown(tried.collection, subject)}"
  })

  "{both.join(", ")}; {choices.other_dates(tried, rows)}"
}

// Returns the row of the letter's next cross-reference after the one with `target`, going round.
pub fn next_target(collection: Collection, row: Size, target: Size) -> Size? {
  letter = try number_at(collection, row)
  others = collection.web.of_letter(collection.outline, letter)
    .filter_map(reference => reference.other_end(letter))
  at = others.find_where(other => other == number_at(collection, target))
  next = if at is some(current) { others[(current + 1) % others.size] } else { try others.first() }
  collection.outline.row_of(next)
}

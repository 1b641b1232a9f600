// What it means for dates to agree with all the evidence. These terms are only for claims, and
// speak of the outline alone, with no events or links.
//
// A dating has a day for each row. A letter that's given none is left out of the count.
import /src/calendar { Day }
import /src/outline { Kind, Outline, Reference, Row }
import ./mail
import ./nesting { is_bundle, is_letter, parent }
import ./own_date

// Whether the letters that have days keep every rule, among themselves.
pub spec fn agrees(outline: Outline, days: [Day?]) -> Bool {
  keeps_places(outline, days) and keeps_references(outline, days)
}

// Whether they agree with their own evidence, and with their places in the outline.
pub spec fn keeps_places(outline: Outline, days: [Day?]) -> Bool {
  days.size == outline.rows.size and every row in 0..days.size {
    if outline.rows[row].item is :letter(letter) and days[row] is some(day) {
      own_date.allows(letter.value, outline.limits, day) and every other in 0..days.size {
        if is_letter(outline.rows, other) and days[other] is some(earlier) {
          (if parent(outline.rows, row) == other { earlier + mail_time(outline, other) <= day })
            and if comes_before(outline.rows, other, row) { earlier <= day }
        }
      }
    }
  }
}

// A letter that answers another waits for its mail. One that mentions another is no earlier.
pub spec fn keeps_references(outline: Outline, days: [Day?]) -> Bool {
  every row, own in days {
    every other, theirs in days {
      if own is some(day) and theirs is some(earlier) {
        (if refers(outline, row, other, :answers) { earlier + mail_time(outline, other) <= day })
          and if refers(outline, row, other, :mentions) { earlier <= day }
      }
    }
  }
}

// Whether there's a cross-reference of this kind from the letter in one row to that in the other.
pub spec fn refers(outline: Outline, row: Int, other: Int, kind: Kind) -> Bool {
  any reference in outline.references {
    reference.kind == kind and joins(outline.rows, reference, row, other)
  }
}

pub spec fn joins(rows: [Row], reference: Reference, row: Int, other: Int) -> Bool {
  nesting.number(rows, row) == reference.from and nesting.number(rows, other) == reference.to
}

// Whether each cross-reference has a letter at both ends, and no other letter has its number.
pub spec fn joins_letters(outline: Outline) -> Bool {
  opaque

  nesting.has_unique_numbers(outline.rows) and every reference in outline.references {
    (any row in 0..outline.rows.size { nesting.number(outline.rows, row) == reference.from })
      and any row in 0..outline.rows.size { nesting.number(outline.rows, row) == reference.to }
  }
}

// Whether every letter has a day, and they all agree with the evidence.
pub spec fn is_possible(outline: Outline, days: [Day?]) -> Bool {
  agrees(outline, days) and every row in 0..days.size {
    if is_letter(outline.rows, row) { days[row] is not none }
  }
}

// The least time that the letter in this row took to arrive. It's 0 for a bundle.
pub spec fn mail_time(outline: Outline, row: Int) -> Int {
  opaque

  claim result >= 0 and if is_bundle(outline.rows, row) { result == 0 }

  if 0 <= row < outline.rows.size and outline.rows[row].item is :letter(letter) {
    mail.least_days(outline.routes, letter.sent_from, letter.sent_to)
  } else {
    0
  }
}

// Whether the row answers or mentions the letter, or she has ordered the letter ahead of it.
pub spec fn must_follow(outline: Outline, row: Int, letter: Int) -> Bool {
  is_letter(outline.rows, letter)
    and (parent(outline.rows, row) == letter
      or comes_before(outline.rows, letter, row)
      or refers(outline, row, letter, :answers)
      or refers(outline, row, letter, :mentions))
}

// Whether each of these letters has to follow the one before it, and the first has to follow the
// last.
pub spec fn is_circle(outline: Outline, rows: [Size]) -> Bool {
  rows.size > 0
    and must_follow(outline, rows[0], rows[rows.size - 1])
    and every at in 1..rows.size { must_follow(outline, rows[at], rows[at - 1]) }
}

// Whether an order that she's sure of puts the letter before the row, or before a bundle that the
// row is in. A reply doesn't share the order of the letter that it answers.
pub spec fn comes_before(rows: [Row], letter: Int, row: Int) -> Bool {
  decreases row

  above = parent(rows, row) else return false
  (rows[above].is_ordered and any earlier in 0..row {
    parent(rows, earlier) == above and is_filed_in(rows, letter, earlier)
  }) or (is_bundle(rows, above) and comes_before(rows, letter, above))
}

// Whether the letter is this row, or is in this bundle or one that's inside it, and isn't a reply.
pub spec fn is_filed_in(rows: [Row], letter: Int, row: Int) -> Bool {
  decreases rows.size - row

  if not is_bundle(rows, row) { return letter == row }
  any inner in row + 1..rows.size {
    parent(rows, inner) == row and is_filed_in(rows, letter, inner)
  }
}

// The finished listing: every letter in order of date, with its evidence, and then the bundles.
import printf
import unicode
import unicode/wrapping
import ./collection { Collection }
import ./covering { Covering }
import ./dates
import ./evidence
import ./network { Subject }
import ./references
import ./rules/dating
import ./rules/nesting
import ./sequence

const page_width = 78.0
const indent = "    "

pub const legend = "Dates in [square brackets] are inferred. Others are as written or entered."
pub const bundles_heading = "Bundles"

// Returns the letters' rows in order of date. A letter that this would put after one that has to
// follow it, as it would a letter with no limits, comes just before the first such letter instead.
pub fn order(collection: Collection) -> List<Size> {
  claim every row in 0..collection.outline.rows.size {
    result.has(row) == nesting.is_letter(collection.outline.rows, row)
  }

  // No letter is listed before another that it answers or mentions, or that she has ordered ahead
  // of it.
  claim keeps_order(collection, result)

  starts = collection.network.starts
  rows = collection.network.subjects.filter_map(subject => subject?.row)

  // This step saves a long search.
  prove every each in collection.network.subjects {
    if each is some(subject) { nesting.is_letter(collection.outline.rows, subject.row) }
  }

  // Of the letters that share a day, one that's answered or mentioned comes first.
  by_date = brought_forward(collection, rows.sorted_by(row => sort_key(collection, row)))
    .sorted_by(row => sort_key(collection, row))

  // Any others that come forward to one place are as they are in the outline, whatever their dates.
  var ranks = ranks_of(collection, by_date)
  sequence.lower_to_followers(collection.web.events, collection.order, edit ranks)
  brought_forward(collection, rows.sorted_by(row => ranks[starts[row]]))
}

spec fn keeps_order(collection: Collection, listed: [Size]) -> Bool {
  every at, row in listed {
    every below in at + 1..listed.size {
      not dating.must_follow(collection.outline, row, listed[below])
    }
  }
}

// Keeps the letters in this order, but puts each before the first that has to follow it.
fn brought_forward(collection: Collection, rows: [Size]) -> List<Size> {
  claim every row: Size { result.has(row) == rows.has(row) }
  claim keeps_order(collection, result)

  ordered = sequence.of(collection.web.events, ranks_of(collection, rows))
    else panic("a collection has no circle")
  proof references.order_is_kept(collection.web, collection.network, collection.outline, ordered)
  rows.sorted_by(row => ordered.places[collection.network.starts[row]])
}

// Gives each letter's event its position in `rows`. A bundle's rank last, so they hold nothing
// back.
fn ranks_of(collection: Collection, rows: [Size]) -> List<Size> {
  var ranks = List<Size>.filled(collection.web.events.size, rows.size)
  for rank, row in rows { ranks[collection.network.starts[row]] = rank }
  ranks
}

// Letters with only a latest day come first, and those with no limits last.
fn sort_key(collection: Collection, row: Size) -> (Int, Int) {
  range = collection.range(collection.subject(row) else panic("only letters are listed"))
  match (range.earliest, range.latest) {
    (none, some(latest)) => (0, latest)
    (some(earliest), _) => (1, earliest)
    (none, none) => (2, 0)
  }
}

// Returns the lines that go under a letter's date.
pub fn details(collection: Collection, subject: Subject) -> List<Text> {
  letter = subject.letter
  var facts = List<Text>()
  if not letter.title.is_blank() { facts.push(letter.title.trim_suffix(".")) }
  if not (letter.sent_from.is_blank() and letter.sent_to.is_blank()) {
    facts.push(evidence.route_name(letter.sent_from, letter.sent_to))
  }

  if collection.network.parents[subject.row] is some(parent) {
    item = collection.outline.rows[parent].item
    facts.push("{if item is :letter(_) { "Reply to" } else { "In" }} {evidence.item_name(item)}")
  }

  reasons =
    evidence.references_of(collection, letter.number) + evidence.for_letter(collection, subject)
  if facts.is_empty() { reasons } else { ["{facts.join(". ")}."] + reasons }
}

pub fn bundle_entry(collection: Collection, covers: Covering, row: Size) -> Text {
  :bundle(name) = collection.outline.rows[row].item else panic("only a bundle has an entry")
  "{name}: {covers.by_row[row]?.text() else "no letters"}"
}

pub fn text(collection: Collection) -> Text {
  var lines = List<Text>()
  if not collection.outline.title.is_blank() { lines.push(collection.outline.title) }
  lines.push(legend)
  for row in order(collection) {
    subject = collection.subject(row) else panic("only letters are listed")
    lines.push("")
    lines.push("#{subject.letter.number}  {dates.shown(collection, subject)}")
    for detail in details(collection, subject) {
      parts = wrapping.at_spaces(
        detail,
        page_width - F64(indent.size + 2),
        word => F64(unicode.display_width(word)),
      )
      for index, part in parts {
        lines.push("{indent}{if index > 0 { "  " } else { "" }}{part}")
      }
    }
  }

  covers = covering.of(collection)
  if not covers.bundles.is_empty() { lines.extend(["", bundles_heading]) }
  for row in covers.bundles {
    lines.push("{indent}{bundle_entry(collection, covers, row)}")
  }

  lines.map(line => "{printf.replace_control_chars(line)}\n").join("")
}

// The finished listing: every letter in order of date, with its evidence.
import printf
import unicode
import unicode/wrapping
import ./collection { Collection }
import ./dates
import ./evidence
import ./network { Subject }
import ./rules/dating
import ./rules/nesting

const page_width = 78.0
const indent = "    "

pub const legend = "Dates in [square brackets] are inferred. Others are as written or entered."

// Returns the letters' rows in order of date. A letter that this would put after one that has to
// follow it, as it would a letter with no limits, comes just before the first such letter instead.
pub fn order(collection: Collection) -> List<Size> {
  claim every row in 0..collection.outline.rows.size {
    result.has(row) == nesting.is_letter(collection.outline.rows, row)
  }

  // No letter is listed before another that it answers, or that she has ordered ahead of it.
  claim every at, row in result {
    every below in at + 1..result.size {
      result[below] == row or not dating.must_follow(collection.outline.rows, row, result[below])
    }
  }

  graph = collection.network
  var rows = graph.subjects.filter_map(subject => subject?.row)
  var ranks = List<Size>.filled(graph.events.size, rows.size)
  for rank, row in rows.sorted_by(each => sort_key(collection, each)) {
    ranks[graph.starts[row]] = rank
  }

  graph.lower_to_followers(edit ranks)
  proof network.ranks_keep_order(graph, collection.outline, ranks)
  rows.sort_by(row => (ranks[graph.starts[row]], graph.starts[row]))
  rows
}

// A side that's left open only has a day because the calendar ends, so it's never sorted by.
fn sort_key(collection: Collection, row: Size) -> (Int, Int) {
  subject = collection.subject(row) else panic("only letters are listed")
  range = collection.range(row)
  match (collection.is_limited(subject, :earliest), collection.is_limited(subject, :latest)) {
    (false, true) => (0, range.latest)
    (true, _) => (1, range.earliest)
    (false, false) => (2, 0)
  }
}

// Returns the lines that go under a letter's date.
pub fn details(collection: Collection, subject: Subject) -> List<Text> {
  letter = subject.letter
  var facts = List<Text>()
  if not letter.title.is_blank() { facts.push(letter.title.trim_suffix(".")) }
  if not (letter.sent_from.is_blank() and letter.sent_to.is_blank()) {
    facts.push(evidence.route_name(letter.sent_from, letter.sent_to))
  }

  if collection.network.parents[subject.row] is some(parent) {
    item = collection.outline.rows[parent].item
    facts.push("{if item is :letter(_) { "Reply to" } else { "In" }} {evidence.item_name(item)}")
  }

  reasons = evidence.for_letter(collection, subject)
  if facts.is_empty() { reasons } else { ["{facts.join(". ")}."] + reasons }
}

pub fn text(collection: Collection) -> Text {
  var lines = List<Text>()
  if not collection.outline.title.is_blank() { lines.push(collection.outline.title) }
  lines.push(legend)
  for row in order(collection) {
    subject = collection.subject(row) else panic("only letters are listed")
    lines.push("")
    lines.push("#{subject.letter.number}  {dates.shown(collection, subject)}")
    for detail in details(collection, subject) {
      parts = wrapping.at_spaces(
        detail,
        page_width - F64(indent.size + 2),
        word => F64(unicode.display_width(word)),
      )
      for index, part in parts {
        lines.push("{indent}{if index > 0 { "  " } else { "" }}{part}")
      }
    }
  }

  lines.map(line => "{printf.replace_control_chars(line)}\n").join("")
}

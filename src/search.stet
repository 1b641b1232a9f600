// Finds a row by a letter's number, or by its words.
import unicode
import ./outline { Item, Outline }

// Returns the first match after row `from`, going round to the top if need be.
pub fn next(outline: Outline, from: Size, query: Str) -> Size? {
  wanted = unicode.name_key(query)
  for step in 1..=outline.rows.size {
    row = (from + step) % outline.rows.size
    if matches(outline.rows[row].item, wanted) { return row }
  }

  none
}

fn matches(item: Item, wanted: Str) -> Bool {
  if wanted.strip_prefix("#")?.to_int() is some(number) {
    return item is :letter(letter) and letter.number == number
  }

  words = match item {
    :letter(letter) => [letter.title, letter.written, letter.sent_from, letter.sent_to].join("\n")
    :bundle(name) => name
  }

  unicode.name_key(words).contains(wanted)
}

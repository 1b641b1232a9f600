// How a letter's date is shown: its own words, and then anything that's inferred, in brackets.
// A bundle's covering dates are worded here too.
import time { Date }
import ./calendar { Day, date_of }
import ./collection { Collection, Range }
import ./network { Subject }
import ./rules/own_date
import ./rules/range_words
import ./wording

// Whether the letter's own words give its day, with no reading or inference.
pub fn is_dated_in_full(subject: Subject) -> Bool {
  claim result == own_date.is_written_in_full(subject.letter.value)

  subject.letter.read_as.is_blank() and subject.clues.pattern.is_full_date()
}

// Every letter's date on the screen and in the listing comes from here.
pub fn shown(collection: Collection, subject: Subject) -> Text {
  // The written words come first, unchanged, and all that's added to them is in brackets. A
  // letter that has a reading never counts as written in full, so it always has them.
  claim result.starts_with(subject.letter.written)
  claim if own_date.is_written_in_full(subject.letter.value) {
    result == subject.letter.written
  } else {
    is_bracketed(result.bytes[subject.letter.written.size..])
  }

  // What's in the brackets is the letter's whole range.
  claim if not own_date.is_written_in_full(subject.letter.value) {
    gives_range(in_brackets(result.bytes[subject.letter.written.size..]), collection.range(subject))
  }

  written = subject.letter.written
  if is_dated_in_full(subject) { return written }
  inferred = range_text(collection.range(subject))
  if written.is_empty() { "[{inferred}]" } else { "{written} [{inferred}]" }
}

spec fn is_bracketed(added: [u8]) -> Bool {
  (added.starts_with("[") or added.starts_with(" [")) and added.ends_with("]")
}

spec fn in_brackets(added: [u8]) -> [u8] {
  start = if added.starts_with(" ") { 2 } else { 1 }
  if start < added.size { added[start..added.size - 1] } else { [] }
}

spec fn gives_range(words: [u8], range: Range) -> Bool {
  range_words.give(words, range.earliest, range.latest)
}

fn range_text(range: Range) -> Text {
  claim gives_range(result, range)

  match (range.earliest, range.latest) {
    (none, none) => "date unknown"
    (some(day), none) => "not before {short(date_of(day))}"
    (none, some(day)) => "not after {short(date_of(day))}"
    (some(earliest), some(latest)) => {
      (first, last) = (date_of(earliest), date_of(latest))
      if first == last { return with_weekday(earliest) }
      if first.year != last.year { return "{short(first)} – {short(last)}" }
      if first.month != last.month { return "{day_and_month(first)} – {short(last)}" }
      "{first.day}–{short(last)}"
    }
  }
}

fn day_and_month(date: Date) -> Text {
  claim result == range_words.without_year(date)

  "{date.day} {time.month_names[date.month - 1][..3]}"
}

fn short(date: Date) -> Text {
  claim result == range_words.in_full(date)

  "{day_and_month(date)} {date.year}"
}

fn with_weekday(day: Day) -> Text {
  claim result == range_words.with_weekday(day)

  date = date_of(day)
  "{wording.weekday_names[date.weekday() - 1][..3]} {short(date)}"
}

// The only way for other modules to word a day that was worked out, so it's never bare.
pub fn bracketed(days: [Day]) -> Text {
  claim result.starts_with("[") and result.ends_with("]")
  claim if days is [day] { result == "[" + range_words.with_weekday(day) + "]" }

  "[{days.map(day => with_weekday(day)).join(", ")}]"
}

// One end of a bundle's covering dates. It's only `written` if a letter gives that day in full.
pub type End = open | written(Day) | inferred(Day)

pub data Cover { first: End, last: End }

pub fn End.day(self) -> Day? {
  if self is :written(day) | :inferred(day) { day } else { none }
}

// One day is given once, with no dash.
pub fn Cover.is_one_day(self) -> Bool { @first.day() is some(day) and @last.day() == day }

pub const dash = " – "

pub fn Cover.text(self) -> Text {
  // Each end is given in full, and is in brackets just if it's inferred. One day is given once.
  claim result
    == if @first.day() is not none and @first.day() == @last.day() {
      end_words(@first)
    } else {
      end_words(@first) + " – " + end_words(@last)
    }

  if @is_one_day() { return @first.text() }
  "{@first.text()}{dash}{@last.text()}"
}

spec fn end_words(end: End) -> [u8] {
  day = end.day() else return "?"
  words = range_words.in_full(Date.from_day_number(day))
  if end is :written(_) { words } else { "[" + words + "]" }
}

pub fn End.text(self) -> Text {
  claim result == end_words(self)

  match self {
    :open => "?"
    :written(day) => short(date_of(day))
    :inferred(day) => "[{short(date_of(day))}]"
  }
}

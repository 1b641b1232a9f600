// Reads a date in the words that a letter uses. A word that isn't understood is never skipped,
// since it might change the meaning, as "last" does in "Tuesday last".
import time { Date }
import ./calendar { Pattern }

pub const weekday_names: [Str; 7] = [
  "Monday", "Tuesday", "Wednesday", "Thursday", "Friday", "Saturday", "Sunday",
]

pub type Unreadable =
  | unknown_word(Text)
  | second_value(Text)
  | ambiguous(Text)
  | wrong_weekday(actual: calendar.Weekday)
  | no_such_day

pub fn Unreadable.message(self) -> Text {
  match self {
    :unknown_word(word) => "\"{word}\" isn't a weekday, a day, a month or a four-digit year"
    :second_value(word) => "\"{word}\" gives a part of the date for the second time"
    :ambiguous(word) => "\"{word}\" could mean more than one thing here"
    :wrong_weekday(actual) => "that date was a {weekday_names[actual - 1]}"
    :no_such_day => "the calendar has no such day"
  }
}

// What one word is, whatever is around it.
type Meaning =
  | weekday(calendar.Weekday)
  | month(time.Month)
  | number(time.Day, is_bare: Bool)  // "3d" has an ending, and "3" is bare
  | year(time.Year)
  | full_date(Date)  // as in 1774-03-05
  // The rest give no part of the date, but may put a number or a month in doubt, or settle one.
  | day
  | night
  | other_time  // of the day, such as "morning"
  | the
  | of
  | filler

const separators = ascii_set(" ,.")
const undated: [Str; 5] = ["n.d.", "n.d", "nd", "undated", "no date"]

const ordinal_endings: [Str; 6] = ["", "st", "nd", "rd", "th", "d"]

// Contractions that were usual in letters, and that aren't just the start of the word.
table expanded(word: Str) -> Str {
  "weds"  => "wednesday"
  "jany"  => "january"
  "feby"  => "february"
  "augt"  => "august"
  "septr" => "september"
  "octr"  => "october"
  "novr"  => "november"
  "decr"  => "december"
  else    => word
}

// The parts may come in any order. Blank text says nothing, and so matches every day.
pub fn read(text: Str) -> Pattern {
  if undated.has(text.trim().lower_ascii()) { return Pattern {} }

  var words = text.split_in(separators), meanings = List<Meaning>(), pattern = Pattern {}
  words.retain(word => not word.is_empty())
  for word in words {
    meaning = meaning_of(word.lower_ascii()) else fail Unreadable.unknown_word(word)
    add_word(edit pattern, word, meaning)
    meanings.push(meaning)
  }

  if find_doubt(meanings, pattern) is some(at) { fail Unreadable.ambiguous(words[at]) }

  if pattern.first_in(calendar.first_day, calendar.last_day) is none {
    without_weekday = Pattern { ..pattern, weekday: none }
    if pattern.is_full_date()
        and without_weekday.first_in(calendar.first_day, calendar.last_day) is some(day) {
      fail Unreadable.wrong_weekday(calendar.date_of(day).weekday())
    }

    fail Unreadable.no_such_day
  }

  pattern
}

// The word is in lower case.
fn meaning_of(word: Str) -> Meaning? {
  match word {
    "day" => :day
    "night" => :night
    "morning" | "afternoon" | "evening" => :other_time
    "the" => :the
    "of" => :of
    "on" | "this" => :filler
    _ if find_name(weekday_names, word) is some(index) => :weekday(index + 1)
    _ if find_name(time.month_names, word) is some(index) => :month(index + 1)
    _ if day_of_month(word) is some(day) => :number(day, word.parse_digits(10) is not none)
    _ if word.size == 4 and word.parse_digits(10) is some(year) => :year(year)
    else => :full_date(try Date.parse(word))
  }
}

fn add_word(edit pattern: Pattern, word: Str, meaning: Meaning) {
  match meaning {
    :weekday(weekday) => set_once(edit pattern.weekday, weekday, word)
    :month(month) => set_once(edit pattern.month, month, word)
    :number(day, _) => set_once(edit pattern.day, day, word)
    :year(year) => set_once(edit pattern.year, year, word)
    :full_date(date) => {
      set_once(edit pattern.year, date.year, word)
      set_once(edit pattern.month, date.month, word)
      set_once(edit pattern.day, date.day, word)
    }
    :day | :night | :other_time | :the | :of | :filler => {}
  }
}

// Words that are read count as evidence without asking her, so they have to be beyond doubt. These
// are the three kinds of doubt in README.md, in its order. Each returns the position of its word.
fn find_doubt(words: [Meaning], pattern: Pattern) -> Size? {
  day_that_may_be_a_name(words, pattern)
    else number_that_may_be_month_or_hour(words, pattern)
    else number_that_may_count_next_word(words)
}

// "May Day" is a feast, and "3d day" is a Quaker's Tuesday.
fn day_that_may_be_a_name(words: [Meaning], pattern: Pattern) -> Size? {
  has_only_day_or_month = (pattern.day is none) != (pattern.month is none)
  if has_only_day_or_month { words.find(:day) } else { none }
}

// The number is a month in "03.1774", and an hour in "Tuesday night, 11".
fn number_that_may_be_month_or_hour(words: [Meaning], pattern: Pattern) -> Size? {
  at = try words.find_where(word => word is :number(_, true))
  has_year_or_time = pattern.year is not none or words.any(word => word is :night | :other_time)
  if has_year_or_time and pattern.month is none { at } else { none }
}

// "3d Tuesday" is in the third week, and "12th Night, January" is a feast. But the number in
// "May 3d, Tuesday" or "3d day of May" belongs to the month.
fn number_that_may_count_next_word(words: [Meaning]) -> Size? {
  at = try words.find_where(word => word is :number(_, _))
  may_count = words[at..] is [:number(1..=5, _), :weekday(_), ..] | [_, :night | :day, ..]
  belongs_to_month = words[..at] is [.., :month(_)] | [.., :month(_), :the]
    or words[at..] is [_, :day, :of, :month(_), ..]
  if may_count and not belongs_to_month { at } else { none }
}

fn set_once<T: Owned>(edit part: T?, take value: T, word: Str) {
  if part is not none { fail Unreadable.second_value(word) }
  part = value
}

// Three letters are enough to tell all the weekdays and months apart.
fn find_name(names: [Str], word: Str) -> Size? {
  if word.size < 3 { return none }
  full = expanded(word)
  names.find_where(name => name.size >= full.size and name[..full.size].equals_no_case_ascii(full))
}

fn day_of_month(word: Str) -> time.Day? {
  for ending in ordinal_endings {
    if word.strip_suffix(ending) is some(digits)
        and digits.size <= 2
        and digits.parse_digits(10) is some(number) {
      return time.Day.of(number)
    }
  }

  none
}

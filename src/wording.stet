// Reads a date in the words that a letter uses. A word that isn't understood is never skipped,
// since it might change the meaning, as "last" does in "Tuesday last".
import time { Date }
import ./calendar { Pattern }

pub const weekday_names: [Str; 7] = [
  "Monday", "Tuesday", "Wednesday", "Thursday", "Friday", "Saturday", "Sunday",
]

pub type Unreadable =
  | unknown_word(Text)
  | second_value(Text)
  | ambiguous(Text)
  | wrong_weekday(actual: calendar.Weekday)
  | no_such_day

pub fn Unreadable.message(self) -> Text {
  match self {
    :unknown_word(word) => "\"{word}\" isn't a weekday, a day, a month or a four-digit year"
    :second_value(word) => "\"{word}\" gives a part of the date for the second time"
    :ambiguous(word) => "\"{word}\" could mean more than one thing here"
    :wrong_weekday(actual) => "that date was a {weekday_names[actual - 1]}"
    :no_such_day => "the calendar has no such day"
  }
}

const separators = ascii_set(" ,.")
const undated: [Str; 5] = ["n.d.", "n.d", "nd", "undated", "no date"]

const fillers: [Str; 5] = ["the", "of", "on", "this", "day"]
const times_of_day: [Str; 4] = ["morning", "afternoon", "evening", "night"]

const ordinal_endings: [Str; 6] = ["", "st", "nd", "rd", "th", "d"]

// Contractions that were usual in letters, and that aren't just the start of the word.
table expanded(word: Str) -> Str {
  "weds"  => "wednesday"
  "jany"  => "january"
  "feby"  => "february"
  "augt"  => "august"
  "septr" => "september"
  "octr"  => "october"
  "novr"  => "november"
  "decr"  => "december"
  else    => word
}

// The parts may come in any order. Blank text says nothing, and so matches every day.
pub fn read(text: Str) -> Pattern {
  if undated.has(text.trim().lower_ascii()) { return Pattern {} }

  words = text.split_in(separators).filter(word => not word.is_empty())
  var pattern = Pattern {}
  for word in words { add_word(edit pattern, word) }
  if ambiguous_word(words, pattern) is some(word) { fail Unreadable.ambiguous(word) }

  if pattern.first_in(calendar.first_day, calendar.last_day) is none {
    without_weekday = Pattern { ..pattern, weekday: none }
    if pattern.is_full_date()
        and without_weekday.first_in(calendar.first_day, calendar.last_day) is some(day) {
      fail Unreadable.wrong_weekday(calendar.date_of(day).weekday())
    }

    fail Unreadable.no_such_day
  }

  pattern
}

fn add_word(edit pattern: Pattern, word: Str) {
  lower = word.lower_ascii()
  if fillers.has(lower) or times_of_day.has(lower) { return }

  if find_name(weekday_names, lower) is some(index) {
    set_once(edit pattern.weekday, index + 1, word)
  } else if find_name(time.month_names, lower) is some(index) {
    set_once(edit pattern.month, index + 1, word)
  } else if day_of_month(lower) is some(day) {
    set_once(edit pattern.day, day, word)
  } else if lower.size == 4 and lower.parse_digits(10) is some(year) {
    set_once(edit pattern.year, year, word)
  } else if Date.parse(lower) is some(date) {
    set_once(edit pattern.year, date.year, word)
    set_once(edit pattern.month, date.month, word)
    set_once(edit pattern.day, date.day, word)
  } else {
    fail Unreadable.unknown_word(word)
  }
}

// Words that are read count as evidence without asking her, so they have to be beyond doubt. A day
// or a month that's alone may be something else.
fn ambiguous_word(words: [Str], pattern: Pattern) -> Str? {
  is_alone = (pattern.day is none) != (pattern.month is none)

  // "May Day" is a feast.
  if is_alone and words.find_where(word => word.equals_no_case_ascii("day")) is some(at) {
    return words[at]
  }

  if pattern.day is none { return none }
  at = try words.find_where(word => day_of_month(word.lower_ascii()) is not none)

  // The number is a month in "03.1774", and an hour in "Tuesday night, 11".
  may_be_month_or_hour = is_alone
    and words[at].parse_digits(10) is not none
    and (pattern.year is not none or words.any(word => times_of_day.has(word.lower_ascii())))
  if may_be_month_or_hour or may_count_next_word(words, at) { words[at] } else { none }
}

// "3d Tuesday" is in the third week, "12th Night" is a feast, and "3d day" is a Quaker's Tuesday.
// But the number in "May 3d, Tuesday" or "3d day of May" belongs to the month.
fn may_count_next_word(words: [Str], at: Size) -> Bool {
  next = words.get(at + 1)?.lower_ascii() else return false
  is_counted = next is "night" | "day"
    or (day_of_month(words[at].lower_ascii()) is some(1..=5)
      and find_name(weekday_names, next) is not none)
  if not is_counted { return false }

  follows_month = is_month_at(words, if is_word_at(words, at - 1, "the") { at - 2 } else { at - 1 })
  is_day_of_month = next == "day" and is_word_at(words, at + 2, "of") and is_month_at(words, at + 3)
  not follows_month and not is_day_of_month
}

fn is_word_at(words: [Str], at: Int, expected: Str) -> Bool {
  words.get(at) is some(word) and word.equals_no_case_ascii(expected)
}

fn is_month_at(words: [Str], at: Int) -> Bool {
  words.get(at) is some(word) and find_name(time.month_names, word.lower_ascii()) is not none
}

fn set_once<T: Owned>(edit part: T?, take value: T, word: Str) {
  if part is not none { fail Unreadable.second_value(word) }
  part = value
}

// Three letters are enough to tell all the weekdays and months apart.
fn find_name(names: [Str], word: Str) -> Size? {
  if word.size < 3 { return none }
  full = expanded(word)
  names.find_where(name => name.size >= full.size and name[..full.size].equals_no_case_ascii(full))
}

fn day_of_month(word: Str) -> time.Day? {
  for ending in ordinal_endings {
    if word.strip_suffix(ending) is some(digits)
        and digits.size <= 2
        and digits.parse_digits(10) is some(number) {
      return time.Day.of(number)
    }
  }

  none
}

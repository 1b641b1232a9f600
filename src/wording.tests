import random

test "any parts of a date may be missing" {
  expect read("Tuesday") == Pattern { weekday: 2 }
  expect read("March") == Pattern { month: 3 }
  expect read("1774") == Pattern { year: 1774 }
  expect read("Sunday evening, the 22d") == Pattern { weekday: 7, day: 22 }
  expect read("Feby. 29th") == Pattern { day: 29, month: 2 }
  expect read(each("", "  ", "n.d.", "Undated", "no date")) == Pattern {}
}

test "a full date may be written in many ways" {
  text = each(
    "5 March 1774",
    "March 5, 1774",
    "1774 MAR. 05",
    "this 5th day of March 1774",
    "1774-03-05",
  )
  expect read(text) == Pattern { day: 5, month: 3, year: 1774 }
}

test "each name and its abbreviation are read" {
  for index, name in weekday_names {
    expect read(name).weekday == index + 1 and read(name[..3]).weekday == index + 1
  }

  for index, name in time.month_names {
    expect read(name).month == index + 1 and read(name[..3]).month == index + 1
  }

  expect ["Jany", "Feby", "Augt", "Septr", "Octr", "Novr", "Decr"].map(
    word => read(word).month else 0
  ) == [1, 2, 8, 9, 10, 11, 12]
}

test "any of a day's parts, in any order and spelling, are read as just those parts" (
  day: calendar.Day,
  seed: u64,
) {
  var rng = random.new(seed), words = List<Text>(), expected = Pattern {}
  date = calendar.date_of(day)
  weekday = spelled(weekday_names[date.weekday() - 1], edit rng)
  if rng.below(2) == 0 {
    expected.weekday = date.weekday()
    words.push(weekday)
  }

  day_style = rng.below(4)
  number = ["{date.day}", date.day.zero_pad(2), "the {date.day}th", "{date.day}d"][day_style]
  if rng.below(2) == 0 {
    expected.day = date.day
    words.push(number)
  }

  month = spelled(time.month_names[date.month - 1], edit rng)
  if rng.below(2) == 0 {
    expected.month = date.month
    words.push(month)
  }

  if rng.below(2) == 0 {
    expected.year = date.year
    words.push(date.year.zero_pad(4))
  }

  rng.shuffle(edit words)
  separator = [" ", ", ", ". "][rng.below(3)]
  has_bare_number = expected.day is not none and day_style < 2
  if has_bare_number and expected.month is none and expected.year is not none {
    expect read(words.join(separator)) fails :ambiguous(_)  // The number may be a month.
  } else if date.day <= 5
      and words.find(number) is some(at)
      and words.get(at + 1) == weekday
      and words.get(at - 1) != month {
    expect read(words.join(separator)) fails :ambiguous(_)  // It may count the weekdays.
  } else {
    expect read(words.join(separator)) == expected
  }

  // A word that isn't understood is never skipped, wherever it comes.
  words.insert(rng.below(words.size + 1), ["last", "next", "before", "after", "O.S"][rng.below(5)])
  expect read(words.join(separator)) fails :unknown_word(_)
}

fn spelled(name: Str, edit rng: random.Rng) -> Text {
  start = name[..3 + rng.below(name.size - 2)]
  [start, start.upper_ascii(), start.lower_ascii()][rng.below(3)]
}

test "words that might change the meaning aren't guessed at" {
  text = each(
    "Tuesday last",
    "before March",
    "5/3/1774",
    "March 74",
    "March '12",
    "1705/6",
    "Ma",
    "0",
    "März",
  )
  expect read(text) fails :unknown_word(_)
  expect read(each("March April", "5 March 12", "1774 1775", "Mon Tue")) fails :second_value(_)
}

test "a date that never was is unreadable" {
  expect read("Tuesday 5 March 1774") fails :wrong_weekday(6)
  expect read(each("30 February", "29 Feb 1800", "31 April 1774")) fails :no_such_day
}

test "whatever is read has a possible day" (text: Text) {
  pattern = read(text) catch _ { return }
  expect pattern.first_in(calendar.first_day, calendar.last_day) is not none
}

test "a number or a feast that only looks like a day or a month is left for her to read" {
  text = each("03.1774", "1774 12", "Tuesday night, 11", "3d day", "12th Night", "May Day 1774")
  expect read(text) fails :ambiguous(_)
}

test "a refusal names the word at fault, and a doubt comes before a day that the calendar lacks" {
  for (text, message) in [
    ("3d day", `"day" could mean more than one thing here`),
    ("3d day, March 1774", `"3d" could mean more than one thing here`),
    ("31st Night, April 1774", `"31st" could mean more than one thing here`),
    ("3d Tuesday last", `"last" isn't a weekday, a day, a month or a four-digit year`),
    ("May June last", `"June" gives a part of the date for the second time`),
  ] {
    expect read(text) fails why and why.message() == message
  }
}

test "the same words are read where there's no doubt" {
  expect read(each("Tuesday 12", "Tuesday night, the 12th")) == Pattern { weekday: 2, day: 12 }
  expect read(each("12 May, night", "12th day of May")) == Pattern { day: 12, month: 5 }
  expect read("this day") == Pattern {}
}

test "a number that may count weekdays, or name a day or a night, is left for her to read" {
  text = each(
    "the 3d Tuesday of May 1774",
    "2d Tuesday of March",
    "1st Monday",
    "3 Tuesday May 1774",
    "May 1774, 3d Tuesday",
    "3d mon. 1774",
    "12th Night, January 1774",
    "3d day, March 1774",
  )
  expect read(text) fails :ambiguous(_)
}

test "a day that's plainly the month's is read, even beside a weekday, a day or a night" {
  text = each(
    "Tuesday 3d May 1774",
    "May 3d, Tuesday, 1774",
    "May the 3d, Tuesday, 1774",
    "3 May 1774, Tuesday",
    "this 3d day of May 1774",
    "May 3d, night, 1774",
    "Tuesday night, 3 May 1774",
  )
  expect read(text) is Pattern { day: 3, month: 5, year: 1774, .. }
  expect read("17th, Tuesday, May 1774") == Pattern { weekday: 2, day: 17, month: 5, year: 1774 }
}

// She isn't asked about what's read, so it has to be right whichever custom the writer followed.
test "words that are read never rule out the day that the writer meant" (day: calendar.Day) {
  date = calendar.date_of(day)
  (weekday, year) = (weekday_names[date.weekday() - 1], date.year.zero_pad(4))
  (dot, hour) = (each(".", " ", ". "), 1 + date.year % 12)
  month = time.month_names[date.month - 1]
  week = "{(date.day + 6) / 7}{each("", "d", "th")}"
  quaker_day = date.weekday() % 7 + 1  // Quakers numbered the days of the week from Sunday.
  for text in [
    "{weekday}{dot}{date.day}",
    "{weekday} night{dot}{date.day}th{dot}{year}",
    "{date.month}{dot}{year}",
    "{year}{dot}{date.month.zero_pad(2)}",
    "{date.day}{dot}{date.month}{dot}{year}",
    "{date.month}{dot}{date.day}",
    "{weekday} {date.month}{dot}{year}",
    "{weekday} night{dot}{hour}",
    "{weekday}{dot}{hour} this morning",
    "{quaker_day}th day",
    "{quaker_day}th day evening{dot}{year}",
    "{quaker_day}th day{dot}{month}{dot}{year}",
    "{month}{dot}{year}{dot}{quaker_day} day night",
    "{week} {weekday}",
    "the {week} {weekday} of {month}",
    "on the {week} {weekday[..3]}{dot}{month}{dot}{year}",
    "{month}{dot}{year}{dot}{week} {weekday} evening",
  ] {
    pattern = read(text) catch _ { continue }
    expect pattern.matches(day)
  }

  for feast in ["May Day", "12th Night", "12th day", "Lady Day"] {
    expect read("{feast}{dot}{year}") fails
    expect read("{feast}{dot}January{dot}{year}") fails
  }
}

// Every way to put up to `count` of the words in a row, with a space on each side of each.
fn phrases_of(words: [Str], count: Int) -> List<Text> {
  var phrases: List<Text> = [" "]
  if count == 0 { return phrases }
  for word in words {
    for rest in phrases_of(words.filter(other => other != word), count - 1) {
      phrases.push(" {word}{rest}")
    }
  }

  phrases
}

// The three kinds of doubt in README.md, for a phrase that has N for the number and W for the
// weekday.
fn needs_reading(phrase: Str, number: Int, is_bare: Bool) -> Bool {
  if not phrase.contains("May") {
    if phrase.contains("day") { return true }
    if is_bare and (phrase.contains("1774") or phrase.contains("night")) { return true }
  }

  if ["May N", "May the N", "N day of May"].any(shape => phrase.contains(shape)) { return false }
  phrase.contains("N night") or phrase.contains("N day") or (number <= 5 and phrase.contains("N W"))
}

test "whatever words are around a number, it needs a reading just when the rule says so" {
  (number, ending) = (each(1, 5, 6, 31), each("", "th"))
  weekday = calendar.date_of(calendar.on(1774, 5, number)).weekday()
  for phrase in phrases_of(["N", "W", "May", "1774", "the", "of", "day", "night"], 5) {
    if not phrase.contains("N") { continue }
    text = phrase.replace("N", "{number}{ending}").replace("W", weekday_names[weekday - 1])
    for spelling in [text, text.upper_ascii().replace(" ", ",.")] {
      if needs_reading(phrase, number, ending.is_empty()) {
        expect read(spelling) fails :ambiguous(_)
      } else {
        expect read(spelling).day == number
      }
    }
  }
}

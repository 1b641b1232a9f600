// The second model. Where the first, in model.tests, tries every dating of a few days, this one
// narrows ranges that span years, and has readings and open sides. It has a calendar of its own,
// and reads each day back from the words that she sees.
//
// It takes the ties between letters, and its random changes, from the first. Keep the two ways of
// dating apart, so that one slip can't change both.
import random
import ./collection { Collection, Conflict }
import ./dates
import ./evidence
import ./listing
import ./model { Rule, Way, changed_at_random, followed_by, letter_rows, rules_of }
import ./network { Subject }
import ./outline { Letter, Limits, Outline, Route, outline_of }

const months: [Str; 12] = [
  "Jan", "Feb", "Mar", "Apr", "May", "Jun", "Jul", "Aug", "Sep", "Oct", "Nov", "Dec",
]

const weekdays: [Str; 7] = ["Mon", "Tue", "Wed", "Thu", "Fri", "Sat", "Sun"]

// In a date that's only partly given, the rest is 0.
data Parts { year: Int = 0, month: Int = 0, day: Int = 0, weekday: Int = 0 }

// In the model, a day is a position in this list.
const almanac: List<Parts> = every_day()

// 1 January 1740 was a Friday.
fn every_day() -> List<Parts> {
  var days = List<Parts>()
  for year in 1740..1810 {
    february = if year % 4 == 0 and year != 1800 { 29 } else { 28 }
    for index, length in [31, february, 31, 30, 31, 30, 31, 31, 30, 31, 30, 31] {
      for day in 1..=length {
        days.push(Parts { year, month: index + 1, day, weekday: (days.size + 4) % 7 + 1 })
      }
    }
  }

  days
}

data Writing { written: Text, read_as: Text = "", is_full: Bool = false, days: List<Int> }

const writings: List<Writing> = [
  Writing { written: "", days: fitting(Parts {}) },
  Writing { written: "n.d.", days: fitting(Parts {}) },
  Writing { written: "Tuesday", days: fitting(Parts { weekday: 2 }) },
  Writing { written: "March", days: fitting(Parts { month: 3 }) },
  Writing { written: "the 31st", days: fitting(Parts { day: 31 }) },
  Writing { written: "1772", days: fitting(Parts { year: 1772 }) },
  Writing {
    written: "Sunday, Feby. 1776",
    days: fitting(Parts { year: 1776, month: 2, weekday: 7 }),
  },
  Writing {
    written: "Decr. 30th 1773",
    is_full: true,
    days: fitting(Parts { year: 1773, month: 12, day: 30 }),
  },
  Writing {
    written: "6 March 1774",
    is_full: true,
    days: fitting(Parts { year: 1774, month: 3, day: 6 }),
  },
  Writing {
    written: "Christmas Eve",
    read_as: "24 December",
    days: fitting(Parts { month: 12, day: 24 }),
  },
  Writing {
    written: "Lady Day last",
    read_as: "25 March 1775",
    days: fitting(Parts { year: 1775, month: 3, day: 25 }),
  },
  Writing {
    written: "5 January 1773",
    read_as: "5 January 1774",
    days: fitting(Parts { year: 1774, month: 1, day: 5 }),
  },
  Writing {
    written: "9 June 1772",
    read_as: "9 June 1772",
    days: fitting(Parts { year: 1772, month: 6, day: 9 }),
  },
  Writing { written: "1 May 1775", read_as: "Friday", days: fitting(Parts { weekday: 5 }) },
  Writing { written: "Monday", read_as: "October", days: fitting(Parts { month: 10 }) },
]

const not_before: List<(Text, Int)> = [
  ("1771", day_of(1771, 1, 1)),
  ("December 1773", day_of(1773, 12, 1)),
]

const not_after: List<(Text, Int)> = [
  ("April 1774", day_of(1774, 4, 30)),
  ("1776", day_of(1776, 12, 31)),
]

const mail_times: [Int; 5] = [0, 1, 9, 45, 370]

fn fitting(given: Parts) -> List<Int> {
  var days = List<Int>()
  for at, date in almanac {
    if (given.year == 0 or given.year == date.year)
        and (given.month == 0 or given.month == date.month)
        and (given.day == 0 or given.day == date.day)
        and (given.weekday == 0 or given.weekday == date.weekday) {
      days.push(at)
    }
  }

  days
}

fn day_of(year: Int, month: Int, day: Int) -> Int {
  almanac.partition_point(date => (date.year, date.month, date.day) < (year, month, day))
}

fn writing_of(letter: Letter) -> read Writing {
  writings.first_where(writing => writing.written == letter.written) else panic("it's listed")
}

fn letter_at(outline: Outline, row: Size) -> Letter {
  :letter(letter) = outline.rows[row].item else panic("it's a letter")
  letter.value
}

// The days from `from` to `to` that a letter's date allows.
fn between(letter: Letter, from: Int, to: Int) -> [Int] {
  days = writing_of(letter).days[..]
  later = days[days.partition_point(day => day < from)..]
  later[..later.partition_point(day => day <= to)]
}

data Ends { first: Int, last: Int }

// Narrows each row's range by one rule at a time, until none narrows any further. Returns none if
// that leaves one of these letters with no day.
fn narrowed(outline: Outline, letters: [Size]) -> List<Ends>? {
  var ends = List.filled(outline.rows.size, Ends { first: 0, last: almanac.size - 1 })
  for row in letters {
    for limits in [letter_at(outline, row).limits, outline.limits] {
      for (words, day) in not_before {
        if limits.not_before == words { ends[row].first = max(ends[row].first, day) }
      }

      for (words, day) in not_after {
        if limits.not_after == words { ends[row].last = min(ends[row].last, day) }
      }
    }
  }

  rules = rules_of(outline, letters)
  loop {
    was = copy ends
    for row in letters {
      days = between(letter_at(outline, row), ends[row].first, ends[row].last)
      ends[row] = Ends { first: try days.first(), last: try days.last() }
    }

    for rule in rules {
      ends[rule.later].first = max(ends[rule.later].first, ends[rule.earlier].first + rule.gap)
      ends[rule.earlier].last = min(ends[rule.earlier].last, ends[rule.later].last - rule.gap)
    }

    if ends == was { return ends }
  }
}

// Every year in the evidence is in the 1770s, and ten letters can't carry a limit as far as 1760 or
// 1790. So a range that gets past those is only stopped by the end of the almanac.
fn open_ended(ends: Ends) -> (Int?, Int?) {
  (
    if almanac[ends.first].year < 1760 { none } else { ends.first },
    if almanac[ends.last].year > 1790 { none } else { ends.last },
  )
}

// Reads "Tue 8 Mar 1774", or the start of a range such as "8" or "8 Mar", which takes the rest from
// the range's end.
fn read_day(text: Str, end: Parts = Parts {}) -> Int {
  var words = text.words().list()
  weekday = weekdays.find(words[0])
  if weekday is not none { _ = words.remove(0) }
  year = if words.size > 2 { number(words[2]) } else { end.year }
  month = if words.size > 1 {
    (months.find(words[1]) else panic("no such month")) + 1
  } else {
    end.month
  }

  day = day_of(year, month, number(words[0]))
  expect words.size <= 3 and (weekday is none or weekday == almanac[day].weekday - 1)
  day
}

fn number(text: Str) -> Int { text.to_int() else panic("{text} isn't a number") }

fn read_range(text: Str) -> (Int?, Int?) {
  if text == "date unknown" { return (none, none) }
  if text.strip_prefix("not before ") is some(day) { return (read_day(day), none) }
  if text.strip_prefix("not after ") is some(day) { return (none, read_day(day)) }

  (start, end) = text.cut_text("–")
  last = read_day(end else start)
  (read_day(start, almanac[last]), last)
}

fn check_shown(collection: Collection, subject: Subject, ends: Ends) {
  (written, shown) = (subject.letter.written, dates.shown(collection, subject))
  if writing_of(subject.letter.value).is_full {
    expect shown == written
  } else {
    (before, some(inferred)) = shown.cut('[') else panic("{shown} has no brackets")
    expect before.trim_end() == written and inferred.ends_with("]")
    expect read_range(inferred.trim_suffix("]")) == open_ended(ends)
  }
}

// Brackets hold only a reading or days that were worked out. Outside them, the only dates are the
// ones that she entered, and words that have a reading are only quoted just before it.
fn check_brackets(line: Str) {
  var outside = ""
  for index, piece in line.split('[').list() {
    (inside, rest) = piece.cut(']')
    expect (rest is none) == (index == 0)
    outside.add(rest else inside)
    if index > 0 and not writings.any(writing => writing.read_as == inside) {
      for day in inside.split(',') { _ = read_day(day) }
    }
  }

  for writing in writings {
    quoted = "\"{writing.written}\""
    outside = if writing.read_as.is_empty() {
      outside.replace("ated {quoted}", "").replace("fit {quoted}", "")
    } else {
      outside.replace("Dated {quoted}, read as", "")
    }

    if writing.is_full { outside = outside.replace("({writing.written})", "") }
  }

  for (words, _) in not_before { outside = outside.replace("not before {words}", "") }
  for (words, _) in not_after { outside = outside.replace("not after {words}", "") }
  for days in mail_times { outside = outside.replace("allowing {days} day", "") }
  for word in outside.words() {
    expect word.starts_with("#") or not word.bytes.any(byte => byte.is_digit())
    expect not months.any(name => word.contains(name))
      and not weekdays.any(name => word.contains(name))
  }
}

// Returns what's between the two, if the line has the first.
fn words_between(line: Str, start: Str, end: Str) -> Str? {
  (_, rest) = line.cut_text(start)
  (try rest).cut_text(end).0
}

// Each limit in a letter's evidence is the model's, and so is each list of days.
fn check_evidence(outline: Outline, row: Size, ends: [Ends], lines: [Text]) {
  letter = letter_at(outline, row)
  days = between(letter, ends[row].first, ends[row].last)
  if writing_of(letter).days.size == 1 {
    expect lines.size == 1
    return
  }

  (first, last) = open_ended(ends[row])
  expect words_between(lines[1], "Not before [", "]").map(day => read_day(day)) == first
  expect words_between(lines[2], "Not after [", "]").map(day => read_day(day)) == last
  for line in lines[1..3] { check_tie(outline, row, ends, line) }

  has_gaps =
    first is not none and last is not none and days.size <= ends[row].last - ends[row].first
  expect lines.size == if has_gaps { 4 } else { 3 }
  if has_gaps and words_between(lines[3], "Possible days: [", "]") is some(listed) {
    expect listed.split(',').map(day => read_day(day)) == days
  }
}

// A neighbor that's cited is tied to the letter in the way that's said, and has the date that's
// said.
fn check_tie(outline: Outline, row: Size, ends: [Ends], line: Str) {
  letters = letter_rows(outline)
  for (verb, is_earlier, way) in [
    ("it answers #", true, Way.answers),
    ("it's answered by #", false, Way.answers),
    ("it mentions #", true, Way.mentions),
    ("it's mentioned in #", false, Way.mentions),
    ("it comes after #", true, Way.ordered),
    ("it comes before #", false, Way.ordered),
  ] {
    cited = words_between(line, verb, ")") else continue
    (digits, some(date)) = cited.cut_text(" (") else panic("{cited} has no date")
    other = letters.first_where(each => letter_at(outline, each).number == number(digits))
      else panic("{cited} isn't a letter")
    (earlier, later) = if is_earlier { (other, row) } else { (row, other) }
    gap = words_between(line, "allowing ", " ").map(days => number(days)) else 0

    // The model has a pair's rules in the order that they're preferred.
    expect rules_of(outline, letters)
        .first_where(rule => rule.earlier == earlier and rule.later == later)
      == Rule { earlier, later, gap, way }

    writing = writing_of(letter_at(outline, other))
    if writing.is_full {
      expect date == writing.written
    } else {
      day = words_between(date, if is_earlier { "not before [" } else { "not after [" }, "]")
      expect day.map(words => read_day(words))
        == if is_earlier { ends[other].first } else { ends[other].last }
    }
  }
}

// Each letter is named and has a line, and all but the last can be dated as those lines say.
fn check_refusal(outline: Outline, conflict: Conflict) {
  (named, lines) = (conflict.letters(), evidence.for_conflict(outline, conflict))
  ends = narrowed(outline, named[..named.size - 1].map(subject => subject.row))
    else panic("more letters were named than it takes")
  expect lines.size == named.size
  for index, subject in named {
    (name, line) = ("#{subject.letter.number}", lines[index])
    expect evidence.conflict_summary(conflict).split_in(ascii_set(" ,")).has(name)
    expect line.starts_with("{name}.")
    if words_between(line, "Not before [", "]") is some(day) {
      expect read_day(day) == ends[subject.row].first
    }

    check_tie(outline, subject.row, ends, line)
    check_brackets(line)
  }
}

// Lists the row, after any that it has to follow and that are still to come in `by_date`.
fn bring_forward(rules: [Rule], by_date: [Size], row: Size, edit listed: List<Size>) {
  if listed.has(row) { return }
  followed = followed_by(rules, row)
  for other in by_date {
    if followed.has(other) { bring_forward(rules, by_date, other, edit listed) }
  }

  listed.push(row)
}

// The listing has each letter once, with its date, by earliest day. Those with only a latest day
// come first, by that day. One with no limits comes just before the first of these that must follow
// it, or else last. So does one that shares a day with a letter above it that must follow it.
// Several in one place are as they are in the outline.
fn check_listing(collection: Collection, letters: [Size], ends: [Ends]) {
  rules = rules_of(collection.outline, letters)
  opens = letters.filter(row => open_ended(ends[row]).0 is none)
  limited = opens
      .filter(row => open_ended(ends[row]).1 is not none)
      .sorted_by(row => ends[row].last)
    + letters.filter(row => not opens.has(row)).sorted_by(row => ends[row].first)

  by_date = limited + letters.filter(row => not limited.has(row))
  var expected = List<Size>()
  for row in by_date { bring_forward(rules, by_date, row, edit expected) }

  listed = listing.order(collection)
  expect listed == expected

  // No letter is listed after one that has to follow it.
  for rule in rules {
    expect listed[..listed.find(rule.later) else panic("it's listed")].has(rule.earlier)
  }

  headings = listed.map(row => {
    subject = collection.subject(row) else panic("it's a letter")
    "#{subject.letter.number}  {dates.shown(collection, subject)}"
  })

  expect listing.text(collection)
      .lines()
      .filter(line => line.starts_with("#"))
      .map(line => copy line)
    == headings
}

// Returns a bundle's end, given that end of each of its letters.
fn covering_end(outline: Outline, days: [(Size, Int?)], is_first: Bool) -> Text {
  known = days.filter_map(((_, day)) => day).sorted()
  if known.size < days.size { return "?" }

  end = known[if is_first { 0 } else { known.size - 1 }]
  words = "{almanac[end].day} {months[almanac[end].month - 1]} {almanac[end].year}"
  is_written = days.any(((row, day)) => day == end and writing_of(letter_at(outline, row)).is_full)
  if is_written { words } else { "[{words}]" }
}

// The listing ends with an entry for each bundle, which covers the letters that are filed in it.
fn check_bundles(collection: Collection, letters: [Size], ends: [Ends]) {
  outline = collection.outline
  var expected = ""
  for at, row in outline.rows {
    :bundle(name) = row.item else continue
    filed = letters.filter(each => model.holders(outline.rows, each).has(at))
    if filed.is_empty() {
      expected.add("    {name}: no letters\n")
      continue
    }

    first = covering_end(outline, filed.map(each => (each, open_ended(ends[each]).0)), true)
    last = covering_end(outline, filed.map(each => (each, open_ended(ends[each]).1)), false)
    shown = if first == last and first != "?" { first } else { "{first} – {last}" }
    expected.add("    {name}: {shown}\n")
  }

  text = listing.text(collection)
  (_, entries) = text.cut_text("\n\nBundles\n")
  expect if expected.is_empty() { entries is none } else { entries == expected }
}

// A letter's entry has each of its cross-references once, and no others.
fn check_references(outline: Outline, letter: Letter, lines: [Text]) {
  var expected = List<Text>()
  for reference in outline.references {
    (own, passive) = if reference.kind is :answers {
      ("Answers", "Answered by")
    } else {
      ("Mentions", "Mentioned in")
    }

    if reference.from == letter.number { expected.push("{own} #{reference.to}.") }
    if reference.to == letter.number { expected.push("{passive} #{reference.from}.") }
  }

  expect lines.filter(line => line.starts_with("Answer") or line.starts_with("Mention")).sorted()
    == expected.sorted()
}

// Returns whether the outline was accepted.
fn agrees_with_model(outline: Outline) -> Bool {
  letters = letter_rows(outline)
  accepted = model.unless_circle(outline) catch Conflict(conflict) {
    expect narrowed(outline, letters) is none
    named = conflict.letters().map(subject => subject.row)
    expect narrowed(outline, named) is none
    for spared in named {
      expect narrowed(outline, named.filter(row => row != spared)) is not none
    }

    check_refusal(outline, conflict)
    return false
  }

  collection = accepted else return false
  ends = narrowed(outline, letters) else panic("a conflict was accepted")
  for row in letters {
    subject = collection.subject(row) else panic("it's a letter")
    check_shown(collection, subject, ends[row])
    check_evidence(outline, row, ends, evidence.for_letter(collection, subject))
    details = listing.details(collection, subject)
    check_references(outline, subject.letter.value, details)
    for line in details { check_brackets(line) }
  }

  check_listing(collection, letters, ends)
  check_bundles(collection, letters, ends)
  true
}

fn random_limits(edit rng: random.Rng) -> Limits {
  Limits {
    not_before: not_before.get(rng.below(10))?.0 else "",
    not_after: not_after.get(rng.below(10))?.0 else "",
  }
}

test "what she reads is just what the model gives, over years and with open sides" (seed: u64) {
  var rng = random.new(seed), outline = Outline.new()
  _ = outline.apply(:describe("", random_limits(edit rng)))
  for _ in 0..70 {
    writing = writings[rng.below(writings.size)]
    letter = Letter {
      written: writing.written,
      read_as: writing.read_as,
      limits: random_limits(edit rng),
    }

    days = mail_times[rng.below(mail_times.size)]
    changed = changed_at_random(outline, letter, days, edit rng) else continue
    if agrees_with_model(changed) { outline = changed }
  }
}

// Ten letters, most with little or no date, in nested bundles and exchanges.
fn random_sketch(edit rng: random.Rng) -> Text {
  var sketch = "", is_letter_at_depth = List<Bool>(), count = 0
  while count < 10 {
    if rng.below(2) == 0 {
      is_letter_at_depth.truncate(rng.below(is_letter_at_depth.size + 1))
    }

    is_letter = is_letter_at_depth.last() == true or rng.below(3) > 0
    written = writings[if rng.below(4) == 0 { 1 + rng.below(8) } else { 1 + rng.below(4) }].written
    sketch.add("  ".repeat(is_letter_at_depth.size))
    sketch.add(if is_letter { "{written}\n" } else { ["> A\n", "+ B\n"][rng.below(2)] })
    is_letter_at_depth.push(is_letter)
    if is_letter { count += 1 }
    if is_letter and rng.below(4) > 0 { _ = is_letter_at_depth.pop() }
  }

  sketch
}

// A file that was edited by hand may have several circles and conflicts at once.
test "it agrees with the model when many cross-references come at once" (seed: u64) {
  var rng = random.new(seed), outline = outline_of(random_sketch(edit rng))
  _ = outline.apply(:set_route(Route { from: "", to: "", days: mail_times[rng.below(4)] }))
  allows_circles = rng.below(3) == 0
  for _ in 0..rng.below(30) {
    reference = model.random_reference(outline, edit rng) else panic("there are letters")
    var changed = copy outline
    _ = changed.apply(:set_reference(reference))
    is_allowed = if allows_circles {
      reference.from != reference.to
    } else {
      not model.has_circle(changed, letter_rows(changed))
    }

    if is_allowed { outline = changed }
  }

  _ = agrees_with_model(outline)
}

// Says in sentences why a letter has its range, and why a change was refused.
import ./calendar { Day }
import ./circles { Circle, Step }
import ./clues { Side }
import ./collection { Collection, Conflict, Limit, Range, Tie }
import ./dates
import ./network { Subject }
import ./outline { BadReference, Item, Letter, Limits, Number, Outline, Place, Reference }
import ./references { Relation }
import ./rules/own_date
import ./rules/range_words

// With more possible days than this, they're described and not listed.
const max_listed_days = 6

pub fn name(letter: Letter) -> Text {
  if letter.title.is_blank() { "#{letter.number}" } else { "#{letter.number} {letter.title}" }
}

pub fn item_name(item: Item) -> Text {
  match item {
    :letter(letter) => "#{letter.number}"
    :bundle(title) => "\"{title}\""
  }
}

// A place beside a reply makes another reply, which is evidence, so its name says that.
pub fn place_name(outline: Outline, place: Place) -> Text {
  reply = outline.answered_at(place).map(answered => "in reply to #{answered.number}")
  also = if reply is some(text) { ", {text}" } else { "" }
  match place {
    :at_end => "on its own"
    :before(row) => "before {item_name(outline.rows[row].item)}{also}"
    :after(row) => "after {item_name(outline.rows[row].item)}{also}"
    :inside(row) => reply else "in {item_name(outline.rows[row].item)}"
  }
}

pub fn numbers(subjects: [Subject]) -> Text {
  joined(subjects.map(subject => subject.letter.number))
}

// Names the first few of the letters, as in "#3, #4, #5, #6 and 20 more".
pub fn few_numbers(subjects: [Subject]) -> Text {
  if subjects.size <= 5 { return numbers(subjects) }
  "{subjects[..4].map(subject => "#{subject.letter.number}").join(", ")} and {subjects.size - 4} more"
}

// Returns "#1, #2 and #3".
fn joined(letters: [Number]) -> Text {
  names = letters.map(number => "#{number}")
  if names.size < 2 { return names.join("") }
  "{names[..names.size - 1].join(", ")} and {names[names.size - 1]}"
}

pub fn for_letter(collection: Collection, subject: Subject) -> List<Text> {
  var lines: List<Text> = ["{writing(subject.letter)}."]
  if subject.clues.pattern.is_full_date() { return lines }

  range = collection.range(subject)
  for side in Side.all {
    if range.end(side) is not none {
      limit = collection.limit(subject, side)
      lines.push(limit_sentence(collection.outline, limit) + origin_sentence(collection, limit))
    } else {
      lines.push("Nothing says how {if side is :earliest { "early" } else { "late" }} it is.")
    }
  }

  if gaps_sentence(collection, subject, range) is some(sentence) { lines.push(sentence) }
  lines
}

// Returns a line for each cross-reference that the letter is at either end of.
pub fn references_of(collection: Collection, letter: Number) -> List<Text> {
  collection.web.of_letter(collection.outline, letter)
    .map(reference => reference_line(reference, letter))
}

// Words a cross-reference as it's seen from one of its letters.
pub fn reference_line(reference: Reference, letter: Number) -> Text {
  words = match reference.kind {
    :answers if reference.from == letter => "Answers #{reference.to}"
    :answers => "Answered by #{reference.from}"
    :mentions if reference.from == letter => "Mentions #{reference.to}"
    :mentions => "Mentioned in #{reference.from}"
  }

  if reference.note.is_blank() { "{words}." } else { "{words} ({reference.note})." }
}

pub fn reference_summary(bad: BadReference) -> Text {
  match bad {
    :no_such_letter(reference, number) =>
      "#{reference.from} {reference.kind.name} #{reference.to}, but there's no letter #{number}."
    :repeated(reference) => "#{reference.from} has two cross-references to #{reference.to}."
    :still_joined(number, others) =>
      "#{number} can't be deleted while it's cross-referenced with {joined(others.sorted())}."
  }
}

pub fn circle_summary(circle: Circle) -> Text {
  letters = numbers(from_lowest(circle).map(step => step.subject))
  whom = if circle.steps.size == 1 { "itself" } else { "one another" }
  "There would be a circle: {letters} would have to follow {whom}."
}

// Returns a line for each letter in the circle.
pub fn for_circle(circle: Circle) -> List<Text> {
  from_lowest(circle).map(step => {
    last = "#{step.last.letter.number}"
    "{name(step.subject.letter.value)}: {relation_clause(:earliest, step.relation, last)}."
  })
}

fn from_lowest(circle: Circle) -> List<Step> {
  first = circle.steps.find_min_by(step => step.subject.letter.number) else panic("it has a letter")
  circle.steps[first..] + circle.steps[..first]
}

pub fn conflict_summary(conflict: Conflict) -> Text {
  if conflict.steps.is_empty() {
    return "#{conflict.stuck.letter.number} would have no possible day."
  }

  "{numbers(conflict.letters())} would conflict, leaving no possible day."
}

// Returns a line for each letter in the conflict. `outline` is the one that was refused.
pub fn for_conflict(outline: Outline, conflict: Conflict) -> List<Text> {
  var lines =
    conflict.steps.map(step => "{name(step.subject.letter.value)}. {limit_sentence(outline, step)}")

  stuck = conflict.stuck
  var own: List<Text> = [writing(stuck.letter.value)]
  for (limits, whose) in [(stuck.letter.limits, "It"), (outline.limits, "The collection")] {
    if not limits.not_before.is_blank() { own.push("{whose} is not before {limits.not_before}") }
    if not limits.not_after.is_blank() { own.push("{whose} is not after {limits.not_after}") }
  }

  if conflict.tie is some(tie) { own.push("Yet {tie_clause(stuck, :earliest, tie)}") }
  lines.push("{name(stuck.letter.value)}. {own.join(". ")}.")
  lines
}

fn writing(letter: Letter) -> Text {
  // The letter's words are in quotes, and her reading is in brackets.
  claim if not letter.written.is_blank() {
    quoted = `Dated "`.bytes + letter.written.bytes + `"`
    result
      == if letter.read_as.is_blank() {
        quoted
      } else {
        quoted + ", read as [" + letter.read_as + "]"
      }
  }

  if letter.written.is_blank() { return "No date is written on it" }
  reading = if letter.read_as.is_blank() { "" } else { ", read as [{letter.read_as}]" }
  "Dated \"{letter.written}\"{reading}"
}

fn bound(side: Side, day: Day) -> Text {
  "{if side is :earliest { "before" } else { "after" }} {dates.bracketed([day])}"
}

fn limit_sentence(outline: Outline, limit: Limit) -> Text {
  (subject, side) = (limit.subject, limit.side)
  tie = limit.tie else {
    if subject.clues.pattern.is_full_date() { return "{writing(subject.letter.value)}." }
    return "Not {bound(side, limit.day)}, from {source_phrase(outline, subject, side)}{fit(limit)}."
  }

  "Not {bound(side, limit.day)}: {tie_clause(subject, side, tie)}{fit(limit)}."
}

// Mentions the letter's own date, if that moved the limit further than its cause did.
fn fit(limit: Limit) -> Text {
  window = limit.subject.clues.window()
  is_earliest = limit.side is :earliest
  reached = if limit.tie is some(tie) {
    gap = tie.relation.gap()
    if is_earliest { tie.day + gap } else { tie.day - gap }
  } else if limit.subject.clues.source(limit.side) is :writing {
    limit.day
  } else {
    if is_earliest { window.from } else { window.to }
  }

  if reached == limit.day { return "" }
  letter = limit.subject.letter.value
  ", and it's {if letter.read_as.is_blank() { "dated" } else { "read as" }} {own_words(letter)}"
}

// The words that a letter's days have to fit. Those that she has overridden are never a reason.
fn own_words(letter: Letter) -> Text {
  claim if not letter.read_as.is_blank() { result == "[" + letter.read_as + "]" }

  if letter.read_as.is_blank() { "\"{letter.written}\"" } else { "[{letter.read_as}]" }
}

fn source_phrase(outline: Outline, subject: Subject, side: Side) -> Text {
  letter = subject.letter
  match subject.clues.source(side) {
    :writing if letter.read_as.is_blank() => "the date written on #{letter.number}"
    :writing => "the reading of #{letter.number}'s date"
    :own_limit => {
      because = if letter.because.is_blank() { "" } else { ": {letter.because}" }
      "the limit entered for #{letter.number} ({limit_words(letter.limits, side)}{because})"
    }
    :collection_limit => "the collection's limit ({limit_words(outline.limits, side)})"
    :nothing => "the calendar's own limit"
  }
}

fn limit_words(limits: Limits, side: Side) -> Text {
  if side is :earliest { "not before {limits.not_before}" } else { "not after {limits.not_after}" }
}

// A neighbor's date is only bare if the letter itself gives it in full, and has no reading.
spec fn citation(side: Side, tie: Tie) -> [u8] {
  letter = tie.other.letter.value
  when = if own_date.is_written_in_full(letter) {
    letter.written.bytes
  } else {
    (if side is :earliest { "not before [" } else { "not after [" }).bytes
      + range_words.with_weekday(tie.day)
      + "]"
  }

  "#".bytes + signed_decimal(letter.number) + " (" + when + ")"
}

fn cite(side: Side, tie: Tie) -> Text {
  claim result == citation(side, tie)

  when = if dates.is_dated_in_full(tie.other) {
    tie.other.letter.written
  } else {
    "not {bound(side, tie.day)}"
  }

  "#{tie.other.letter.number} ({when})"
}

// Whatever she read a neighbor's date as, and whatever that overrides, the clause is the same. So
// her reading is never quoted as if the letter showed it, and nor are the words that it replaces.
pub proof fn reading_is_never_quoted(subject: Subject, side: Side, tie: Tie, reread: Subject) {
  require not tie.other.letter.read_as.is_blank() and not reread.letter.read_as.is_blank()
  require reread.letter.value == Letter {
    ..tie.other.letter.value,
    written: reread.letter.written,
    read_as: reread.letter.read_as,
  }

  claim tie_clause(subject, side, tie) == tie_clause(subject, side, Tie { ..tie, other: reread })
}

fn tie_clause(subject: Subject, side: Side, tie: Tie) -> Text {
  claim result.contains(citation(side, tie))

  sent = if side is :earliest { tie.other.letter } else { subject.letter }
  relation_clause(side, tie.relation, cite(side, tie)) + mail_clause(sent.value, tie.relation.gap())
}

// `side` is the one on which the other letter limits this one.
fn relation_clause(side: Side, relation: Relation, other: Str) -> Text {
  match relation {
    :mail(_) if side is :earliest => "it answers {other}"
    :mail(_) => "it's answered by {other}"
    :mention if side is :earliest => "it mentions {other}"
    :mention => "it's mentioned in {other}"
    :order(holder) => {
      among = if holder is :letter(_) { "among the replies to" } else { "in" }
      "it comes {if side is :earliest { "after" } else { "before" }} {other} {among} {item_name(holder)}"
    }
  }
}

pub fn route_name(from: Str, to: Str) -> Text { "{town_name(from)} to {town_name(to)}" }

fn town_name(place: Str) -> Str {
  if place.is_blank() { "(no place)" } else { place }
}

fn mail_clause(sent: Letter, days: Int) -> Text {
  if days == 0 { return "" }
  ", allowing {days.with_noun("day", "days")} for the mail from {route_name(sent.sent_from, sent.sent_to)}"
}

// Says where a limit that came through other letters began.
fn origin_sentence(collection: Collection, limit: Limit) -> Text {
  tie = limit.tie else return ""
  if dates.is_dated_in_full(tie.other) { return "" }
  origin = collection.origin(limit.subject, limit.side)
  " That rests on {source_phrase(collection.outline, origin, limit.side)}."
}

// Says which days in the range are possible, unless they all are.
fn gaps_sentence(collection: Collection, subject: Subject, range: Range) -> Text? {
  (earliest, latest, pattern) = (try range.earliest, try range.latest, subject.clues.pattern)
  has_gaps = if pattern.weekday is none and pattern.day is none {
    pattern.month is not none and latest - earliest > 30
  } else {
    latest > earliest
  }

  if not has_gaps { return none }

  days = collection.possible_days(subject, max_listed_days + 1)
  if days.size > max_listed_days {
    return "In that range, only the days that fit {own_words(subject.letter.value)} are possible."
  }

  "Possible days: {dates.bracketed(days)}."
}

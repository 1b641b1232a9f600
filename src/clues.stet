// What one letter's own evidence says of its date, before its neighbors are counted.
import ./calendar { Day, Pattern, first_day, last_day }
import ./outline { Letter, Limits, Number }
import ./rules/own_date
import ./solver { Window }
import ./wording

pub data Span { from: Day = first_day, to: Day = last_day }

// `pattern` is from her reading if she has given one, and otherwise from the date on the letter.
pub data Clues { pattern: Pattern, own: Span, collection: Span }

pub type Side = earliest | latest

// What a letter's own earliest or latest day rests on.
pub type Source = writing | own_limit | collection_limit | nothing

pub table Field | title: Str {
  written       | "Date as written"
  read_as       | "Read as"
  not_before    | "Not before"
  not_after     | "Not after"
}

pub type Fault =
  | unreadable(wording.Unreadable)
  | has_brackets
  | nothing_written
  | needs_year
  | before_start

// `letter` is none for the collection's own limits.
pub data BadField { letter: Number?, field: Field, fault: Fault }

pub fn BadField.message(self) -> Text {
  reason = match @fault {
    :unreadable(why) if @field is :written =>
      "{why.message()}. Keep the letter's words, and say what they mean under Read as"
    :unreadable(why) => why.message()
    :has_brackets => "square brackets are kept for inferred dates"
    :nothing_written => "this is only for a letter that has a written date"
    :needs_year => "a limit needs a year"
    :before_start => "that's earlier than Not before"
  }

  "{@field.title}: {reason}."
}

// Whether the span has just the days that the limits allow.
pub spec fn spans(span: Span, limits: Limits) -> Bool {
  every day: Day {
    (span.from <= day <= span.to) == own_date.is_within(limits, day)
  }
}

// Whether these are the letter's clues. Only her reading overrides the written words, and then
// nothing is taken from them. Whichever of the two counts can be read.
pub spec fn are_from(clues: Clues, letter: Letter) -> Bool {
  own_date.reading(own_date.words(letter)) == clues.pattern and spans(clues.own, letter.limits)
}

pub fn read(letter: Letter, collection: Span) -> Clues {
  // A written date never looks like an inference.
  claim if succeeds { not letter.written.has('[') and not letter.written.has(']') }
  claim if succeeds { are_from(result, letter) and result.collection == collection }

  // A reading is only for a letter that has a written date.
  claim if succeeds and not letter.read_as.is_blank() { not letter.written.is_empty() }
  claim if fails BadField { fault: :nothing_written, .. } { letter.written.is_blank() }

  Clues { pattern: pattern_of(letter), own: span_of(letter.limits, letter.number), collection }
}

fn pattern_of(letter: Letter) -> Pattern {
  number = letter.number
  if letter.written.has('[') or letter.written.has(']') {
    fail BadField { letter: number, field: :written, fault: :has_brackets }
  }

  if letter.read_as.is_blank() { return read_field(letter.written, number, :written) }

  // Her reading replaces the words, so they aren't read. There only have to be some.
  if is_only_spaces(letter.written) {
    fail BadField { letter: number, field: :read_as, fault: :nothing_written }
  }

  read_field(letter.read_as, number, :read_as)
}

// This isn't `is_blank`. A tab or a no-break space is a word that can't be read, so she's asked for
// a reading of it, and that mustn't then be refused.
fn is_only_spaces(text: Str) -> Bool { text.bytes.all(byte => byte == ' ') }

// A limit such as "March 1774" is taken at its widest.
pub fn span_of(limits: Limits, letter: Number?) -> Span {
  claim if succeeds { spans(result, limits) }
  claim if fails BadField { fault: :before_start, .. } {
    every day: Day { not own_date.is_within(limits, day) }
  }

  from = limit_of(limits.not_before, letter, :not_before).first_in(first_day, last_day)
  to = limit_of(limits.not_after, letter, :not_after).last_in(first_day, last_day)
  (some(first), some(last)) = (from, to) else panic("a date that was read has a possible day")
  if last < first {
    fail BadField { letter, field: :not_after, fault: :before_start }
  }

  Span { from: first, to: last }
}

fn limit_of(text: Str, letter: Number?, field: Field) -> Pattern {
  pattern = read_field(text, letter, field)
  if pattern.year is none and not text.is_blank() {
    fail BadField { letter, field, fault: :needs_year }
  }

  pattern
}

fn read_field(text: Str, letter: Number?, field: Field) -> Pattern {
  wording.read(text) catch why { fail BadField { letter, field, fault: :unreadable(why) } }
}

pub fn Clues.window(self) -> Window {
  Window {
    pattern: @pattern,
    from: max(@own.from, @collection.from),
    to: min(@own.to, @collection.to),
  }
}

// Returns the clue that's tightest on this side. The writing wins a tie.
pub fn Clues.source(self, side: Side) -> Source {
  window = @window()
  has_year = @pattern.year is not none
  match side {
    :earliest if has_year and @pattern.last_in(first_day, window.from - 1) is none => :writing
    :latest if has_year and @pattern.first_in(window.to + 1, last_day) is none => :writing
    :earliest if window.from == first_day => :nothing
    :latest if window.to == last_day => :nothing
    :earliest => if window.from == @own.from { :own_limit } else { :collection_limit }
    :latest => if window.to == @own.to { :own_limit } else { :collection_limit }
  }
}

// What a letter's own evidence says of its date. These terms are only for claims, and they take
// the reading of a date's words as it comes.
import /src/calendar { Day, Pattern }
import /src/outline { Letter, Limits }
import /src/wording

// What the words say, or none if they can't be read.
pub spec fn reading(text: Str) -> Pattern? {
  if wording.read(text) returns parts { parts } else { none }
}

// Her reading, if she has given one, takes the place of the letter's words.
pub spec fn words(letter: Letter) -> Str {
  if letter.read_as.is_blank() { letter.written } else { letter.read_as }
}

pub spec fn pattern(letter: Letter) -> Pattern { reading(words(letter)) else Pattern {} }

// Whether the letter's words give its day, its month and its year, and no reading overrides them.
pub spec fn is_written_in_full(letter: Letter) -> Bool {
  letter.read_as.is_blank()
    and reading(letter.written) is some(shown)
    and shown.day is not none
    and shown.month is not none
    and shown.year is not none
}

// A limit is taken at its widest: any one of the days that it stands for will do.
pub spec fn is_within(limits: Limits, day: Day) -> Bool {
  opaque

  reading(limits.not_before) is some(start)
    and reading(limits.not_after) is some(end)
    and (any earlier: Day { earlier <= day and start.matches(earlier) })
    and any later: Day { day <= later and end.matches(later) }
}

// Whether the day fits the letter's date, the limits entered for it, and the collection's.
pub spec fn allows(letter: Letter, collection: Limits, day: Day) -> Bool {
  pattern(letter).matches(day) and is_within(letter.limits, day) and is_within(collection, day)
}

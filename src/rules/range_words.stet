// How a reader takes the words for a range. These terms are only for claims.
import time { Date }
import /src/calendar { Day }
import /src/wording

// Whether the words give just these ends. An end that's none is left open. The first end may only
// leave out a year or a month that it shares with the last, since that's what a reader supplies.
pub spec fn give(words: [u8], earliest: Day?, latest: Day?) -> Bool {
  match (earliest, latest) {
    (none, none) => words == "date unknown"
    (some(day), none) => words == "not before " + in_full(Date.from_day_number(day))
    (none, some(day)) => words == "not after " + in_full(Date.from_day_number(day))
    (some(first), some(last)) => {
      (from, to) = (Date.from_day_number(first), Date.from_day_number(last))
      words == in_full(from) + " – " + in_full(to)
        or (from.year == to.year and words == without_year(from) + " – " + in_full(to))
        or (from.year == to.year
          and from.month == to.month
          and words == signed_decimal(from.day) + "–" + in_full(to))
        or (first == last and words == with_weekday(first))
    }
  }
}

// As in "Tue 8 Mar 1774".
pub spec fn with_weekday(day: Day) -> [u8] {
  date = Date.from_day_number(day)
  wording.weekday_names[date.weekday() - 1].bytes[..3] + " " + in_full(date)
}

pub spec fn in_full(date: Date) -> [u8] { without_year(date) + " " + signed_decimal(date.year) }

pub spec fn without_year(date: Date) -> [u8] {
  signed_decimal(date.day) + " " + time.month_names[date.month - 1].bytes[..3]
}

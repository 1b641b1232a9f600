// Days, and the sets of days that a partial date such as "Tuesday" or "March 1774" stands for.
import time { Date }

pub type Day = time.DayNumber

// The calendar runs from the year 0 to the year 9999.
pub const first_day: Day = -719_528
pub const last_day: Day = 2_932_896

// Monday is 1.
pub type Weekday = Int where 1 <= it <= 7

// The parts of a date that are known. With none of them, any day matches.
pub data Pattern {
  weekday: Weekday? = none,
  day: time.Day? = none,
  month: time.Month? = none,
  year: time.Year? = none,
}

pub fn date_of(day: Day) -> Date { Date.from_day_number(day) }

pub fn Pattern.is_full_date(self) -> Bool {
  @day is not none and @month is not none and @year is not none
}

pub fn Pattern.matches(self, day: Day) -> Bool {
  date = date_of(day)
  (@year is none or @year == date.year)
    and (@month is none or @month == date.month)
    and (@day is none or @day == date.day)
    and (@weekday is none or @weekday == date.weekday())
}

// Returns the first matching day from `from` to `to`.
pub fn Pattern.first_in(self, from: Int, to: Day) -> Day? {
  claim if result is some(found) { from <= found <= to and @matches(found) }
  claim every day: Day {
    if from <= day <= to and @matches(day) { result is some(found) and found <= day }
  }

  var next = max(from, first_day)
  while next <= to {
    if @matches(next) { return next }
    next = @end_of_gap(next) + 1
  }

  none
}

// Returns the last matching day from `from` to `to`.
pub fn Pattern.last_in(self, from: Day, to: Int) -> Day? {
  claim if result is some(found) { from <= found <= to and @matches(found) }
  claim every day: Day {
    if from <= day <= to and @matches(day) { result is some(found) and day <= found }
  }

  var next = min(to, last_day)
  while next >= from {
    if @matches(next) { return next }
    next = @start_of_gap(next) - 1
  }

  none
}

// Given a day that doesn't match, returns how far a search may skip ahead: past the wrong years, or
// the rest of a wrong month.
fn Pattern.end_of_gap(self, miss: Day) -> Day {
  proved require not @matches(miss)
  claim miss <= result
  claim every day: Day {
    if miss <= day <= result { not @matches(day) }
  }

  date = date_of(miss)
  end = if @year is some(year) and year != date.year {
    Date { year: if year > date.year { year - 1 } else { 9999 }, month: 12, day: 31 }
  } else if @month is some(month) and month != date.month {
    Date { ..date, day: time.days_in_month(date.year, date.month) }
  } else {
    date
  }

  end.day_number()
}

// The mirror image of `end_of_gap`.
fn Pattern.start_of_gap(self, miss: Day) -> Day {
  proved require not @matches(miss)
  claim result <= miss
  claim every day: Day {
    if result <= day <= miss { not @matches(day) }
  }

  date = date_of(miss)
  start = if @year is some(year) and year != date.year {
    Date { year: if year < date.year { year + 1 } else { 0 }, month: 1, day: 1 }
  } else if @month is some(month) and month != date.month {
    Date { ..date, day: 1 }
  } else {
    date
  }

  start.day_number()
}

pub fn on(year: Int, month: Int, day: Int) -> Day {
  (Date.of(year, month, day) else panic("there's no such date")).day_number()
}

expect date_of(first_day) == Date { year: 0, month: 1, day: 1 }
expect date_of(last_day) == Date { year: 9999, month: 12, day: 31 }

test "4 July 1776 was a Thursday" {
  expect Pattern { weekday: 4, day: 4, month: 7, year: 1776 }.matches(on(1776, 7, 4))
  for other in [
    Pattern { weekday: 5 },
    Pattern { day: 5 },
    Pattern { month: 8 },
    Pattern { year: 1777 },
  ] {
    expect not other.matches(on(1776, 7, 4))
  }
}

test "a search includes both of its ends" {
  tuesday = Pattern { weekday: 2 }
  expect tuesday.first_in(on(1774, 3, 2), on(1774, 3, 8)) == on(1774, 3, 8)
  expect tuesday.last_in(on(1774, 3, 1), on(1774, 3, 7)) == on(1774, 3, 1)
  expect tuesday.first_in(on(1774, 3, 2), on(1774, 3, 7)) is none
}

test "1800 had no leap day" {
  leap_day = Pattern { day: 29, month: 2 }
  expect leap_day.first_in(on(1796, 3, 1), last_day) == on(1804, 2, 29)
  expect leap_day.last_in(first_day, on(1804, 2, 28)) == on(1796, 2, 29)
}

test "a year is found from either end of the calendar" {
  march = Pattern { month: 3, year: 1774 }
  expect march.first_in(first_day, last_day) == on(1774, 3, 1)
  expect march.last_in(first_day, last_day) == on(1774, 3, 31)
  expect Pattern { day: 30, month: 2 }.first_in(first_day, last_day) is none
}

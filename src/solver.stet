// Finds the possible days of events that each have limits of their own, and that have to follow
// one another by at least so many days. It knows nothing of letters or outlines.
//
// It's given an order in which every link points back. So one pass forward finds each earliest day,
// and one pass backward finds each latest day.
must not panic

import ./calendar { Day, Pattern, first_day, last_day }

part proofs/solver

// No gap can be longer than the calendar.
pub const max_gap = last_day - first_day
pub type Gap = Int where 0 <= it <= max_gap

// The days that an event's own evidence allows.
pub data Window { pattern: Pattern = Pattern {}, from: Day = first_day, to: Day = last_day }

// Another event, and the least number of days between the two.
pub data Link { other: Size, gap: Gap }

pub data Event { window: Window = Window {}, follows: List<Link> = [] }

// `events` has their positions in the list, in order, and `places` says where each is in that.
pub data Order { events: List<Size>, places: List<Size> }

// An event's earliest or latest day. `cause` is the neighbor that set it, or none if the event's
// own window did.
pub data Bound { day: Day, cause: Link? }

pub data Solution { earliest: List<Bound>, latest: List<Bound> }

// `stuck` is the first event in the order that was left with no day. Only the events before it
// have their earliest days.
pub type Outcome = solved(Solution) | conflict(stuck: Size, earliest: List<Bound>)

pub fn Window.allows(self, day: Day) -> Bool { @from <= day <= @to and @pattern.matches(day) }

pub fn Window.first_from(self, floor: Int) -> Day? { @pattern.first_in(max(floor, @from), @to) }

pub fn Window.last_up_to(self, ceiling: Int) -> Day? { @pattern.last_in(@from, min(ceiling, @to)) }

// Whether the order has each event once, after all that it follows.
pub spec fn is_order(events: [Event], order: Order) -> Bool {
  order.events.size == events.size
    and order.places.size == events.size
    and (every place, at in order.events { at < events.size and order.places[at] == place })
    and (every at, place in order.places { place < events.size and order.events[place] == at })
    and every at, event in events {
      every link in event.follows {
        link.other < events.size and order.places[link.other] < order.places[at]
      }
    }
}

// Whether giving each event the day at its position agrees with all the evidence.
pub spec fn is_consistent(events: [Event], days: [Day]) -> Bool {
  days.size == events.size and every at, event in events {
    event.window.allows(days[at]) and every link in event.follows {
      link.other < days.size and days[link.other] + link.gap <= days[at]
    }
  }
}

pub spec fn days_of(bounds: [Bound]) -> [Day] { bounds.map(bound => bound.day) }

// Both ends of every range are possible, and no possible day is outside its range.
pub spec fn solves(events: [Event], solution: Solution) -> Bool {
  is_consistent(events, days_of(solution.earliest))
    and is_consistent(events, days_of(solution.latest))
    and every days: List<Day> {
      if is_consistent(events, days) {
        every at, day in days { solution.earliest[at].day <= day <= solution.latest[at].day }
      }
    }
}

pub fn solve(events: [Event], order: Order) -> Outcome {
  proved require is_order(events, order)
  claim if result is :solved(solution) { solves(events, solution) }
  claim if result is :conflict(stuck, _) {
    stuck < events.size and every days: List<Day> { not is_consistent(events, days) }
  }

  var earliest = List.filled(events.size, Bound { day: first_day, cause: none })
  for place, at in order.events {
    // Each bound so far is forced by its window and its cause.
    invariant earliest.size == events.size and every done, event in events {
      if order.places[done] < place { is_earliest(event, done, earliest) }
    }

    cause = tightest_link(events[at], earliest)
    day = events[at].window.first_from(floor_of(cause, earliest)) else {
      prove every days: List<Day> { not is_consistent(events, days) } by {
        none_is_earlier(events, order, earliest, days, place)
      }

      return :conflict(at, earliest)
    }

    earliest[at] = Bound { day, cause }
  }

  prove every days: List<Day> {
    if is_consistent(events, days) {
      every at, day in days { earliest[at].day <= day }
    }
  } by {
    none_is_earlier(events, order, earliest, days, events.size)
  }

  latest = latest_days(events, order, earliest)
  :solved(Solution { earliest, latest })
}

// Returns the first day that a link leaves open.
fn floor_of(cause: Link?, earliest: [Bound]) -> Int {
  proved require if cause is some(link) { link.other < earliest.size }

  if cause is some(link) { earliest[link.other].day + link.gap } else { first_day }
}

// Returns the link that delays the event most, or none if its window alone delays it as much.
fn tightest_link(event: Event, earliest: [Bound]) -> Link? {
  proved require every link in event.follows { link.other < earliest.size }
  claim if result is some(link) { event.follows.has(link) }
  claim every day: Day {
    if event.window.allows(day) and floor_of(result, earliest) <= day {
      every link in event.follows { earliest[link.other].day + link.gap <= day }
    }
  }

  own = try event.window.first_from(first_day)
  link = try event.follows.max_by(each => earliest[each.other].day + each.gap)
  if earliest[link.other].day + link.gap > own { link } else { none }
}

fn latest_days(events: [Event], order: Order, earliest: [Bound]) -> List<Bound> {
  proved require is_order(events, order) and is_consistent(events, days_of(earliest))
  claim is_consistent(events, days_of(result))
  claim is_ceiling(events, result)

  // An event's bound is only a ceiling until the loop reaches it. By then, all that follow it have
  // lowered it as far as they will.
  var latest = List<Bound>()
  for at, event in events {
    invariant every done in 0..at {
      every day: Day {
        if events[done].window.allows(day) { day <= latest[done].day }
      }
    }

    latest.push(Bound { day: event.window.last_up_to(last_day) else never, cause: none })
  }

  for place, at in reverse order.events {
    // No ceiling drops below the earliest day, so this pass always finds a day.
    invariant every each in 0..events.size { earliest[each].day <= latest[each].day }

    event = events[at]
    latest[at].day = event.window.last_up_to(latest[at].day) else never
    day = latest[at].day
    for index, link in event.follows {
      invariant is_ceiling(events, latest) and latest[at].day == day
      invariant every done in 0..events.size {
        if order.places[done] > place { is_settled(events[done], done, latest) }
      }

      invariant every past in event.follows[..index] { latest[past.other].day + past.gap <= day }

      if day - link.gap < latest[link.other].day {
        latest[link.other] = Bound { day: day - link.gap, cause: Link { other: at, gap: link.gap } }
      }
    }
  }

  latest
}

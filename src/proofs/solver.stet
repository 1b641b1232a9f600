// The terms and lemmas behind the solver's claims.
part of solver

// The event's bound agrees with its window and with the bounds that it follows.
spec fn is_settled(event: Event, at: Int, bounds: [Bound]) -> Bool {
  0 <= at < bounds.size and event.window.allows(bounds[at].day) and every link in event.follows {
    link.other < bounds.size and bounds[link.other].day + link.gap <= bounds[at].day
  }
}

// Whether `day` is in the event's window, and late enough for this one link.
spec fn is_open(event: Event, cause: Link?, earliest: [Bound], day: Day) -> Bool {
  event.window.allows(day)
    and if cause is some(link) {
      link.other < earliest.size and earliest[link.other].day + link.gap <= day
    }
}

// The event's bound is settled, and its window and cause alone rule out every earlier day.
spec fn is_earliest(event: Event, at: Int, earliest: [Bound]) -> Bool {
  is_settled(event, at, earliest)
    and (if earliest[at].cause is some(link) { event.follows.has(link) })
    and every day: Day {
      if is_open(event, earliest[at].cause, earliest, day) { earliest[at].day <= day }
    }
}

// No consistent dating puts an event after its bound.
spec fn is_ceiling(events: [Event], bounds: [Bound]) -> Bool {
  bounds.size == events.size and every days: List<Day> {
    if is_consistent(events, days) {
      every at, day in days { day <= bounds[at].day }
    }
  }
}

// The reason that the bounds are exact: by induction along the order, no dating beats any of them.
proof fn none_is_earlier(
  events: [Event],
  order: Order,
  earliest: [Bound],
  days: [Day],
  count: Int,
) {
  require is_order(events, order) and 0 <= count <= events.size == earliest.size
  require every at, event in events {
    if order.places[at] < count { is_earliest(event, at, earliest) }
  }

  claim if is_consistent(events, days) {
    every at in 0..events.size {
      if order.places[at] < count { earliest[at].day <= days[at] }
    }
  }

  if count > 0 and is_consistent(events, days) {
    none_is_earlier(events, order, earliest, days, count - 1)
    prove earliest[order.events[count - 1]].day <= days[order.events[count - 1]]
  }
}

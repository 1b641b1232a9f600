// Puts events in an order in which each comes after all that it follows.
import ./solver { Event }

// `events` has them in order, and `places` has each event's position in that.
pub data Order { events: List<Size>, places: List<Size> }

// Whether the order has each event once, after all that it follows.
pub spec fn is_order(events: [Event], order: Order) -> Bool {
  order.events.size == events.size
    and order.places.size == events.size
    and (every place, at in order.events { at < events.size and order.places[at] == place })
    and (every at, place in order.places { place < events.size and order.events[place] == at })
    and every at, event in events {
      every link in event.follows {
        link.other < events.size and order.places[link.other] < order.places[at]
      }
    }
}

// Returns the events by rank, except that one is brought forward to just before the first that has
// to follow it. Returns none if their links make a circle.
pub fn of(events: [Event], ranks: [Size]) -> Order? {
  require ranks.size == events.size
  claim if result is some(order) { is_order(events, order) }

  // The places are filled from the back, so an event is ready once all that follow it have theirs.
  var followers = List<Size>.filled(events.size, 0)
  for event in events {
    for link in event.follows { followers[link.other] += 1 }
  }

  var ready = Heap<Size>()
  for at, count in followers {
    if count == 0 { ready.push(at, (a, b) => ranks[a] > ranks[b]) }
  }

  var order = Order { events: List.filled(events.size, 0), places: List.filled(events.size, 0) }
  for place in reverse 0..events.size {
    at = try ready.pop((a, b) => ranks[a] > ranks[b])
    (order.events[place], order.places[at]) = (at, place)
    for link in events[at].follows {
      followers[link.other] -= 1
      if followers[link.other] == 0 { ready.push(link.other, (a, b) => ranks[a] > ranks[b]) }
    }
  }

  order
}

// Keeps the events as they are in the list, as far as their links allow.
pub fn as_listed(events: [Event]) -> Order? { of(events, List.filled_by(events.size, at => at)) }

// Lowers each event's rank to the least of any event that has to follow it, however indirectly.
pub fn Order.lower_to_followers(self, events: [Event], edit ranks: List<Size>) {
  for at in reverse @events {
    for link in events[at].follows { ranks[link.other] = min(ranks[link.other], ranks[at]) }
  }
}

// Puts events in an order in which each comes after all that it follows.
import ./solver { Event, Link, Order, is_order }

part proofs/sequence

// Returns the events by rank, except that one is brought forward to just before the first that has
// to follow it. Returns none if their links make a circle.
pub fn of(events: [Event], ranks: [Size]) -> Order? {
  require ranks.size == events.size
  claim if result is some(order) { is_order(events, order) }

  // The places are filled from the back, so an event is ready once all that follow it have theirs.
  var followers = List<Size>.filled(events.size, 0)
  for event in events {
    for link in event.follows { followers[link.other] += 1 }
  }

  var ready = Heap<Size>()
  spec var is_placed = List.filled(events.size, false)
  for at, count in followers {
    invariant every waiting in ready.items() { waiting < at }

    if count == 0 { ready.push(at, (a, b) => ranks[a] > ranks[b]) }
  }

  var order = Order { events: List.filled(events.size, 0), places: List.filled(events.size, 0) }
  for place in reverse 0..events.size {
    invariant are_ready(ready.items(), followers, is_placed)
    invariant is_filled_from(place, events.size, order, is_placed)
    invariant every done, event in events {
      if is_placed[done] { is_in_place(event.follows, done, order, is_placed) }
    }

    at = try ready.pop((a, b) => ranks[a] > ranks[b])
    (order.events[place], order.places[at]) = (at, place)
    spec is_placed = is_placed.with_item_at(at, true)
    for index, link in events[at].follows {
      invariant are_ready(ready.items(), followers, is_placed)
      invariant every past in events[at].follows[..index] {
        past.other < events.size and not is_placed[past.other]
      }

      followers[link.other] -= 1
      if followers[link.other] == 0 { ready.push(link.other, (a, b) => ranks[a] > ranks[b]) }
    }
  }

  order
}

// Keeps the events as they are in the list, as far as their links allow.
pub fn as_listed(events: [Event]) -> Order? {
  claim if result is some(order) { is_order(events, order) }

  of(events, List.filled_by(events.size, at => at))
}

// Lowers each event's rank to the least of any event that has to follow it, however indirectly.
pub fn lower_to_followers(events: [Event], order: Order, edit ranks: List<Size>) {
  for at in reverse order.events {
    for link in events[at].follows { ranks[link.other] = min(ranks[link.other], ranks[at]) }
  }
}

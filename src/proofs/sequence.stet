// The terms behind the claim that events are put in order.
part of sequence

// An event is ready just once, when it has no followers left, and until it's placed.
spec fn are_ready(ready: [Size], followers: [Size], is_placed: [Bool]) -> Bool {
  is_placed.size == followers.size
    and (every at, count in followers {
      if is_placed[at] { count == 0 }
    })
    and every at in ready {
      at < followers.size and followers[at] == 0 and not is_placed[at] and ready.count_of(at) == 1
    }
}

// Whether the places from `first` on have just the events that have been placed.
spec fn is_filled_from(first: Int, size: Int, order: Order, is_placed: [Bool]) -> Bool {
  order.events.size == size
    and order.places.size == size
    and is_placed.size == size
    and is_placed.count(each => not each) == first
    and (every place, at in order.events {
      if place >= first { at < size and is_placed[at] and order.places[at] == place }
    })
    and every at, place in order.places {
      if is_placed[at] { first <= place < size and order.events[place] == at }
    }
}

// Whether each event that this one follows is before it, or is still to be placed.
spec fn is_in_place(links: [Link], at: Int, order: Order, is_placed: [Bool]) -> Bool {
  0 <= at < order.places.size == is_placed.size and every link in links {
    link.other < is_placed.size
      and if is_placed[link.other] { order.places[link.other] < order.places[at] }
  }
}

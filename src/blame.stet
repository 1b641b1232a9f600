// Finds the letters behind a conflict, and leaves out those that only lie between them.
import ./calendar { Day, last_day }
import ./network { Network }
import ./outline { Outline }
import ./references { Web }
import ./rules/dating
import ./solver { Bound, Link, Order }

// Whether there's no way to date all these events' letters, even with the others left out.
pub spec fn are_in_conflict(graph: Network, outline: Outline, named: [Size]) -> Bool {
  every days: List<Day?> { not is_dating_of(graph, outline, named, days) }
}

spec fn is_dating_of(graph: Network, outline: Outline, named: [Size], days: [Day?]) -> Bool {
  dating.agrees(outline, days) and every event in named { network.is_counted(graph, days, event) }
}

// `earliest` has the bounds of all the events before the one that's stuck. Returns the events of
// the letters that conflict. The stuck one is first, and each is held back by the next.
pub fn trace(
  graph: Network,
  web: Web,
  outline: Outline,
  order: Order,
  stuck: Size,
  earliest: [Bound],
) -> List<Size> {
  proved require references.is_of(web, graph, outline) and stuck < graph.events.size
  claim are_in_conflict(graph, outline, result)

  var event = stuck, named: List<Size> = [stuck], ceiling: Int = last_day
  loop {
    // The letters named so far need the last of them to be by `ceiling`, which is too early for it.
    invariant event < graph.events.size and named.has(event) and every days: List<Day?> {
      if is_dating_of(graph, outline, named, days) {
        network.event_days(graph, outline, days)[event] <= ceiling
      }
    }

    own = graph.events[event].window.last_up_to(ceiling)
    prove every days: List<Day?> {
      if is_dating_of(graph, outline, named, days) {
        own is some(day) and network.event_days(graph, outline, days)[event] <= day
      }
    } by {
      if is_dating_of(graph, outline, named, days) {
        network.has_own_day(graph, outline, days, event)
      }
    }

    ceiling = own else return named
    link = culprit(graph, web, outline, order, earliest, event, ceiling)
    named.push(link.other)
    (event, ceiling) = (link.other, ceiling - link.gap)
  }
}

// Whether the link holds in any dating of the letters at its two ends, whatever others it has.
spec fn holds_back(graph: Network, outline: Outline, event: Size, link: Link) -> Bool {
  link.other < graph.events.size and every days: List<Day?> {
    if dating.agrees(outline, days)
        and network.is_counted(graph, days, event)
        and network.is_counted(graph, days, link.other) {
      network.keeps_link(graph, outline, days, event, link)
    }
  }
}

// Whether an order alone puts `other` no later than the event, whichever letters are dated.
spec fn is_no_later(graph: Network, outline: Outline, other: Size, event: Size) -> Bool {
  other < graph.events.size and every days: List<Day?> {
    if dating.agrees(outline, days) {
      network.keeps_link(graph, outline, days, event, Link { other, gap: 0 })
    }
  }
}

// Returns a link to a letter that puts this one after `ceiling`. Of several, it takes the one
// that's first in `order`, since no letter that's named later can then be a shortcut to this one.
// But it stops at a letter whose own date is enough to end the trace.
fn culprit(
  graph: Network,
  web: Web,
  outline: Outline,
  order: Order,
  earliest: [Bound],
  event: Size,
  ceiling: Day,
) -> Link {
  proved require references.is_of(web, graph, outline) and event < graph.events.size
  claim holds_back(graph, outline, event, result)

  prove every link in web.events[event].follows { holds_back(graph, outline, event, link) } by {
    prove every days: List<Day?> {
      if dating.agrees(outline, days)
          and network.is_counted(graph, days, event)
          and network.is_counted(graph, days, link.other) {
        network.keeps_link(graph, outline, days, event, link)
      }
    } by {
      references.link_is_needed(web, graph, outline, days, event, link)
    }
  }

  var found = web.events[event].follows
    .filter(link => is_late(earliest, link, ceiling) and not is_order(graph, outline, event, link))
    .min_by(link => (order.places[link.other], -link.gap))

  // An order holds whatever lies between, so the search goes on past the letters in one.
  var pending: List<Size> = [event], seen = Set<Size>()
  while pending.pop() is some(at) {
    invariant if found is some(link) { holds_back(graph, outline, event, link) }
    invariant every other in pending { is_no_later(graph, outline, other, event) }

    if not seen.add(at) { continue }
    is_further = if found is some(link) {
      order.places[at] < order.places[link.other]
    } else {
      true
    }

    if at != event and graph.subjects[at] is not none and is_further {
      found = Link { other: at, gap: 0 }
      if graph.events[at].window.last_up_to(ceiling) is none { break }
    }

    for link in reverse graph.events[at].follows {
      if is_late(earliest, link, ceiling) and not graph.is_reply(outline, at, link) {
        prove every days: List<Day?> {
          if dating.agrees(outline, days) { network.keeps_link(graph, outline, days, at, link) }
        } by {
          network.link_is_needed(graph, outline, days, at, link)
        }

        pending.push(link.other)
      }
    }
  }

  found else panic("something holds back an event that's later than its window needs")
}

fn is_late(earliest: [Bound], link: Link, ceiling: Day) -> Bool {
  earliest[link.other].day + link.gap > ceiling
}

// Whether the link comes from where the letter is filed, and not from a reply or a cross-reference.
fn is_order(graph: Network, outline: Outline, event: Size, link: Link) -> Bool {
  graph.events[event].follows.has(link) and not graph.is_reply(outline, event, link)
}

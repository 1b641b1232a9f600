// Finds the letters behind a conflict, and leaves out those that only lie between them.
import ./calendar { Day, last_day }
import ./network { Network }
import ./outline { Outline }
import ./references { Web }
import ./rules/dating
import ./sequence { Order }
import ./solver { Bound, Link }

// Whether there's no way to date all these events' letters, even with the others left out.
pub spec fn are_in_conflict(graph: Network, outline: Outline, named: [Size]) -> Bool {
  every days: List<Day?> { not is_dating_of(graph, outline, named, days) }
}

spec fn is_dating_of(graph: Network, outline: Outline, named: [Size], days: [Day?]) -> Bool {
  dating.agrees(outline, days) and every event in named { network.is_counted(graph, days, event) }
}

// `earliest` has the bounds of all the events before the one that's stuck. Returns the events of
// the letters that conflict. The stuck one is first, and each is held back by the next.
pub fn trace(
  graph: Network,
  web: Web,
  outline: Outline,
  order: Order,
  stuck: Size,
  earliest: [Bound],
) -> List<Size> {
  proved require network.is_of(graph, outline) and stuck < graph.events.size
  claim are_in_conflict(graph, outline, result)

  var event = stuck, named: List<Size> = [stuck], ceiling: Int = last_day
  loop {
    // The letters named so far need the last of them to be by `ceiling`, which is too early for it.
    invariant event < graph.events.size and named.has(event) and every days: List<Day?> {
      if is_dating_of(graph, outline, named, days) {
        network.event_days(graph, outline, days)[event] <= ceiling
      }
    }

    own = graph.events[event].window.last_up_to(ceiling) else return named
    link = culprit(graph, web, outline, order, earliest, event, own)
    named.push(link.other)
    (event, ceiling) = (link.other, own - link.gap)
  }
}

// Returns a link to a letter that puts this one after `ceiling`. Of several, it takes the one
// that's first in `order`, since no letter that's named later can then be a shortcut to this one.
// But it stops at a letter whose own date is enough to end the trace.
fn culprit(
  graph: Network,
  web: Web,
  outline: Outline,
  order: Order,
  earliest: [Bound],
  event: Size,
  ceiling: Day,
) -> Link {
  var found = web.events[event].follows
    .filter(link => is_late(earliest, link, ceiling) and not is_order(graph, outline, event, link))
    .min_by(link => (order.places[link.other], -link.gap))

  // An order holds whatever lies between, so the search goes on past the letters in one.
  var pending: List<Size> = [event], seen = Set<Size>()
  while pending.pop() is some(at) {
    if not seen.add(at) { continue }
    is_further = if found is some(link) {
      order.places[at] < order.places[link.other]
    } else {
      true
    }

    if at != event and graph.subjects[at] is not none and is_further {
      found = Link { other: at, gap: 0 }
      if graph.events[at].window.last_up_to(ceiling) is none { break }
    }

    for link in reverse graph.events[at].follows {
      if is_late(earliest, link, ceiling) and not graph.is_reply(outline, at, link) {
        pending.push(link.other)
      }
    }
  }

  found else panic("something holds back an event that's later than its window needs")
}

fn is_late(earliest: [Bound], link: Link, ceiling: Day) -> Bool {
  earliest[link.other].day + link.gap > ceiling
}

// Whether the link comes from where the letter is filed, and not from a reply or a cross-reference.
fn is_order(graph: Network, outline: Outline, event: Size, link: Link) -> Bool {
  graph.events[event].follows.has(link) and not graph.is_reply(outline, event, link)
}

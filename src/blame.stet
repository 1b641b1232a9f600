// Finds the letters behind a conflict, and leaves out those that only lie between them.
import ./calendar { Day, last_day }
import ./network { Network }
import ./outline { Outline }
import ./rules/dating
import ./solver { Bound, Link }

// Whether there's no way to date all these events' letters, even with the others left out.
pub spec fn are_in_conflict(graph: Network, outline: Outline, named: [Size]) -> Bool {
  every days: List<Day?> { not is_dating_of(graph, outline, named, days) }
}

spec fn is_dating_of(graph: Network, outline: Outline, named: [Size], days: [Day?]) -> Bool {
  dating.agrees(outline, days) and every event in named { network.is_counted(graph, days, event) }
}

// `earliest` has the bounds of all the events before the one that's stuck. Returns the events of
// the letters that conflict. The stuck one is first, and each is held back by the next.
pub fn trace(graph: Network, outline: Outline, stuck: Size, earliest: [Bound]) -> List<Size> {
  proved require network.is_of(graph, outline) and stuck < graph.events.size
  claim are_in_conflict(graph, outline, result)

  var event = stuck, named: List<Size> = [event], ceiling: Int = last_day
  loop {
    // The letters named so far need this event to be by `ceiling`, which is too early for it.
    invariant event < graph.events.size and every days: List<Day?> {
      if is_dating_of(graph, outline, named, days) {
        network.event_days(graph, outline, days)[event] <= ceiling
      }
    }

    // An order holds whatever lies between. So a letter is passed over if what it comes after is
    // too late anyway, unless its own date is enough to end the search.
    own = graph.events[event].window.last_up_to(ceiling)
    var late = late_link(graph, earliest, event, ceiling)
    is_passed_over = own is not none
      and named.last() != event
      and late is some(link)
      and not graph.is_reply(outline, event, link)

    if not is_passed_over {
      if named.last() != event { named.push(event) }
      prove every days: List<Day?> {
        if is_dating_of(graph, outline, named, days) {
          own is some(day) and network.event_days(graph, outline, days)[event] <= day
        }
      } by {
        if is_dating_of(graph, outline, named, days) {
          network.has_own_day(graph, outline, days, event)
        }
      }

      ceiling = own else return named
      late = late_link(graph, earliest, event, ceiling)
    }

    link = late else panic("something holds back an event that's later than its window needs")
    if graph.is_reply(outline, event, link) { named.push(link.other) }
    prove every days: List<Day?> {
      if is_dating_of(graph, outline, named, days) {
        network.event_days(graph, outline, days)[link.other] + link.gap <= ceiling
      }
    } by {
      if is_dating_of(graph, outline, named, days) {
        network.link_is_needed(graph, outline, days, event, link)
      }
    }

    (event, ceiling) = (link.other, ceiling - link.gap)
  }
}

// Returns a link that puts the event after `ceiling`. It takes the first, which is to the parent,
// since that passes over the most.
fn late_link(graph: Network, earliest: [Bound], event: Size, ceiling: Int) -> Link? {
  claim if result is some(link) { graph.events[event].follows.has(link) }

  graph.events[event].follows.first_where(link => earliest[link.other].day + link.gap > ceiling)
}

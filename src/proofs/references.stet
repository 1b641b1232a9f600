// Dating a web's events comes to the same as dating the outline's letters with their
// cross-references, and any order of its events keeps every order that she gave.
part of references

// Whether the web is this outline's network, with just its cross-references added.
pub spec fn is_of(web: Web, graph: Network, outline: Outline) -> Bool {
  network.is_of(graph, outline)
    and adds_to(web.events, graph, outline)
    and every reference in outline.references { has_link(web.events, graph, outline, reference) }
}

spec fn adds_to(events: [Event], graph: Network, outline: Outline) -> Bool {
  events.size == graph.events.size and every at, event in events {
    event.window == graph.events[at].window
      and (every link in graph.events[at].follows { event.follows.has(link) })
      and every link in event.follows {
        graph.events[at].follows.has(link) or is_referred(graph, outline, at, link)
      }
  }
}

// Whether the link is that of a cross-reference.
spec fn is_referred(graph: Network, outline: Outline, event: Int, link: Link) -> Bool {
  0 <= event < graph.subjects.size
    and link.other < graph.subjects.size
    and graph.subjects[event] is some(from)
    and graph.subjects[link.other] is some(to)
    and ((dating.refers(outline, from.row, to.row, :answers)
        and link.gap == dating.mail_time(outline, to.row))
      or (dating.refers(outline, from.row, to.row, :mentions) and link.gap == 0))
}

spec fn has_link(events: [Event], graph: Network, outline: Outline, reference: Reference) -> Bool {
  every row, start in graph.starts {
    every other, earlier in graph.starts {
      if dating.joins(outline.rows, reference, row, other) {
        start < events.size and any link in events[start].follows {
          link.other == earlier and link.gap == gap_of(outline, reference, other)
        }
      }
    }
  }
}

spec fn gap_of(outline: Outline, reference: Reference, to: Int) -> Int {
  if reference.kind is :answers { dating.mail_time(outline, to) } else { 0 }
}

// Adding the link for the next cross-reference keeps those that came before.
proof fn adds_link(
  was: [Event],
  now: [Event],
  graph: Network,
  outline: Outline,
  at: Size,
  from: Size,
  to: Size,
  link: Link,
) {
  require network.is_of(graph, outline) and dating.joins_letters(outline)
  require at < outline.references.size
    and dating.joins(outline.rows, outline.references[at], from, to)
  require link.other == graph.starts[to] and link.gap == gap_of(outline, outline.references[at], to)
  require now.size == was.size and every event in 0..now.size {
    now[event].window == was[event].window
      and now[event].follows
        == if event == graph.starts[from] {
          was[event].follows + [link]
        } else {
          was[event].follows
        }
  }

  require adds_to(was, graph, outline)
  require every done in outline.references[..at] { has_link(was, graph, outline, done) }
  claim adds_to(now, graph, outline)
  claim every done in outline.references[..at + 1] { has_link(now, graph, outline, done) }

  // So it joins no other pair of rows.
  prove nesting.has_unique_numbers(outline.rows)
}

// No tie is missing: days that satisfy the links agree with the outline.
pub proof fn links_are_enough(web: Web, graph: Network, outline: Outline, days: [Day]) {
  require is_of(web, graph, outline) and solver.is_consistent(web.events, days)
  claim dating.is_possible(outline, network.letter_days(graph, days))

  network.links_are_enough(graph, outline, days)
}

// No tie is invented: a dating that agrees with the outline satisfies all the links.
pub proof fn links_are_needed(web: Web, graph: Network, outline: Outline, days: [Day?]) {
  require is_of(web, graph, outline) and dating.is_possible(outline, days)
  claim solver.is_consistent(web.events, network.event_days(graph, outline, days))
  claim every row, start in graph.starts {
    if nesting.is_letter(outline.rows, row) {
      days[row] == network.event_days(graph, outline, days)[start]
    }
  }

  network.links_are_needed(graph, outline, days)
}

// Any link holds if the letters at both its ends have days.
pub proof fn link_is_needed(
  web: Web,
  graph: Network,
  outline: Outline,
  days: [Day?],
  event: Int,
  link: Link,
) {
  require is_of(web, graph, outline) and dating.agrees(outline, days)
  require 0 <= event < web.events.size and web.events[event].follows.has(link)
  claim if network.is_counted(graph, days, event) and network.is_counted(graph, days, link.other) {
    network.keeps_link(graph, outline, days, event, link)
  }

  if network.is_counted(graph, days, event) and network.is_counted(graph, days, link.other) {
    if graph.events[event].follows.has(link) {
      network.link_is_needed(graph, outline, days, event, link)
    } else {
      network.has_own_day(graph, outline, days, event)
      network.has_own_day(graph, outline, days, link.other)
    }
  }
}

// A link between two letters is a reason for one to follow the other.
pub proof fn link_is_a_tie(web: Web, graph: Network, outline: Outline, event: Int, link: Link) {
  require is_of(web, graph, outline)
  require 0 <= event < web.events.size and web.events[event].follows.has(link)
  claim link.other < graph.subjects.size
  claim if graph.subjects[event] is some(subject) and graph.subjects[link.other] is some(other) {
    dating.must_follow(outline, subject.row, other.row)
  }

  if graph.events[event].follows.has(link)
      and not network.is_mail(graph, outline, event, link)
      and graph.subjects[link.other] is some(other) {
    network.link_leads_on(graph, outline, other.row, event, link)
  }
}

// In any order of the events, a letter comes after each that it has to follow.
pub proof fn order_is_kept(web: Web, graph: Network, outline: Outline, order: Order) {
  require is_of(web, graph, outline) and solver.is_order(web.events, order)
  claim every row, start in graph.starts {
    every letter, earlier in graph.starts {
      if dating.must_follow(outline, row, letter) { order.places[earlier] < order.places[start] }
    }
  } by {
    if nesting.is_letter(outline.rows, letter) and dating.comes_before(outline.rows, letter, row) {
      network.rank_leads_on(graph, outline, order.places, letter, start)
    }
  }

  prove network.are_ranked(graph.events, order.places)
}

// So if the events have an order, no letter has to follow itself.
pub proof fn has_no_circle(web: Web, graph: Network, outline: Outline, order: Order, rows: [Size]) {
  require is_of(web, graph, outline) and solver.is_order(web.events, order)
  claim not dating.is_circle(outline, rows)

  order_is_kept(web, graph, outline, order)
  if dating.is_circle(outline, rows) {
    // The places would have to rise all the way round.
    never_falls(rows.map(row => order.places[graph.starts[row]]), rows.size - 1)
  }
}

proof fn never_falls(places: [Size], last: Int) {
  require 0 <= last < places.size and every at in 1..places.size { places[at - 1] < places[at] }
  claim places[0] <= places[last]
}

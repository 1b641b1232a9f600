// The terms and the lemma behind the claim that a circle is real.
part of circles

spec fn are_letters(graph: Network, events: [Size]) -> Bool {
  every event in events {
    event < graph.subjects.size and graph.subjects[event] is not none
  }
}

// Whether both events are letters, and one has to follow the other.
spec fn follows(graph: Network, outline: Outline, event: Size, other: Size) -> Bool {
  event < graph.subjects.size
    and other < graph.subjects.size
    and graph.subjects[event] is some(subject)
    and graph.subjects[other] is some(last)
    and dating.must_follow(outline, subject.row, last.row)
}

spec fn is_path(graph: Network, outline: Outline, path: [Size]) -> Bool {
  every at in 1..path.size { follows(graph, outline, path[at - 1], path[at]) }
}

spec fn is_closed(graph: Network, outline: Outline, path: [Size]) -> Bool {
  path.size > 0 and follows(graph, outline, path[path.size - 1], path[0])
}

spec fn are_positions(positions: [Int], letters: [Size]) -> Bool {
  every event, at in positions {
    at == nowhere or (0 <= at < letters.size and letters[at] == event)
  }
}

// Whether the event has to follow the letter at this position, if there is one.
spec fn is_followed(
  graph: Network,
  outline: Outline,
  letters: [Size],
  event: Size,
  at: Int,
) -> Bool {
  at == nowhere or (0 <= at < letters.size and follows(graph, outline, event, letters[at]))
}

// Whether an order puts the letter at this position, if there is one, ahead of the event.
spec fn is_ordered(graph: Network, outline: Outline, letters: [Size], event: Int, at: Int) -> Bool {
  at == nowhere
    or (0 <= at < letters.size
      and letters[at] < event
      and letters[at] < graph.subjects.size
      and graph.subjects[letters[at]] is some(letter)
      and network.leads_to(graph, outline, letter.row, event))
}

// An order's link passes on the letter at its other end, and any that's ahead of that.
proof fn order_leads_on(
  graph: Network,
  outline: Outline,
  letters: [Size],
  event: Size,
  link: Link,
  at: Int,
) {
  require network.is_of(graph, outline) and are_letters(graph, letters)
  require event < graph.events.size and graph.events[event].follows.has(link)
  require not network.is_mail(graph, outline, event, link)
  require letters.get(at) == link.other or is_ordered(graph, outline, letters, link.other, at)
  claim is_ordered(graph, outline, letters, event, at)

  if at != nowhere and graph.subjects[letters[at]] is some(letter) {
    network.link_leads_on(graph, outline, letter.row, event, link)
  }
}

// Finds letters that would have to follow themselves, and leaves out those that the circle doesn't
// need.
//
// A path here is a list of letters' events, each of which has to follow the next directly: by a
// reply, a cross-reference or an order, whatever lies between them in that order.
import graph as graphs
import ./network { Network, Subject }
import ./outline { Outline }
import ./references { Relation, Web }
import ./rules/dating
import ./rules/nesting
import ./solver { Link }

part proofs/circles

// One letter of a circle, and how it follows the one before.
pub data Step { subject: Subject, last: Subject, relation: Relation }

// The first letter follows the last.
pub data Circle { steps: List<Step> }

// Whether it names the outline's own letters, and each of them has to follow the last.
pub spec fn is_real(circle: Circle, outline: Outline) -> Bool {
  dating.is_circle(outline, circle.steps.map(step => step.subject.row))
    and every step in circle.steps {
      nesting.number(outline.rows, step.subject.row) == step.subject.letter.number
    }
}

// The web has to have a circle.
pub fn find(outline: Outline, graph: Network, web: Web) -> Circle {
  proved require references.is_of(web, graph, outline)
  claim is_real(result, outline)

  around = any_circle(web).filter(event => graph.subjects[event] is not none)
  path = first_loop(outline, graph, web, shortened(outline, graph, web, around))
  steps_of(outline, graph, web, path)
}

fn steps_of(outline: Outline, graph: Network, web: Web, path: [Size]) -> Circle {
  proved require network.is_of(graph, outline) and are_letters(graph, path)
  proved require is_path(graph, outline, path) and is_closed(graph, outline, path)
  claim is_real(result, outline)

  var steps = List<Step>(), last = graph.subjects[path[0]] else never
  for at, event in reverse path {
    invariant steps.size == path.size - at
      and every index, step in steps { graph.subjects[path[path.size - 1 - index]] == step.subject }

    subject = graph.subjects[event] else never
    relation = web.relation(outline, graph, last.row, subject.row)
    steps.push(Step { subject, last, relation })
    last = subject
  }

  prove every step in steps {
    nesting.number(outline.rows, step.subject.row) == step.subject.letter.number
  }

  Circle { steps }
}

fn any_circle(web: Web) -> List<Size> {
  links = graphs.Graph.of(
    web.events,
    (edges, event) => for link in event.follows { edges.add(link.other) },
  )
  _ = links.reverse_toposort() catch circle { return circle.nodes.map(node => Size(node)) }
  panic("events that have no order make a circle")
}

// Takes every shortcut from the path's first letter to its last.
fn shortened(outline: Outline, graph: Network, web: Web, path: [Size]) -> List<Size> {
  proved require references.is_of(web, graph, outline) and are_letters(graph, path)
  claim are_letters(graph, result) and is_path(graph, outline, result)

  furthest = furthest_followed(outline, graph, web, path)
  var at = 0, kept: List<Size> = [path[0]]
  while at < path.size - 1 {
    invariant 0 <= at < path.size and kept.last() == path[at]

    at = furthest[at]
    kept.push(path[at])
  }

  kept
}

// Cuts a circle short at the first letter that follows an earlier one on the path, or itself, and
// starts it at the nearest such one. That may leave out either end.
fn first_loop(outline: Outline, graph: Network, web: Web, path: [Size]) -> List<Size> {
  proved require references.is_of(web, graph, outline)
  proved require are_letters(graph, path) and is_path(graph, outline, path)
  claim are_letters(graph, result) and is_path(graph, outline, result)
  claim is_closed(graph, outline, result)

  backward = furthest_followed(outline, graph, web, path.reversed())
  var end = 1
  while backward[path.size - end] < path.size - end { end += 1 }

  start = furthest_followed(outline, graph, web, path[..end])[end - 1]
  copy path[start..end]
}

const nowhere = -1

// For each of these letters, returns the last position in the list of one that it has to follow
// directly. It takes one pass, since a circle may have every letter in the collection.
fn furthest_followed(outline: Outline, graph: Network, web: Web, letters: [Size]) -> List<Int> {
  proved require references.is_of(web, graph, outline) and are_letters(graph, letters)
  claim result.size == letters.size
  claim every at, furthest in result { is_followed(graph, outline, letters, letters[at], furthest) }

  var positions = List.filled(graph.events.size, nowhere)
  for at, event in letters {
    invariant are_positions(positions, letters)

    positions[event] = at
  }

  // For each event, the same of the letters that an order puts ahead of it.
  var ordered = List<Int>()
  for at, event in graph.events {
    invariant ordered.size == at
    invariant every done, furthest in ordered {
      is_ordered(graph, outline, letters, done, furthest)
    }

    var furthest = nowhere
    for link in event.follows {
      if not graph.is_reply(outline, at, link) {
        proof order_leads_on(graph, outline, letters, at, link, positions[link.other])
        proof order_leads_on(graph, outline, letters, at, link, ordered[link.other])
        furthest = max(furthest, max(positions[link.other], ordered[link.other]))
      }
    }

    ordered.push(furthest)
  }

  var found = List<Int>()
  for event in letters {
    var furthest = ordered[event]
    for link in web.events[event].follows {
      invariant is_followed(graph, outline, letters, event, furthest)

      proof references.link_is_a_tie(web, graph, outline, event, link)
      furthest = max(furthest, positions[link.other])
    }

    found.push(furthest)
  }

  found
}

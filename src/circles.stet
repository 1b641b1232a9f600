// Finds letters that would have to follow themselves, and leaves out those that the circle doesn't
// need.
//
// A path here is a list of letters' events, each of which has to follow the next directly: by a
// reply, a cross-reference or an order, whatever lies between them in that order.
import graph as graphs
import ./network { Network, Subject }
import ./outline { Outline }
import ./references { Relation, Web }

// One letter of a circle, and how it follows the one before.
pub data Step { subject: Subject, last: Subject, relation: Relation }

// The first letter follows the last.
pub data Circle { steps: List<Step> }

// The web has to have a circle.
pub fn find(outline: Outline, graph: Network, web: Web) -> Circle {
  around = any_circle(web).filter(event => graph.subjects[event] is not none)
  path = first_loop(outline, graph, web, shortened(outline, graph, web, around))
  letters = path.reversed().map(event => graph.subjects[event] else panic("it's a letter"))

  Circle {
    steps: List.filled_by(letters.size, at => {
      (subject, last) = (letters[at], letters[if at == 0 { letters.size - 1 } else { at - 1 }])
      Step { subject, last, relation: web.relation(outline, graph, last.row, subject.row) }
    }),
  }
}

fn any_circle(web: Web) -> List<Size> {
  links = graphs.Graph.of(
    web.events,
    (edges, event) => for link in event.follows { edges.add(link.other) },
  )
  _ = links.reverse_toposort() catch circle { return circle.nodes.map(node => Size(node)) }
  panic("events that have no order make a circle")
}

// Takes every shortcut from the path's first letter to its last.
fn shortened(outline: Outline, graph: Network, web: Web, path: [Size]) -> List<Size> {
  furthest = furthest_followed(outline, graph, web, path)
  var at = 0, kept: List<Size> = [path[0]]
  while at < path.size - 1 {
    at = furthest[at]
    kept.push(path[at])
  }

  kept
}

// Cuts a circle short at the first letter that follows an earlier one on the path, or itself, and
// starts it at the nearest such one. That may leave out either end.
fn first_loop(outline: Outline, graph: Network, web: Web, path: [Size]) -> List<Size> {
  backward = furthest_followed(outline, graph, web, path.reversed())
  var end = 1
  while backward[path.size - end] < path.size - end { end += 1 }

  start = furthest_followed(outline, graph, web, path[..end])[end - 1]
  copy path[start..end]
}

const nowhere = -1

// For each of these letters, returns the last position in the list of one that it has to follow
// directly. It takes one pass, since a circle may have every letter in the collection.
fn furthest_followed(outline: Outline, graph: Network, web: Web, letters: [Size]) -> List<Int> {
  var positions = List.filled(graph.events.size, nowhere)
  for at, event in letters { positions[event] = at }

  // For each event, the same of the letters that an order puts ahead of it.
  var ordered = List<Int>()
  for at, event in graph.events {
    var furthest = nowhere
    for link in event.follows {
      if not graph.is_reply(outline, at, link) {
        furthest = max(furthest, max(positions[link.other], ordered[link.other]))
      }
    }

    ordered.push(furthest)
  }

  letters.map(event => {
    var furthest = ordered[event]
    for link in web.events[event].follows { furthest = max(furthest, positions[link.other]) }
    furthest
  })
}

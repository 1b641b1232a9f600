// Turns an outline into events for the solver.
//
// A letter is one event. A bundle is two, its start and its end, with its contents between them, so
// that ordering two bundles takes one link and not one for each pair of their letters.
import ./clues { Clues }
import ./outline { Letter, Outline, route_key }
import ./solver { Event, Gap, Link }

// The letter that an event stands for.
pub type Subject {
  pub readonly row: Size,
  pub readonly letter: Frozen<Letter>,
  pub readonly clues: Clues,
}
  claim clues.are_from(@clues, @letter.value)

pub type Network {
  pub readonly events: List<Event> = [],
  pub readonly subjects: List<Subject?> = [],  // for each event, and none for a bundle's
  pub readonly starts: List<Size> = [],        // each row's first event
  pub readonly parents: List<Size?> = [],      // each row's parent row
}
  claim solver.links_point_back(@events)
  claim every start in @starts { start < @events.size }

// A row whose nested rows are still being added. `wait` is the least time from its start to any of
// theirs, and `ends` has the last event of each so far.
data Parent { row: Size, wait: Gap, ends: List<Size> = [] }

spec fn ends_are_below(open: [Parent], count: Int) -> Bool {
  every parent in open {
    every end in parent.ends { end < count }
  }
}

pub fn of(outline: Outline) -> Network {
  outline.check_shape()
  span = clues.span_of(outline.limits, none)
  mail_days = Map.of(outline.routes, route => (route_key(route.from, route.to), route.days))

  var network = Network {}, open = List<Parent>()
  for at, row in outline.rows {
    network.close(outline, edit open, row.depth)
    follows = if open.last() is some(parent) { network.links_under(outline, parent) } else { [] }
    network.parents.push(open.last()?.row)
    start = network.events.size
    match row.item {
      :bundle(_) => {
        network.add(Event { follows }, none)
        open.push(Parent { row: at, wait: 0 })
      }
      :letter(letter) => {
        own = clues.read(letter.value, span)
        network.add(
          Event { window: own.window(), follows },
          Subject { row: at, letter, clues: own },
        )

        // Where she has given no time, the mail may have come the same day.
        wait = mail_days.get(route_key(letter.sent_from, letter.sent_to)) else 0
        open.push(Parent { row: at, wait })
      }
    }

    network.starts.push(start)
  }

  network.close(outline, edit open, 0)
  network
}

fn Network.add(edit self, take event: Event, take subject: Subject?) {
  proved require every link in event.follows { link.other < @events.size }
  claim @events.size == old @events.size + 1 and @starts == old @starts

  @events.push(event)
  @subjects.push(subject)
}

// Returns what the next row under this parent has to follow.
fn Network.links_under(self, outline: Outline, parent: Parent) -> List<Link> {
  var links: List<Link> = [Link { other: @starts[parent.row], gap: parent.wait }]
  if outline.rows[parent.row].is_ordered and parent.ends.last() is some(previous) {
    links.push(Link { other: previous, gap: 0 })
  }

  links
}

// Finishes the open rows that are this deep or deeper. A letter ends where it starts, since its
// replies may be later than the letter after it.
fn Network.close(edit self, outline: Outline, edit open: List<Parent>, depth: Size) {
  proved require ends_are_below(open, @events.size)
  claim ends_are_below(open, @events.size)

  while open.size > depth and open.pop() is some(done) {
    invariant ends_are_below(open, @events.size)

    var end = @starts[done.row]
    if outline.rows[done.row].item is :bundle(_) {
      @add(Event { follows: (done.ends + [end]).map(other => Link { other, gap: 0 }) }, none)
      end = @events.size - 1
    }

    if edit open.last() is some(parent) { parent.ends.push(end) }
  }
}

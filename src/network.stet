// Turns an outline into events for the solver.
//
// A letter is one event. A bundle is two, its start and its end, with its contents between them, so
// that ordering two bundles takes one link and not one for each pair of their letters.
import ./calendar { Day, first_day }
import ./clues { Clues, Span }
import ./outline { Letter, Outline, Route, Row, route_key }
import ./rules/dating
import ./rules/mail
import ./rules/nesting
import ./rules/own_date
import ./solver { Event, Gap, Link, Window }

part proofs/network, proofs/ties

// The letter that an event stands for.
pub type Subject {
  pub readonly row: Size,
  pub readonly letter: Frozen<Letter>,
  pub readonly clues: Clues,
}
  claim clues.are_from(@clues, @letter.value)

pub type Network {
  pub readonly events: List<Event> = [],
  pub readonly subjects: List<Subject?> = [],     // for each event, and none for a bundle's
  pub readonly starts: List<Size> = [],           // each row's first event
  pub readonly parents: List<Size?> = [],         // each row's parent row
  marks: ProofOnly<List<Mark>> = proof_only([]),  // for each event
}
  claim links_point_back(@events)
  claim every start in @starts { start < @events.size }

// A row whose nested rows are still being added. `wait` is the least time from its start to any of
// theirs, and `ends` has the last event of each so far.
data Parent { row: Size, wait: Gap, ends: List<Size> = [] }

// Whether these are the parents of the first `count` rows.
pub spec fn are_parents(parents: [Size?], rows: [Row], count: Int) -> Bool {
  parents.size == count and every row, parent in parents { parent == nesting.parent(rows, row) }
}

pub fn of(outline: Outline) -> Network {
  claim if succeeds { is_of(result, outline) and dating.joins_letters(outline) }
  claim if succeeds { are_parents(result.parents, outline.rows, outline.rows.size) }

  outline.check_shape()
  span = clues.span_of(outline.limits, none)
  mail_days = mail_times(outline.routes)

  var network = Network {}, open = List<Parent>()
  for at, row in outline.rows {
    invariant network.starts.size == at
      and open.size == if at == 0 { 0 } else { outline.rows[at - 1].depth + 1 }

    // The events so far are right.
    invariant is_begun(network, outline)

    // `open` is the path down to the last row, each with the ends of the finished rows under it.
    invariant are_open(outline, network.marks, at, open)

    network.close(outline, edit open, row.depth)
    follows = if open.last() is some(parent) { network.links_under(outline, parent) } else { [] }
    prove starts_row(outline, network.marks, network.starts, at, follows)
    network.parents.push(open.last()?.row)
    spec marks = network.marks
    var wait: Gap = 0
    match row.item {
      :bundle(_) => network.start(outline, Event { follows }, none)
      :letter(letter) => {
        own = clues.read(letter.value, span)
        network.start(
          outline,
          Event { window: own.window(), follows },
          Subject { row: at, letter, clues: own },
        )

        // Where she has given no time, the mail may have come the same day.
        wait = mail_days.get(route_key(letter.sent_from, letter.sent_to)) else 0
      }
    }

    proof opens_row(outline, marks, network.marks, open, Parent { row: at, wait })
    open.push(Parent { row: at, wait })
  }

  network.close(outline, edit open, 0)
  network
}

// Returns the least time from a nested row's parent to that row, which is always its first link.
pub fn Network.wait_of(self, row: Size) -> Gap { @events[@starts[row]].follows[0].gap }

// Whether one of the event's links is to the letter that it answers.
pub fn Network.is_reply(self, outline: Outline, event: Size, link: Link) -> Bool {
  claim if is_of(self, outline) and is_mail(self, outline, event, link) { result }

  @subjects[event] is some(reply)
    and @subjects[link.other] is some(other)
    and outline.rows[other.row].depth < outline.rows[reply.row].depth
}

pub fn mail_times(routes: [Route]) -> Map<(Text, Text), Gap> {
  claim every from: Text, to: Text {
    if route_key(from, to) returns key {
      (result.get(key) else 0) == mail.least_days(routes, from, to)
    }
  }

  var times = Map<(Text, Text), Gap>()
  for at, route in routes {
    invariant every from: Text, to: Text {
      if route_key(from, to) returns key {
        (times.get(key) else 0) == mail.least_days(routes[..at], from, to)
      }
    }

    // This step saves a long search.
    prove every from: Text, to: Text {
      mail.least_days(routes[..at + 1], from, to)
        == if mail.is_route(route, from, to) {
          route.days
        } else {
          mail.least_days(routes[..at], from, to)
        }
    }

    times[route_key(route.from, route.to)] = route.days
  }

  times
}

// Adds the first event of the next row.
fn Network.start(edit self, outline: Outline, take event: Event, take subject: Subject?) {
  proved require is_begun(self, outline)
  proved require is_subject_right(outline, @starts.size, event.window, subject)
  proved require starts_row(outline, @marks, @starts, @starts.size, event.follows)
  claim is_begun(self, outline)
  claim @starts == old @starts + [old @events.size]
  claim @marks == old @marks + [Mark { row: old @starts.size, is_end: subject is not none }]

  @marks = proof_only(@marks + [Mark { row: @starts.size, is_end: subject is not none }])
  @starts.push(@events.size)
  @events.push(event)
  @subjects.push(subject)
}

// Adds the last event of a bundle.
fn Network.end(edit self, outline: Outline, bundle: Parent) {
  proved require is_begun(self, outline)
    and bundle.row < @starts.size
    and nesting.is_bundle(outline.rows, bundle.row)
  proved require has_ends(outline.rows, @marks, bundle, outline.rows.size)
  claim is_begun(self, outline) and @starts == old @starts
  claim @marks == old @marks + [Mark { row: bundle.row, is_end: true }]

  follows = (bundle.ends + [@starts[bundle.row]]).map(other => Link { other, gap: 0 })
  prove ends_bundle(outline.rows, @marks, @starts, bundle.row, follows)
  @marks = proof_only(@marks + [Mark { row: bundle.row, is_end: true }])
  @events.push(Event { follows })
  @subjects.push(none)
}

// Returns what the next row under this parent has to follow.
fn Network.links_under(self, outline: Outline, parent: Parent) -> List<Link> {
  var links: List<Link> = [Link { other: @starts[parent.row], gap: parent.wait }]
  if outline.rows[parent.row].is_ordered and parent.ends.last() is some(previous) {
    links.push(Link { other: previous, gap: 0 })
  }

  links
}

// Finishes the open rows that are this deep or deeper. A letter ends where it starts, since its
// replies may be later than the letter after it.
fn Network.close(edit self, outline: Outline, edit open: List<Parent>, depth: Size) {
  proved require is_begun(self, outline) and are_open(outline, @marks, @starts.size, open)
  proved require @starts.size == outline.rows.size or outline.rows[@starts.size].depth == depth
  claim is_begun(self, outline) and are_open(outline, @marks, @starts.size, open)
  claim @starts == old @starts and open.size == min(depth, old open.size)

  while open.size > depth and open.pop() is some(done) {
    spec marks = @marks
    proof is_finished(outline, marks, @starts.size, open, done)
    var end = @starts[done.row]
    if outline.rows[done.row].item is :bundle(_) {
      @end(outline, done)
      end = @events.size - 1
    }

    spec outer = open
    if edit open.last() is some(parent) { parent.ends.push(end) }
    proof closes_row(outline, marks, @marks, @starts.size, outer, done, end, open)
  }
}

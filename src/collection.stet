// An outline in which every letter has a possible day, and the range of each.
import ./blame
import ./calendar { Day, first_day }
import ./circles
import ./clues { Side, Span }
import ./network { Network, Subject }
import ./outline { Outline }
import ./references { Relation, Web }
import ./rules/dating
import ./rules/mail
import ./rules/nesting
import ./rules/own_date
import ./sequence
import ./solver { Bound, Link, Order, Solution }

pub type Collection {
  pub readonly outline: Outline,
  pub readonly network: Network,
  pub readonly web: Web,
  pub readonly order: Order,
  solution: Solution,
  // For each event, where the causes of its earliest and its latest day lead back to.
  earliest_origins: List<Size>,
  latest_origins: List<Size>,
}
  // So an outline with a conflict can't be shown or saved.
  claim solver.solves(@web.events, @solution)
  claim references.is_of(@web, @network, @outline)
  claim network.are_parents(@network.parents, @outline.rows, @outline.rows.size)

  // Nor can one with a circle, or with a cross-reference that doesn't join two letters.
  claim solver.is_order(@web.events, @order)
  claim dating.joins_letters(@outline)

// A letter's earliest and latest possible days. A side that no evidence limits is left open, and is
// none.
pub data Range { earliest: Day?, latest: Day? }

pub fn Range.end(self, side: Side) -> Day? {
  if side is :earliest { @earliest } else { @latest }
}

// A neighbor that limits a letter, and that neighbor's own limit on the same side.
pub data Tie { other: Subject, day: Day, relation: Relation }

// A letter's earliest or latest day. With no tie, its own clues set it.
pub data Limit { subject: Subject, side: Side, day: Day, tie: Tie? }

// Each of `steps` holds back the next, and the last leaves `stuck` with no day.
pub data Conflict { steps: List<Limit>, stuck: Subject, tie: Tie? }

pub fn Conflict.letters(self) -> List<Subject> { @steps.map(step => step.subject) + [@stuck] }

// Fails with a circles.Circle, a Conflict, a clues.BadField, or an outline.Misshapen or
// BadReference.
pub fn Collection.of(take outline: Outline) -> Collection {
  claim if succeeds { result.outline == outline }
  claim if succeeds {
    any days: List<Day?> { dating.is_possible(outline, days) }
  }

  // An outline is only refused as a conflict if there's no way to date it.
  claim if fails Conflict(_) {
    every days: List<Day?> { not dating.is_possible(outline, days) }
  }

  // The letters that are named can't all be dated, even with the others left out.
  claim if fails Conflict(conflict) {
    every days: List<Day?> {
      if dating.agrees(outline, days) {
        any named in conflict.letters() { is_in(outline, named) and days[named.row] is none }
      }
    }
  }

  // An outline is only refused as a circle if the letters that are named make one. If it has one,
  // it's never accepted, and never called a conflict.
  claim if fails circles.Circle(circle) { circles.is_real(circle, outline) }
  claim if succeeds or fails Conflict(_) {
    every rows: List<Size> { not dating.is_circle(outline, rows) }
  }

  graph = network.of(outline)
  web = references.of(outline, graph)
  order = sequence.as_listed(web.events) else fail circles.find(outline, graph, web)
  prove every rows: List<Size> { not dating.is_circle(outline, rows) } by {
    references.has_no_circle(web, graph, outline, order, rows)
  }

  solution = match solver.solve(web.events, order) {
    :solved(found) => found
    :conflict(stuck, earliest) => fail conflict_of(
      outline,
      graph,
      web,
      blame.trace(graph, web, outline, order, stuck, earliest),
    )
  }

  proof references.links_are_enough(web, graph, outline, solver.days_of(solution.earliest))

  (earliest_origins, latest_origins) = origins(solution, order)
  Collection { outline, network: graph, web, order, solution, earliest_origins, latest_origins }
}

spec fn is_in(outline: Outline, subject: Subject) -> Bool {
  subject.row < outline.rows.size and outline.rows[subject.row].item == :letter(subject.letter)
}

pub fn Collection.empty() -> Collection {
  Collection.of(Outline.new()) catch _ { panic("an empty outline has nothing wrong with it") }
}

fn origins(solution: Solution, order: Order) -> (List<Size>, List<Size>) {
  var earliest = List<Size>.filled(order.events.size, 0), latest = copy earliest
  for at in order.events {
    earliest[at] = if solution.earliest[at].cause is some(link) { earliest[link.other] } else { at }
  }

  for at in reverse order.events {
    latest[at] = if solution.latest[at].cause is some(link) { latest[link.other] } else { at }
  }

  (earliest, latest)
}

// Dates the named letters among themselves, so that the explanation rests on no others. `named` has
// their events, the stuck one first.
fn conflict_of(outline: Outline, graph: Network, web: Web, named: [Size]) -> Conflict {
  claim every event in named {
    event < graph.subjects.size
      and graph.subjects[event] is some(subject)
      and result.letters().has(subject)
  }

  var steps = List<Limit>()
  for at, event in reverse named {
    invariant every done in named[at..] {
      done < graph.subjects.size
        and graph.subjects[done] is some(subject)
        and any step in steps { step.subject == subject }
    }

    subject = graph.subjects[event] else panic("a bundle can take any day")
    tie = steps.last().map(step => Tie {
      other: step.subject,
      day: step.day,
      relation: web.relation(outline, graph, step.subject.row, subject.row),
    })

    if at == 0 { return Conflict { steps, stuck: subject, tie } }

    floor = if tie is some(back) { back.day + back.relation.gap() } else { first_day }
    day = graph.events[event].window.first_from(floor) else panic("only the last letter is stuck")
    steps.push(Limit { subject, side: :earliest, day, tie })
  }

  panic("a conflict has a letter")
}

// Returns none for a bundle.
pub fn Collection.subject(self, row: Size) -> read Subject? {
  claim if result is some(found) {
    found.row == row and is_in(@outline, found)
  } else {
    nesting.is_bundle(@outline.rows, row)
  }

  @network.subjects[@network.starts[row]]
}

pub fn Collection.range(self, subject: Subject) -> Range {
  // It's the letter's span, less the ends that only the calendar sets.
  claim result.earliest
    == if @is_limited(subject, :earliest) { @span(subject.row).from } else { none }
  claim result.latest == if @is_limited(subject, :latest) { @span(subject.row).to } else { none }

  span = @span(subject.row)
  Range {
    earliest: if @is_limited(subject, :earliest) { span.from } else { none },
    latest: if @is_limited(subject, :latest) { span.to } else { none },
  }
}

// What the solver found, in which an open side runs to the calendar's end. It's private, so that
// such a day can't be taken for a limit.
fn Collection.span(self, row: Size) -> Span {
  // However the letters are dated, if that agrees with the evidence, this one is in its span.
  claim every days: List<Day?> {
    if dating.is_possible(@outline, days) and nesting.is_letter(@outline.rows, row) {
      days[row] is some(day) and result.from <= day <= result.to
    }
  } by {
    references.links_are_needed(@web, @network, @outline, days)
  }

  // Both of its ends are possible.
  claim any days: List<Day?> {
    dating.is_possible(@outline, days) and days[row] == result.from
  }

  claim any days: List<Day?> {
    dating.is_possible(@outline, days) and days[row] == result.to
  }

  event = @network.starts[row]

  // The earliest days of all the letters make one possible dating.
  proof references.links_are_enough(@web, @network, @outline, solver.days_of(@solution.earliest))

  // The latest days make another.
  proof references.links_are_enough(@web, @network, @outline, solver.days_of(@solution.latest))
  Span { from: @solution.earliest[event].day, to: @solution.latest[event].day }
}

// A reply is never dated before the letter that it answers could have arrived. Nor is that letter
// dated too late to arrive. That goes for a letter that answers by a cross-reference too.
pub proof fn reply_waits_for_the_mail(collection: Collection, row: Size, reply: Size) {
  require nesting.parent(collection.outline.rows, reply) == row
    or dating.refers(collection.outline, reply, row, :answers)
  claim if collection.outline.rows[row].item is :letter(letter) {
    days = mail.least_days(collection.outline.routes, letter.sent_from, letter.sent_to)
    collection.span(row).from + days <= collection.span(reply).from
      and collection.span(row).to + days <= collection.span(reply).to
  }

  references.links_are_enough(
    collection.web,
    collection.network,
    collection.outline,
    solver.days_of(collection.solution.earliest),
  )
  references.links_are_enough(
    collection.web,
    collection.network,
    collection.outline,
    solver.days_of(collection.solution.latest),
  )
}

// Returns the letter's first `count` possible days. Every day in its range that its own clues allow
// is possible, with the letters that must follow it at their latest and the rest at their earliest.
pub fn Collection.possible_days(self, subject: Subject, count: Size) -> List<Day> {
  // If there are fewer, none is left out.
  claim if result.size < count {
    every day: Day {
      result.has(day)
        == (@span(subject.row).from <= day <= @span(subject.row).to
          and own_date.pattern(subject.letter.value).matches(day))
    }
  }

  span = @span(subject.row)
  var days = List<Day>(), from: Int = span.from
  while days.size < count and subject.clues.pattern.first_in(from, span.to) is some(day) {
    invariant span.from <= from and every each: Day {
      days.has(each)
        == (span.from <= each < from and each <= span.to and subject.clues.pattern.matches(each))
    }

    days.push(day)
    from = day + 1
  }

  days
}

pub fn Collection.limit(self, subject: Subject, side: Side) -> Limit {
  claim result.side == side
    and result.day
      == if side is :earliest { @span(subject.row).from } else { @span(subject.row).to }

  bounds = if side is :earliest { @solution.earliest[..] } else { @solution.latest[..] }
  bound = bounds[@network.starts[subject.row]]
  Limit { subject, side, day: bound.day, tie: @tie_of(bounds, side, subject.row, bound.cause) }
}

// Follows a cause past the starts and ends of bundles, to the letter behind it.
fn Collection.tie_of(self, bounds: [Bound], side: Side, row: Size, cause: Link?) -> Tie? {
  var link = try cause
  loop {
    if @network.subjects[link.other] is some(other) {
      (earlier, later) = if side is :earliest { (other.row, row) } else { (row, other.row) }
      relation = @web.relation(@outline, @network, earlier, later)
      return Tie { other, day: bounds[link.other].day, relation }
    }

    link = bounds[link.other].cause else panic("a bundle has no limits of its own")
  }
}

// Returns the letter whose own clues are behind this one's limit, which may be itself.
pub fn Collection.origin(self, subject: Subject, side: Side) -> read Subject {
  event = @network.starts[subject.row]
  origin = if side is :earliest { @earliest_origins[event] } else { @latest_origins[event] }
  @network.subjects[origin] else panic("a bundle has no limits of its own")
}

// Whether any evidence limits the letter on this side. If none does, its span there only stops
// because the calendar does.
fn Collection.is_limited(self, subject: Subject, side: Side) -> Bool {
  @origin(subject, side).clues.source(side) is not :nothing
}

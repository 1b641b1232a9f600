// Adds the cross-references to an outline's network. Unlike its own links, these may point either
// way, so they can make a circle.
import ./calendar { Day }
import ./network { Network }
import ./outline { Item, Number, Outline, Reference, route_key }
import ./rules/dating
import ./rules/nesting
import ./solver { Event, Gap, Link, Order }

part proofs/references

// How a letter follows another: it answers it, or mentions it, or both are under an item that's in
// order.
pub type Relation = mail(Gap) | mention | order(Item)

pub fn Relation.gap(self) -> Gap {
  if self is :mail(days) { days } else { 0 }
}

pub type Web {
  pub readonly events: List<Event>,  // the network's, with a link for each cross-reference
  relations: Map<(Size, Size), Relation> = Map(),  // by the rows that each is from and to
  by_letter: Map<Number, List<Size>> = Map(),  // positions in the outline's references
}

pub fn of(outline: Outline, graph: Network) -> Web {
  proved require network.is_of(graph, outline) and dating.joins_letters(outline)
  claim is_of(result, graph, outline)

  rows = rows_by_number(outline)
  mail_days = network.mail_times(outline.routes)

  var web = Web { events: graph.events }
  for at, reference in outline.references {
    invariant adds_to(web.events, graph, outline)
    invariant every done in outline.references[..at] { has_link(web.events, graph, outline, done) }

    (some(from), some(to)) =
      (rows.get(reference.from), rows.get(reference.to)) else panic("its letters were checked")
    :letter(sent) = outline.rows[to].item else panic("only letters have numbers")
    relation: Relation = match reference.kind {
      :answers => :mail(mail_days.get(route_key(sent.sent_from, sent.sent_to)) else 0)
      :mentions => :mention
    }

    link = Link { other: graph.starts[to], gap: relation.gap() }
    spec was = web.events
    web.events[graph.starts[from]].follows.push(link)
    prove link.gap == gap_of(outline, reference, to)
    proof adds_link(was, web.events, graph, outline, at, from, to, link)

    web.relations[(from, to)] = relation
    for number in [reference.from, reference.to] {
      web.by_letter.get_or_insert(number, []).push(at)
    }
  }

  web
}

fn rows_by_number(outline: Outline) -> Map<Number, Size> {
  claim every number: Number {
    if result.get(number) is some(row) { nesting.number(outline.rows, row) == number }
  }

  var rows = Map<Number, Size>()
  for at, row in outline.rows {
    if row.item is :letter(letter) { rows[letter.number] = at }
  }

  rows
}

pub fn Web.has_any(self, letter: Number) -> Bool { @by_letter.has(letter) }

// Returns the letter's own cross-references, and then those to it, each by the other's number.
pub fn Web.of_letter(self, outline: Outline, letter: Number) -> List<Reference> {
  positions = @by_letter.get(letter) else return []
  positions
    .map(at => outline.references[at])
    .sorted_by(reference => (reference.from != letter, reference.from, reference.to))
}

// The letter in row `later` has to follow the other directly. If it does in several ways, this is
// one that takes longest.
pub fn Web.relation(
  self,
  outline: Outline,
  graph: Network,
  earlier: Size,
  later: Size,
) -> Relation {
  if graph.parents[later] == earlier { return :mail(graph.wait_of(later)) }
  @relations.get((later, earlier))
    else :order(outline.rows[common_holder(graph, earlier, later)].item)
}

// Returns the innermost row that both rows are nested under.
fn common_holder(graph: Network, earlier: Size, later: Size) -> Size {
  var holder = later
  while holder > earlier {
    holder = graph.parents[holder] else panic("tied letters are under one row")
  }

  holder
}

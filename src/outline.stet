// What the archivist has entered: the letters, how she has arranged and cross-referenced them, and
// the mail times. Nothing that's inferred is kept here, so an inference can't overwrite what a
// letter shows.
import json { Json }
import unicode
import ./rules/changes
import ./rules/dating
import ./rules/mail
import ./rules/nesting
import ./solver { Gap }

pub type Number = Int where it >= 1

// Two dates, in her words. Either may be blank.
pub data Limits { not_before: Text = "", not_after: Text = "" }

// Each text is kept exactly as it was typed.
pub data Letter {
  number: Number = 1,  // given by the outline
  title: Text = "",
  written: Text = "",
  read_as: Text = "",  // her reading of the written date, which takes its place as evidence
  sent_from: Text = "",
  sent_to: Text = "",
  limits: Limits = Limits {},  // from its contents, a docket or the like
  because: Text = "",
}

// A letter is frozen so that the versions of an outline can share it.
pub type Item = letter(Frozen<Letter>) | bundle(Text)

// The rows below it that are deeper are a letter's replies, or a bundle's contents. `is_ordered`
// says that she's sure of their order.
pub data Row { depth: Size = 0, is_ordered: Bool = false, item: Item }

// The least time that the mail took, in one direction.
pub data Route { from: Text, to: Text, days: Gap }

pub type Kind = answers | mentions

// A cross-reference. It names its letters by number, so it stays with them wherever they're moved.
pub data Reference { from: Number, to: Number, kind: Kind, note: Text = "" }

// Returns the letter at the other end, if this one is at either.
pub fn Reference.other_end(self, letter: Number) -> Number? {
  if @from == letter { @to } else if @to == letter { @from } else { none }
}

pub type Outline {
  pub readonly title: Text = "",
  pub readonly limits: Limits = Limits {},
  pub readonly routes: List<Route> = [],
  pub readonly last_number: Size = 0,
  pub readonly rows: List<Row> = [],
  pub readonly references: List<Reference> = [],
}

pub Outline is Json { is_saved = true }

// Here and in a Change, a Size is the position of a row.
pub type Place = before(Size) | after(Size) | inside(Size) | at_end

pub type Change =
  | add_letter(Place, Letter)
  | add_bundle(Place, Text)
  | correct(Size, Letter)
  | rename(Size, Text)
  | toggle_order(Size)
  | move(Size, Place)
  | remove(Size)
  | set_route(Route)
  | set_reference(Reference)
  | remove_reference(from: Number, to: Number)
  | describe(title: Text, Limits)

pub table Misshapen | message: Str {
  inside_itself     | "nothing can be placed beside or inside itself"
  not_empty         | "the rows under it have to be moved or deleted first"
  bundle_as_reply   | "a bundle can't be a reply to a letter"
  too_deep          | "a row is nested under nothing"
  number_reused     | "a letter's number is used twice, or is above last_number"
  numbers_used_up   | "last_number leaves no number for another letter"
  route_repeated    | "a route has two mail times"
}

pub type BadReference =
  | no_such_letter(Reference, Number)
  | repeated(Reference)
  | still_joined(Number, others: List<Number>)  // so the letter can't be deleted

pub fn Outline.new() -> Outline { Outline {} }

// Places are the same whatever their capitals.
pub fn route_key(from: Str, to: Str) -> (Text, Text) {
  (unicode.name_key(from), unicode.name_key(to))
}

// Returns the position after the last row that's nested under this one.
pub fn Outline.end_of(self, row: Size) -> Size {
  require row < @rows.size
  claim row < result <= @rows.size
  claim result == nesting.branch_end(@rows, row)

  var end = row + 1
  while end < @rows.size and @rows[end].depth > @rows[row].depth { end += 1 }
  end
}

pub fn Outline.parent_of(self, row: Size) -> Size? {
  claim result == nesting.parent(@rows, row)

  @rows[..row].find_last_where(above => above.depth < @rows[row].depth)
}

pub fn Outline.previous_sibling(self, row: Size) -> Size? {
  found = try @rows[..row].find_last_where(above => above.depth <= @rows[row].depth)
  if @rows[found].depth == @rows[row].depth { found } else { none }
}

pub fn Outline.next_sibling(self, row: Size) -> Size? {
  end = @end_of(row)
  if @rows.get(end)?.depth == @rows[row].depth { end } else { none }
}

pub fn Outline.row_of(self, number: Number) -> Size? {
  @rows.find_where(row => row.item is :letter(letter) and letter.number == number)
}

// Returns the letter that a row in this place would answer.
pub fn Outline.answered_at(self, place: Place) -> Frozen<Letter>? {
  parent = match place {
    :before(row) | :after(row) => try @parent_of(row)
    :inside(row) => row
    :at_end => return none
  }

  if @rows[parent].item is :letter(letter) { letter } else { none }
}

// Returns the time that's set for the route. One with no time counts as 0 days.
fn Outline.days_by(self, route: Route) -> Gap {
  claim result == mail.least_days(@routes, route.from, route.to)

  key = route_key(route.from, route.to)
  for each in reverse @routes {
    if route_key(each.from, each.to) == key { return each.days }
  }

  0
}

// Makes a change, and returns the position of the row that it added, changed or moved.
pub fn Outline.apply(edit self, change: Change) -> Size? {
  // It does just what she asked, and no other evidence is lost. By `keeps_rows`, every letter is
  // kept word for word, unless it's the one that she corrects or removes.
  claim fails
    == (changes.is_impossible(old @rows, change)
      or changes.leaves_loose_end(old @rows, old @references, change))
  claim if succeeds {
    landed = result else 0
    changes.keeps_rows(old @rows, @rows, change, landed)
      and changes.keeps_parents(old @rows, @rows, change, landed)
      and changes.adds_only_hers(old @rows, @rows, change, landed, old @last_number + 1)
      and changes.lands_as_asked(old @rows, @rows, change, landed)
  }

  // What leaves the collection as it was leaves the outline so too, down to the order of its lists.
  claim if succeeds and changes.is_same_collection(old self, self) { self == old self }

  // A new mail time replaces the one for its own route, and every other route keeps its time.
  claim if change is :set_route(route)
      and route.days != mail.least_days(old @routes, route.from, route.to) {
    @routes == (old @routes).filter(each => not mail.is_route(each, route.from, route.to)) + [route]
  } else {
    @routes == old @routes
  }

  claim every from: Text, to: Text {
    mail.least_days(@routes, from, to)
      == if change is :set_route(route) and mail.is_route(route, from, to) {
        route.days
      } else {
        mail.least_days(old @routes, from, to)
      }
  }

  // A cross-reference is only lost if she removes or replaces it, and only hers is added.
  claim every reference: Reference {
    @references.has(reference)
      == (change == :set_reference(reference)
        or ((old @references).has(reference) and not changes.displaces(change, reference)))
  }

  claim @last_number == old @last_number + if change is :add_letter(_, _) { 1 } else { 0 }
  claim (@title, @limits)
    == if change is :describe(title, limits) { (title, limits) } else { (old @title, old @limits) }

  match change {
    :add_letter(place, letter) => {
      @last_number += 1
      @insert(place, :letter(Frozen.of(Letter { ..letter, number: @last_number })))
    }
    :add_bundle(place, name) => @insert(place, :bundle(name))
    :correct(row, letter) => {
      :letter(was) = @rows[row].item else panic("only a letter can be corrected")
      @rows[row].item = :letter(Frozen.of(Letter { ..letter, number: was.number }))
      row
    }
    :rename(row, name) => {
      :bundle(_) = @rows[row].item else panic("only a bundle can be renamed")
      @rows[row].item = :bundle(name)
      row
    }
    :toggle_order(row) => {
      @rows[row].is_ordered = not @rows[row].is_ordered
      row
    }
    :move(row, place) => @move(row, place)
    :remove(row) => {
      if @rows[row].item is :letter(letter) {
        others = @references.filter_map(reference => reference.other_end(letter.number))
        if not others.is_empty() { fail BadReference.still_joined(letter.number, others) }
      }

      // Its replies would otherwise seem to answer some other letter.
      if @end_of(row) > row + 1 { fail Misshapen.not_empty }
      _ = @rows.remove(row)
      none
    }
    :set_route(route) => {
      if route.days != @days_by(route) {
        @routes.retain(each => route_key(each.from, each.to) != route_key(route.from, route.to))
        @routes.push(route)
      }

      none
    }
    :set_reference(reference) => {
      @references.retain(
        each => each == reference or each.from != reference.from or each.to != reference.to
      )
      @references.push_unique(reference)
      none
    }
    :remove_reference(from, to) => {
      @references.retain(each => each.from != from or each.to != to)
      none
    }
    :describe(title, limits) => {
      (@title, @limits) = (title, limits)
      none
    }
  }
}

// Returns the position and the depth of a row that's put in this place.
fn Outline.slot(self, place: Place) -> (Size, Size) {
  match place {
    :before(row) => (row, @rows[row].depth)
    :after(row) => (@end_of(row), @rows[row].depth)
    :inside(row) => (@end_of(row), @rows[row].depth + 1)
    :at_end => (@rows.size, 0)
  }
}

fn Outline.insert(edit self, place: Place, take item: Item) -> Size {
  (at, depth) = @slot(place)
  @rows.insert(at, Row { depth, item })
  at
}

// Moves a row, and all that's nested under it.
fn Outline.move(edit self, row: Size, place: Place) -> Size {
  spec change = Change.move(row, place)
  claim fails == changes.is_impossible(old @rows, change)
  claim @rows.size == old @rows.size
  claim if succeeds { changes.keeps_rows(old @rows, @rows, change, result) }
  claim if succeeds { changes.keeps_parents(old @rows, @rows, change, result) }
  claim if succeeds { changes.lands_as_asked(old @rows, @rows, change, result) }

  end = @end_of(row)
  if place is :before(anchor) | :after(anchor) | :inside(anchor) and row <= anchor < end {
    fail Misshapen.inside_itself
  }

  (slot, depth) = @slot(place)
  shift = depth - @rows[row].depth
  block = @rows[row..end].map(each => Row { ..each, depth: each.depth + shift })
  rest = @rows[..row] + @rows[end..]
  at = if slot <= row { slot } else { slot - block.size }
  @rows = rest[..at] + block + rest[at..]
  at
}

// Fails unless the rows form an outline. A file may have been edited by hand.
pub fn Outline.check_shape(self) {
  claim if succeeds { nesting.is_well_nested(@rows) and dating.joins_letters(self) }
  claim if fails :too_deep or fails :bundle_as_reply { not nesting.is_well_nested(@rows) }

  if @last_number == Size.largest() { fail Misshapen.numbers_used_up }

  var numbers = Set<Number>(), routes = Set<(Text, Text)>()
  var is_letter_at_depth = List<Bool>()
  spec var path = List<Size>()
  for at, row in @rows {
    invariant is_letter_at_depth.size == path.size
      and path.size == if at == 0 { 0 } else { @rows[at - 1].depth + 1 }
    invariant every depth, open in path {
      nesting.is_open(@rows, open, depth, at)
        and is_letter_at_depth[depth] == nesting.is_letter(@rows, open)
    }

    invariant every done in 0..at {
      if nesting.number(@rows, done) is some(number) {
        numbers.has(number) and every other in 0..done { nesting.number(@rows, other) != number }
      }
    }

    invariant every number: Number {
      if numbers.has(number) {
        any done in 0..at { nesting.number(@rows, done) == number }
      }
    }

    if row.depth > is_letter_at_depth.size { fail Misshapen.too_deep }
    is_letter_at_depth.truncate(row.depth)
    spec path = path[..row.depth] + [at]
    match row.item {
      :letter(letter) => if letter.number > @last_number or not numbers.add(letter.number) {
        fail Misshapen.number_reused
      }
      :bundle(_) => if is_letter_at_depth.last() == true { fail Misshapen.bundle_as_reply }
    }

    is_letter_at_depth.push(row.item is :letter(_))
  }

  for route in @routes {
    if not routes.add(route_key(route.from, route.to)) { fail Misshapen.route_repeated }
  }

  check_references(@references, numbers)
}

fn check_references(references: [Reference], numbers: Set<Number>) {
  claim if succeeds {
    every reference in references { numbers.has(reference.from) and numbers.has(reference.to) }
  }

  var pairs = Set<(Number, Number)>()
  for reference in references {
    for number in [reference.from, reference.to] {
      if not numbers.has(number) { fail BadReference.no_such_letter(reference, number) }
    }

    if not pairs.add((reference.from, reference.to)) { fail BadReference.repeated(reference) }
  }
}

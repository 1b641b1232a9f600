// The first model, which tries every way of dating a few letters in the first eight days of March
// 1774. It reads the outline's rows, and calls nothing else of the program's. The second is in
// model_over_years.tests.
import random
import ./calendar { on }
import ./circles { Circle }
import ./collection { Collection, Conflict }
import ./outline { Change, Kind, Letter, Limits, Outline, Place, Reference, Route, Row }
import ./references { Relation }
import ./solver { Gap }

const max_letters = 6

// The days of March that each text allows.
const writings: List<(Text, List<Int>)> = [
  ("", [1, 2, 3, 4, 5, 6, 7, 8]),
  ("March", [1, 2, 3, 4, 5, 6, 7, 8]),
  ("Tuesday", [1, 8]),
  ("Friday", [4]),
  ("the 2nd", [2]),
  ("6 March 1774", [6]),
  ("St David's Day", [1]),
]

// There are only two places here.
const towns: [Str; 4] = ["Boston", "BOSTON", "Salem", "salem"]

pub type Way = answers | mentions | ordered

// The letter in row `later` was written at least `gap` days after the one in row `earlier`.
pub data Rule { earlier: Size, later: Size, gap: Int, way: Way }

pub fn parent(rows: [Row], row: Size) -> Size? {
  rows[..row].find_last_where(above => above.depth == rows[row].depth - 1)
}

// Returns the row and each bundle that it's filed in. A reply isn't filed with what it answers.
pub fn holders(rows: [Row], row: Size) -> List<Size> {
  if parent(rows, row) is some(above) and rows[above].item is :bundle(_) {
    [row] + holders(rows, above)
  } else {
    [row]
  }
}

pub fn rules_of(outline: Outline, letters: [Size]) -> List<Rule> {
  rows = outline.rows
  var rules = List<Rule>()
  for earlier in letters {
    for later in letters {
      (:letter(first), :letter(second)) =
        (rows[earlier].item, rows[later].item) else panic("they're letters")
      kind = outline.references.first_where(
        each => each.from == second.number and each.to == first.number
      )?.kind
      if parent(rows, later) == earlier or kind == :answers {
        route = outline.routes.first_where(
          each => each.from.equals_no_case_ascii(first.sent_from)
            and each.to.equals_no_case_ascii(first.sent_to)
        )
        rules.push(Rule { earlier, later, gap: route?.days else 0, way: :answers })
      }

      if kind == :mentions { rules.push(Rule { earlier, later, gap: 0, way: :mentions }) }

      is_ordered = holders(rows, earlier).any(a => holders(rows, later).any(b => {
        a < b
          and parent(rows, a) is some(shared)
          and parent(rows, b) == shared
          and rows[shared].is_ordered
      }))

      if is_ordered { rules.push(Rule { earlier, later, gap: 0, way: :ordered }) }
    }
  }

  rules
}

// Returns the letters that this one has to follow, directly or through others.
pub fn followed_by(rules: [Rule], row: Size) -> Set<Size> {
  var found = Set<Size>()
  loop {
    size = found.size
    for rule in rules {
      if rule.later == row or found.has(rule.later) { _ = found.add(rule.earlier) }
    }

    if found.size == size { return found }
  }
}

pub fn has_circle(outline: Outline, letters: [Size]) -> Bool {
  rules = rules_of(outline, letters)
  letters.any(row => followed_by(rules, row).has(row))
}

// Each letter follows the last in the way that's said, and the circle needs them all.
pub fn check_circle(outline: Outline, circle: Circle) {
  named = circle.steps.map(step => step.subject.row)
  expect not named.is_empty() and Set.of(named).size == named.size
  for at, step in circle.steps {
    expect step.last.row == named[(at + named.size - 1) % named.size]
    expect rules_of(outline, named).has(Rule {
      earlier: step.last.row,
      later: named[at],
      gap: step.relation.gap(),
      way: way_of(step.relation),
    })

    expect not has_circle(outline, named.filter(row => row != named[at]))
  }
}

fn way_of(relation: Relation) -> Way {
  match relation {
    :mail(_) => :answers
    :mention => :mentions
    :order(_) => :ordered
  }
}

fn own_days(row: Row) -> List<Int> {
  :letter(letter) = row.item else panic("only letters have days")
  (_, days) = writings.first_where(writing => writing.0 == letter.written) else panic("it's listed")
  days.filter(
    day => (letter.limits.not_before == "" or day >= 3)
      and (letter.limits.not_after == "" or day <= 5)
  )
}

// Tries each day for each of the letters, and notes the days of every dating that keeps the rules.
fn search(
  rows: [Row],
  rules: [Rule],
  letters: [Size],
  edit chosen: List<Int>,
  edit seen: List<Set<Int>>,
) -> Bool {
  [row, ..] = letters else return true
  settled = rules.filter(
    rule => (rule.earlier == row and not letters.has(rule.later))
      or (rule.later == row and not letters.has(rule.earlier))
  )

  var is_possible = false
  for day in own_days(rows[row]) {
    chosen[row] = day
    if settled.all(rule => chosen[rule.earlier] + rule.gap <= chosen[rule.later])
        and search(rows, rules, letters[1..], edit chosen, edit seen) {
      _ = seen[row].add(day)
      is_possible = true
    }
  }

  is_possible
}

// Returns the possible days for each row, counting only these letters, or none if there are none.
fn possible(outline: Outline, letters: [Size]) -> List<Set<Int>>? {
  var chosen = List.filled(outline.rows.size, 0), seen = List.filled(outline.rows.size, Set<Int>())
  if search(outline.rows, rules_of(outline, letters), letters, edit chosen, edit seen) {
    seen
  } else {
    none
  }
}

pub fn letter_rows(outline: Outline) -> List<Size> {
  var found = List<Size>()
  for at, row in outline.rows {
    if row.item is :letter(_) { found.push(at) }
  }

  found
}

fn random_letter(edit rng: random.Rng) -> Letter {
  written = writings[rng.below(writings.size)].0
  Letter {
    written,
    read_as: if written == "St David's Day" { "1 March" } else { "" },
    limits: Limits {
      not_before: if rng.below(6) == 0 { "3 March 1774" } else { "" },
      not_after: if rng.below(6) == 0 { "5 March 1774" } else { "" },
    },
  }
}

// Returns the outline after a random change, which may use this letter or this mail time. Returns
// none if it can't be made, or would leave it misshapen.
pub fn changed_at_random(
  outline: Outline,
  letter: Letter,
  days: Gap,
  edit rng: random.Rng,
) -> Outline? {
  var changed = copy outline
  _ = changed.apply(random_change(outline, letter, days, edit rng)) catch _ { return none }

  changed.check_shape() catch :bundle_as_reply { return none }
  changed
}

fn random_change(outline: Outline, unsent: Letter, days: Gap, edit rng: random.Rng) -> Change {
  (from, to) = (towns[rng.below(towns.size)], towns[rng.below(towns.size)])
  letter = Letter { ..unsent, sent_from: from, sent_to: to }
  if outline.rows.is_empty() { return :add_bundle(:at_end, "A") }

  (row, anchor) = (rng.below(outline.rows.size), rng.below(outline.rows.size))
  places: [Place; 4] = [:before(anchor), :after(anchor), :inside(anchor), :inside(anchor)]
  place = places[rng.below(4)]
  match rng.below(16) {
    0..=3 if letter_rows(outline).size < max_letters => :add_letter(place, letter)
    4 => :add_bundle(place, "B")
    5 | 6 if not outline.rows[row].is_ordered or rng.below(3) == 0 => :toggle_order(row)
    7 => :set_route(Route { from, to, days })
    8 if outline.rows[row].item is :letter(_) => :correct(row, letter)
    9 => :remove(row)
    10..=12 if random_reference(outline, edit rng) is some(new) => :set_reference(new)
    13 if rng.choice(outline.references) is some(old_one) =>
      :remove_reference(old_one.from, old_one.to)
    else => :move(row, place)
  }
}

pub fn random_reference(outline: Outline, edit rng: random.Rng) -> Reference? {
  numbers =
    outline.rows.filter_map(row => if row.item is :letter(letter) { letter.number } else { none })
  (from, to) = (try rng.choice(numbers), try rng.choice(numbers))
  Reference { from, to, kind: Kind.all[rng.below(2)] }
}

// Returns the collection, or none if it was rightly refused as a circle.
pub fn unless_circle(outline: Outline) -> Collection? {
  is_circle = has_circle(outline, letter_rows(outline))
  collection = Collection.of(outline) catch e {
    expect is_circle == (e is Circle(_))
    Circle(circle) = e else fail e
    check_circle(outline, circle)
    return none
  }

  expect not is_circle
  collection
}

// Returns whether the outline was accepted.
fn agrees_with_model(outline: Outline) -> Bool {
  letters = letter_rows(outline)
  accepted = unless_circle(outline) catch Conflict(conflict) {
    expect possible(outline, letters) is none
    named = conflict.letters().map(subject => subject.row)
    expect possible(outline, named) is none
    for spared in named {
      expect possible(outline, named.filter(row => row != spared)) is not none
    }

    return false
  }

  collection = accepted else return false
  seen = possible(outline, letters) else panic("a conflict was accepted")
  for row in letters {
    days = seen[row].keys().sorted().map(day => on(1774, 3, day))
    subject = collection.subject(row) else panic("it's a letter")
    range = collection.range(subject)
    expect range.earliest == days.first() and range.latest == days.last()
    expect collection.possible_days(subject, 9) == days
  }

  true
}

test "ranges and refusals are just what trying every dating gives" (seed: u64) {
  var rng = random.new(seed), outline = Outline.new()
  _ = outline.apply(:describe("", Limits { not_before: "March 1774", not_after: "8 March 1774" }))
  for _ in 0..70 {
    (letter, days) = (random_letter(edit rng), rng.below(4))
    changed = changed_at_random(outline, letter, days, edit rng) else continue
    if agrees_with_model(changed) { outline = changed }
  }
}

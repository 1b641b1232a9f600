// Compares the program with a model that tries every way of dating a few letters in the first eight
// days of March 1774. The model reads the outline's rows, and calls nothing else of the program's.
import random
import ./calendar { on }
import ./collection { Collection, Conflict }
import ./outline { Change, Letter, Limits, Misshapen, Outline, Place, Route, Row }
import ./solver { Gap }

const max_letters = 6

// The days of March that each text allows.
const writings: List<(Text, List<Int>)> = [
  ("", [1, 2, 3, 4, 5, 6, 7, 8]),
  ("March", [1, 2, 3, 4, 5, 6, 7, 8]),
  ("Tuesday", [1, 8]),
  ("Friday", [4]),
  ("the 2nd", [2]),
  ("6 March 1774", [6]),
  ("St David's Day", [1]),
]

// There are only two places here.
const towns: [Str; 4] = ["Boston", "BOSTON", "Salem", "salem"]

// The letter in row `later` was written at least `gap` days after the one in row `earlier`.
pub data Rule { earlier: Size, later: Size, gap: Int }

pub fn parent(rows: [Row], row: Size) -> Size? {
  rows[..row].find_last_where(above => above.depth == rows[row].depth - 1)
}

// Returns the row and each bundle that it's filed in. A reply isn't filed with what it answers.
fn holders(rows: [Row], row: Size) -> List<Size> {
  if parent(rows, row) is some(above) and rows[above].item is :bundle(_) {
    [row] + holders(rows, above)
  } else {
    [row]
  }
}

pub fn rules_of(outline: Outline, letters: [Size]) -> List<Rule> {
  rows = outline.rows
  var rules = List<Rule>()
  for earlier in letters {
    for later in letters {
      if parent(rows, later) == earlier and rows[earlier].item is :letter(answered) {
        route = outline.routes.first_where(
          each => each.from.equals_no_case_ascii(answered.sent_from)
            and each.to.equals_no_case_ascii(answered.sent_to)
        )
        rules.push(Rule { earlier, later, gap: route?.days else 0 })
      }

      is_ordered = holders(rows, earlier).any(a => holders(rows, later).any(b => {
        a < b
          and parent(rows, a) is some(shared)
          and parent(rows, b) == shared
          and rows[shared].is_ordered
      }))

      if is_ordered { rules.push(Rule { earlier, later, gap: 0 }) }
    }
  }

  rules
}

fn own_days(row: Row) -> List<Int> {
  :letter(letter) = row.item else panic("only letters have days")
  (_, days) = writings.first_where(writing => writing.0 == letter.written) else panic("it's listed")
  days.filter(
    day => (letter.limits.not_before == "" or day >= 3)
      and (letter.limits.not_after == "" or day <= 5)
  )
}

// Tries each day for each of the letters, and notes the days of every dating that keeps the rules.
fn search(
  rows: [Row],
  rules: [Rule],
  letters: [Size],
  edit chosen: List<Int>,
  edit seen: List<Set<Int>>,
) -> Bool {
  [row, ..] = letters else return true
  var is_possible = false
  for day in own_days(rows[row]) {
    chosen[row] = day
    if rules.all(rule => rule.later != row or chosen[rule.earlier] + rule.gap <= day)
        and search(rows, rules, letters[1..], edit chosen, edit seen) {
      _ = seen[row].add(day)
      is_possible = true
    }
  }

  is_possible
}

// Returns the possible days for each row, counting only these letters, or none if there are none.
fn possible(outline: Outline, letters: [Size]) -> List<Set<Int>>? {
  var chosen = List.filled(outline.rows.size, 0), seen = List.filled(outline.rows.size, Set<Int>())
  if search(outline.rows, rules_of(outline, letters), letters, edit chosen, edit seen) {
    seen
  } else {
    none
  }
}

pub fn letter_rows(outline: Outline) -> List<Size> {
  var found = List<Size>()
  for at, row in outline.rows {
    if row.item is :letter(_) { found.push(at) }
  }

  found
}

fn random_letter(edit rng: random.Rng) -> Letter {
  written = writings[rng.below(writings.size)].0
  Letter {
    written,
    read_as: if written == "St David's Day" { "1 March" } else { "" },
    limits: Limits {
      not_before: if rng.below(6) == 0 { "3 March 1774" } else { "" },
      not_after: if rng.below(6) == 0 { "5 March 1774" } else { "" },
    },
  }
}

// Returns the outline after a random change, which may use this letter or this mail time. Returns
// none if that would leave it misshapen.
pub fn changed_at_random(
  outline: Outline,
  letter: Letter,
  days: Gap,
  edit rng: random.Rng,
) -> Outline? {
  var changed = copy outline
  _ = changed.apply(random_change(outline, letter, days, edit rng)) catch Misshapen(_) {
    return none
  }

  changed.check_shape() catch :bundle_as_reply { return none }
  changed
}

fn random_change(outline: Outline, unsent: Letter, days: Gap, edit rng: random.Rng) -> Change {
  (from, to) = (towns[rng.below(towns.size)], towns[rng.below(towns.size)])
  letter = Letter { ..unsent, sent_from: from, sent_to: to }
  if outline.rows.is_empty() { return :add_bundle(:at_end, "A") }

  (row, anchor) = (rng.below(outline.rows.size), rng.below(outline.rows.size))
  places: [Place; 4] = [:before(anchor), :after(anchor), :inside(anchor), :inside(anchor)]
  place = places[rng.below(4)]
  match rng.below(12) {
    0..=3 if letter_rows(outline).size < max_letters => :add_letter(place, letter)
    4 => :add_bundle(place, "B")
    5 | 6 if not outline.rows[row].is_ordered or rng.below(3) == 0 => :toggle_order(row)
    7 => :set_route(Route { from, to, days })
    8 if outline.rows[row].item is :letter(_) => :correct(row, letter)
    9 => :remove(row)
    else => :move(row, place)
  }
}

// Returns whether the outline was accepted.
fn agrees_with_model(outline: Outline) -> Bool {
  letters = letter_rows(outline)
  collection = Collection.of(outline) catch Conflict(conflict) {
    expect possible(outline, letters) is none
    named = conflict.letters().map(subject => subject.row)
    expect possible(outline, named) is none
    for spared in named {
      expect possible(outline, named.filter(row => row != spared)) is not none
    }

    return false
  }

  seen = possible(outline, letters) else panic("a conflict was accepted")
  for row in letters {
    days = seen[row].keys().sorted().map(day => on(1774, 3, day))
    range = collection.range(row)
    expect range.earliest == days.first() and range.latest == days.last()
    expect collection.subject(row) is some(subject) and collection.possible_days(subject, 9) == days
  }

  true
}

test "ranges and refusals are just what trying every dating gives" (seed: u64) {
  var rng = random.new(seed), outline = Outline.new()
  _ = outline.apply(:describe("", Limits { not_before: "March 1774", not_after: "8 March 1774" }))
  for _ in 0..50 {
    (letter, days) = (random_letter(edit rng), rng.below(4))
    changed = changed_at_random(outline, letter, days, edit rng) else continue
    if agrees_with_model(changed) { outline = changed }
  }
}

// Each bundle's covering dates: from the earliest day of any letter filed in it to the latest.
import ./calendar { Day }
import ./clues { Side }
import ./collection { Collection }
import ./dates { Cover, End }
import ./network { Subject }
import ./outline { Row }
import ./rules/dating
import ./rules/nesting
import ./rules/own_date

part proofs/covering

pub type Covering {
  // The bundles' rows, in the outline's order.
  pub readonly bundles: List<Size>,
  // There's an entry for every row. A letter's is its own range, and a bundle's is its covering
  // dates, or none if it has no letters.
  pub readonly by_row: List<Cover?>,
}

pub fn of(collection: Collection) -> Covering {
  claim is_of(result, collection)

  rows = collection.outline.rows
  var covers = List<Cover?>(), bundles = List<Size>()
  for row in 0..rows.size {
    invariant are_bundles(bundles, rows, row) and covers.size == row
    invariant every done, own in covers {
      if nesting.is_letter(rows, done) { is_range(collection, done, own) } else { own is none }
    }

    if collection.subject(row) is some(subject) {
      range = collection.range(subject)
      covers.push(Cover {
        first: end_of(subject, range.earliest),
        last: end_of(subject, range.latest),
      })
    } else {
      covers.push(none)
      bundles.push(row)
    }
  }

  cover_bundles(rows, collection.network.parents, edit covers)
  Covering { bundles, by_row: covers }
}

fn end_of(subject: Subject, limit: Day?) -> End {
  day = limit else return :open
  if dates.is_dated_in_full(subject) { :written(day) } else { :inferred(day) }
}

// Given the letters' own ranges, fills in the bundles'.
fn cover_bundles(rows: [Row], parents: [Size?], edit covers: List<Cover?>) {
  proved require network.are_parents(parents, rows, rows.size) and covers.size == rows.size
  proved require every row, cover in covers { (cover is none) == nesting.is_bundle(rows, row) }
  claim covers.size == rows.size and every row, cover in covers {
    if nesting.is_letter(rows, row) {
      cover == (old covers)[row]
    } else {
      is_cover(rows, old covers, row, 0, cover)
    }
  }

  // A bundle's contents are below it, so they've all been added by the time that it's reached.
  for row in reverse 0..rows.size {
    invariant covers.size == rows.size and every each, cover in covers {
      if nesting.is_letter(rows, each) {
        cover == (old covers)[each]
      } else {
        is_cover(rows, old covers, each, row, cover)
      }
    }

    if covers[row] is some(cover)
        and parents[row] is some(parent)
        and rows[parent].item is :bundle(_) {
      covers[parent] = if covers[parent] is some(rest) { joined(cover, rest) } else { cover }
    }
  }
}

fn joined(a: Cover, b: Cover) -> Cover {
  Cover { first: outer(a.first, b.first, :earliest), last: outer(a.last, b.last, :latest) }
}

// A day that's written on one letter needs no inference, even if another's range ends there too.
fn outer(a: End, b: End, side: Side) -> End {
  claim (result == a or result == b) and takes_in(result, a, side) and takes_in(result, b, side)

  (some(a_day), some(b_day)) = (a.day(), b.day()) else return :open
  if a_day == b_day {
    return if a is :written(_) { a } else { b }
  }

  if (a_day < b_day) == (side is :earliest) { a } else { b }
}

// A bundle's covering dates leave out no possible day of any letter filed in it, and each end
// that's given is possible for one of them.
pub proof fn covers_its_letters(collection: Collection, covering: Covering, bundle: Size) {
  spec rows = collection.outline.rows

  require is_of(covering, collection) and nesting.is_bundle(rows, bundle)

  claim (covering.by_row[bundle] is none)
    == every letter in 0..rows.size { not is_filed(rows, letter, bundle) }

  claim every days: List<Day?>, letter: Size {
    if dating.is_possible(collection.outline, days) and is_filed(rows, letter, bundle) {
      covering.by_row[bundle] is some(cover)
        and days[letter] is some(day)
        and (cover.first.day() else day) <= day <= (cover.last.day() else day)
    }
  }

  claim if covering.by_row[bundle] is some(cover) {
    is_grounded(collection, bundle, cover.first) and is_grounded(collection, bundle, cover.last)
  }

  prove every letter, own in covering.by_row {
    if is_filed(rows, letter, bundle) and own is some(range) {
      is_grounded(collection, bundle, range.first) and is_grounded(collection, bundle, range.last)
    }
  } by {
    if own is some(range) { range_is_grounded(collection, bundle, letter, range) }
  }

  // Each end is one of its letters' own. This step saves a long search.
  prove if covering.by_row[bundle] is some(cover) {
    (any letter, own in covering.by_row {
      is_filed(rows, letter, bundle) and own?.first == cover.first
    })
      and any letter, own in covering.by_row {
        is_filed(rows, letter, bundle) and own?.last == cover.last
      }
  }
}

// Whether one of the bundle's letters may have been written on the end's day, if it has one. If
// the end is bare, that's the day that the letter itself gives.
spec fn is_grounded(collection: Collection, bundle: Int, end: End) -> Bool {
  rows = collection.outline.rows
  day = end.day() else return true
  any letter in 0..rows.size {
    is_filed(rows, letter, bundle)
      and (any days: List<Day?> {
        dating.is_possible(collection.outline, days) and days[letter] == day
      })
      and if end is :written(_) { is_written(rows[letter], day) }
  }
}

spec fn is_written(row: Row, day: Day) -> Bool {
  row.item is :letter(letter)
    and own_date.is_written_in_full(letter.value)
    and own_date.pattern(letter.value).matches(day)
}

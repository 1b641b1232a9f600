// Each bundle's covering dates: from the earliest day of any letter filed in it to the latest.
import ./clues { Side }
import ./collection { Collection }
import ./dates { Cover, End }
import ./network { Subject }

pub type Covering {
  pub readonly bundles: List<Size>,   // their rows, in the outline's order
  pub readonly by_row: List<Cover?>,  // none for a bundle that has no letters
}

pub fn of(collection: Collection) -> Covering {
  rows = collection.outline.rows
  var covers = List<Cover?>.filled(rows.size, none), bundles = List<Size>()

  // A bundle's contents are below it, so they've all been added by the time that it's reached.
  for row in reverse 0..rows.size {
    match collection.subject(row) {
      some(subject) => covers[row] = Cover {
        first: end_of(collection, subject, :earliest),
        last: end_of(collection, subject, :latest),
      }
      none => bundles.push(row)
    }

    if covers[row] is some(cover)
        and collection.network.parents[row] is some(parent)
        and rows[parent].item is :bundle(_) {
      covers[parent] = if covers[parent] is some(rest) { joined(cover, rest) } else { cover }
    }
  }

  Covering { bundles: bundles.reversed(), by_row: covers }
}

fn end_of(collection: Collection, subject: Subject, side: Side) -> End {
  if not collection.is_limited(subject, side) { return :open }
  range = collection.range(subject.row)
  day = if side is :earliest { range.earliest } else { range.latest }
  if dates.is_dated_in_full(subject) { :written(day) } else { :inferred(day) }
}

fn joined(a: Cover, b: Cover) -> Cover {
  Cover { first: outer(a.first, b.first, :earliest), last: outer(a.last, b.last, :latest) }
}

// A day that's written on one letter needs no inference, even if another's range ends there too.
fn outer(a: End, b: End, side: Side) -> End {
  (some(a_day), some(b_day)) = (a.day(), b.day()) else return :open
  if a_day == b_day {
    return if a is :written(_) { a } else { b }
  }

  if (a_day < b_day) == (side is :earliest) { a } else { b }
}

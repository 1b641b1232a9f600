// What a bundle's covering dates have to be, given its letters' ranges.
part of covering

// Whether these are the collection's bundles, and the covering dates of each.
spec fn is_of(covering: Covering, collection: Collection) -> Bool {
  rows = collection.outline.rows
  are_bundles(covering.bundles, rows, rows.size)
    and covering.by_row.size == rows.size
    and every row, cover in covering.by_row {
      if nesting.is_letter(rows, row) {
        is_range(collection, row, cover)
      } else {
        is_cover(rows, covering.by_row, row, 0, cover)
      }
    }
}

// Whether these are the rows of the bundles before `end`, in order.
spec fn are_bundles(bundles: [Size], rows: [Row], end: Int) -> Bool {
  (every row: Size {
    bundles.has(row) == (row < end and nesting.is_bundle(rows, row))
  }) and every at in 1..bundles.size { bundles[at - 1] < bundles[at] }
}

// Whether the ends are those of the letter's range. Each is open just where the range is, and is
// only written if the letter's date is. A proof can only use a range that it knows was returned.
spec fn is_range(collection: Collection, row: Int, own: Cover?) -> Bool {
  if 0 <= row < collection.outline.rows.size
      and collection.subject(row) is some(subject)
      and collection.range(subject) returns _
      and own is some(cover) {
    is_full = own_date.is_written_in_full(subject.letter.value)
    range = collection.range(subject)
    is_at(cover.first, range.earliest, is_full) and is_at(cover.last, range.latest, is_full)
  } else {
    false
  }
}

spec fn is_at(end: End, limit: Day?, is_full: Bool) -> Bool {
  day = limit else return end is :open
  end == if is_full { End.written(day) } else { End.inferred(day) }
}

spec fn is_filed(rows: [Row], letter: Int, row: Int) -> Bool {
  nesting.is_letter(rows, letter) and dating.is_filed_in(rows, letter, row)
}

// The same for a bundle, counting only its contents from the row `from` on.
spec fn is_counted(rows: [Row], letter: Int, bundle: Int, from: Int) -> Bool {
  any inner in from..rows.size {
    nesting.parent(rows, inner) == bundle and is_filed(rows, letter, inner)
  }
}

// Whether it covers the letters that are counted, and no more. `ranges` has each letter's own.
spec fn is_cover(rows: [Row], ranges: [Cover?], bundle: Int, from: Int, cover: Cover?) -> Bool {
  (every letter, range in ranges {
    if is_counted(rows, letter, bundle, from) {
      cover is some(ends)
        and range is some(own)
        and takes_in(ends.first, own.first, :earliest)
        and takes_in(ends.last, own.last, :latest)
    }
  })
    and if cover is some(ends) {
      (any letter, range in ranges {
        is_counted(rows, letter, bundle, from) and range?.first == ends.first
      })
        and any letter, range in ranges {
          is_counted(rows, letter, bundle, from) and range?.last == ends.last
        }
    }
}

// Whether the end is open, or goes at least as far as the other. On one day, a written end takes in
// an inferred one, and not the other way round.
spec fn takes_in(end: End, other: End, side: Side) -> Bool {
  day = end.day() else return true
  inner = other.day() else return false
  if day == inner { return end is :written(_) or other is :inferred(_) }
  if side is :earliest { day < inner } else { inner < day }
}

// Both ends of a letter's own range are possible, so either will do as an end of its bundle's.
proof fn range_is_grounded(collection: Collection, bundle: Size, letter: Size, own: Cover) {
  require is_filed(collection.outline.rows, letter, bundle) and is_range(collection, letter, own)
  claim is_grounded(collection, bundle, own.first) and is_grounded(collection, bundle, own.last)
}

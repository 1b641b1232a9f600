// What the depths of an outline's rows mean. These terms are only for claims.
import /src/outline { Number, Row }

// The letter that a row answers, or the bundle that it's in: the nearest row above that's less
// deep.
pub spec fn parent(rows: [Row], row: Int) -> Int? {
  opaque

  claim if result is some(above) { is_parent(rows, above, row) }
  claim if result is none and 0 <= row < rows.size {
    every above in 0..row { rows[above].depth >= rows[row].depth }
  }

  if not 0 <= row < rows.size { return none }
  rows[..row].find_last_where(above => above.depth < rows[row].depth)
}

pub spec fn is_parent(rows: [Row], above: Int, row: Int) -> Bool {
  0 <= above < row < rows.size
    and rows[above].depth < rows[row].depth
    and every between in above + 1..row { rows[between].depth >= rows[row].depth }
}

// Whether the rows from `row` up to `end` are that row and all that's nested under it.
pub spec fn is_branch(rows: [Row], row: Int, end: Int) -> Bool {
  0 <= row < end <= rows.size
    and (every under in row + 1..end { rows[under].depth > rows[row].depth })
    and (end == rows.size or rows[end].depth <= rows[row].depth)
}

// The position after the last row that's nested under this one.
pub spec fn branch_end(rows: [Row], row: Int) -> Int {
  opaque

  claim if 0 <= row < rows.size { is_branch(rows, row, result) }

  if not 0 <= row < rows.size { return row }
  found = rows[row + 1..].find_where(below => below.depth <= rows[row].depth)
  if found is some(count) { row + 1 + count } else { rows.size }
}

pub spec fn is_letter(rows: [Row], row: Int) -> Bool {
  0 <= row < rows.size and rows[row].item is :letter(_)
}

// The number of the letter in this row, if it has one.
pub spec fn number(rows: [Row], row: Int) -> Number? {
  if 0 <= row < rows.size and rows[row].item is :letter(letter) { letter.number } else { none }
}

pub spec fn has_unique_numbers(rows: [Row]) -> Bool {
  opaque

  every row in 0..rows.size {
    every other in 0..row {
      number(rows, row) is none or number(rows, row) != number(rows, other)
    }
  }
}

pub spec fn is_bundle(rows: [Row], row: Int) -> Bool {
  0 <= row < rows.size and rows[row].item is :bundle(_)
}

// The row is at most one level below the one above it, and if it's a reply, it's a letter.
pub spec fn is_well_placed(rows: [Row], row: Int) -> Bool {
  0 <= row < rows.size
    and rows[row].depth <= (if row == 0 { 0 } else { rows[row - 1].depth + 1 })
    and if parent(rows, row) is some(above) and is_letter(rows, above) { is_letter(rows, row) }
}

pub spec fn is_well_nested(rows: [Row]) -> Bool {
  every row in 0..rows.size { is_well_placed(rows, row) }
}

// Whether `row` is at this depth, and every row after it, up to `end`, is nested under it.
pub spec fn is_open(rows: [Row], row: Int, depth: Int, end: Int) -> Bool {
  0 <= row < end <= rows.size
    and rows[row].depth == depth
    and every under in row + 1..end { rows[under].depth > depth }
}

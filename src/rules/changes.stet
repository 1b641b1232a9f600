// What each change has to do to an outline's rows, and what it has to leave alone. These terms are
// only for claims. `landed` is the position that the added or moved row ends up at.
import /src/outline { Change, Item, Letter, Outline, Reference, Row }
import ./mail
import ./nesting { branch_end, is_branch, parent }

// Where a row is after the change. The rows that she didn't move stay in their order, and so do
// the rows under one that she did.
pub spec fn new_position(was: [Row], change: Change, landed: Int, row: Int) -> Int {
  match change {
    :add_letter(_, _) | :add_bundle(_, _) => if row < landed { row } else { row + 1 }
    :remove(removed) => if row < removed { row } else { row - 1 }
    :move(moved, _) => {
      size = branch_end(was, moved) - moved
      if moved <= row < moved + size { return landed + row - moved }
      among_others = if row < moved { row } else { row - size }
      if among_others < landed { among_others } else { among_others + size }
    }
    else => row
  }
}

// Every row keeps its words and its in-order mark, except as the change says.
pub spec fn keeps_rows(was: [Row], now: [Row], change: Change, landed: Int) -> Bool {
  every at, row in was {
    to = new_position(was, change, landed, at)
    (change is :remove(removed) and removed == at)
      or (0 <= to < now.size and is_carried_over(row, now[to], change, at))
  }
}

spec fn is_carried_over(was: Row, now: Row, change: Change, at: Int) -> Bool {
  is_toggled = change is :toggle_order(row) and row == at
  has_right_item = match change {
    :correct(row, letter) if row == at =>
      was.item is :letter(earlier) and is_numbered(now.item, letter, earlier.number)
    :rename(row, name) if row == at => was.item is :bundle(_) and now.item == :bundle(name)
    else => now.item == was.item
  }

  has_right_item and now.is_ordered == (was.is_ordered != is_toggled)
}

spec fn is_numbered(item: Item, letter: Letter, number: Int) -> Bool {
  item is :letter(kept)
    and kept.number == number
    and kept.value == Letter { ..letter, number: kept.number }
}

// Every row answers the same letter as before, or is in the same bundle, unless she moved it.
pub spec fn keeps_parents(was: [Row], now: [Row], change: Change, landed: Int) -> Bool {
  every at in 0..was.size { keeps_parent(was, now, change, landed, at) }
}

spec fn keeps_parent(was: [Row], now: [Row], change: Change, landed: Int, at: Int) -> Bool {
  if change is :move(row, _) | :remove(row) and row == at { return true }
  found = parent(now, new_position(was, change, landed, at))
  if parent(was, at) is some(above) {
    found == new_position(was, change, landed, above)
  } else {
    found is none
  }
}

// The only new row is the one that she entered. A new letter gets the given number.
pub spec fn adds_only_hers(
  was: [Row],
  now: [Row],
  change: Change,
  landed: Int,
  number: Int,
) -> Bool {
  is_added = now.size == was.size + 1 and 0 <= landed < now.size and not now[landed].is_ordered
  match change {
    :add_letter(_, letter) => is_added and is_numbered(now[landed].item, letter, number)
    :add_bundle(_, name) => is_added and now[landed].item == :bundle(name)
    :remove(_) => now.size == was.size - 1
    else => now.size == was.size
  }
}

// A row that's added or moved is in the place that she asked for.
pub spec fn lands_as_asked(was: [Row], now: [Row], change: Change, landed: Int) -> Bool {
  match change {
    :add_letter(place, _) | :add_bundle(place, _) | :move(_, place) => match place {
      :before(row) => is_next(now, landed, new_position(was, change, landed, row))
      :after(row) => is_next(now, new_position(was, change, landed, row), landed)
      :inside(row) => is_last_in(now, new_position(was, change, landed, row), landed)
      :at_end => is_branch(now, landed, now.size) and now[landed].depth == 0
    }
    :correct(row, _) | :rename(row, _) | :toggle_order(row) => landed == row
    else => true
  }
}

// Whether `second` comes just after `first` and its branch, at the same depth.
spec fn is_next(rows: [Row], first: Int, second: Int) -> Bool {
  is_branch(rows, first, second) and second < rows.size and rows[second].depth == rows[first].depth
}

// Whether `row` is the last of the rows that are directly under `above`.
spec fn is_last_in(rows: [Row], above: Int, row: Int) -> Bool {
  parent(rows, row) == above
    and rows[row].depth == rows[above].depth + 1
    and branch_end(rows, row) == branch_end(rows, above)
}

// A row can't go beside or inside itself, and its replies or contents can't be left behind.
pub spec fn is_impossible(rows: [Row], change: Change) -> Bool {
  match change {
    :move(row, :before(anchor) | :after(anchor) | :inside(anchor)) =>
      row <= anchor < branch_end(rows, row)
    :remove(row) => branch_end(rows, row) > row + 1
    else => false
  }
}

// Whether it deletes a letter that's at either end of a cross-reference.
pub spec fn leaves_loose_end(rows: [Row], references: [Reference], change: Change) -> Bool {
  change is :remove(row)
    and row < rows.size
    and rows[row].item is :letter(letter)
    and any reference in references {
      reference.from == letter.number or reference.to == letter.number
    }
}

// Whether it removes or replaces this cross-reference.
pub spec fn displaces(change: Change, reference: Reference) -> Bool {
  match change {
    :set_reference(new) => new.from == reference.from and new.to == reference.to
    :remove_reference(from, to) => from == reference.from and to == reference.to
    else => false
  }
}

// Whether two outlines are the same collection to her. She can't see how the mail times and the
// cross-references are stored, or tell a route with no time from one of 0 days.
pub spec fn is_same_collection(was: Outline, now: Outline) -> Bool {
  (was.title, was.limits, was.last_number) == (now.title, now.limits, now.last_number)
    and was.rows == now.rows
    and (every from: Text, to: Text {
      mail.least_days(was.routes, from, to) == mail.least_days(now.routes, from, to)
    })
    and every reference: Reference {
      was.references.has(reference) == now.references.has(reference)
    }
}

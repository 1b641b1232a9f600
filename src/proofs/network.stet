// What each event of a network stands for, and the links that it has to have.
part of network

// The row that an event belongs to. A letter's one event is both its start and its end.
data Mark { row: Size, is_end: Bool }

spec fn links_point_back(events: [Event]) -> Bool {
  every at, event in events {
    every link in event.follows { link.other < at }
  }
}

// Whether the network is the one for this outline.
pub spec fn is_of(network: Network, outline: Outline) -> Bool {
  nesting.is_well_nested(outline.rows)
    and network.starts.size == outline.rows.size
    and is_begun(network, outline)
}

// The same, for the rows that have been added so far.
spec fn is_begun(network: Network, outline: Outline) -> Bool {
  network.marks.size == network.events.size
    and network.subjects.size == network.events.size
    and network.starts.size <= outline.rows.size
    and (every row, start in network.starts {
      start < network.marks.size
        and network.marks[start].row == row
        and network.marks[start].is_end == nesting.is_letter(outline.rows, row)
    })
    and every at in 0..network.events.size { is_event_right(network, outline, at) }
}

spec fn is_event_right(network: Network, outline: Outline, at: Int) -> Bool {
  if not (0 <= at < network.events.size
      and at < network.marks.size
      and at < network.subjects.size) {
    return false
  }

  mark = network.marks[at]
  event = network.events[at]
  mark.row < network.starts.size
    and is_subject_right(outline, mark.row, event.window, network.subjects[at])
    and if mark.is_end and nesting.is_bundle(outline.rows, mark.row) {
      ends_bundle(outline.rows, network.marks, network.starts, mark.row, event.follows)
    } else {
      network.starts[mark.row] == at
        and starts_row(outline, network.marks, network.starts, mark.row, event.follows)
    }
}

// A letter's event allows just the days that its own evidence does. A bundle's allow any.
spec fn is_subject_right(outline: Outline, row: Int, window: Window, subject: Subject?) -> Bool {
  opaque

  0 <= row < outline.rows.size and match outline.rows[row].item {
    :bundle(_) => subject is none and window == Window {}
    :letter(letter) => subject is some(own)
      and own.row == row
      and own.letter == letter
      and every day: Day {
        window.allows(day) == own_date.allows(letter.value, outline.limits, day)
      }
  }
}

// A row follows its parent's start, and if that's in order, the end of the row before it there.
spec fn starts_row(
  outline: Outline,
  marks: [Mark],
  starts: [Size],
  row: Int,
  links: [Link],
) -> Bool {
  rows = outline.rows
  above = nesting.parent(rows, row) else return links.size == 0
  if not (above < starts.size
      and links.size > 0
      and links[0].other == starts[above]
      and links[0].gap == dating.mail_time(outline, above)) {
    return false
  }

  if links.size == 1 {
    return not rows[above].is_ordered
      or every earlier in 0..row { nesting.parent(rows, earlier) != above }
  }

  links.size == 2
    and rows[above].is_ordered
    and links[1].gap == 0
    and is_last_end(rows, marks, above, row, links[1].other)
}

// A bundle's end follows its start, and the end of each row in it.
spec fn ends_bundle(rows: [Row], marks: [Mark], starts: [Size], row: Int, links: [Link]) -> Bool {
  0 <= row < starts.size
    and (every link in links {
      link.gap == 0 and (link.other == starts[row] or is_end_under(rows, marks, row, link.other))
    })
    and (any link in links { link.other == starts[row] })
    and every inner in 0..rows.size {
      if nesting.parent(rows, inner) == row {
        any link in links {
          is_end_under(rows, marks, row, link.other) and marks[link.other].row == inner
        }
      }
    }
}

// Whether the event ends a row that's directly under `above`.
spec fn is_end_under(rows: [Row], marks: [Mark], above: Int, event: Int) -> Bool {
  0 <= event < marks.size
    and marks[event].is_end
    and nesting.parent(rows, marks[event].row) == above
}

// Whether it ends the last such row before `limit`.
spec fn is_last_end(rows: [Row], marks: [Mark], above: Int, limit: Int, event: Int) -> Bool {
  is_end_under(rows, marks, above, event)
    and marks[event].row < limit
    and every later in marks[event].row + 1..limit { nesting.parent(rows, later) != above }
}

// Whether `parent.ends` has the end of each row before `limit` that's directly under it.
spec fn has_ends(rows: [Row], marks: [Mark], parent: Parent, limit: Int) -> Bool {
  opaque

  (every end in parent.ends { is_end_under(rows, marks, parent.row, end) })
    and (if parent.ends.last() is some(end) { is_last_end(rows, marks, parent.row, limit, end) })
    and every inner in 0..limit {
      if nesting.parent(rows, inner) == parent.row {
        any end in parent.ends { marks[end].row == inner }
      }
    }
}

// Whether `open` has one row for each depth, that all the rows since are nested under.
spec fn are_open(outline: Outline, marks: [Mark], added: Int, open: [Parent]) -> Bool {
  every depth, parent in open {
    nesting.is_open(outline.rows, parent.row, depth, added)
      and (if depth > 0 {
        nesting.parent(outline.rows, parent.row) == open[depth - 1].row
      })
      and parent.wait == dating.mail_time(outline, parent.row)
      and has_ends(
        outline.rows,
        marks,
        parent,
        if depth + 1 < open.size { open[depth + 1].row } else { added },
      )
  }
}

proof fn keeps_ends(rows: [Row], was: [Mark], now: [Mark], parent: Parent, limit: Int) {
  require was.is_prefix_of(now)
  claim if has_ends(rows, was, parent, limit) { has_ends(rows, now, parent, limit) }
}

proof fn opens_row(outline: Outline, was: [Mark], now: [Mark], open: [Parent], next: Parent) {
  require was.is_prefix_of(now) and are_open(outline, was, next.row, open)
  require next.row < outline.rows.size and outline.rows[next.row].depth == open.size
  require next.wait == dating.mail_time(outline, next.row) and next.ends.size == 0
  claim are_open(outline, now, next.row + 1, open + [next])

  prove every depth, parent in open {
    has_ends(
      outline.rows,
      now,
      parent,
      if depth + 1 < open.size { open[depth + 1].row } else { next.row },
    )
  } by {
    keeps_ends(
      outline.rows,
      was,
      now,
      parent,
      if depth + 1 < open.size { open[depth + 1].row } else { next.row },
    )
  }
}

// No later row is under an open one, once the next row is no deeper than it.
proof fn is_finished(outline: Outline, marks: [Mark], added: Int, open: [Parent], done: Parent) {
  require are_open(outline, marks, added, open + [done]) and 0 <= added <= outline.rows.size
  require added == outline.rows.size or outline.rows[added].depth <= open.size
  claim nesting.is_open(outline.rows, done.row, open.size, added)
  claim has_ends(outline.rows, marks, done, outline.rows.size)
}

proof fn closes_row(
  outline: Outline,
  was: [Mark],
  now: [Mark],
  added: Int,
  outer: [Parent],
  done: Parent,
  end: Size,
  open: [Parent],
) {
  require was.is_prefix_of(now) and are_open(outline, was, added, outer + [done])
  require end < now.size and now[end] == Mark { row: done.row, is_end: true }
  require open.size == outer.size and every depth, parent in open {
    if depth + 1 < open.size {
      parent == outer[depth]
    } else {
      parent.row == outer[depth].row
        and parent.wait == outer[depth].wait
        and parent.ends == outer[depth].ends + [end]
    }
  }

  claim are_open(outline, now, added, open)

  spec all = outer + [done]
  prove every depth, parent in outer {
    parent == all[depth] and has_ends(outline.rows, now, parent, all[depth + 1].row)
  } by {
    keeps_ends(outline.rows, was, now, parent, all[depth + 1].row)
  }
}

import ./solver { Link }

fn events_of(follows: [List<Size>]) -> List<Event> {
  follows.map(others => Event { follows: others.map(other => Link { other, gap: 0 }) })
}

test "events whose links all point back stay as they are" {
  expect as_listed(events_of([[], [0], [], [2, 0, 0]]))?.events == [0, 1, 2, 3]
}

test "an event is brought forward to just before the first that follows it" {
  expect as_listed(events_of([[], [4, 3], [3], [], []]))
    == Order { events: [0, 3, 4, 1, 2], places: [0, 3, 4, 1, 2] }
  expect of(events_of([[], [], [0]]), [2, 0, 1])?.events == [1, 0, 2]
}

test "events that make a circle have no order" {
  expect as_listed(events_of([[0]])) is none
  expect as_listed(events_of([[], [2], [3, 0], [1], [3]])) is none
}

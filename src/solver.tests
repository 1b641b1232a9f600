import time { Date }
import ./sequence

fn march(day: time.Day) -> Day { Date { year: 1774, month: 3, day }.day_number() }

fn dated(day: time.Day, follows: List<Link>) -> Event {
  Event { window: Window { from: march(day), to: march(day) }, follows }
}

fn tuesday(follows: List<Link>) -> Event {
  Event { window: Window { pattern: Pattern { weekday: 2 } }, follows }
}

fn outcome_of(events: [Event]) -> Outcome {
  solve(events, sequence.as_listed(events) else panic("they make no circle"))
}

test "limits travel both ways, and each bound names its cause" {
  (first, second, third) =
    (Link { other: 0, gap: 0 }, Link { other: 1, gap: 2 }, Link { other: 2, gap: 0 })
  events = [dated(3, []), tuesday([first]), Event { follows: [second] }, dated(23, [third])]
  :solved(solution) = outcome_of(events) else panic("it has a solution")
  expect solution.earliest.map(bound => bound.day) == [march(3), march(8), march(10), march(23)]
  expect solution.latest.map(bound => bound.day) == [march(3), march(15), march(23), march(23)]
  expect solution.earliest.map(bound => bound.cause) == [none, first, second, none]
  expect solution.latest[1].cause == Link { other: 2, gap: 2 }
}

test "a conflict has the earliest days up to the event that's stuck" {
  events = [
    dated(1, []),
    dated(2, [Link { other: 0, gap: 0 }]),
    Event {},
    tuesday([Link { other: 1, gap: 0 }, Link { other: 2, gap: 0 }]),
    dated(7, [Link { other: 3, gap: 0 }]),
  ]
  expect outcome_of(events) is :conflict(4, earliest)
    and earliest[..4].map(bound => bound.day) == [march(1), march(2), first_day, march(8)]
}

test "an empty window is a conflict by itself" {
  empty = Event {
    window: Window { from: march(2), to: march(1) },
    follows: [Link { other: 0, gap: 0 }],
  }

  expect outcome_of([dated(9, []), empty]) is :conflict(1, _)
}

test "a gap can't run off the end of the calendar" {
  events = [dated(1, []), Event { follows: [Link { other: 0, gap: max_gap }] }]
  expect outcome_of(events) is :conflict(_, _)
}

test "an event may follow one that's later in the list" {
  events = [
    dated(23, [Link { other: 1, gap: 2 }]),
    tuesday([Link { other: 2, gap: 0 }]),
    dated(3, []),
  ]
  :solved(solution) = outcome_of(events) else panic("it has a solution")
  expect solution.earliest.map(bound => bound.day) == [march(23), march(8), march(3)]
  expect solution.latest.map(bound => bound.day) == [march(23), march(15), march(3)]
}

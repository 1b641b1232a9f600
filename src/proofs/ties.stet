// Dating a network's events comes to the same as dating the outline's letters. So what the solver
// proves of events holds for letters.
part of network

// Whether the outline puts the letter no later than the event, leaving aside the mail.
pub spec fn leads_to(network: Network, outline: Outline, letter: Int, event: Int) -> Bool {
  0 <= event < network.marks.size
    and (dating.comes_before(outline.rows, letter, network.marks[event].row)
      or (network.marks[event].is_end
        and dating.is_filed_in(outline.rows, letter, network.marks[event].row)))
}

// The days that a dating of the events gives the letters.
pub spec fn letter_days(network: Network, days: [Day]) -> [Day?] {
  network.starts.map(start => days.get(start))
}

// No tie is missing: days that satisfy the links agree with the letters' places.
pub proof fn links_are_enough(network: Network, outline: Outline, days: [Day]) {
  require is_of(network, outline) and solver.is_consistent(network.events, days)
  claim dating.keeps_places(outline, letter_days(network, days))

  prove every row in 0..outline.rows.size {
    every letter in 0..outline.rows.size {
      if nesting.is_letter(outline.rows, letter)
          and dating.comes_before(outline.rows, letter, row) {
        days[network.starts[letter]] <= days[network.starts[row]]
      }
    }
  } by {
    links_keep_order(network, outline, days, letter, network.starts[row])
  }
}

proof fn links_keep_order(
  network: Network,
  outline: Outline,
  days: [Day],
  letter: Int,
  event: Int,
) {
  require is_of(network, outline) and solver.is_consistent(network.events, days)
  require nesting.is_letter(outline.rows, letter) and leads_to(network, outline, letter, event)
  claim days[network.starts[letter]] <= days[event]
  decreases event

  if network.starts[letter] != event {
    has_link_back(network, outline, letter, event)
    if network.events[event].follows.first_where(
      link => leads_to(network, outline, letter, link.other)
    ) is some(link) {
      links_keep_order(network, outline, days, letter, link.other)
    }
  }
}

// Whether each event is ranked above all that it follows.
pub spec fn are_ranked(events: [Event], ranks: [Size]) -> Bool {
  ranks.size == events.size and every at, event in events {
    every link in event.follows { link.other < at and ranks[link.other] < ranks[at] }
  }
}

// Whether the letter leads to the event, and not just by being that event.
pub spec fn is_ahead(network: Network, outline: Outline, letter: Int, event: Int) -> Bool {
  nesting.is_letter(outline.rows, letter)
    and letter < network.starts.size
    and leads_to(network, outline, letter, event)
    and (network.starts[letter] != event or dating.comes_before(outline.rows, letter, letter))
}

pub proof fn rank_leads_on(
  network: Network,
  outline: Outline,
  ranks: [Size],
  letter: Int,
  event: Int,
) {
  require is_of(network, outline) and are_ranked(network.events, ranks)
  require is_ahead(network, outline, letter, event)
  claim ranks[network.starts[letter]] < ranks[event]
  decreases event

  // Some link leads back toward the letter, and the rank falls along it.
  has_link_back(network, outline, letter, event)
  if network.events[event].follows.first_where(
    link => leads_to(network, outline, letter, link.other)
  ) is some(link) and network.starts[letter] != link.other {
    rank_leads_on(network, outline, ranks, letter, link.other)
  }
}

// A letter that leads to another event does so by one of that event's links.
proof fn has_link_back(network: Network, outline: Outline, letter: Int, event: Int) {
  require is_of(network, outline) and is_ahead(network, outline, letter, event)
  claim any link in network.events[event].follows { leads_to(network, outline, letter, link.other) }
}

// Puts each event on the latest day of any letter that leads to it.
pub spec fn event_days(network: Network, outline: Outline, days: [Day?]) -> [Day] {
  opaque

  claim result.size == network.events.size
  claim every event, day in result {
    day == latest_leading(network, outline, days, event, days.size)
  }

  range_list(0, network.events.size)
    .map(event => latest_leading(network, outline, days, event, days.size))
}

// The latest such day among the first `count` rows, or the calendar's first if there's none.
spec fn latest_leading(
  network: Network,
  outline: Outline,
  days: [Day?],
  event: Int,
  count: Int,
) -> Day {
  opaque

  claim every letter in 0..count {
    if leading_day(network, outline, days, letter, event) is some(day) { day <= result }
  }

  claim result == first_day
    or any letter in 0..count { leading_day(network, outline, days, letter, event) == result }

  if count <= 0 { return first_day }
  rest = latest_leading(network, outline, days, event, count - 1)
  if leading_day(network, outline, days, count - 1, event) is some(day) and day > rest {
    day
  } else {
    rest
  }
}

spec fn leading_day(
  network: Network,
  outline: Outline,
  days: [Day?],
  letter: Int,
  event: Int,
) -> Day? {
  if 0 <= letter < days.size
      and nesting.is_letter(outline.rows, letter)
      and leads_to(network, outline, letter, event) {
    days[letter]
  } else {
    none
  }
}

// Whether the event is a bundle's, or that of a letter that has a day.
pub spec fn is_counted(network: Network, days: [Day?], event: Int) -> Bool {
  0 <= event < network.subjects.size
    and if network.subjects[event] is some(subject) {
      subject.row < days.size and days[subject.row] is not none
    }
}

// No tie is invented: a dating that agrees with the outline satisfies all the links.
pub proof fn links_are_needed(network: Network, outline: Outline, days: [Day?]) {
  require is_of(network, outline) and dating.is_possible(outline, days)
  claim solver.is_consistent(network.events, event_days(network, outline, days))
  claim every row, start in network.starts {
    if nesting.is_letter(outline.rows, row) {
      days[row] == event_days(network, outline, days)[start]
    }
  }

  prove every event in 0..network.events.size { keeps_own_day(network, outline, days, event) } by {
    has_own_day(network, outline, days, event)
  }

  prove every event in 0..network.events.size {
    every link in network.events[event].follows { keeps_link(network, outline, days, event, link) }
  } by {
    link_is_needed(network, outline, days, event, link)
  }
}

pub spec fn keeps_own_day(network: Network, outline: Outline, days: [Day?], event: Int) -> Bool {
  0 <= event < network.events.size
    and event < network.subjects.size
    and network.events[event].window.allows(event_days(network, outline, days)[event])
    and if network.subjects[event] is some(subject) {
      subject.row < days.size and days[subject.row] == event_days(network, outline, days)[event]
    }
}

pub spec fn keeps_link(
  network: Network,
  outline: Outline,
  days: [Day?],
  event: Int,
  link: Link,
) -> Bool {
  0 <= event < network.events.size
    and link.other < network.events.size
    and event_days(network, outline, days)[link.other] + link.gap
      <= event_days(network, outline, days)[event]
}

pub proof fn has_own_day(network: Network, outline: Outline, days: [Day?], event: Int) {
  require is_of(network, outline)
    and dating.agrees(outline, days)
    and is_counted(network, days, event)
  claim keeps_own_day(network, outline, days, event)

  if network.subjects[event] is some(subject) {
    prove leading_day(network, outline, days, subject.row, event) == days[subject.row]
  }
}

// An order holds even if the letters at its ends are left out, but a reply needs them both.
pub proof fn link_is_needed(
  network: Network,
  outline: Outline,
  days: [Day?],
  event: Int,
  link: Link,
) {
  require is_of(network, outline) and dating.agrees(outline, days)
  require 0 <= event < network.events.size and network.events[event].follows.has(link)
  require if is_mail(network, outline, event, link) {
    is_counted(network, days, event) and is_counted(network, days, link.other)
  }

  claim keeps_link(network, outline, days, event, link)

  if is_mail(network, outline, event, link) {
    // Both events are on their letters' own days, which allow for the mail.
    has_own_day(network, outline, days, event)
    has_own_day(network, outline, days, link.other)
  } else {
    prove every letter in 0..days.size {
      if leading_day(network, outline, days, letter, link.other) is some(day) {
        leading_day(network, outline, days, letter, event) == day
      }
    } by {
      // Whatever leads to the link's other end leads to this event too.
      link_leads_on(network, outline, letter, event, link)
    }
  }
}

// Whether the link is from a reply to the letter that it answers.
pub spec fn is_mail(network: Network, outline: Outline, event: Int, link: Link) -> Bool {
  0 <= event < network.marks.size
    and link.other < network.marks.size
    and nesting.is_letter(outline.rows, network.marks[link.other].row)
    and nesting.is_letter(outline.rows, network.marks[event].row)
    and nesting.parent(outline.rows, network.marks[event].row) == network.marks[link.other].row
    and link.gap == dating.mail_time(outline, network.marks[link.other].row)
}

// Any other link takes no time, and passes on every letter that leads to it.
pub proof fn link_leads_on(
  network: Network,
  outline: Outline,
  letter: Int,
  event: Int,
  link: Link,
) {
  require is_of(network, outline) and 0 <= event < network.events.size
  require network.events[event].follows.has(link) and not is_mail(network, outline, event, link)
  claim link.gap == 0
  claim if leads_to(network, outline, letter, link.other) {
    leads_to(network, outline, letter, event)
  }
}

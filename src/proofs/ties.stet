// Dating a network's events comes to the same as dating the outline's letters. So what the solver
// proves of events holds for letters.
part of network

// Whether the outline puts the letter no later than the event, leaving aside the mail.
spec fn leads_to(network: Network, outline: Outline, letter: Int, event: Int) -> Bool {
  0 <= event < network.marks.size
    and (dating.comes_before(outline.rows, letter, network.marks[event].row)
      or (network.marks[event].is_end
        and dating.is_filed_in(outline.rows, letter, network.marks[event].row)))
}

// The days that a dating of the events gives the letters.
pub spec fn letter_days(network: Network, days: [Day]) -> [Day?] {
  network.starts.map(start => days.get(start))
}

// No tie is missing: days that satisfy the links agree with the outline.
pub proof fn links_are_enough(network: Network, outline: Outline, days: [Day]) {
  require is_of(network, outline) and solver.is_consistent(network.events, days)
  claim dating.is_possible(outline, letter_days(network, days))

  prove every row in 0..outline.rows.size {
    every letter in 0..outline.rows.size {
      if nesting.is_letter(outline.rows, letter)
          and dating.comes_before(outline.rows, letter, row) {
        days[network.starts[letter]] <= days[network.starts[row]]
      }
    }
  } by {
    links_keep_order(network, outline, days, letter, network.starts[row])
  }
}

proof fn links_keep_order(
  network: Network,
  outline: Outline,
  days: [Day],
  letter: Int,
  event: Int,
) {
  require is_of(network, outline) and solver.is_consistent(network.events, days)
  require nesting.is_letter(outline.rows, letter) and leads_to(network, outline, letter, event)
  claim days[network.starts[letter]] <= days[event]
  decreases event

  if network.starts[letter] != event {
    has_link_back(network, outline, letter, event)
    if network.events[event].follows.first_where(
      link => leads_to(network, outline, letter, link.other)
    ) is some(link) {
      links_keep_order(network, outline, days, letter, link.other)
    }
  }
}

// A letter that leads to another event does so by one of that event's links.
proof fn has_link_back(network: Network, outline: Outline, letter: Int, event: Int) {
  require is_of(network, outline) and nesting.is_letter(outline.rows, letter)
  require leads_to(network, outline, letter, event) and network.starts[letter] != event
  claim any link in network.events[event].follows { leads_to(network, outline, letter, link.other) }
}

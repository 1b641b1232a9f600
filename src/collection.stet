// An outline in which every letter has a possible day, and the range of each.
import ./calendar { Day }
import ./network { Network, Subject }
import ./outline { Outline }
import ./solver { Solution }

pub type Collection {
  pub readonly outline: Outline,
  pub readonly network: Network,
  solution: Solution,
}
  // So an outline with a conflict can't be shown or saved.
  claim solver.solves(@network.events, @solution)

pub data Range { earliest: Day, latest: Day }

// The letters that can't all be dated, from the first in the outline to the last.
pub data Conflict { letters: List<Subject> }

// Fails with a Conflict, a clues.BadField or an outline.Misshapen.
pub fn Collection.of(take outline: Outline) -> Collection {
  claim if succeeds { result.outline == outline }

  graph = network.of(outline)
  match solver.solve(graph.events) {
    :solved(solution) => Collection { outline, network: graph, solution }
    :conflict(conflict) => fail Conflict {
      letters: conflict.chain.filter_map(event => graph.subjects[event]),
    }
  }
}

// Returns none for a bundle.
pub fn Collection.subject(self, row: Size) -> read Subject? {
  @network.subjects[@network.starts[row]]
}

pub fn Collection.range(self, row: Size) -> Range {
  // However the letters are dated, if that agrees with the evidence, this one is in its range.
  claim every days: List<Day> {
    if solver.is_consistent(@network.events, days) {
      result.earliest <= days[@network.starts[row]] <= result.latest
    }
  }

  event = @network.starts[row]
  Range { earliest: @solution.earliest[event].day, latest: @solution.latest[event].day }
}

// Returns the letter's first `count` possible days. Every day in its range that its own clues allow
// is possible, with the rows above it at their earliest and those below at their latest.
pub fn Collection.possible_days(self, subject: Subject, count: Size) -> List<Day> {
  range = @range(subject.row)
  var days = List<Day>(), from: Int = range.earliest
  while days.size < count and subject.clues.pattern.first_in(from, range.latest) is some(day) {
    days.push(day)
    from = day + 1
  }

  days
}

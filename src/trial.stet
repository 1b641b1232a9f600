// Works out what a change would do, without making it.
import ./collection { Collection, Range }
import ./network { Subject }
import ./outline { Change, Number, Outline }
import ./refusals

// `row` is where the change took effect, and `redated` has the letters whose ranges it altered.
pub data Trial { collection: Collection, row: Size?, redated: List<Subject> }

// Returns the outline that a change leads to. Claims use this, since they can't call `apply`.
pub fn outline_after(outline: Outline, change: Change) -> Outline {
  var changed = copy outline
  _ = changed.apply(change)
  changed
}

pub fn of(before: Collection, change: Change) -> Trial {
  claim if succeeds {
    result.collection.outline == outline_after(before.outline, change)
  }

  // It's only refused for what's wrong with the change, or with the outline that it leads to.
  claim if outline_after(before.outline, change) returns next and Collection.of(next) returns _ {
    succeeds
  }

  var changed = copy before.outline
  (row, after) = (changed.apply(change), Collection.of(changed)) catch problem {
    fail refusals.of_change(changed, () => fail problem)
  }

  Trial { redated: redated(before, after), collection: after, row }
}

// Returns the letters that are in both, and whose ranges differ.
pub fn redated(before: Collection, after: Collection) -> List<Subject> {
  var ranges = Map<Number, Range>()
  for each in before.network.subjects {
    if each is some(subject) { ranges[subject.letter.number] = before.range(subject) }
  }

  after.network.subjects.filter_map(each => {
    subject = try each
    was = try ranges.get(subject.letter.number)
    if was == after.range(subject) { none } else { subject }
  })
}

// Works out what a change would do, without making it.
import ./calendar { Day }
import ./circles { Circle }
import ./clues { BadField, Field }
import ./collection { Collection, Conflict }
import ./evidence
import ./network { Subject }
import ./outline { BadReference, Change, Misshapen, Number, Outline }

// `row` is where the change took effect, and `redated` has the letters whose ranges it altered.
pub data Trial { collection: Collection, row: Size?, redated: List<Subject> }

// `details` explains a circle or a conflict a letter at a time, and `field` is the entry that's at
// fault.
pub data Refusal {
  summary: Text,
  details: List<Text> = [],
  field: Field? = none,
  may_be_in_file: Bool = false,
}

// Returns the outline that a change leads to. Claims use this, since they can't call `apply`.
pub fn outline_after(outline: Outline, change: Change) -> Outline {
  var changed = copy outline
  _ = changed.apply(change)
  changed
}

pub fn of(before: Collection, change: Change) -> Trial {
  claim if succeeds {
    result.collection.outline == outline_after(before.outline, change)
  }

  // It's only refused for what's wrong with the change, or with the outline that it leads to.
  claim if outline_after(before.outline, change) returns next and Collection.of(next) returns _ {
    succeeds
  }

  var changed = copy before.outline
  row = changed.apply(change) catch e {
    fail match e {
      Misshapen(shape) => misshapen(shape)
      BadReference(bad) => Refusal { summary: evidence.reference_summary(bad) }
    }
  }

  after = Collection.of(changed) catch e {
    fail match e {
      Misshapen(shape) => misshapen(shape)
      BadReference(bad) => Refusal { summary: evidence.reference_summary(bad) }
      BadField(bad) => Refusal { summary: bad.message(), field: bad.field }
      Circle(circle) => Refusal {
        summary: evidence.circle_summary(circle),
        details: evidence.for_circle(circle),
      }
      Conflict(conflict) => Refusal {
        summary: evidence.conflict_summary(conflict),
        details: evidence.for_conflict(changed, conflict),
      }
    }
  }

  Trial { redated: redated(before, after), collection: after, row }
}

fn misshapen(shape: Misshapen) -> Refusal {
  Refusal { summary: "That can't be done: {shape.message}." }
}

// Returns the letters that are in both, and whose ranges differ.
pub fn redated(before: Collection, after: Collection) -> List<Subject> {
  var ranges = Map<Number, (Day?, Day?)>()
  for each in before.network.subjects {
    if each is some(subject) { ranges[subject.letter.number] = shown_range(before, subject) }
  }

  after.network.subjects.filter_map(each => {
    subject = try each
    was = try ranges.get(subject.letter.number)
    if was == shown_range(after, subject) { none } else { subject }
  })
}

fn shown_range(collection: Collection, subject: Subject) -> (Day?, Day?) {
  range = collection.range(subject.row)
  (
    if collection.is_limited(subject, :earliest) { range.earliest } else { none },
    if collection.is_limited(subject, :latest) { range.latest } else { none },
  )
}

// Names the first few of the letters, as in "#3, #4, #5, #6 and 20 more".
pub fn few_numbers(subjects: [Subject]) -> Text {
  if subjects.size <= 5 { return evidence.numbers(subjects) }
  "{subjects[..4].map(subject => "#{subject.letter.number}").join(", ")} and {subjects.size - 4} more"
}

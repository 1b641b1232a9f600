// The forms that the archivist fills in, and the change that each one asks for.
import ./clues { Field }
import ./evidence
import ./outline { Change, Letter, Limits, Outline, Place, Reference, Route }
import ./refusals { Refusal }
import ./solver { Gap }

pub type Purpose =
  | new_letter(Place)
  | letter(Size)
  | new_bundle(Place)
  | bundle(Size)
  | route(Route)
  | reference(Reference)
  | collection

pub data Entry { label: Text, value: Text, hint: Text = "" }

// `problem` is why it was last turned down.
pub data Form { purpose: Purpose, title: Text, entries: List<Entry>, problem: Text = "" }

pub fn new_letter(outline: Outline, place: Place) -> Form {
  var letter = Letter {}

  // A reply usually goes back the way that the letter came.
  if outline.answered_at(place) is some(answered) {
    (letter.sent_from, letter.sent_to) = (answered.sent_to, answered.sent_from)
  }

  Form {
    purpose: :new_letter(place),
    title: "New letter #{outline.last_number + 1}, {evidence.place_name(outline, place)}",
    entries: letter_entries(letter),
  }
}

pub fn new_bundle(place: Place) -> Form {
  Form {
    purpose: :new_bundle(place),
    title: "New bundle",
    entries: [Entry { label: "Name", value: "" }],
  }
}

pub fn for_row(outline: Outline, row: Size) -> Form {
  match outline.rows[row].item {
    :letter(letter) => Form {
      purpose: :letter(row),
      title: "Correct letter #{letter.number}",
      entries: letter_entries(letter.value),
    }
    :bundle(name) => Form {
      purpose: :bundle(row),
      title: "Rename bundle",
      entries: [Entry { label: "Name", value: name }],
    }
  }
}

pub fn for_route(route: Route) -> Form {
  Form {
    purpose: :route(route),
    title: "Mail from {evidence.route_name(route.from, route.to)}",
    entries: [
      Entry {
        label: "Least days",
        value: if route.days == 0 { "" } else { "{route.days}" },
        hint: "0",
      },
    ],
  }
}

pub fn for_reference(reference: Reference) -> Form {
  Form {
    purpose: :reference(reference),
    title: "#{reference.from} {reference.kind.name} #{reference.to}",
    entries: [
      Entry {
        label: "Note",
        value: reference.note,
        hint: "acknowledges yours of the 3d, or nothing",
      },
    ],
  }
}

pub fn for_collection(outline: Outline) -> Form {
  Form {
    purpose: :collection,
    title: "The whole collection",
    entries: [
      Entry { label: "Title", value: outline.title },
      Entry {
        label: Field.not_before.title,
        value: outline.limits.not_before,
        hint: "no letter is earlier, as in 1771",
      },
      Entry {
        label: Field.not_after.title,
        value: outline.limits.not_after,
        hint: "no letter is later, as in June 1774",
      },
    ],
  }
}

fn letter_entries(letter: Letter) -> List<Entry> {
  [
    Entry { label: "Description", value: letter.title, hint: "who wrote to whom, and about what" },
    Entry {
      label: Field.written.title,
      value: letter.written,
      hint: "Tuesday, March, 5th March 1774, or nothing",
    },
    Entry { label: "Sent from", value: letter.sent_from, hint: "a place, for the mail time" },
    Entry { label: "Sent to", value: letter.sent_to, hint: "a place, for the mail time" },
    Entry {
      label: Field.not_before.title,
      value: letter.limits.not_before,
      hint: "the date of an event that it mentions",
    },
    Entry {
      label: Field.not_after.title,
      value: letter.limits.not_after,
      hint: "the date of a docket or a postmark",
    },
    Entry { label: "Because", value: letter.because, hint: "your evidence for those limits" },
    Entry {
      label: Field.read_as.title,
      value: letter.read_as,
      hint: "what the written date means, or should have said",
    },
  ]
}

fn Form.letter(self) -> Letter {
  [title, written, sent_from, sent_to, not_before, not_after, because, read_as] =
    @entries.map(entry => entry.value) else panic("it's a letter's form")
  Letter {
    title,
    written,
    read_as,
    sent_from,
    sent_to,
    limits: Limits { not_before, not_after },
    because,
  }
}

fn Form.name(self) -> Text {
  if @entries[0].value.is_blank() { fail Refusal { summary: "A bundle needs a name." } }
  @entries[0].value
}

fn Form.days(self) -> Gap {
  typed = @entries[0].value.trim()
  if typed.is_empty() { return 0 }
  if typed.to_int() is some(number) and Gap.of(number) is some(days) { return days }
  fail Refusal { summary: "Give a whole number of days, from 0 to {solver.max_gap.with_commas()}." }
}

pub fn Form.change(self) -> Change {
  match @purpose {
    :new_letter(place) => :add_letter(place, @letter())
    :letter(row) => :correct(row, @letter())
    :new_bundle(place) => :add_bundle(place, @name())
    :bundle(row) => :rename(row, @name())
    :route(route) => :set_route(Route { ..route, days: @days() })
    :reference(reference) => :set_reference(Reference { ..reference, note: @entries[0].value })
    :collection => :describe(@entries[0].value, Limits {
      not_before: @entries[1].value,
      not_after: @entries[2].value,
    })
  }
}

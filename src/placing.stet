// Moving a row: the places that it could go, and what each would do to the dates.
import ./collection { Collection }
import ./dates
import ./evidence
import ./outline { Change, Outline, Place }
import ./trial { Trial }

pub data Option { key: Char, change: Change, label: Text, effect: Text, is_refused: Bool }

// Returns the ways to put the carried row down at the target row.
pub fn options(collection: Collection, carried: Size, target: Size) -> List<Option> {
  if carried <= target < collection.outline.end_of(carried) { return [] }

  [
    option(collection, carried, 'b', :before(target)),
    option(collection, carried, 'a', :after(target)),
    option(collection, carried, 'r', :inside(target)),
  ]
}

fn option(collection: Collection, carried: Size, key: Char, place: Place) -> Option {
  label = evidence.place_name(collection.outline, place)
  preview(collection, key, label, :move(carried, place), tried => {
    row = tried.row else panic("a move says where it put the row")
    others = other_dates(tried, [row])
    subject = tried.collection.subject(row) else return others
    "{dates.shown(tried.collection, subject)}; {others}"
  })
}

// Tries a change, and says what it would do, or why it would be refused.
pub fn preview(
  collection: Collection,
  key: Char,
  take label: Text,
  take change: Change,
  describe: fn(Trial) -> Text,
) -> Option {
  tried = trial.of(collection, change) catch refusal {
    return Option { key, change, label, effect: refusal.summary, is_refused: true }
  }

  Option { key, change, label, effect: describe(tried), is_refused: false }
}

// Says which letters would be redated, apart from those in these rows.
pub fn other_dates(tried: Trial, rows: [Size]) -> Text {
  others = tried.redated.filter(subject => not rows.has(subject.row))
  if others.is_empty() {
    "no other date changes"
  } else {
    "new dates for {evidence.few_numbers(others)}"
  }
}

// A move of one step, for which nothing has to be picked up.
pub table Nudge | key: Char | obstacle: Str {
  up            | 'K'       | "It's already the first here. Use m to move it further."
  down          | 'J'       | "It's already the last here. Use m to move it further."
  nest          | '>'       | "There's nothing above it to nest it under."
  lift          | '<'       | "It isn't nested."
}

pub fn Nudge.place(self, outline: Outline, row: Size) -> Place? {
  match self {
    :up => :before(try outline.previous_sibling(row))
    :down => :after(try outline.next_sibling(row))
    :nest => :inside(try outline.previous_sibling(row))
    :lift => :after(try outline.parent_of(row))
  }
}

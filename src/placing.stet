// Moving a row: the places that it could go, and what each would do to the dates.
import ./collection { Collection }
import ./dates
import ./evidence
import ./outline { Outline, Place }
import ./trial

pub data Option { key: Char, place: Place, label: Text, effect: Text, is_refused: Bool }

// Returns the ways to put the carried row down at the target row.
pub fn options(collection: Collection, carried: Size, target: Size) -> List<Option> {
  if carried <= target < collection.outline.end_of(carried) { return [] }

  [
    option(collection, carried, 'b', :before(target)),
    option(collection, carried, 'a', :after(target)),
    option(collection, carried, 'r', :inside(target)),
  ]
}

fn option(collection: Collection, carried: Size, key: Char, place: Place) -> Option {
  label = evidence.place_name(collection.outline, place)
  tried = trial.of(collection, :move(carried, place)) catch refusal {
    return Option { key, place, label, effect: refusal.summary, is_refused: true }
  }

  row = tried.row else panic("a move says where it put the row")
  others = tried.redated.filter(subject => subject.row != row)
  var effects = List<Text>()
  if tried.collection.subject(row) is some(subject) {
    effects.push(dates.shown(tried.collection, subject))
  }

  effects.push(
    if others.is_empty() {
      "no other date changes"
    } else {
      "new dates for {trial.few_numbers(others)}"
    }
  )
  Option { key, place, label, effect: effects.join("; "), is_refused: false }
}

// A move of one step, for which nothing has to be picked up.
pub table Nudge | key: Char | obstacle: Str {
  up            | 'K'       | "It's already the first here. Use m to move it further."
  down          | 'J'       | "It's already the last here. Use m to move it further."
  nest          | '>'       | "There's nothing above it to nest it under."
  lift          | '<'       | "It isn't nested."
}

pub fn Nudge.place(self, outline: Outline, row: Size) -> Place? {
  match self {
    :up => :before(try outline.previous_sibling(row))
    :down => :after(try outline.next_sibling(row))
    :nest => :inside(try outline.previous_sibling(row))
    :lift => :after(try outline.parent_of(row))
  }
}

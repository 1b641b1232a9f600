// Moving a row: the places that it could go, and what each would do to the dates.
import ./choices { Choice }
import ./collection { Collection }
import ./dates
import ./evidence
import ./outline { Outline, Place }

// Returns the ways to put the carried row down at the target row.
pub fn offered(collection: Collection, carried: Size, target: Size) -> List<Choice> {
  if carried <= target < collection.outline.end_of(carried) { return [] }

  [
    choice(collection, carried, 'b', :before(target)),
    choice(collection, carried, 'a', :after(target)),
    choice(collection, carried, 'r', :inside(target)),
  ]
}

fn choice(collection: Collection, carried: Size, key: Char, place: Place) -> Choice {
  label = evidence.place_name(collection.outline, place)
  choices.preview(collection, key, label, :move(carried, place), tried => {
    row = tried.row else panic("a move says where it put the row")
    others = choices.other_dates(tried, [row])
    subject = tried.collection.subject(row) else return others
    "{dates.shown(tried.collection, subject)}; {others}"
  })
}

// A move of one step, for which nothing has to be picked up.
pub table Nudge | key: Char | obstacle: Str {
  up            | 'K'       | "It's already the first here. Use m to move it further."
  down          | 'J'       | "It's already the last here. Use m to move it further."
  nest          | '>'       | "There's nothing above it to nest it under."
  lift          | '<'       | "It isn't nested."
}

pub fn Nudge.place(self, outline: Outline, row: Size) -> Place? {
  match self {
    :up => :before(try outline.previous_sibling(row))
    :down => :after(try outline.next_sibling(row))
    :nest => :inside(try outline.previous_sibling(row))
    :lift => :after(try outline.parent_of(row))
  }
}

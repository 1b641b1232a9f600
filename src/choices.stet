// A change that she's offered, with what it would do to the dates. placing makes these for a move,
// and referring for a cross-reference.
import ./collection { Collection }
import ./evidence
import ./outline { Change }
import ./trial { Trial }

pub data Choice { key: Char, change: Change, label: Text, effect: Text, is_refused: Bool }

// Tries a change, and says what it would do, or why it would be refused.
pub fn preview(
  collection: Collection,
  key: Char,
  take label: Text,
  take change: Change,
  describe: fn(Trial) -> Text,
) -> Choice {
  tried = trial.of(collection, change) catch refusal {
    return Choice { key, change, label, effect: refusal.summary, is_refused: true }
  }

  Choice { key, change, label, effect: describe(tried), is_refused: false }
}

// Says which letters would be redated, apart from those in these rows.
pub fn other_dates(tried: Trial, rows: [Size]) -> Text {
  others = tried.redated.filter(subject => not rows.has(subject.row))
  if others.is_empty() {
    "no other date changes"
  } else {
    "new dates for {evidence.few_numbers(others)}"
  }
}

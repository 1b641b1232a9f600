// What she's told when a change is refused, a save fails, or a file won't open. The sentences that
// name letters and their dates come from evidence.
//
// A parameter can't be one of several types, so each function here takes the failure that was
// caught as `() => fail problem`.
import io
import ./circles { Circle }
import ./clues { BadField, Field }
import ./collection { Conflict }
import ./evidence
import ./outline { BadReference, Misshapen, Outline }
import ./storage { Foreign, InDoubt, Missing }

pub data Refusal {
  summary: Text,
  details: List<Text> = [],      // a line for each letter in a circle or a conflict, or advice
  field: Field? = none,          // the entry that's at fault
  may_be_in_file: Bool = false,  // after a save that's in doubt
}

// Says what has become of her change.
pub fn Refusal.outcome(self) -> Str {
  if @may_be_in_file { "It isn't shown here." } else { "Nothing has changed." }
}

// Says what's wrong with an outline, whether it came from a change or from a file.
fn reason(
  failure: fn() -> never fails Misshapen | BadReference | BadField | Circle | Conflict,
) -> Text {
  failure() catch problem {
    match problem {
      Misshapen(shape) => shape.message
      BadReference(bad) => evidence.reference_summary(bad)
      BadField(bad) => bad.message()
      Circle(circle) => evidence.circle_summary(circle)
      Conflict(conflict) => evidence.conflict_summary(conflict)
    }
  }
}

// `outline` is the one that the change would have led to.
pub fn of_change(
  outline: Outline,
  failure: fn() -> never fails Misshapen | BadReference | BadField | Circle | Conflict,
) -> Refusal {
  summary = reason(failure)
  failure() catch problem {
    match problem {
      Misshapen(_) => Refusal { summary: "That can't be done: {summary}." }
      BadReference(_) => Refusal { summary }
      BadField(bad) => Refusal { summary, field: bad.field }
      Circle(circle) => Refusal { summary, details: evidence.for_circle(circle) }
      Conflict(conflict) => Refusal { summary, details: evidence.for_conflict(outline, conflict) }
    }
  }
}

// No form is open to show whose field is at fault, so this names the letter.
pub fn of_file(
  failure: fn() -> never fails Misshapen | BadReference | BadField | Circle | Conflict,
) -> Text {
  failure() catch problem {
    if problem is BadField { letter: some(number), .. } {
      "#{number}, {reason(failure)}"
    } else {
      reason(failure)
    }
  }
}

pub fn of_save(failure: fn() -> never fails io.Error | Foreign | Missing | InDoubt) -> Refusal {
  not_saved = "Not done, since it couldn't be saved."
  keep_open = "Keep the program open, since the screen may have the only copy."
  failure() catch problem {
    match problem {
      io.Error(cause) => Refusal { summary: not_saved, details: ["{cause}."] }

      // Quitting loses what's on the screen, so it's only advised if the file would open. That file
      // may be some other collection, so she's also told how to keep her own.
      Foreign { cause, would_open: true } => Refusal {
        summary: not_saved,
        details: [
          "{cause}. Quit and open the file again. "
            + "Or, to keep what's shown here, move that file aside and try again.",
        ],
      }
      Foreign { cause, would_open: false } => Refusal {
        summary: not_saved,
        details: [
          "{cause}.\nWhat's there now isn't a valid collection.",
          "{keep_open}\nMove that file aside and try again.",
        ],
      }
      Missing { cause } => Refusal {
        summary: "Not done, since the file is missing and couldn't be written again.",
        details: ["{cause}.", "{keep_open} Try again when the file can be written."],
      }
      InDoubt { cause, was_missing } => Refusal {
        summary: "The save failed, but the file may have taken the change.",
        details: [
          "{if was_missing { "The file was missing. " } else { "" }}{cause}. It can't be read back.",
          "{keep_open} Try again when the file can be read.",
        ],
        may_be_in_file: true,
      }
    }
  }
}

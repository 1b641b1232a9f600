// The state of a session, and what the archivist can do to it. It knows nothing of the screen.
import ./collection { Collection }
import ./covering { Covering }
import ./evidence
import ./network { Subject }
import ./outline { Change, Number, Outline }
import ./refusals
import ./rules/changes
import ./storage { File, Saved }
import ./trial { Trial }

data Version { outline: Frozen<Outline>, selected: Size }

// The state is copied for each key, so whatever is large is frozen.
pub type App {
  file: File,
  pub readonly collection: Frozen<Collection>,
  pub readonly covers: Frozen<Covering>,
  pub readonly selected: Size = 0,
  // The letters whose ranges the last change altered.
  pub readonly redated: Frozen<Set<Number>> = Frozen.of(Set()),
  pub notice: Text = "",
  past: List<Version> = [],
  future: List<Version> = [],
}
  // The covering dates are never out of date.
  claim @covers.value == covering.of(@collection.value)

  // Whatever she does, the collection only changes to the one that was just saved.
  claim every method {
    identical(@collection, old @collection)
      or last File.save(collection: @collection.value) returned _
  }

  // Only a real change ends redo, or takes a step to undo.
  claim every method except [undo, redo] {
    if changes.is_same_collection(old @collection.outline, @collection.outline) {
      @past == old @past and @future == old @future
    }
  }

pub fn App.open(path: Path) -> App {
  (file, collection) = storage.open(path)
  covers = covering.of(collection)
  App { file, collection: Frozen.of(collection), covers: Frozen.of(covers) }
}

pub fn App.row_count(self) -> Size { @collection.outline.rows.size }

// The selection stops at either end of the outline.
pub fn App.select(edit self, row: Int) { @selected = max(min(row, @row_count() - 1), 0) }

// Whether the collection is as it was, and so is all that can be undone or redone.
spec fn is_untouched(now: App, was: App) -> Bool {
  identical(now.collection, was.collection) and now.past == was.past and now.future == was.future
}

// Makes a change and saves it, or fails with a Refusal. What leaves the collection as it was isn't
// a change.
pub fn App.change(edit self, change: Change) {
  claim if fails { is_untouched(self, old self) }
  claim if succeeds {
    @collection.outline == trial.outline_after(old @collection.outline, change)
  }

  claim if succeeds {
    if @collection.outline == old @collection.outline {
      is_untouched(self, old self) and File.save never called
    } else {
      File.save(collection: @collection.value) returned _
        and @past == old @past + [(old self).version()]
        and @future.is_empty()
    }
  }

  next = trial.of(@collection.value, change)
  if next.collection.outline == @collection.outline {
    @notice = "Nothing has changed."
    @select(next.row else @selected)
    return
  }

  was = @version()
  @adopt(next, "Saved.")
  @past.push(was)
  @future.clear()
}

pub fn App.undo(edit self) {
  claim if fails or (old @past).is_empty() { is_untouched(self, old self) }
  claim if succeeds and (old @past).last() is some(version) {
    @collection.outline == version.outline.value
      and @past + [version] == old @past
      and @future == old @future + [(old self).version()]
  }

  version = @past.last() else {
    @notice = "There's nothing to undo."
    return
  }

  @future.push(@restore(version, "Undone."))
  _ = @past.pop()
}

pub fn App.redo(edit self) {
  claim if fails or (old @future).is_empty() { is_untouched(self, old self) }
  claim if succeeds and (old @future).last() is some(version) {
    @collection.outline == version.outline.value
      and @future + [version] == old @future
      and @past == old @past + [(old self).version()]
  }

  version = @future.last() else {
    @notice = "There's nothing to redo."
    return
  }

  @past.push(@restore(version, "Redone."))
  _ = @future.pop()
}

fn App.version(self) -> Version {
  claim result.outline.value == @collection.outline

  Version { outline: Frozen.of(@collection.outline), selected: @selected }
}

// Returns the version that it replaced.
fn App.restore(edit self, version: Version, verdict: Str) -> Version {
  was = @version()
  collection = Collection.of(version.outline.value) catch _ { panic("it was accepted before") }
  redated = trial.redated(@collection.value, collection)
  @adopt(Trial { collection, row: version.selected, redated }, verdict)
  was
}

// The save comes first, so the screen never shows work that the file doesn't hold.
fn App.adopt(edit self, take next: Trial, verdict: Str) {
  claim if fails { identical(@collection, old @collection) }
  claim if succeeds { File.save(collection: @collection.value) returned _ }
  claim never uses files except [File.save]

  saved = @file.save(next.collection) catch problem { fail refusals.of_save(() => fail problem) }

  @notice = notice_of(saved, next.redated, verdict)
  @redated = Frozen.of(Set.of(next.redated.map(subject => subject.letter.number)))
  @covers = Frozen.of(covering.of(next.collection))
  @collection = Frozen.of(take next.collection)
  @select(next.row else @selected)
}

// What she's told once the file holds her change. `verdict` is a word such as "Undone."
fn notice_of(saved: Saved, redated: [Subject], verdict: Str) -> Text {
  var notice = if saved.durability is :unconfirmed {
    "Done, but the disk reported a fault, so a power cut could still undo this."
  } else if redated.is_empty() {
    copy verdict
  } else {
    "{verdict} * marks new dates for {evidence.few_numbers(redated)}."
  }

  if saved.was_missing {
    notice.add("\nThe file was missing and has been written again.")
  }

  notice
}

// The state of a session, and what the archivist can do to it. It knows nothing of the screen.
import ./collection { Collection }
import ./storage { File }

// The state is copied for each key, so whatever is large is frozen.
pub type App {
  file: File,
  pub readonly collection: Frozen<Collection>,
  pub readonly selected: Size = 0,
}

pub fn App.open(path: Path) -> App {
  (file, collection) = storage.open(path)
  App { file, collection: Frozen.of(collection) }
}

pub fn App.row_count(self) -> Size { @collection.outline.rows.size }

// The selection stops at either end of the outline.
pub fn App.select(edit self, row: Int) { @selected = max(min(row, @row_count() - 1), 0) }

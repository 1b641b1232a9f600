// The collection's file. It holds only the outline, as JSON, and the dates are inferred afresh.
import file_changes { Snapshot }
import io
import json
import ./clues { BadField }
import ./collection { Collection, Conflict }
import ./evidence
import ./outline { Misshapen, Outline }

// `seen` is what the file held when it was last read or written.
pub type File { path: Path, seen: Frozen<Snapshot> }

pub data Invalid { reason: Text }

// Either way the file holds the change. If it's unconfirmed, a power cut could still undo it.
pub type Saved = durable | unconfirmed

// A save failed, and the file couldn't be read to see whether it had taken the change first.
pub data InDoubt { cause: io.Error }

// A file that isn't there is an empty collection, and is made at the first save.
pub fn open(path: Path) -> (File, Collection) {
  seen = file_changes.snapshot(path)
  collection = if seen.bytes is some(saved) { decode(saved) } else { Collection.empty() }
  (File { path, seen: Frozen.of(seen) }, collection)
}

pub fn decode(saved: [u8]) -> Collection {
  claim if succeeds { json.decode_saved<Outline>(saved) == result.outline }

  Collection.of(json.decode_saved<Outline>(saved)) catch e {
    fail Invalid {
      reason: match e {
        json.Error(problem) => "{problem}"
        Misshapen(shape) => shape.message
        BadField(bad) =>
          "{if bad.letter is some(number) { "#{number}, " } else { "" }}{bad.message()}"
        Conflict(conflict) => evidence.conflict_summary(conflict)
      },
    }
  }
}

// Fails with :changed if anything else has written the file, so that its work isn't overwritten.
pub fn File.save(edit self, collection: Collection) -> Saved {
  claim if succeeds {
    any File.write(_, contents) returned saved {
      saved == result and json.means_as_saved(contents, collection.outline)
    }
  }

  contents = "{json.pretty(json.encode(collection.outline))}\n".into_bytes()
  saved = @write(contents)
  @seen = Frozen.of(Snapshot { bytes: contents })
  saved
}

fn File.write(self, contents: [u8]) -> Saved {
  claim if succeeds {
    match result {
      :durable => Snapshot.replace_if_unchanged(path: @path, data: contents) returned _
      :unconfirmed =>
        last file_changes.snapshot(path: @path) returned found and found.bytes == contents
    }
  }

  // A save is only called a failure if it wasn't begun, or the file was then seen to be without it.
  claim if fails io.Error(problem) {
    problem.reason is :changed
      or (last file_changes.snapshot(path: @path) returned found and found.bytes != contents)
  }

  @seen.replace_if_unchanged(@path, contents) catch e {
    if e.reason is :changed { fail e }

    // The last step of a save can fail when the file has already been replaced.
    found = file_changes.snapshot(@path) catch _ { fail InDoubt { cause: e } }
    if found.bytes == contents { return :unconfirmed }
    fail e
  }

  :durable
}

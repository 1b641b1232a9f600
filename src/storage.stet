// The collection's file. It holds only the outline, as JSON, and the dates are inferred afresh.
import file_changes { Snapshot }
import io
import json
import ./collection { Collection }
import ./outline { Outline }
import ./refusals

// `seen` is what the file held when it was last read or written. `in_doubt` is what a save since
// then tried to write, if there was no telling whether the file took it.
pub type File { path: Path, seen: Frozen<Snapshot>, in_doubt: Frozen<Snapshot>? = none }

pub data Invalid { reason: Text }

// Either way the file holds the change. If it's unconfirmed, a power cut could still undo it.
pub type Durability = durable | unconfirmed

pub data Saved { durability: Durability, was_missing: Bool }

// A save failed, and there's no file, so the screen has the only copy.
pub data Missing { cause: io.Error }

// Something else has written the file, so it was left alone. `would_open` says whether what's there
// is a collection.
pub data Foreign { cause: io.Error, would_open: Bool }

// A save failed, and the file couldn't be read to see whether it had taken the change first.
pub data InDoubt { cause: io.Error, was_missing: Bool = false }

// A file that isn't there is an empty collection, and is made at the first save.
pub fn open(path: Path) -> (File, Collection) {
  seen = file_changes.snapshot(path)
  collection = if seen.bytes is some(saved) { decode(saved) } else { Collection.empty() }
  (File { path, seen: Frozen.of(seen) }, collection)
}

pub fn decode(saved: [u8]) -> Collection {
  claim if succeeds { json.decode_saved<Outline>(saved) == result.outline }

  outline = json.decode_saved<Outline>(saved) catch problem { fail Invalid { reason: "{problem}" } }
  Collection.of(outline) catch problem {
    fail Invalid { reason: refusals.of_file(() => fail problem) }
  }
}

// Fails with Foreign if anything else has written the file, so that its work isn't overwritten. A
// file that's missing holds nobody's work, so it's written again.
pub fn File.save(edit self, collection: Collection) -> Saved {
  claim if succeeds {
    any File.write(contents: contents) returned durability {
      durability == result.durability and json.means_as_saved(contents, collection.outline)
    }
  }

  @settle_doubt()
  contents = "{json.pretty(json.encode(collection.outline))}\n".into_bytes()
  var was_missing = false
  durability = (@write(@seen.value, contents) catch Missing(missing) {
    // A new collection has had no file to lose.
    if @seen.bytes is none { fail missing.cause }
    was_missing = true
    @write(Snapshot { bytes: none }, contents)
  }) catch InDoubt(doubt) {
    @in_doubt = Frozen.of(Snapshot { bytes: contents })
    fail InDoubt { ..doubt, was_missing }
  }

  (@seen, @in_doubt) = (Frozen.of(Snapshot { bytes: contents }), none)
  Saved { durability, was_missing }
}

// Finds out whether the file took a save that's in doubt. No other is begun while it can't be read,
// so there's never more than one.
fn File.settle_doubt(edit self) {
  // Nothing else that's found there is taken for this session's own.
  claim @seen == old @seen or old @in_doubt == @seen

  tried = @in_doubt else return
  held = held_at(@path) catch cause { fail InDoubt { cause } }
  if held == tried.bytes { @seen = tried }
  if held == @seen.bytes { @in_doubt = none }
}

fn File.write(self, expected: Snapshot, contents: [u8]) -> Durability {
  claim if succeeds {
    match result {
      :durable => Snapshot.replace_if_unchanged(path: @path, data: contents) returned _
      :unconfirmed =>
        last file_changes.snapshot(path: @path) returned found and found.bytes == contents
    }
  }

  // A save is only called a failure if it wasn't begun, or the file was then seen to be without it.
  claim if fails io.Error(_) or fails Foreign(_) {
    Snapshot.replace_if_unchanged(path: @path) failed io.Error { reason: :changed, .. }
      or (last file_changes.snapshot(path: @path) returned found and found.bytes != contents)
  }

  // It's only called another's if it was seen to differ, and she's told truly whether it would
  // open.
  claim if fails Foreign(foreign) {
    last held_at(path: @path) returned some(found)
      and @seen.bytes != found
      and foreign.would_open == (decode(found) returns _)
  }

  claim if fails Missing(_) { last held_at(path: @path) returned none }

  expected.replace_if_unchanged(@path, contents) catch e {
    was_begun = e.reason is not :changed
    held = held_at(@path) catch unread {
      if was_begun { fail InDoubt { cause: e } }
      fail unread
    }

    found = held else fail Missing { cause: e }

    // The last step of a save can fail when the file has already been replaced.
    if was_begun and found == contents { return :unconfirmed }
    if @seen.bytes == found { fail e }
    fail Foreign { cause: io.error(@path, :changed), would_open: is_collection(found) }
  }

  :durable
}

fn is_collection(saved: [u8]) -> Bool {
  _ = decode(saved) catch _ { return false }
  true
}

// Returns none if there's no file at that name, even if a folder is there, or its own folder is
// gone.
fn held_at(path: Path) -> List<u8>? {
  claim if succeeds and result is none {
    (last file_changes.snapshot(path: path) returned found and found.bytes is none)
      or file_changes.snapshot(path: path) failed io.Error { reason: :not_folder | :is_folder, .. }
  }

  snapshot = file_changes.snapshot(path) catch e {
    if e.reason is :not_folder | :is_folder { return none }
    fail e
  }

  snapshot.bytes
}

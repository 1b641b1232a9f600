// Helpers for tests on the fake disk: they write a collection, read it back, and make the disk
// fail.
import io
import json
import system { FakeDisk }
import ./app { App }
import ./collection { Collection }
import ./outline { outline_of }

with Fs, Disk, FileInfo, FileControl = FakeDisk.new()

pub fn save_sketch(sketch: Str, path: Path = "a.json") {
  io.save(path, json.encode(outline_of(sketch)))
}

// Returns what she would get if she opened the file now.
pub fn saved(path: Path = "a.json") -> Collection { App.open(path).collection.value }

// Whether the file holds just what the session shows.
pub fn is_saved(app: App, path: Path = "a.json") -> Bool {
  saved(path).outline == app.collection.outline
}

// No save calls on the disk this many times, so a test that fails each call up to this one has
// failed every step of a save.
pub const calls_past_a_save = 60

// This many failures in a row last past the step that they begin at. If reads fail too, the save
// can't then read the file back, and is left in doubt.
pub const long_fault = 8

// Lets `after` calls on the disk work, and fails the next `count`. A call that only reads counts.
pub fn fail_calls(after: Int, count: Size = 1) { Fs.failing_calls = schedule(after, count) }

// The same, but it counts and fails only the calls that change the disk, so reading still works.
pub fn fail_writes(after: Int, count: Size = 1) { Fs.failing_changes = schedule(after, count) }

// The fake disk takes a number for each failure: how many calls to let through before it.
fn schedule(after: Int, count: Size) -> List<Int> { [after] + List.filled(count - 1, 0) }

// Cancels the failures that are still to come.
pub fn mend() { (Fs.failing_calls, Fs.failing_changes) = ([], []) }

test "a save is over within `calls_past_a_save`, even if it writes a missing file again" {
  save_sketch("March")
  var app = App.open("a.json")
  if each(false, true) { io.remove("a.json") }
  fail_calls(after: calls_past_a_save)
  app.change(:toggle_order(0))
  expect Fs.failing_calls is [unused] and unused > 0
}

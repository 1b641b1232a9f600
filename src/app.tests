import io
import json
import random
import system { FakeDisk }
import ./disk { calls_past_a_save, is_saved, long_fault, save_sketch }
import ./outline { Letter, outline_of }
import ./refusals { Refusal }
import ./samples { letterbook }

with Fs, Disk, FileInfo, FileControl = FakeDisk.new()

fn open_letterbook() -> App {
  save_sketch(letterbook)
  App.open("a.json")
}

test "a change is saved, and says whose dates it narrowed" {
  var app = open_letterbook()
  app.change(:move(4, :after(1)))
  expect app.selected == 2 and is_saved(app)
  expect app.notice == "Saved. * marks new dates for #4 and #2."
    and app.redated.value == Set.of([2, 4])
}

test "five letters with new dates are all named, and of more, the first four" {
  (undated, named) = each((5, "#2, #3, #4, #5 and #6"), (6, "#2, #3, #4, #5 and 2 more"))
  save_sketch("+ B\n  3 March 1774\n" + "  -\n".repeat(undated))
  var app = App.open("a.json")
  app.change(:toggle_order(0))
  expect app.notice == "Saved. * marks new dates for {named}."
}

test "a conflict is refused, and changes nothing" {
  var app = open_letterbook()
  before = copy app.collection.outline
  expect app.change(:add_letter(:after(1), Letter { written: "April" })) fails Refusal {
    summary: "#1, #5 and #3 would conflict, leaving no possible day.",
    ..,
  }

  expect app.collection.outline == before and is_saved(app)
}

test "a change that can't be saved isn't made, and can be tried again" {
  var app = open_letterbook()
  Fs.free_bytes = 0
  expect app.change(:toggle_order(0)) fails Refusal {
    summary: "Not done, since it couldn't be saved.",
    ..,
  }

  expect app.collection.outline.rows[0].is_ordered and is_saved(app)

  Fs.free_bytes = 1 << 20
  app.change(:toggle_order(0))
  expect not app.collection.outline.rows[0].is_ordered and is_saved(app)
}

test "undo and redo are saved too, and a new change ends what could be redone" {
  var app = open_letterbook()
  first = copy app.collection.outline
  app.change(:move(4, :after(1)))
  second = copy app.collection.outline
  app.undo()
  expect app.collection.outline == first and is_saved(app) and app.notice.starts_with("Undone. *")
  app.redo()
  expect app.collection.outline == second and is_saved(app)

  app.undo()
  app.change(:toggle_order(0))
  app.redo()
  expect app.notice == "There's nothing to redo."
}

test "an undo that can't be saved can be tried again" {
  var app = open_letterbook()
  app.change(:remove(4))
  Fs.free_bytes = 0
  expect app.undo() fails Refusal { .. }
  Fs.free_bytes = 1 << 20
  app.undo()
  expect app.row_count() == 5 and is_saved(app)
  app.undo()
  expect app.notice == "There's nothing to undo."
}

test "whichever step of a save fails, the file holds what's shown, and she can try again" {
  var app = open_letterbook()
  disk.fail_writes(after: each(0..12))
  is_made = app.change(:toggle_order(0)) succeeds
  disk.mend()
  expect app.collection.outline.rows[0].is_ordered != is_made and is_saved(app)

  app.change(:remove(4))
  expect app.row_count() == 4 and is_saved(app)
}

test "a change that reached the file, but couldn't be synced, is shown with a warning" {
  var app = open_letterbook()
  Fs.syncs_before_failure = 1
  app.change(:remove(4))
  expect app.row_count() == 4 and is_saved(app)
  expect app.notice == "Done, but the disk reported a fault, so a power cut could still undo this."
}

type Step = change | undo | redo

fn App.make(edit self, step: Step) {
  match step {
    :change => @change(:toggle_order(0))
    :undo => @undo()
    :redo => @redo()
  }
}

// A collection in a folder, with something to undo and something to redo.
fn in_folder() -> App {
  io.make_folders("papers")
  var app = App.open("papers/a.json")
  for written in ["March", "April", "May"] { app.change(:add_letter(:at_end, Letter { written })) }
  app.undo()
  app
}

// The ways to leave no file at the name.
type Loss = deleted | moved | folder_deleted | file_for_folder | folder_for_file

fn lose_file(loss: Loss) {
  match loss {
    :deleted | :folder_for_file => io.remove("papers/a.json")
    :moved => io.rename("papers/a.json", "papers/b.json")
    :folder_deleted | :file_for_folder => io.remove_tree("papers")
  }

  if loss is :file_for_folder { io.save("papers", "") }
  if loss is :folder_for_file { io.make_folders("papers/a.json") }
}

fn words_of(refusal: Refusal) -> Text {
  "{refusal.summary} {refusal.details.join(" ")}".lower_ascii()
}

// Takes a step, and returns the words of its refusal, if there is one.
fn App.refusal_of(edit self, step: Step) -> Text {
  @make(step) catch refusal { return words_of(refusal) }
  ""
}

test "however the file was lost, it's written again, or she's told that it's missing" {
  var app = in_folder()
  (loss, step, failing) = (each(Loss.all), each(Step.all), each(0..16))
  before = copy app.collection.outline
  lose_file(loss)
  disk.fail_writes(after: failing, count: long_fault)
  app.make(step) catch refusal {
    expect words_of(refusal).contains("missing") and not words_of(refusal).contains("quit")
    expect app.collection.outline == before

    disk.mend()
    io.remove_tree("papers")
    io.make_folders("papers")
    app.make(step)
  }

  disk.mend()
  expect app.notice.contains("The file was missing and has been written again.")
  expect app.collection.outline != before
  expect is_saved(app, "papers/a.json")
}

test "she's never advised to quit while the screen has the only copy, even if reads fail" {
  var app = in_folder()
  lose_file(each(Loss.all))
  disk.fail_calls(after: each(0..calls_past_a_save), count: each(1, 1 + long_fault))
  app.make(:change) catch refusal { expect not words_of(refusal).contains("quit") }
}

test "a file that something else put at the name is left as it is, whatever fails" {
  var app = in_folder()
  lose_file(:folder_deleted)
  if each(false, true) { expect app.make(:change) fails Refusal { .. } }
  theirs = each(json.encode(outline_of("June")), "")
  io.make_folders("papers")
  io.save("papers/a.json", theirs)
  disk.fail_calls(after: each(0..40))
  expect app.make(each(Step.all)) fails Refusal { .. }
  disk.mend()
  expect io.read_text("papers/a.json") == theirs
}

// The ways for something else to leave other bytes in the file.
type Damage =
  | cut_off(Size)
  | altered(Size, u8)
  | added_to(Text)
  | conflict
  | circle
  | doubtful_date
  | sound_collection

fn Damage.done_to(self, saved: [u8]) -> List<u8> {
  sketch = match self {
    :cut_off(size) => return saved[..size % saved.size]
    :altered(at, byte) => {
      var altered = copy saved
      altered[at % saved.size] = byte
      return altered
    }
    :added_to(more) => return concat([saved, more])
    :conflict => "1775\n  1774"
    :circle => "-\n  -\n#1 answers #2"
    :doubtful_date => "May Day"
    :sound_collection => "June"
  }

  json.encode(outline_of(sketch)).into_bytes()
}

test "whatever something else writes, she's only advised to quit if it would open" (
  damage: Damage,
  step: Step,
  failing_call: u8?,
) {
  var app = in_folder()
  (before, mine) = (copy app.collection.outline, io.read("papers/a.json"))
  theirs = damage.done_to(mine)
  if theirs == mine { return }
  io.save("papers/a.json", theirs)
  would_open = App.open("papers/a.json") succeeds

  if failing_call is some(call) { disk.fail_calls(after: call % 40) }
  told = app.refusal_of(step)
  disk.mend()
  expect app.collection.outline == before and io.read("papers/a.json") == theirs
  expect would_open or not told.contains("quit")

  // A failing disk may keep her from being told more.
  if failing_call is none {
    expect told.contains("quit") == would_open and told.contains("move that file aside")
    expect told.contains("isn't a valid collection") != would_open
    expect told.contains("keep the program open") != would_open
  }
}

test "however saves have failed, she's only stopped by another's work, which is kept" (seed: u64) {
  var app = in_folder(), rng = random.new(seed)
  var theirs: List<u8>? = none
  for _ in 0..40 {
    event = rng.below(16)
    if event == 0 {
      var other = App.open("papers/a.json")
      other.change(:add_bundle(:at_end, "Theirs"))
      theirs = io.read("papers/a.json")
    } else if event <= 2 {
      lose_file(:deleted)
      theirs = none
    }

    // The first letter isn't undone, since a change needs a row.
    step = Step.all[rng.below(3)]
    if (step is :undo and app.past.size == 1) or (step is :redo and app.future.is_empty()) {
      continue
    }

    // The disk fails once, twice, or from then until the step is over.
    is_sound = rng.below(3) == 0
    if not is_sound {
      disk.fail_calls(after: rng.below(30), count: [1, 2, 41][rng.below(3)])
    }

    before = copy app.collection.outline
    told = app.refusal_of(step)
    disk.mend()
    if theirs is some(work) {
      expect io.read("papers/a.json") == work and app.collection.outline == before
      expect told.contains("quit") or not is_sound
    } else if told.is_empty() {
      expect is_saved(app, "papers/a.json")
      expect step is not :change
        or app.collection.outline == trial.outline_after(before, :toggle_order(0))
    } else {
      expect not is_sound and not told.contains("quit") and app.collection.outline == before
    }
  }
}

test "once another's file is moved aside, she can keep her own collection" {
  var app = in_folder()
  io.save("papers/a.json", "theirs")
  expect app.make(:change) fails Refusal { .. }
  lose_file(:moved)
  app.make(:change)
  expect is_saved(app, "papers/a.json")
}

test "a new collection's first save doesn't call the file missing" {
  var app = App.open("papers/a.json")
  expect app.change(:add_bundle(:at_end, "A")) fails Refusal {
    summary: "Not done, since it couldn't be saved.",
    ..,
  }

  io.make_folders("papers")
  app.change(:add_bundle(:at_end, "A"))
  expect app.notice == "Saved."
}

test "the last possible number is refused, in a file or for a new letter" {
  io.save("a.json", `{"last_number":72057594037927936}`)
  expect App.open("a.json") fails storage.Invalid { .. }
  io.save("a.json", `{"last_number":72057594037927935}`)
  var app = App.open("a.json")
  expect app.change(:add_letter(:at_end, Letter {})) fails Refusal { .. }
}

test "whatever last_number a file opens with, letters are added or refused" (last_number: Size) {
  io.save("a.json", "\{\"last_number\":{last_number}}")
  var app = App.open("a.json") catch storage.Invalid(_) { return }
  for _ in 0..2 {
    app.change(:add_letter(:at_end, Letter {})) catch _ {}
    expect is_saved(app)
  }
}

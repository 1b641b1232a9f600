// What she sees when there's nothing to save, and when a save goes wrong. app.tests tries more ways
// for it to go wrong, with no screen.
import io
import json
import system { FakeDisk }
import ./disk { calls_past_a_save, is_saved, long_fault, save_sketch, saved }
import ./outline { Letter, Limits, Reference, outline_of }
import ./refusals { Refusal }
import ./samples { letterbook, sample }
import ./view { Desk, desk_with, desk_with_sample, reopened }

with Fs, Disk, FileInfo, FileControl = FakeDisk.new()

const only_copy = "Keep the program open, since the screen may have the only copy."

// The file takes the change, but the disk reports a fault, and the file can't be read just then.
fn desk_in_doubt() -> Desk {
  for calls in 0..calls_past_a_save {
    var desk = desk_with_sample()
    disk.fail_calls(after: calls, count: long_fault)
    screen = desk.press("o")
    disk.mend()
    if screen.contains("may have taken the change") and not saved().outline.rows[0].is_ordered {
      expect desk.press("\r").contains("in order: Letterbook")
      return desk
    }
  }

  panic("one of a save's calls comes after the file is replaced")
}

test "what's saved unaltered, or put down where it was, isn't a change" {
  var desk = desk_with_sample()
  _ = desk.press("ou")
  if each(false, true) { io.remove("a.json") }
  files = copy Fs.files
  down = "\x1b[B"
  for keys in [
    "/#6\re\r",
    "\x1b[He\r",
    "c\r",
    "t{down.repeat(2)}\r\x154\r\x1b",  // Boston to Fort Ann
    "t{down.repeat(5)}\r0\r\x1b",      // London to Boston
    "/#2\rm/#1\ra",
  ] {
    desk.app().notice = ""
    expect desk.press(keys).contains("Nothing has changed.") and Fs.files == files
    expect desk.is_browsing() and not desk.has_form() and desk.refusal() is none
  }

  expect desk.app().selected == 3
  expect desk.press("u").contains("There's nothing to undo.")
  expect desk.press("U").contains("any order: Letterbook")
}

test "a cross-reference that's saved unaltered isn't a change, and a blank letter is" {
  var desk = desk_with("-\n-\nMarch\n#1 answers #2: thanks\n#1 mentions #3")
  _ = desk.press("ou")
  file = io.read("a.json")
  expect desk.press("xna\r").contains("Nothing has changed.") and io.read("a.json") == file
  expect desk.is_browsing() and not desk.has_form()
  expect desk.press("U").contains("Redone.")
  expect desk.press("un\r").contains("Saved.")
  expect desk.press("U").contains("There's nothing to redo.")
}

test "whatever words a form opens with, saving it unaltered isn't a change" (words: Text) {
  var desk = desk_with("+ A\n  -\n  -")
  edit app = desk.app()
  app.change(:rename(0, "{words}B{words}"))
  app.change(:correct(1, Letter { title: words, sent_from: words, because: words }))
  app.change(:describe(words, Limits { not_after: " 1774" }))
  app.change(:set_reference(Reference { from: 1, to: 2, kind: :mentions, note: words }))
  for keys in ["\x1b[He\r", "je\r", "xnm\r", "c\r", "t\r\r"] {
    desk.app().notice = ""
    _ = desk.press(keys)
    expect desk.app().notice == "Nothing has changed."
  }
}

test "the stars stay after what isn't a change" {
  var desk = desk_with(letterbook)
  expect desk.press("jjjjmkkkae\r").contains("* March [8–10 Mar 1774]")
}

test "a file that's deleted while it's open is written again, with the whole collection" {
  var desk = desk_with(letterbook)
  io.remove("a.json")
  expect desk.press("nNew\r").contains("The file was missing and has been written again.")
  expect is_saved(desk.app())
  expect desk.app().collection.outline.last_number == 5

  screen = desk.press("nNext\r")
  expect screen.contains("Saved.") and not screen.contains("missing")
  expect saved().outline.last_number == 6
}

test "if the file's folder is gone, she's told that it's missing, and can try again" {
  io.make_folders("papers")
  save_sketch(letterbook, "papers/a.json")
  var desk = reopened("papers/a.json")
  io.remove_tree("papers")
  screen = desk.press("nNew\r")
  expect screen.contains("the file is missing") and not screen.contains("Quit")
  expect desk.refusal() == Refusal {
    summary: "Not done, since the file is missing and couldn't be written again.",
    details: [
      `"papers/a.json": no such file or folder.`,
      "{only_copy} Try again when the file can be written.",
    ],
  }

  expect desk.app().collection.outline.last_number == 4 and not io.exists("papers")

  io.make_folders("papers")
  expect desk.press("\r\r").contains("The file was missing and has been written again.")
  expect saved("papers/a.json").outline.last_number == 5
}

test "if the file has been ruined, she's told to keep the program open and move the file aside" {
  var desk = desk_with_sample()
  conflicting = json.encode(outline_of("1775\n  1774"))
  ruined = copy each(sample[..0], sample[..sample.size / 2], conflicting.bytes)
  io.save("a.json", ruined)
  screen = desk.press("o")
  expect not screen.lower_ascii().contains("quit and")
  expect screen.contains("isn't a valid collection")
    and screen.contains(only_copy)
    and screen.contains("Move that file aside and try again.")
  expect desk.refusal()?.details == [
    "\"a.json\": it has changed since it was read.\nWhat's there now isn't a valid collection.",
    "{only_copy}\nMove that file aside and try again.",
  ]
  expect io.read("a.json") == ruined and desk.app().collection.outline.rows[0].is_ordered

  io.rename("a.json", "b.json")
  expect desk.press("\ro").contains("any order: Letterbook")
  expect is_saved(desk.app()) and saved().outline.rows.size == 7
}

test "if another copy has saved a change, even the same one, she's advised to quit" {
  var desk = desk_with_sample(), other = reopened()
  _ = other.press(each("o", "/#6\rdy"))
  theirs = io.read("a.json")
  expect desk.press("o").contains("Quit and open the file")
  expect desk.refusal()?.details == [
    `"a.json": it has changed since it was read. Quit and open the file again. `
      + "Or, to keep what's shown here, move that file aside and try again.",
  ]
  expect io.read("a.json") == theirs
}

test "she isn't told that nothing has changed when the file can't be read back" {
  var desk = desk_with(letterbook)
  disk.fail_calls(after: each(0..calls_past_a_save), count: long_fault)
  screen = desk.press("o")
  disk.mend()
  if not is_saved(desk.app()) {
    expect not screen.contains("Nothing has changed")
    expect screen.contains("the file may have taken the change")

    // Her next change applies to what the screen shows.
    expect desk.press("\r\x1b[Fdy").contains("Saved.")
    expect is_saved(desk.app()) and saved().outline.rows[0].is_ordered
  }
}

test "a save that's in doubt can be tried again, and then undone" {
  var desk = desk_in_doubt()
  screen = desk.press("o")
  expect screen.contains("Saved.") and screen.contains("any order: Letterbook")
  expect not saved().outline.rows[0].is_ordered
  expect desk.press("u").contains("in order: Letterbook") and saved().outline.rows[0].is_ordered
}

test "after a save that's in doubt, another change applies to what the screen shows" {
  var desk = desk_in_doubt()
  screen = desk.press("/#6\rdy")
  expect screen.contains("Saved.") and screen.contains("in order: Letterbook")
  expect not screen.contains("#6") and is_saved(desk.app())
}

test "after a save that's in doubt, another copy's change is still left alone" {
  var desk = desk_in_doubt(), other = reopened()
  _ = other.press("/#6\rdy")
  theirs = io.read("a.json")
  expect desk.press("o").contains("Quit and open the file") and io.read("a.json") == theirs
}

test "a save stays in doubt for as long as the file can't be read" {
  var desk = desk_in_doubt()
  Fs.denied = ["a.json"]
  expect desk.press("/#6\rdy").contains("Keep the program open")
  expect desk.refusal() == Refusal {
    summary: "The save failed, but the file may have taken the change.",
    details: [
      `"a.json": access is denied. It can't be read back.`,
      "{only_copy} Try again when the file can be read.",
    ],
    may_be_in_file: true,
  }

  Fs.denied = []
  expect desk.press("\r/#6\rdy").contains("Saved.") and saved().outline.rows[0].is_ordered
}

test "once a doubt is over, the same change from another copy is that copy's work" {
  var desk = desk_in_doubt()
  doubted = io.read("a.json")
  expect desk.press("ou").contains("Undone.")
  var other = reopened()
  _ = other.press("o")
  expect desk.press("/#6\rdy").contains("Quit and open the file") and io.read("a.json") == doubted
}

// A Desk runs the view with no terminal, for all the tests of the screen. Those here are of the
// keys that have no other file of tests.
import io
import random
import system { FakeDisk }
import ./covering
import ./disk { is_saved, save_sketch }
import ./samples { letterbook, sample }

with Fs, Disk, FileInfo, FileControl = FakeDisk.new()

pub type Desk { screen: Screen, pub session: ui.Session }

pub fn desk_with(sketch: Str) -> Desk {
  save_sketch(sketch)
  reopened()
}

pub fn desk_with_sample() -> Desk {
  io.save("a.json", sample)
  reopened()
}

pub fn reopened(path: Path = "a.json") -> Desk {
  Desk { screen: Screen.new(App.open(path)), session: ui.Session.new((80, 24)) }
}

// Returns the text on the screen after these keys.
pub fn Desk.press(edit self, keys: Str) -> Text { @frame_after(keys).text() }

// The same, with its colors.
pub fn Desk.frame_after(edit self, keys: Str) -> tui.Frame {
  Desk { screen, session } = edit self
  session.send_keys(keys, uses_alt: false)
  session.render((edit provider) => with ui.View = edit provider { screen.show() })
}

pub fn Desk.app(self) -> edit App { @screen.app }

pub fn Desk.is_browsing(self) -> Bool { @screen.mode is :browsing }

pub fn Desk.has_form(self) -> Bool { @screen.form is not none }

pub fn Desk.refusal(self) -> Refusal? { @screen.refusal?.value }

test "deleting asks first, and can be undone" {
  var desk = desk_with(letterbook)
  expect desk.press("jjjd").contains("Delete #3?")
  expect desk.press("n").contains("March [3–10 Mar 1774]")
  expect desk.press("dy").contains("March [not before 3 Mar 1774]")
  expect desk.press("u").contains("March [3–10 Mar 1774]")
  expect desk.press("U").contains("March [not before 3 Mar 1774]")
  expect desk.press("\x1b[Hdy").contains("have to be moved or deleted")
}

test "the last row can be deleted" {
  var desk = desk_with("March")
  expect desk.press("dy").contains("no letters yet")
}

test "a search selects the next match, even while a letter is carried" {
  var desk = desk_with(letterbook)
  _ = desk.press("/1774\r/\r")
  expect desk.app().selected == 3
  expect desk.press("/June\r").contains(`Nothing matches "June"`)
  expect desk.press("/tues\rm/#1\ra").contains("Tuesday [Tue 8 Mar 1774]")
}

const strokes: List<Text> = [
  "a", "b", "c", "dy", "e", "j", "j", "k", "k", "l", "m", "mj", "mk", "n", "o", "r", "t", "u", "U",
  "J", "K", "<", ">", "/", "?", "\r", "\r", "\r", "\x1b", "\x1b", "\t", "\x1b[B", "\x1b[F",
  "a\tTuesday\r", "r\t5 March 1774\r", "bB\r", "t\r3\r", "x", "xja\r", "xkm\r", "xnd",
]

test "whatever keys are pressed, at any size, the file holds what's shown" (seed: u64) {
  var desk = desk_with(letterbook), rng = random.new(seed)
  desk.session.resize(
    if rng.below(3) == 0 { (1 + rng.below(40), 1 + rng.below(12)) } else { (80, 24) }
  )
  for _ in 0..40 {
    _ = desk.press(strokes[rng.below(strokes.size)])
    app = desk.app()
    expect is_saved(app)
    expect app.covers.value == covering.of(app.collection.value)
    expect app.selected < max(app.row_count(), 1)
  }

  _ = listing.text(desk.app().collection.value)
}

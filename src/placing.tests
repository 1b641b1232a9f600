// Moving a row on the screen, by picking it up or by nudging it.
import random
import system { FakeDisk }
import ./samples { letterbook }
import ./view { desk_with, desk_with_sample }

with Fs, Disk, FileInfo, FileControl = FakeDisk.new()

// A dated letter with a chain of undated replies, and then a loose letter.
fn exchange(replies: Int, loose: Str) -> Text {
  var sketch = "3 March 1774\n"
  for depth in 1..=replies { sketch.add("{"  ".repeat(depth)}-\n") }
  sketch + loose
}

test "a letter that's picked up shows what each place would do, and narrows its neighbor" {
  var desk = desk_with(letterbook)
  choices = desk.press("jjjjmkkk")
  expect choices.contains("before #1: Tuesday [not after 1 Mar 1774]; no other date changes")
  expect choices.contains("after #1: Tuesday [Tue 8 Mar 1774]; new dates for #2")
  expect choices.contains("reply to #1: Tuesday [not before 8 Mar 1774]")

  placed = desk.press("a")
  expect placed.contains("* Tuesday [Tue 8 Mar 1774]")
    and placed.contains("* March [8–10 Mar 1774]")
  expect desk.is_browsing() and desk.app().selected == 2
}

test "a placement with no possible day is refused, and the letter can still go elsewhere" {
  var desk = desk_with("> A\n  2 March 1774\n  7 March 1774\nTuesday")
  expect desk.press("jjjmk").contains("before #2: #1, #3 and #2 would conflict")
  expect desk.press("b").contains("Nothing has changed.")
  expect desk.press("\ra").contains("Tuesday [not before 8 Mar 1774]")
}

test "the preview says that a place is refused, even if the names don't all fit" {
  var desk = desk_with(exchange(60, "1 March 1774"))
  expect desk.press("\x1b[Fmk").contains("(refused) in reply to #61: #1, #2, #3")
}

test "a place is marked as refused, in words, just when it would be" (seed: u64) {
  var rng = random.new(seed)
  (replies, loose) = (1 + rng.below(80), ["1 March 1774", "Tuesday", "+ B"][rng.below(3)])
  var desk = desk_with(exchange(replies, loose))
  desk.session.resize((60 + rng.below(60), 16 + rng.below(24)))
  key = ["b", "a", "r"][rng.below(3)]
  screen = desk.press("\x1b[Fm" + "k".repeat(1 + rng.below(2)))
  line = screen.lines().first_where(each => each.starts_with("│{key}  ")) else panic("it's shown")
  _ = desk.press(key)
  expect line.contains("refused") == (desk.refusal() is not none)
}

test "a letter is offered no place at its own reply, and stays picked up" {
  var desk = desk_with_sample()
  screen = desk.press("jmj")
  expect screen.contains("Where does #1 go?")
    and screen.contains("Select the row that it goes beside or under.")
  expect not ["│b  ", "│a  ", "│r  "].any(choice => screen.contains(choice))
  expect desk.press("a") == screen
}

test "Esc puts a letter back" {
  var desk = desk_with(letterbook)
  before = desk.press("jj")
  expect desk.press("makk\x1b") == before
}

test "a row can be nudged up, down, in and out" {
  var desk = desk_with(letterbook)
  expect desk.press("jjjj>").contains("Tuesday [not before 15 Mar 1774]")
  expect desk.press("KK").contains("March [8–10 Mar 1774]")
  expect desk.press("J").contains("March [3–8 Mar 1774]")
  expect desk.press(">").contains("↳ #4")
  expect desk.press("<<").contains("Tuesday [date unknown]")
  expect desk.press("<").contains("It isn't nested.")
}

test "a nudge with nowhere to go says so, and isn't a change" {
  var desk = desk_with("-\n-")
  expect desk.press("K").contains("It's already the first here. Use m to move it further.")
  expect desk.press(">").contains("There's nothing above it to nest it under.")
  expect desk.press("jJ").contains("It's already the last here. Use m to move it further.")
  expect desk.press("u").contains("There's nothing to undo.")
}

test "a bundle can't be nested under a letter" {
  var desk = desk_with("-\n+ B")
  expect desk.press("j>").contains("That can't be done: a bundle can't be a reply to a letter.")
}

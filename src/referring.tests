// Cross-references, as she enters them on the screen.
import io
import system { FakeDisk }
import ./disk { saved }
import ./listing
import ./outline { reference_of }
import ./screen_text { date_of }
import ./view { Desk, desk_with, reopened }

with Fs, Disk, FileInfo, FileControl = FakeDisk.new()

fn listed() -> List<Number> {
  collection = saved()
  listing.order(collection).filter_map(row => number_at(collection, row))
}

// The letters of the second bundle take 28 days to arrive. #1 is selected.
fn in_and_out() -> Desk {
  var desk = desk_with("> In\n  -\n  6 May 1774\n> Out\n  3 March 1774\n  Tuesday\n  20 April 1774")
  for number in 3..=5 { _ = desk.press("/#{number}\re\t\tBoston\tLondon\r") }
  _ = desk.press("t\x1b[B\r28\r\x1b/#1\r")
  desk
}

fn with_answer() -> Desk {
  var desk = in_and_out()
  _ = desk.press("x/#4\raacknowledges the powder\r")
  desk
}

test "she sees what each kind would do, and the one that she chooses narrows both letters" {
  var desk = in_and_out()
  rows = copy saved().outline.rows
  choices = desk.press("xjjjj")
  expect choices.contains("answers #4: #1 [5 Apr – 6 May 1774], #4 Tuesday [8 Mar – 5 Apr 1774]")
  expect choices.contains("mentions #4: #1 [8 Mar – 6 May 1774], #4 Tuesday [8 Mar – 19 Apr 1774]")
  expect date_of(choices, 4) == "Tuesday [8 Mar – 19 Apr 1774]"

  screen = desk.press("aacknowledges the powder\r")
  expect date_of(screen, 1) == "* [5 Apr – 6 May 1774]"
  expect date_of(screen, 4) == "* Tuesday [8 Mar – 5 Apr 1774]"
  expect screen.contains("Not before [Tue 5 Apr 1774]: it answers #4")
    and screen.contains("28 days")
  expect desk.press("/#4\r").contains("Not after [Tue 5 Apr 1774]: it's answered by #1")
  expect saved().outline.rows == rows and listed() == [3, 4, 1, 5, 2]
  expect listing.text(saved()).count("(acknowledges the powder)") == 2
}

test "a cross-reference is undone and redone, and is there when the file is opened again" {
  var desk = with_answer()
  expect date_of(desk.press("u"), 1) == "* [not after 6 May 1774]"
  expect saved().outline.references.is_empty()
  _ = desk.press("U")

  var again = reopened()
  screen = again.press("j")
  expect date_of(screen, 1) == "[5 Apr – 6 May 1774]"
  expect date_of(screen, 4) == "Tuesday [8 Mar – 5 Apr 1774]"
  expect screen.contains("Answers #4 (acknowledges the powder).")
}

test "an answer follows the mail time, and a mention replaces it" {
  var desk = with_answer()
  expect desk.press("t\x1b[B\r\x1560\r").contains("#3, #4, #1 and #2 would conflict")
  screen = desk.press("\r\x1559\r\x1b")
  expect date_of(screen, 4) == "* Tuesday [Tue 8 Mar 1774]"
  expect date_of(screen, 1) == "* [Fri 6 May 1774]"

  replaced = desk.press("xnm\r")
  expect saved().outline.references == [reference_of("#1 mentions #4: acknowledges the powder")]
  expect date_of(replaced, 1) == "* [8 Mar – 6 May 1774]"
  expect date_of(replaced, 4) == "* Tuesday [8 Mar – 19 Apr 1774]"
}

test "it stays with a letter that's moved, which can be deleted once it's removed" {
  var desk = with_answer()
  expect desk.press("/#4\rdy").contains("#4 can't be deleted while it's cross-referenced with #1.")
  expect desk.press("\r/#1\rdy")
    .contains("#1 can't be deleted while it's cross-referenced with #4.")
  expect date_of(desk.press("\r<"), 1) == "* [not before 5 Apr 1774]"

  expect desk.press("/#4\rx").contains("Answered by #1 (acknowledges the powder).")
  expect date_of(desk.press("nd"), 1) == "* [date unknown]"
  expect not desk.press("/#1\rdy").contains("#1")
}

test "a circle is refused, whether a cross-reference, an order mark or a move would close it" {
  var desk = desk_with("> A\n  -\n  -\n  -")
  circle = "There would be a circle: #1 and #3 would"
  expect desk.press("jxjj").contains("(refused) mentions #3: {circle}")
  refused = desk.press("m")
  expect refused.contains("#1: it mentions #3.")
    and refused.contains(`#3: it comes after #1 in "A".`)

  _ = desk.press("\r\x1bkojxjjm\r")
  expect listed() == [3, 1, 2]
  before = copy saved().outline
  expect desk.press("ko").contains("Refused. {circle}")
  expect desk.press("\rjjjmkk").contains("(refused) in reply to #1: {circle}")
  expect desk.press("r").contains("#3: it answers #1.") and saved().outline == before
}

test "from the letter that's mentioned, a cross-reference back is refused, and removal is offered" {
  var desk = desk_with("March 1774\n10 March 1774\n#1 mentions #2: his of the 10th")
  desk.session.resize((120, 24))
  screen = desk.press("jxn")
  expect screen.contains("Mentioned in #1 (his of the 10th).")
  expect screen.contains("a  (refused) answers #1: There would be a circle")
  expect screen.contains("m  (refused) mentions #1: There would be a circle")
  expect screen.contains(
    "d  remove it: #2 10 March 1774, #1 March 1774 [1–31 Mar 1774]; no other date changes"
  )
}

test "a correction that a mention rules out is refused, and the letters that it needs are named" {
  references = "#2 mentions #1\n#3 mentions #1\n#3 mentions #2"
  var desk = desk_with("10 March 1774\nTuesday\nMarch 1774\n{references}")
  expect desk.press("jje\t\x01" + "12 \r").contains("Refused. #1, #2 and #3 would conflict")
  expect desk.press("\r\x1be\t\x01" + "5 \r").contains("Refused. #1 and #3 would conflict")
}

test "Esc changes nothing, and nor does choosing the letter itself or a bundle" {
  var desk = with_answer()
  (before, file) = (desk.press("/#1\r"), io.read_text("a.json"))
  expect desk.press(each("x", "xamd", "xkamd", "xn", "xjd", "xnmnote\x1b") + "\x1b") == before
  expect io.read_text("a.json") == file
  expect desk.press("kx").contains("Only letters have cross-references.")
}

test "n goes through a letter's cross-references, and the choices show however many it has" {
  others = List.filled_by(30, at => "#1 mentions #{at + 3}: note {at + 3}\n").join("")
  var desk = desk_with("-\n".repeat(33) + others + "#33 answers #1: the last")
  screen = desk.press("xj")
  expect screen.contains("a  answers #2: #1 [date") and screen.contains("m  mentions #2: #1 [date")
  expect screen.contains("Mentions #3 (note 3).")
  for number in 3..=32 {
    expect desk.press("n").contains("Mentions #{number} (note {number}).")
  }

  expect desk.press("n").contains("Answered by #33 (the last).")
  expect desk.press("n").contains("Mentions #3 (note 3).")
}

test "each choice is shown, even if the names in a refusal don't all fit" {
  chain = List.filled_by(199, at => "#{at + 2} mentions #{at + 1}\n").join("")
  var desk = desk_with("-\n".repeat(200) + chain)
  screen = desk.press("x\x1b[F")
  expect screen.contains("a  (refused) answers #200: There would be a circle")
  expect screen.contains("m  (refused) mentions #200: There would be a circle")
}

test "a cross-reference that can't be saved keeps its note, to be tried again" {
  var desk = in_and_out()
  Fs.free_bytes = 0
  expect desk.press("x/#4\rahis of Tuesday\r").contains("couldn't be saved")
  Fs.free_bytes = 1 << 20
  expect desk.press("\r\r").contains("Answers #4 (his of Tuesday).")
}

// The forms: the change that each asks for, and what she sees as she fills them in.
import io
import system { FakeDisk }
import ./disk { saved }
import ./samples { letterbook }
import ./screen_text { bundle_dates, squeezed }
import ./view { desk_with, reopened }

with Fs, Disk, FileInfo, FileControl = FakeDisk.new()

// From Date as written, these keys go to Read as.
const to_reading = "\t\t\t\t\t\t"

test "a form that's saved untouched changes nothing" (letter: Letter) {
  var outline = Outline.new()
  _ = outline.apply(:add_letter(:at_end, letter))
  before = copy outline
  _ = outline.apply(for_row(before, 0).change())
  expect outline == before
}

test "a reply starts with the letter's places reversed" {
  var outline = Outline.new()
  _ = outline.apply(:add_letter(:at_end, Letter { sent_from: "Boston", sent_to: "Salem" }))
  reply = new_letter(outline, :inside(0))
  expect reply.title == "New letter #2, in reply to #1"
  expect reply.letter() == Letter { sent_from: "Salem", sent_to: "Boston" }
}

expect new_bundle(:at_end).change() fails Refusal { .. }

test "letters are entered in a bundle, and ordering it dates them" {
  var desk = desk_with("")
  expect desk.press("").contains("no letters yet")
  screen =
    desk.press("bCopies\raFirst\t3 March 1774\raSecond\tTuesday\raThird\x1b[B10 March 1774\r")
  expect screen.contains("any order: Copies") and screen.contains("Tuesday [date unknown]")

  ordered = desk.press("kkko")
  expect ordered.contains("in order: Copies") and ordered.contains("* Tuesday [Tue 8 Mar 1774]")
  expect desk.press("o").contains("Tuesday [date unknown]")
}

test "a reply goes under its letter, and n adds a letter outside every bundle" {
  var desk = desk_with(letterbook)
  screen = desk.press("jrAnswer\rnLoose\r")
  expect screen.contains("    ↳ #5 Answer") and screen.contains("[not before 3 Mar 1774]")
  expect screen.contains("│#6 Loose")
}

test "a letter that conflicts is refused, and its form stays open" {
  var desk = desk_with(letterbook)
  refused = desk.press("jjjaLate\t2 March 1774\r")
  expect refused.contains("#3 and #5 would conflict") and refused.contains("#5 Late. Dated")
  expect desk.press("\r").contains("New letter #5, after #3")
  expect desk.press("\t\x01" + "1\r").contains("12 March 1774") and not desk.has_form()
}

test "Esc drops a correction, and Enter keeps it" {
  var desk = desk_with(letterbook)
  expect desk.press("jje\t 5th\x1b").contains("March [3–10 Mar 1774]")
  expect desk.press("e\t 5th\r").contains("March 5th [Sat 5 Mar 1774]")
  expect desk.press("kk\r 2\r").contains("in order: Letterbook 2")
}

test "correcting a letter's description leaves its date, and all the rest, as they were" (
  words: Text,
) {
  written = "Xmas\t {words}\n".replace("[", "").replace("]", "")
  letter = Letter {
    written,
    read_as: "25 Dec",
    sent_from: " Boston",
    sent_to: "{words} ",
    limits: Limits { not_before: "1771", not_after: "1775" },
    because: "a docket",
  }

  var desk = desk_with("")
  desk.app().change(:add_letter(:at_end, letter))
  _ = desk.press("eTo Pike\t\t\t\t\t\t\t\r")
  expect saved().outline.rows[0].item == :letter(Frozen.of(Letter { ..letter, title: "To Pike" }))
}

test "each field of a letter is kept under its own label, just as it was typed" {
  var desk = desk_with("")
  _ = desk.press("a")
  for (label, typed) in [
    ("Description", "To Pike"),
    ("Date as written", " XMAS,  eve "),
    ("Sent from", "Boston"),
    ("Sent to", "Salem"),
    ("Not before", "1771"),
    ("Not after", "1775"),
    ("Because", "a docket"),
    ("Read as", "24 Dec"),
  ] {
    expect desk.session.focused_name() == label
    _ = desk.press("{typed}\t")
  }

  _ = desk.press("\r")
  expect desk.app().collection.outline.rows[0].item == :letter(Frozen.of(Letter {
    title: "To Pike",
    written: " XMAS,  eve ",
    read_as: "24 Dec",
    sent_from: "Boston",
    sent_to: "Salem",
    limits: Limits { not_before: "1771", not_after: "1775" },
    because: "a docket",
  }))
}

test "a date that can't be read is kept, with her reading in brackets" {
  var desk = desk_with("")
  screen = desk.press("a\tXmas 1773\t\r")
  expect screen.contains(`"Xmas" isn't a weekday`)
  expect desk.session.focused_name() == "Date as written"
  expect desk.press("\t\t\t\t\t\t25 Dec 1773\r").contains("Xmas 1773 [Sat 25 Dec 1773]")
}

test "her reading corrects a writer's slip, and can't be cleared while the order needs it" {
  var desk = desk_with("> A\n  20 December 1773\n  Tuesday")
  expect desk.press("jja\t5 January 1773{to_reading}5 January 1774\r")
    .contains("5 January 1773 [Wed 5 Jan 1774]")
  screen = desk.press("k")
  expect screen.contains("Tuesday [21 Dec 1773 – 4 Jan 1774]")
  expect screen.contains("before #3 (not after [Wed 5 Jan 1774])")
    and screen.contains("That rests on the reading of #3's date.")
  expect io.read_text("a.json").contains(`"written": "5 January 1773"`)

  var again = reopened()
  expect again.press("jj") == desk.press("/#2\r").replace("* ", "  ")

  expect desk.press("je\t{to_reading}\x15\r").contains("#1 and #3 would conflict")
  expect desk.press("\r\x1b").contains("5 January 1773 [Wed 5 Jan 1774]")
  expect io.read_text("a.json").contains(`"read_as": "5 January 1774"`)
}

test "any written date takes a reading, which is always followed by a range in brackets" {
  var desk = desk_with("")
  expect desk.press("n\tMarch 12{to_reading}March 1812\r").contains("March 12 [1–31 Mar 1812]")
  expect desk.press("n\t5 March 1774{to_reading}5 March 1774\r")
    .contains("5 March 1774 [Sat 5 Mar 1774]")
  expect desk.press("n\t{to_reading}March 1774\r").contains("Read as: this is only for a letter")
  expect desk.session.focused_name() == "Read as" and desk.app().row_count() == 2
}

test "a reading can be given, changed, cleared and undone" {
  var desk = desk_with("5 March 1774")
  expect desk.press("e\t{to_reading}1775\r").contains("* 5 March 1774 [1 Jan – 31 Dec 1775]")
  expect desk.press("e\t{to_reading} May\r").contains("* 5 March 1774 [1–31 May 1775]")
  expect not desk.press("e\t{to_reading}\x15\r").contains("[")
  expect desk.press("u").contains("5 March 1774 [1–31 May 1775]")
}

test "the third Tuesday needs her reading, and isn't taken for a conflict" {
  var desk = desk_with("> B\n  10 May 1774")
  asked = desk.press("ja\tthe 3d Tuesday of May 1774\r")
  expect asked.contains(`"3d" could mean more than one thing`) and not asked.contains("conflict")
  expect desk.has_form() and desk.app().row_count() == 2

  desk.session.resize((120, 24))
  screen = desk.press("{to_reading}17 May 1774\r")
  expect screen.contains("the 3d Tuesday of May 1774 [Tue 17 May 1774]")
  expect bundle_dates(screen, "B") == "10 May 1774 – [17 May 1774]"
}

test "Twelfth Night needs her reading, even with its month" {
  var desk = desk_with("")
  desk.session.resize((120, 24))
  expect squeezed(desk.press("a\t12th Night, January 1774\r"))
    .contains(squeezed("say what they mean under Read as"))
  expect desk.press("{to_reading}5 January 1774\r")
    .contains("12th Night, January 1774 [Wed 5 Jan 1774]")
}

test "a mail time holds back a reply, and one that's too long is refused" {
  var desk = desk_with("")
  _ = desk.press("a\t3 March 1774\tBoston\tLondon\rr\tApril 1774\r")
  routes = desk.press("t")
  expect routes.contains("0 days  Boston to London") and routes.contains("0 days  London to Boston")
  expect desk.press("\r" + each("-1", "x", "99999999999999999999") + "\r")
    .contains("Give a whole number")
  expect desk.press("\x1559\r").contains("#1 and #2 would conflict")
  expect desk.press("\r\x1535\r").contains("35 days  Boston to London")
  expect desk.press("\x1b").contains("* April 1774 [7–30 Apr 1774]")
}

test "the collection's limits apply to every letter" {
  var desk = desk_with("March")
  screen = desk.press("cPapers\t1774\t1774\r")
  expect screen.starts_with("Papers") and screen.contains("March [1–31 Mar 1774]")
  expect desk.press("c\t\x15April 1774\r").contains("#1 would have no possible day")
}

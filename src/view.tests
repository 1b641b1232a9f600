// A Session runs the view with no terminal.
import io
import json
import random
import system { FakeDisk }
import ./covering
import ./disk { calls_past_a_save, is_saved, long_fault, save_sketch, saved }
import ./outline { Letter, Limits, Reference, outline_of }
import ./samples { box, letterbook, sample }

with Fs, Disk, FileInfo, FileControl = FakeDisk.new()

pub type Desk { screen: Screen, session: ui.Session }

pub fn desk_with(sketch: Str) -> Desk {
  save_sketch(sketch)
  reopened()
}

pub fn desk_with_sample() -> Desk {
  io.save("a.json", sample)
  reopened()
}

pub fn reopened(path: Path = "a.json") -> Desk {
  Desk { screen: Screen.new(App.open(path)), session: ui.Session.new((80, 24)) }
}

// Returns the text on the screen after these keys.
pub fn Desk.press(edit self, keys: Str) -> Text {
  Desk { screen, session } = edit self
  session.send_keys(keys, uses_alt: false)
  session.render((edit provider) => with ui.View = edit provider { screen.show() }).text()
}

test "the screen shows each letter's date, and the evidence for the selected one" {
  var desk = desk_with(letterbook)
  screen = desk.press("j\x1b[B")
  expect screen.contains("March [3–10 Mar 1774]") and screen.contains("Tuesday [date unknown]")
  expect screen.contains("Not before [Thu 3 Mar 1774]: it comes after #1")
  expect desk.press("kkkk").contains("This bundle is in order")
}

test "letters are entered in a bundle, and ordering it dates them" {
  var desk = desk_with("")
  expect desk.press("").contains("no letters yet")
  screen =
    desk.press("bCopies\raFirst\t3 March 1774\raSecond\tTuesday\raThird\x1b[B10 March 1774\r")
  expect screen.contains("any order: Copies") and screen.contains("Tuesday [date unknown]")

  ordered = desk.press("kkko")
  expect ordered.contains("in order: Copies") and ordered.contains("* Tuesday [Tue 8 Mar 1774]")
  expect desk.press("o").contains("Tuesday [date unknown]")
}

test "a reply goes under its letter, and n adds a letter outside every bundle" {
  var desk = desk_with(letterbook)
  screen = desk.press("jrAnswer\rnLoose\r")
  expect screen.contains("    ↳ #5 Answer") and screen.contains("[not before 3 Mar 1774]")
  expect screen.contains("│#6 Loose")
}

test "a letter that conflicts is refused, and its form stays open" {
  var desk = desk_with(letterbook)
  refused = desk.press("jjjaLate\t2 March 1774\r")
  expect refused.contains("#3 and #5 would conflict") and refused.contains("#5 Late. Dated")
  expect desk.press("\r").contains("New letter #5, after #3")
  expect desk.press("\t\x01" + "1\r").contains("12 March 1774") and desk.screen.form is none
}

test "a date that can't be read is kept, with her reading in brackets" {
  var desk = desk_with("")
  screen = desk.press("a\tXmas 1773\t\r")
  expect screen.contains(`"Xmas" isn't a weekday`)
  expect desk.session.focused_name() == "Date as written"
  expect desk.press("\t\t\t\t\t\t25 Dec 1773\r").contains("Xmas 1773 [Sat 25 Dec 1773]")
}

// From Date as written, these keys go to Read as.
const to_reading = "\t\t\t\t\t\t"

test "her reading corrects a writer's slip, and can't be cleared while the order needs it" {
  var desk = desk_with("> A\n  20 December 1773\n  Tuesday")
  expect desk.press("jja\t5 January 1773{to_reading}5 January 1774\r")
    .contains("5 January 1773 [Wed 5 Jan 1774]")
  screen = desk.press("k")
  expect screen.contains("Tuesday [21 Dec 1773 – 4 Jan 1774]")
  expect screen.contains("before #3 (not after [Wed 5 Jan 1774])")
    and screen.contains("That rests on the reading of #3's date.")
  expect io.read_text("a.json").contains(`"written": "5 January 1773"`)

  var again = reopened()
  expect again.press("jj") == desk.press("/#2\r").replace("* ", "  ")

  expect desk.press("je\t{to_reading}\x15\r").contains("#1 and #3 would conflict")
  expect desk.press("\r\x1b").contains("5 January 1773 [Wed 5 Jan 1774]")
  expect io.read_text("a.json").contains(`"read_as": "5 January 1774"`)
}

test "any written date takes a reading, which is always followed by a range in brackets" {
  var desk = desk_with("")
  expect desk.press("n\tMarch 12{to_reading}March 1812\r").contains("March 12 [1–31 Mar 1812]")
  expect desk.press("n\t5 March 1774{to_reading}5 March 1774\r")
    .contains("5 March 1774 [Sat 5 Mar 1774]")
  expect desk.press("n\t{to_reading}March 1774\r").contains("Read as: this is only for a letter")
  expect desk.session.focused_name() == "Read as" and desk.screen.app.row_count() == 2
}

test "a reading can be given, changed, cleared and undone" {
  var desk = desk_with("5 March 1774")
  expect desk.press("e\t{to_reading}1775\r").contains("* 5 March 1774 [1 Jan – 31 Dec 1775]")
  expect desk.press("e\t{to_reading} May\r").contains("* 5 March 1774 [1–31 May 1775]")
  expect not desk.press("e\t{to_reading}\x15\r").contains("[")
  expect desk.press("u").contains("5 March 1774 [1–31 May 1775]")
}

test "Esc drops a correction, and Enter keeps it" {
  var desk = desk_with(letterbook)
  expect desk.press("jje\t 5th\x1b").contains("March [3–10 Mar 1774]")
  expect desk.press("e\t 5th\r").contains("March 5th [Sat 5 Mar 1774]")
  expect desk.press("kk\r 2\r").contains("in order: Letterbook 2")
}

test "correcting a letter's description leaves its date, and all the rest, as they were" (
  words: Text,
) {
  written = "Xmas\t {words}\n".replace("[", "").replace("]", "")
  letter = Letter {
    written,
    read_as: "25 Dec",
    sent_from: " Boston",
    sent_to: "{words} ",
    limits: Limits { not_before: "1771", not_after: "1775" },
    because: "a docket",
  }

  var desk = desk_with("")
  desk.screen.app.change(:add_letter(:at_end, letter))
  _ = desk.press("eTo Pike\t\t\t\t\t\t\t\r")
  expect saved().outline.rows[0].item == :letter(Frozen.of(Letter { ..letter, title: "To Pike" }))
}

test "each field of a letter is kept under its own label, just as it was typed" {
  var desk = desk_with("")
  _ = desk.press("a")
  for (label, typed) in [
    ("Description", "To Pike"),
    ("Date as written", " XMAS,  eve "),
    ("Sent from", "Boston"),
    ("Sent to", "Salem"),
    ("Not before", "1771"),
    ("Not after", "1775"),
    ("Because", "a docket"),
    ("Read as", "24 Dec"),
  ] {
    expect desk.session.focused_name() == label
    _ = desk.press("{typed}\t")
  }

  _ = desk.press("\r")
  expect desk.screen.app.collection.outline.rows[0].item == :letter(Frozen.of(Letter {
    title: "To Pike",
    written: " XMAS,  eve ",
    read_as: "24 Dec",
    sent_from: "Boston",
    sent_to: "Salem",
    limits: Limits { not_before: "1771", not_after: "1775" },
    because: "a docket",
  }))
}

test "a letter that's picked up shows what each place would do, and narrows its neighbor" {
  var desk = desk_with(letterbook)
  choices = desk.press("jjjjmkkk")
  expect choices.contains("before #1: Tuesday [not after 1 Mar 1774]; no other date changes")
  expect choices.contains("after #1: Tuesday [Tue 8 Mar 1774]; new dates for #2")
  expect choices.contains("reply to #1: Tuesday [not before 8 Mar 1774]")

  placed = desk.press("a")
  expect placed.contains("* Tuesday [Tue 8 Mar 1774]")
    and placed.contains("* March [8–10 Mar 1774]")
  expect desk.screen.mode is :browsing and desk.screen.app.selected == 2
}

test "a placement with no possible day is refused, and the letter can still go elsewhere" {
  var desk = desk_with("> A\n  2 March 1774\n  7 March 1774\nTuesday")
  expect desk.press("jjjmk").contains("before #2: #1, #3 and #2 would conflict")
  expect desk.press("b").contains("Nothing has changed.")
  expect desk.press("\ra").contains("Tuesday [not before 8 Mar 1774]")
}

// A dated letter with a chain of undated replies, and then a loose letter.
fn exchange(replies: Int, loose: Str) -> Text {
  var sketch = "3 March 1774\n"
  for depth in 1..=replies { sketch.add("{"  ".repeat(depth)}-\n") }
  sketch + loose
}

test "the preview says that a place is refused, even if the names don't all fit" {
  var desk = desk_with(exchange(60, "1 March 1774"))
  expect desk.press("\x1b[Fmk").contains("(refused) in reply to #61: #1, #2, #3")
}

test "a place is marked as refused, in words, just when it would be" (seed: u64) {
  var rng = random.new(seed)
  (replies, loose) = (1 + rng.below(80), ["1 March 1774", "Tuesday", "+ B"][rng.below(3)])
  var desk = desk_with(exchange(replies, loose))
  desk.session.resize((60 + rng.below(60), 16 + rng.below(24)))
  key = ["b", "a", "r"][rng.below(3)]
  screen = desk.press("\x1b[Fm" + "k".repeat(1 + rng.below(2)))
  line = screen.lines().first_where(each => each.starts_with("│{key}  ")) else panic("it's shown")
  _ = desk.press(key)
  expect line.contains("refused") == (desk.screen.refusal is not none)
}

test "Esc puts a letter back" {
  var desk = desk_with(letterbook)
  before = desk.press("jj")
  expect desk.press("makk\x1b") == before
}

test "a letter with a cross-reference is marked, and the panel and the listing give it" {
  var desk = desk_with("{letterbook}\n#4 answers #1: thanks him")
  screen = desk.press("j")
  expect screen.contains("│  ⇄ #1 ") and screen.contains("│⇄ #4 ") and screen.count("⇄") == 2
  expect screen.contains("Answered by #4 (thanks him).")
  expect desk.press("\x1b[F").contains("Answers #1 (thanks him).")
  page = desk.press("l\x1b[H")
  expect page.contains("Answered by #4 (thanks him).") and page.contains("Answers #1 (thanks him).")
  expect desk.press("\x1b?")
    .contains("⇄        This mark is on a letter that has a cross-reference")
}

// Returns what's in the column of dates, on the row of the bundle that has this name.
fn bundle_dates(screen: Str, name: Str) -> Text {
  line =
    screen.lines().first_where(each => each.contains("order: {name} ")) else panic("it's shown")
  (line.cut_text("order: {name} ").1 else "").trim_suffix("│").trim()
}

test "a bundle's row has its covering dates, and showing them leaves the file as it was" {
  var desk = desk_with_sample()
  screen = desk.press("")
  expect bundle_dates(screen, "Letterbook") == "3 Mar 1774 – 12 Mar 1774"

  // They start in the same column as a letter's date.
  columns = ["3 Mar 1774 –", "3 March 1774"].map(
    date => (screen.cut_text(date).0.lines().last() else "").char_count()
  )
  expect columns[0] == columns[1]
  expect io.read("a.json") == sample
}

test "the third Tuesday needs her reading, and isn't taken for a conflict" {
  var desk = desk_with("> B\n  10 May 1774")
  asked = desk.press("ja\tthe 3d Tuesday of May 1774\r")
  expect asked.contains(`"3d" could mean more than one thing`) and not asked.contains("conflict")
  expect desk.screen.form is not none and desk.screen.app.row_count() == 2

  desk.session.resize((120, 24))
  screen = desk.press("{to_reading}17 May 1774\r")
  expect screen.contains("the 3d Tuesday of May 1774 [Tue 17 May 1774]")
  expect bundle_dates(screen, "B") == "10 May 1774 – [17 May 1774]"
}

test "Twelfth Night needs her reading, even with its month" {
  var desk = desk_with("")
  desk.session.resize((120, 24))
  expect squeezed(desk.press("a\t12th Night, January 1774\r"))
    .contains(squeezed("say what they mean under Read as"))
  expect desk.press("{to_reading}5 January 1774\r")
    .contains("12th Night, January 1774 [Wed 5 Jan 1774]")
}

test "covering dates follow a correction" {
  var desk = desk_with("+ Loose\n  6 May 1774\n  1773-12-30\n  February 1774")
  expect bundle_dates(desk.press(""), "Loose") == "30 Dec 1773 – 6 May 1774"
  expect bundle_dates(desk.press("je\t\x156 May 1775\r"), "Loose") == "30 Dec 1773 – 6 May 1775"
}

fn box_dates(screen: Str) -> List<Text> {
  ["Box", "Spring", "Spare"].map(name => bundle_dates(screen, name))
}

test "covering dates follow a move, an undo and a redo, and aren't starred or spoken of" {
  var desk = desk_with(box)
  before = box_dates(desk.press(""))
  expect before == ["1 Mar 1774 – 2 Apr 1774", "1 Mar 1774 – 9 Mar 1774", ""]
  choices = desk.press("jjjmj")
  expect choices.contains("9 March 1774; no other date changes") and box_dates(choices) == before

  moved = desk.press("r")
  expect box_dates(moved) == ["1 Mar 1774 – 2 Apr 1774", "1 Mar 1774", "9 Mar 1774"]
  expect not moved.contains("*") and desk.screen.app.notice == "Saved."
  expect box_dates(desk.press("u")) == before
  expect box_dates(desk.press("U")) == box_dates(moved)
}

test "covering dates follow the order mark" {
  var desk = desk_with("> In\n  -\n  6 May 1774")
  expect bundle_dates(desk.press(""), "In") == "? – 6 May 1774"
  expect bundle_dates(desk.press("o"), "In") == "? – ?"
}

test "covering dates that don't fit are wrapped, and keep their brackets" {
  var desk = desk_with("+ A\n  December 1773\n  May 1774")
  desk.session.resize((each(30, 44, 60, 80), 24))
  expect squeezed(desk.press("")).contains("[1Dec1773]–[31May1774]")
}

test "a row can be nudged up, down, in and out" {
  var desk = desk_with(letterbook)
  expect desk.press("jjjj>").contains("Tuesday [not before 15 Mar 1774]")
  expect desk.press("KK").contains("March [8–10 Mar 1774]")
  expect desk.press("J").contains("March [3–8 Mar 1774]")
  expect desk.press(">").contains("↳ #4")
  expect desk.press("<<").contains("Tuesday [date unknown]")
  expect desk.press("<").contains("It isn't nested.")
}

test "deleting asks first, and can be undone" {
  var desk = desk_with(letterbook)
  expect desk.press("jjjd").contains("Delete #3?")
  expect desk.press("n").contains("March [3–10 Mar 1774]")
  expect desk.press("dy").contains("March [not before 3 Mar 1774]")
  expect desk.press("u").contains("March [3–10 Mar 1774]")
  expect desk.press("U").contains("March [not before 3 Mar 1774]")
  expect desk.press("\x1b[Hdy").contains("have to be moved or deleted")
}

test "the last row can be deleted" {
  var desk = desk_with("March")
  expect desk.press("dy").contains("no letters yet")
}

test "a mail time holds back a reply, and one that's too long is refused" {
  var desk = desk_with("")
  _ = desk.press("a\t3 March 1774\tBoston\tLondon\rr\tApril 1774\r")
  routes = desk.press("t")
  expect routes.contains("0 days  Boston to London") and routes.contains("0 days  London to Boston")
  expect desk.press("\r" + each("-1", "x", "99999999999999999999") + "\r")
    .contains("Give a whole number")
  expect desk.press("\x1559\r").contains("#1 and #2 would conflict")
  expect desk.press("\r\x1535\r").contains("35 days  Boston to London")
  expect desk.press("\x1b").contains("* April 1774 [7–30 Apr 1774]")
}

test "the collection's limits apply to every letter" {
  var desk = desk_with("March")
  screen = desk.press("cPapers\t1774\t1774\r")
  expect screen.starts_with("Papers") and screen.contains("March [1–31 Mar 1774]")
  expect desk.press("c\t\x15April 1774\r").contains("#1 would have no possible day")
}

test "the listing and the help open and close" {
  var desk = desk_with(letterbook)
  page = desk.press("l")
  expect page.contains("#2  March [3–10 Mar 1774]") and page.contains("are inferred")
  expect desk.press("\x1b[F").contains("#4  Tuesday [date unknown]")
  expect desk.press("\x1b?").contains("Quit. Every change has been saved already.")
  expect desk.press("q").contains("Outline") and not desk.session.has_quit()
}

// Returns the lines in the listing's panel, down to the last that isn't blank.
fn panel_text(screen: Str) -> Text {
  lines = screen.lines().filter_map(line => line.strip_prefix("│"))
  lines.map(line => copy line.trim_suffix("│").trim_suffix("┃").trim_end()).join("\n").trim_end()
}

test "the listing on the screen ends with the bundles, as the printed one does" {
  var desk = desk_with_sample()
  expect panel_text(desk.press("l\x1b[F"))
    .ends_with(`"April".` + "\n\nBundles\n    Letterbook: 3 Mar 1774 – 12 Mar 1774")

  desk = desk_with(box)
  expect panel_text(desk.press("l\x1b[F")).ends_with("""
        Dated "2 April 1774".

    Bundles
        Box: 1 Mar 1774 – 2 Apr 1774
        Spring: 1 Mar 1774 – 9 Mar 1774
        Spare: no letters
    """)
  expect panel_text(desk.press("\x1bjjjmjrl\x1b[F"))
    .ends_with("    Spring: 1 Mar 1774\n    Spare: 9 Mar 1774")
}

test "the listing on the screen has bundles with no letters, and letters with no bundles" {
  var desk = desk_with("+ {"Copies ".repeat(20)}of 1774")
  expect desk.press("").contains("l shows the rest")
  page = panel_text(desk.press("l"))
  expect page.contains("─\n\nBundles\n    Copies")
  expect squeezed(page).ends_with("Bundles{"Copies".repeat(20)}of1774:noletters")

  desk = desk_with("Tuesday")
  expect panel_text(desk.press("l\x1b[F")).ends_with("Nothing says how late it is.")
}

test "evidence that's cut off points to the listing, which opens at that letter" {
  var desk = desk_with("> Letterbook\n  3 March 1774\n  -\n  Tuesday\n  -\n  12 April 1774")
  expect not desk.press("j").contains("l shows the rest")
  outline = desk.press("jj")
  expect outline.contains("l shows the rest")

  page = desk.press("l")
  expect page.contains("#3  Tuesday [8 Mar – 12 Apr 1774]") and page.contains("Tue 12 Apr 1774].")
  expect not page.contains("#1  3 March 1774")
  expect desk.press("\x1b[5~").contains("#1  3 March 1774")
  expect desk.press("\x1b") == outline and desk.screen.app.selected == 3
}

// Leaves out the spaces, the borders and the scroll bar, so that it doesn't matter where the lines
// wrap.
fn squeezed(text: Str) -> Text {
  var kept = ""
  for char in text.chars {
    if not char.is_space() and char is not '│' | '┃' { kept.push_char(char) }
  }

  kept
}

fn random_words(edit rng: random.Rng, most: Int) -> Text {
  words = ["Pike ", "a", " ", "well-known ", "書簡", "é", "\t", "Lieutenant-Governor's "]
  List.filled_by(rng.below(most), _ => words[rng.below(words.size)]).join("")
}

test "the screen says that l shows the rest just when the lower panel leaves something out" (
  seed: u64,
) {
  var rng = random.new(seed)
  var desk = desk_with("> A\n  3 March 1774\n  -\n  Tuesday\n    -\n  12 April 1774")
  edit app = desk.screen.app
  app.change(:rename(0, random_words(edit rng, 6) + ["", "\n"][rng.below(2)]))
  app.change(:correct(2, Letter { title: random_words(edit rng, 16) }))
  app.change(:toggle_order(3))
  app.select(1 + rng.below(5))
  subject = copy (app.collection.subject(app.selected) else panic("it's a letter"))
  var lines = evidence.for_letter(app.collection.value, subject)
  if app.selected == 3 { lines.push("Its replies are in order.") }
  for _ in 0..10 {
    desk.session.resize((30 + rng.below(90), 10 + rng.below(40)))
    screen = desk.press("")
    panel = squeezed(screen.split_text("╭").last() else "")
    is_whole = panel.starts_with(squeezed(evidence.name(subject.letter.value)) + "─")
      or panel.starts_with(squeezed(evidence.name(subject.letter.value)) + "╮")
    expect screen.contains("l shows the rest")
      != (is_whole and panel.contains(squeezed(lines.join(""))))
  }

  desk.session.resize((80, 24))
  expect squeezed(desk.press("l")).contains(squeezed(lines.join("")))
}

test "tabs don't push a title past the lower panel's corner" {
  var desk = desk_with("-")
  title = " well-known \t\téLieutenant-Governor's Pike \t"
  desk.screen.app.change(:correct(0, Letter { title }))
  desk.session.resize((64, 25))
  expect squeezed(desk.press("")).contains("Governor'sPike─")
}

test "the listing opens at the selected letter, or at its top if it's a bundle" (seed: u64) {
  var rng = random.new(seed), sketch = "+ A\n"
  count = 1 + rng.below(200)
  for _ in 0..count {
    sketch.add("  {["-", "Tuesday", "1774", "3 March 1773"][rng.below(4)]}\n")
  }

  var desk = desk_with(sketch)
  top = listing.order(desk.screen.app.collection.value)[0]
  for row in [1 + rng.below(count), 0, 1 + rng.below(count)] {
    desk.screen.app.select(row)
    expect desk.press("l").contains("│#{if row == 0 { top } else { row }}  ")
    expect desk.press("\x1b[H").contains("│#{top}  ")
    _ = desk.press("\x1b")
    expect desk.screen.app.selected == row

    // A key that follows at once isn't undone by the opening.
    expect desk.press("l\x1b[H").contains("│#{top}  ")
    _ = desk.press("\x1b")
  }
}

test "a search selects the next match, even while a letter is carried" {
  var desk = desk_with(letterbook)
  _ = desk.press("/1774\r/\r")
  expect desk.screen.app.selected == 3
  expect desk.press("/June\r").contains(`Nothing matches "June"`)
  expect desk.press("/tues\rm/#1\ra").contains("Tuesday [Tue 8 Mar 1774]")
}

test "she isn't told that nothing has changed when the file can't be read back" {
  var desk = desk_with(letterbook)
  disk.fail_calls(after: each(0..calls_past_a_save), count: long_fault)
  screen = desk.press("o")
  disk.mend()
  if not is_saved(desk.screen.app) {
    expect not screen.contains("Nothing has changed")
    expect screen.contains("the file may have taken the change")

    // Her next change applies to what the screen shows.
    expect desk.press("\r\x1b[Fdy").contains("Saved.")
    expect is_saved(desk.screen.app) and saved().outline.rows[0].is_ordered
  }
}

test "a file that's deleted while it's open is written again, with the whole collection" {
  var desk = desk_with(letterbook)
  io.remove("a.json")
  expect desk.press("nNew\r").contains("The file was missing and has been written again.")
  expect is_saved(desk.screen.app)
  expect desk.screen.app.collection.outline.last_number == 5

  screen = desk.press("nNext\r")
  expect screen.contains("Saved.") and not screen.contains("missing")
  expect saved().outline.last_number == 6
}

test "if the file's folder is gone, she's told that it's missing, and can try again" {
  io.make_folders("papers")
  save_sketch(letterbook, "papers/a.json")
  var desk = reopened("papers/a.json")
  io.remove_tree("papers")
  screen = desk.press("nNew\r")
  expect screen.contains("the file is missing") and not screen.contains("Quit")
  expect desk.screen.app.collection.outline.last_number == 4 and not io.exists("papers")

  io.make_folders("papers")
  expect desk.press("\r\r").contains("The file was missing and has been written again.")
  expect saved("papers/a.json").outline.last_number == 5
}

test "if the file has been ruined, she's told to keep the program open and move the file aside" {
  var desk = desk_with_sample()
  conflicting = json.encode(outline_of("1775\n  1774"))
  ruined = copy each(sample[..0], sample[..sample.size / 2], conflicting.bytes)
  io.save("a.json", ruined)
  screen = desk.press("o")
  expect not screen.lower_ascii().contains("quit and")
  expect screen.contains("isn't a valid collection")
    and screen.contains("Keep the program open, since the screen may have the only copy.")
    and screen.contains("Move that file aside and try again.")
  expect io.read("a.json") == ruined and desk.screen.app.collection.outline.rows[0].is_ordered

  io.rename("a.json", "b.json")
  expect desk.press("\ro").contains("any order: Letterbook")
  expect is_saved(desk.screen.app) and saved().outline.rows.size == 7
}

test "if another copy has saved a change, even the same one, she's advised to quit" {
  var desk = desk_with_sample(), other = reopened()
  _ = other.press(each("o", "/#6\rdy"))
  theirs = io.read("a.json")
  expect desk.press("o").contains("Quit and open the file")
  expect desk.screen.refusal?.details == [
    `"a.json": it has changed since it was read. Quit and open the file again. `
      + "Or, to keep what's shown here, move that file aside and try again.",
  ]
  expect io.read("a.json") == theirs
}

test "what's saved unaltered, or put down where it was, isn't a change" {
  var desk = desk_with_sample()
  _ = desk.press("ou")
  if each(false, true) { io.remove("a.json") }
  files = copy Fs.files
  down = "\x1b[B"
  for keys in [
    "/#6\re\r",
    "\x1b[He\r",
    "c\r",
    "t{down.repeat(2)}\r\x154\r\x1b",  // Boston to Fort Ann
    "t{down.repeat(5)}\r0\r\x1b",      // London to Boston
    "/#2\rm/#1\ra",
  ] {
    desk.screen.app.notice = ""
    expect desk.press(keys).contains("Nothing has changed.") and Fs.files == files
    expect desk.screen.mode is :browsing
      and desk.screen.form is none
      and desk.screen.refusal is none
  }

  expect desk.screen.app.selected == 3
  expect desk.press("u").contains("There's nothing to undo.")
  expect desk.press("U").contains("any order: Letterbook")
}

test "a cross-reference that's saved unaltered isn't a change, and a blank letter is" {
  var desk = desk_with("-\n-\nMarch\n#1 answers #2: thanks\n#1 mentions #3")
  _ = desk.press("ou")
  file = io.read("a.json")
  expect desk.press("xna\r").contains("Nothing has changed.") and io.read("a.json") == file
  expect desk.screen.mode is :browsing and desk.screen.form is none
  expect desk.press("U").contains("Redone.")
  expect desk.press("un\r").contains("Saved.")
  expect desk.press("U").contains("There's nothing to redo.")
}

test "whatever words a form opens with, saving it unaltered isn't a change" (words: Text) {
  var desk = desk_with("+ A\n  -\n  -")
  edit app = desk.screen.app
  app.change(:rename(0, "{words}B{words}"))
  app.change(:correct(1, Letter { title: words, sent_from: words, because: words }))
  app.change(:describe(words, Limits { not_after: " 1774" }))
  app.change(:set_reference(Reference { from: 1, to: 2, kind: :mentions, note: words }))
  for keys in ["\x1b[He\r", "je\r", "xnm\r", "c\r", "t\r\r"] {
    desk.screen.app.notice = ""
    _ = desk.press(keys)
    expect desk.screen.app.notice == "Nothing has changed."
  }
}

test "the stars stay after what isn't a change" {
  var desk = desk_with(letterbook)
  expect desk.press("jjjjmkkkae\r").contains("* March [8–10 Mar 1774]")
}

// The file takes the change, but the disk reports a fault, and the file can't be read just then.
fn desk_in_doubt() -> Desk {
  for calls in 0..calls_past_a_save {
    var desk = desk_with_sample()
    disk.fail_calls(after: calls, count: long_fault)
    screen = desk.press("o")
    disk.mend()
    if screen.contains("may have taken the change") and not saved().outline.rows[0].is_ordered {
      expect desk.press("\r").contains("in order: Letterbook")
      return desk
    }
  }

  panic("one of a save's calls comes after the file is replaced")
}

test "a save that's in doubt can be tried again, and then undone" {
  var desk = desk_in_doubt()
  screen = desk.press("o")
  expect screen.contains("Saved.") and screen.contains("any order: Letterbook")
  expect not saved().outline.rows[0].is_ordered
  expect desk.press("u").contains("in order: Letterbook") and saved().outline.rows[0].is_ordered
}

test "after a save that's in doubt, another change applies to what the screen shows" {
  var desk = desk_in_doubt()
  screen = desk.press("/#6\rdy")
  expect screen.contains("Saved.") and screen.contains("in order: Letterbook")
  expect not screen.contains("#6") and is_saved(desk.screen.app)
}

test "after a save that's in doubt, another copy's change is still left alone" {
  var desk = desk_in_doubt(), other = reopened()
  _ = other.press("/#6\rdy")
  theirs = io.read("a.json")
  expect desk.press("o").contains("Quit and open the file") and io.read("a.json") == theirs
}

test "a save stays in doubt for as long as the file can't be read" {
  var desk = desk_in_doubt()
  Fs.denied = ["a.json"]
  expect desk.press("/#6\rdy").contains("Keep the program open")
  Fs.denied = []
  expect desk.press("\r/#6\rdy").contains("Saved.") and saved().outline.rows[0].is_ordered
}

test "once a doubt is over, the same change from another copy is that copy's work" {
  var desk = desk_in_doubt()
  doubted = io.read("a.json")
  expect desk.press("ou").contains("Undone.")
  var other = reopened()
  _ = other.press("o")
  expect desk.press("/#6\rdy").contains("Quit and open the file") and io.read("a.json") == doubted
}

const strokes: List<Text> = [
  "a", "b", "c", "dy", "e", "j", "j", "k", "k", "l", "m", "mj", "mk", "n", "o", "r", "t", "u", "U",
  "J", "K", "<", ">", "/", "?", "\r", "\r", "\r", "\x1b", "\x1b", "\t", "\x1b[B", "\x1b[F",
  "a\tTuesday\r", "r\t5 March 1774\r", "bB\r", "t\r3\r", "x", "xja\r", "xkm\r", "xnd",
]

test "whatever keys are pressed, at any size, the file holds what's shown" (seed: u64) {
  var desk = desk_with(letterbook), rng = random.new(seed)
  desk.session.resize(
    if rng.below(3) == 0 { (1 + rng.below(40), 1 + rng.below(12)) } else { (80, 24) }
  )
  for _ in 0..40 {
    _ = desk.press(strokes[rng.below(strokes.size)])
    app = desk.screen.app
    expect is_saved(app)
    expect app.covers.value == covering.of(app.collection.value)
    expect app.selected < max(app.row_count(), 1)
  }

  _ = listing.text(desk.screen.app.collection.value)
}

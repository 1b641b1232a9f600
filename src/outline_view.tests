// What the main screen draws: the rows, the bundles' covering dates, and the lower panel.
import io
import random
import system { FakeDisk }
import ./outline { Letter }
import ./samples { box, letterbook, sample }
import ./screen_text { bundle_dates, squeezed }
import ./view { desk_with, desk_with_sample }

with Fs, Disk, FileInfo, FileControl = FakeDisk.new()

fn box_dates(screen: Str) -> List<Text> {
  ["Box", "Spring", "Spare"].map(name => bundle_dates(screen, name))
}

fn random_words(edit rng: random.Rng, most: Int) -> Text {
  words = ["Pike ", "a", " ", "well-known ", "書簡", "é", "\t", "Lieutenant-Governor's "]
  List.filled_by(rng.below(most), _ => words[rng.below(words.size)]).join("")
}

test "the screen shows each letter's date, and the evidence for the selected one" {
  var desk = desk_with(letterbook)
  screen = desk.press("j\x1b[B")
  expect screen.contains("March [3–10 Mar 1774]") and screen.contains("Tuesday [date unknown]")
  expect screen.contains("Not before [Thu 3 Mar 1774]: it comes after #1")
  expect desk.press("kkkk").contains("This bundle is in order")
}

test "a letter with a cross-reference is marked, and the panel and the listing give it" {
  var desk = desk_with("{letterbook}\n#4 answers #1: thanks him")
  screen = desk.press("j")
  expect screen.contains("│  ⇄ #1 ") and screen.contains("│⇄ #4 ") and screen.count("⇄") == 2
  expect screen.contains("Answered by #4 (thanks him).")
  expect desk.press("\x1b[F").contains("Answers #1 (thanks him).")
  page = desk.press("l\x1b[H")
  expect page.contains("Answered by #4 (thanks him).") and page.contains("Answers #1 (thanks him).")
  expect desk.press("\x1b?")
    .contains("⇄        This mark is on a letter that has a cross-reference")
}

test "a bundle's row has its covering dates, and showing them leaves the file as it was" {
  var desk = desk_with_sample()
  screen = desk.press("")
  expect bundle_dates(screen, "Letterbook") == "3 Mar 1774 – 12 Mar 1774"

  // They start in the same column as a letter's date.
  columns = ["3 Mar 1774 –", "3 March 1774"].map(
    date => (screen.cut_text(date).0.lines().last() else "").char_count()
  )
  expect columns[0] == columns[1]
  expect io.read("a.json") == sample
}

test "covering dates follow a correction" {
  var desk = desk_with("+ Loose\n  6 May 1774\n  1773-12-30\n  February 1774")
  expect bundle_dates(desk.press(""), "Loose") == "30 Dec 1773 – 6 May 1774"
  expect bundle_dates(desk.press("je\t\x156 May 1775\r"), "Loose") == "30 Dec 1773 – 6 May 1775"
}

test "covering dates follow a move, an undo and a redo, and aren't starred or spoken of" {
  var desk = desk_with(box)
  before = box_dates(desk.press(""))
  expect before == ["1 Mar 1774 – 2 Apr 1774", "1 Mar 1774 – 9 Mar 1774", ""]
  choices = desk.press("jjjmj")
  expect choices.contains("9 March 1774; no other date changes") and box_dates(choices) == before

  moved = desk.press("r")
  expect box_dates(moved) == ["1 Mar 1774 – 2 Apr 1774", "1 Mar 1774", "9 Mar 1774"]
  expect not moved.contains("*") and desk.app().notice == "Saved."
  expect box_dates(desk.press("u")) == before
  expect box_dates(desk.press("U")) == box_dates(moved)
}

test "covering dates follow the order mark" {
  var desk = desk_with("> In\n  -\n  6 May 1774")
  expect bundle_dates(desk.press(""), "In") == "? – 6 May 1774"
  expect bundle_dates(desk.press("o"), "In") == "? – ?"
}

test "an inferred end of covering dates is yellow, and the rest has no color" {
  var desk = desk_with("+ A\n  February 1774\n  6 May 1774")
  runs = desk.frame_after("j").runs().first_where(line => line.any(run => run.text.contains(": A")))
    else panic("it's shown")
  at = runs.find(Run { text: "[1 Feb 1774]", style: Style { color: :yellow } })
    else panic("it's yellow")
  expect runs[at + 1].text.starts_with(" – 6 May 1774") and runs[at + 1].style == Style {}
}

test "covering dates that don't fit are wrapped, and keep their brackets" {
  var desk = desk_with("+ A\n  December 1773\n  May 1774")
  desk.session.resize((each(30, 44, 60, 80), 24))
  expect squeezed(desk.press("")).contains("[1Dec1773]–[31May1774]")
}

test "evidence that's cut off points to the listing, which opens at that letter" {
  var desk = desk_with("> Letterbook\n  3 March 1774\n  -\n  Tuesday\n  -\n  12 April 1774")
  expect not desk.press("j").contains("l shows the rest")
  outline = desk.press("jj")
  expect outline.contains("l shows the rest")

  page = desk.press("l")
  expect page.contains("#3  Tuesday [8 Mar – 12 Apr 1774]") and page.contains("Tue 12 Apr 1774].")
  expect not page.contains("#1  3 March 1774")
  expect desk.press("\x1b[5~").contains("#1  3 March 1774")
  expect desk.press("\x1b") == outline and desk.app().selected == 3
}

test "the screen says that l shows the rest just when the lower panel leaves something out" (
  seed: u64,
) {
  var rng = random.new(seed)
  var desk = desk_with("> A\n  3 March 1774\n  -\n  Tuesday\n    -\n  12 April 1774")
  edit app = desk.app()
  app.change(:rename(0, random_words(edit rng, 6) + ["", "\n"][rng.below(2)]))
  app.change(:correct(2, Letter { title: random_words(edit rng, 16) }))
  app.change(:toggle_order(3))
  app.select(1 + rng.below(5))
  subject = copy (app.collection.subject(app.selected) else panic("it's a letter"))
  var lines = evidence.for_letter(app.collection.value, subject)
  if app.selected == 3 { lines.push("Its replies are in order.") }
  for _ in 0..10 {
    desk.session.resize((30 + rng.below(90), 10 + rng.below(40)))
    screen = desk.press("")
    panel = squeezed(screen.split_text("╭").last() else "")
    is_whole = panel.starts_with(squeezed(evidence.name(subject.letter.value)) + "─")
      or panel.starts_with(squeezed(evidence.name(subject.letter.value)) + "╮")
    expect screen.contains("l shows the rest")
      != (is_whole and panel.contains(squeezed(lines.join(""))))
  }

  desk.session.resize((80, 24))
  expect squeezed(desk.press("l")).contains(squeezed(lines.join("")))
}

test "tabs don't push a title past the lower panel's corner" {
  var desk = desk_with("-")
  title = " well-known \t\téLieutenant-Governor's Pike \t"
  desk.app().change(:correct(0, Letter { title }))
  desk.session.resize((64, 25))
  expect squeezed(desk.press("")).contains("Governor'sPike─")
}

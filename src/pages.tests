// The listing and the help, as she reads them on the screen.
import random
import system { FakeDisk }
import ./samples { box, letterbook }
import ./screen_text { panel_text, squeezed }
import ./view { desk_with, desk_with_sample }

with Fs, Disk, FileInfo, FileControl = FakeDisk.new()

test "the listing and the help open and close" {
  var desk = desk_with(letterbook)
  page = desk.press("l")
  expect page.contains("#2  March [3–10 Mar 1774]") and page.contains("are inferred")
  expect desk.press("\x1b[F").contains("#4  Tuesday [date unknown]")
  expect desk.press("\x1b?").contains("Quit. Every change has been saved already.")
  expect desk.press("q").contains("Outline") and not desk.session.has_quit()
}

test "the listing on the screen ends with the bundles, as the printed one does" {
  var desk = desk_with_sample()
  expect panel_text(desk.press("l\x1b[F"))
    .ends_with(`"April".` + "\n\nBundles\n    Letterbook: 3 Mar 1774 – 12 Mar 1774")

  desk = desk_with(box)
  expect panel_text(desk.press("l\x1b[F")).ends_with("""
        Dated "2 April 1774".

    Bundles
        Box: 1 Mar 1774 – 2 Apr 1774
        Spring: 1 Mar 1774 – 9 Mar 1774
        Spare: no letters
    """)
  expect panel_text(desk.press("\x1bjjjmjrl\x1b[F"))
    .ends_with("    Spring: 1 Mar 1774\n    Spare: 9 Mar 1774")
}

test "the listing on the screen has bundles with no letters, and letters with no bundles" {
  var desk = desk_with("+ {"Copies ".repeat(20)}of 1774")
  expect desk.press("").contains("l shows the rest")
  page = panel_text(desk.press("l"))
  expect page.contains("─\n\nBundles\n    Copies")
  expect squeezed(page).ends_with("Bundles{"Copies".repeat(20)}of1774:noletters")

  desk = desk_with("Tuesday")
  expect panel_text(desk.press("l\x1b[F")).ends_with("Nothing says how late it is.")
}

test "the listing opens at the selected letter, or at its top if it's a bundle" (seed: u64) {
  var rng = random.new(seed), sketch = "+ A\n"
  count = 1 + rng.below(200)
  for _ in 0..count {
    sketch.add("  {["-", "Tuesday", "1774", "3 March 1773"][rng.below(4)]}\n")
  }

  var desk = desk_with(sketch)
  top = listing.order(desk.app().collection.value)[0]
  for row in [1 + rng.below(count), 0, 1 + rng.below(count)] {
    desk.app().select(row)
    expect desk.press("l").contains("│#{if row == 0 { top } else { row }}  ")
    expect desk.press("\x1b[H").contains("│#{top}  ")
    _ = desk.press("\x1b")
    expect desk.app().selected == row

    // A key that follows at once isn't undone by the opening.
    expect desk.press("l\x1b[H").contains("│#{top}  ")
    _ = desk.press("\x1b")
  }
}

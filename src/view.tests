// A Session runs the view with no terminal.
import io
import json
import system { FakeDisk }
import ./outline { outline_of }

with Fs, Disk, FileInfo, FileControl = FakeDisk.new()

const letterbook = "> Letterbook\n  3 March 1774\n  March\n  10 March 1774\nTuesday"

type Desk { app: App, session: ui.Session }

fn desk_with(sketch: Str) -> Desk {
  io.save("a.json", json.encode(outline_of(sketch)))
  Desk { app: App.open("a.json"), session: ui.Session.new((80, 24)) }
}

// Returns the text on the screen after these keys.
fn Desk.press(edit self, keys: Str) -> Text {
  Desk { app, session } = edit self
  session.send_keys(keys, uses_alt: false)
  session.render((edit provider) => with ui.View = edit provider { show(edit app) }).text()
}

test "the screen shows each letter's date, and the evidence for the selected one" {
  var desk = desk_with(letterbook)
  screen = desk.press("j\x1b[B")
  expect screen.contains("March [3–10 Mar 1774]") and screen.contains("Tuesday [date unknown]")
  expect screen.contains("Not before [Thu 3 Mar 1774]: it comes after #1")
  expect desk.press("kkkk").contains("This bundle is in order")
}

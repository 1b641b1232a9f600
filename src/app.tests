import io
import json
import system { FakeDisk }
import ./outline { Letter, outline_of }

with Fs, Disk, FileInfo, FileControl = FakeDisk.new()

fn letterbook() -> App {
  io.save(
    "a.json",
    json.encode(outline_of("> A\n  3 March 1774\n  March\n  10 March 1774\nTuesday")),
  )
  App.open("a.json")
}

fn is_saved(app: App) -> Bool {
  App.open("a.json").collection.outline == app.collection.outline
}

test "a change is saved, and says whose dates it narrowed" {
  var app = letterbook()
  app.change(:move(4, :after(1)))
  expect app.selected == 2 and is_saved(app)
  expect app.notice == "Saved. * marks new dates for #4 and #2."
    and app.redated.value == Set.of([2, 4])
}

test "a conflict is refused, and changes nothing" {
  var app = letterbook()
  before = copy app.collection.outline
  expect app.change(:add_letter(:after(1), Letter { written: "April" })) fails Refusal {
    summary: "#1, #5, #2 and #3 would conflict, leaving no possible day.",
    ..,
  }

  expect app.collection.outline == before and is_saved(app)
}

test "a change that can't be saved isn't made, and can be tried again" {
  var app = letterbook()
  Fs.free_bytes = 0
  expect app.change(:toggle_order(0)) fails Refusal {
    summary: "Not done, since it couldn't be saved.",
    ..,
  }

  expect app.collection.outline.rows[0].is_ordered and is_saved(app)

  Fs.free_bytes = 1 << 20
  app.change(:toggle_order(0))
  expect not app.collection.outline.rows[0].is_ordered and is_saved(app)
}

import system { FakeDisk }
import ./dates
import ./outline { Change, Letter, Limits, Misshapen, Reference, Route, outline_of }

with Fs, Disk, FileInfo, FileControl = FakeDisk.new()

test "what's saved reads back word for word" (title: Text, because: Text) {
  var outline = outline_of("> A\n  MARCH,  1774\n    -\n  + B")
  _ = outline.apply(:correct(2, Letter { title, written: " Xmas ", read_as: "25 Dec", because }))
  _ = outline.apply(:set_route(Route { from: title, to: "Salem", days: 2 }))
  _ = outline.apply(:describe(title, Limits { not_after: "1775" }))
  _ = outline.apply(:set_reference(Reference { from: 2, to: 1, kind: :mentions, note: because }))
  var file = open("a.json").0
  _ = file.save(Collection.of(outline))
  expect open("a.json").1.outline == outline
}

test "a save doesn't overwrite another's" {
  var first = open("a.json").0, second = open("a.json").0
  _ = first.save(Collection.of(outline_of("March")))
  _ = first.save(Collection.of(outline_of("April")))
  expect second.save(Collection.of(outline_of("May"))) fails Foreign { would_open: true, .. }
  expect open("a.json").1.outline == outline_of("April")
}

fn refusal_of(saved: Str) -> Text {
  _ = decode(saved) catch e { return e.reason }
  ""
}

fn reason(rows: Str) -> Text { refusal_of(`{"last_number":2,"rows":[` + rows + "]}") }

fn row(depth: Int, number: Int, written: Str) -> Text {
  "\{\"depth\":{depth},\"item\":\{\"letter\":\{\"number\":{number},\"written\":\"{written}\"}}}"
}

test "a file that was edited by hand is checked as a change would be" {
  expect reason(row(0, 1, "1774") + "," + row(1, 2, "1775")) == ""
  expect reason(row(0, 1, "1775") + "," + row(1, 2, "1774")).starts_with("#1 and #2 would conflict")
  expect reason(row(0, 1, "") + "," + row(0, each(1, 3), "")) == Misshapen.number_reused.message
  expect reason(row(1, 1, "")) == Misshapen.too_deep.message
  expect reason(row(0, 2, "[1774]")).starts_with("#2, Date as written: square brackets")
  expect decode(`{"name":"some other program's file"}`) fails Invalid { .. }
  route = `{"from":"A","to":"B","days":1}`
  expect decode("\{\"routes\":[{route},{route}]}") fails Invalid {
    reason: "a route has two mail times",
  }
}

test "words that are in doubt are refused as a date, a reading or a limit" {
  words = each("May Day 1774", "3d Tuesday of May 1774", "12th Night, January 1774")
  for (change, field) in [
    (Change.correct(0, Letter { written: words }), "#1, Date as written"),
    (:correct(0, Letter { written: "Tuesday", read_as: words }), "#1, Read as"),
    (:correct(0, Letter { limits: Limits { not_before: words } }), "#1, Not before"),
    (:correct(0, Letter { limits: Limits { not_after: words } }), "#1, Not after"),
    (:describe("", Limits { not_before: words }), "Not before"),
    (:describe("", Limits { not_after: words }), "Not after"),
  ] {
    var outline = outline_of("-")
    _ = outline.apply(change)
    why = refusal_of(json.encode(outline))
    expect why.starts_with("{field}: ") and why.contains("could mean more than one thing")
  }
}

fn file_with(letter: Letter) -> Text {
  var outline = Outline.new()
  _ = outline.apply(:add_letter(:at_end, letter))
  json.encode(outline)
}

test "a tab or a no-break space is a written date that needs a reading, and a plain space isn't" {
  written = each("\u{a0}", "\t", " \u{a0} ")
  collection = decode(file_with(Letter { written, read_as: "April 1774" }))
  expect collection.subject(0) is some(subject)
    and dates.shown(collection, subject) == "{written} [1–30 Apr 1774]"
  expect refusal_of(file_with(Letter { written })).ends_with("say what they mean under Read as.")
  expect refusal_of(file_with(Letter { written: " ", read_as: "April 1774" }))
    == "#1, Read as: this is only for a letter that has a written date."
}

test "a file with a cross-reference that can't stand is refused, and the numbers are named" {
  for (references, why) in [
    ("#1 answers #7", "#1 answers #7, but there's no letter #7."),
    ("#3 mentions #2", "#3 mentions #2, but there's no letter #3."),
    ("#2 answers #1\n#2 mentions #1", "#2 has two cross-references to #1."),
    (
      "#2 answers #1\n#1 mentions #2",
      "There would be a circle: #1 and #2 would have to follow one another.",
    ),
  ] {
    expect decode(json.encode(outline_of("-\n-\n{references}"))) fails Invalid { reason: why }
  }
}

test "a damaged file doesn't cause a panic" (position: u16, byte: u8) {
  sketch = "> A\n  3 March 1774\n    -\n  + B\n    Tuesday\n#2 answers #3"
  var saved = json.encode(outline_of(sketch)).into_bytes()
  saved[Int(position) % saved.size] = byte
  _ = decode(saved) catch _ { return }
}

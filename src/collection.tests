import ./calendar { on }
import ./outline { Letter, Limits, Place, Route, outline_of }

// Returns the first and last day of each letter, as "3-8" for 3 to 8 March 1774. An open side, or
// any other day, is left blank.
fn ranges_of(take outline: Outline) -> Text {
  collection = Collection.of(outline)
  subjects = collection.network.subjects.filter_map(subject => subject)
  subjects
    .map(subject => {
      range = collection.range(subject)
      "{in_march(range.earliest)}-{in_march(range.latest)}"
    })
    .join(" ")
}

fn in_march(end: Day?) -> Text {
  day = end else return ""
  if on(1774, 3, 1) <= day <= on(1774, 3, 31) { "{calendar.date_of(day).day}" } else { "" }
}

fn ranges(sketch: Str) -> Text { ranges_of(outline_of(sketch)) }

fn conflict_in(sketch: Str) -> List<Int> {
  _ = Collection.of(outline_of(sketch)) catch Conflict(conflict) {
    return conflict.letters().map(subject => Int(subject.letter.number))
  }

  []
}

test "a letter that's placed between others narrows its own dates and theirs" {
  expect ranges("> A\n  3 March 1774\n  March 1774\n  20 March 1774\nTuesday") == "3-3 3-20 20-20 -"
  expect ranges("> A\n  3 March 1774\n  Tuesday\n  March 1774\n  20 March 1774")
    == "3-3 8-15 8-20 20-20"
}

test "a bundle that isn't in order says nothing" {
  expect ranges("+ A\n  20 March 1774\n  -\n  3 March 1774") == "20-20 - 3-3"
}

test "bundles can be ordered while their letters aren't, even across an empty one" {
  expect ranges(
    "> A\n  + B\n    9 March 1774\n    -\n    3 March 1774\n  + C\n  + D\n    -\n    20 March 1774"
  ) == "9-9 -20 3-3 9- 20-20"
}

test "a reply may be later than the next letter in the bundle" {
  expect ranges("> A\n  3 March 1774\n    20 March 1774\n  5 March 1774") == "3-3 20-20 5-5"
}

test "a reply waits for the mail that carried the letter it answers" {
  var outline = outline_of("3 March 1774\n  -\n    20 March 1774")
  _ = outline.apply(:correct(0, Letter {
    written: "3 March 1774",
    sent_from: "Boston",
    sent_to: "Salem",
  }))

  _ = outline.apply(:correct(1, Letter { sent_from: "salem", sent_to: "boston" }))
  _ = outline.apply(:set_route(Route { from: "Boston", to: "Salem", days: 2 }))
  expect ranges_of(outline) == "3-3 5-20 20-20"
  _ = outline.apply(:set_route(Route { from: "Salem", to: "Boston", days: 15 }))
  expect ranges_of(outline) == "3-3 5-5 20-20"
  _ = outline.apply(:set_route(Route { from: "Salem", to: "Boston", days: 16 }))
  expect ranges_of(outline) fails Conflict { .. }
}

test "a conflict names the letters behind it, and no others" {
  expect conflict_in("> A\n  1 March 1774\n  2 March 1774\n  Tuesday\n  7 March 1774\n  1775")
    == [2, 3, 4]
  expect conflict_in("> A\n  + B\n    1775\n    1773\n  + C\n    -\n    1774") == [1, 4]
  expect conflict_in("2 March 1774\n  1 March 1774") == [1, 2]
  expect conflict_in("2 March 1774\n  2 March 1774") == []
}

test "a letter's possible days are those in its range that fit its date" {
  collection = Collection.of(outline_of("> A\n  3 March 1774\n  Tuesday\n  22 March 1774"))
  subject = collection.subject(2) else panic("it's a letter")
  expect collection.possible_days(subject, 9) == [on(1774, 3, 8), on(1774, 3, 15), on(1774, 3, 22)]
  expect collection.possible_days(subject, 1) == [on(1774, 3, 8)]
}

test "letters that only lie between the ones that conflict aren't named" {
  between = each("-", "March", "Tuesday", "1774")
  expect conflict_in("> A\n  3 March 1774\n" + "  {between}\n".repeat(150) + "  1 March 1774")
    == [1, 152]
}

test "a letter that its own limits rule out is named alone" {
  var outline = outline_of("9 March 1774\n  -")
  _ = outline.apply(:correct(1, Letter { written: "1773", limits: Limits { not_before: "1774" } }))
  _ = Collection.of(outline) catch Conflict(conflict) {
    expect conflict.letters().map(subject => subject.row) == [1]
    return
  }

  panic("it was accepted")
}

test "of several letters that are too late, the nearest is named" {
  expect conflict_in("> A\n  1 March 1774\n  2 March 1774\n  -\n  1773") == [2, 4]
}

test "a cross-reference narrows both letters, up or down, and carries on through their places" {
  expect ranges("> A\n  -\n  9 March 1774\n> B\n  3 March 1774\n  -\n#1 mentions #4")
    == "3-9 9-9 3-3 3-9"
  expect ranges(
    "10 March 1774\nTuesday\nMarch 1774\n#2 mentions #1\n#3 mentions #1\n#3 mentions #2"
  ) == "10-10 15-29 15-31"
}

test "a cross-reference takes no part in the order of a letter's replies" {
  var outline = outline_of("-\n  9 March 1774\n3 March 1774\n#3 answers #1")
  _ = outline.apply(:toggle_order(0))
  expect ranges_of(outline) == "-3 9-9 3-3"
}

test "a conflict leaves out a letter that a cross-reference goes around" {
  references = "#2 mentions #1\n#3 mentions #2\n#3 mentions #1"
  expect conflict_in("10 March 1774\nTuesday\n12 March 1774\n{references}") == [1, 2, 3]
  expect conflict_in("10 March 1774\nTuesday\n5 March 1774\n{references}") == [1, 3]
  expect conflict_in("> A\n  + B\n    -\n    1775\n  1774\n#1 mentions #2") == [2, 3]
}

test "a reply that also mentions its letter is blamed on the mail, which needs fewer letters" {
  var outline =
    outline_of("20 March 1774\nMarch 1774\n  5 March 1774\n#2 mentions #1\n#3 mentions #2")
  _ = outline.apply(:set_route(Route { from: "", to: "", days: 10 }))
  _ = Collection.of(outline) catch Conflict(conflict) {
    expect conflict.letters().map(subject => subject.row) == [1, 2]
    return
  }

  panic("it was accepted")
}

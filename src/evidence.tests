import ./outline { Limits, Route, outline_of, reference_of }

fn lines_for(outline: Outline, row: Size) -> List<Text> {
  collection = Collection.of(outline)
  for_letter(collection, collection.subject(row) else panic("it's a letter"))
}

fn refusal(outline: Outline) -> List<Text> {
  _ = Collection.of(outline) catch Conflict(conflict) {
    return [conflict_summary(conflict)] + for_conflict(outline, conflict)
  }

  []
}

test "each limit names its neighbor, and the date that it rests on" {
  outline = outline_of("> A\n  3 March 1774\n  Tuesday\n  + B\n    -\n  20 March 1774")
  expect lines_for(outline, 1) == [`Dated "3 March 1774".`]
  expect lines_for(outline, 2) == [
    `Dated "Tuesday".`,
    `Not before [Tue 8 Mar 1774]: it comes after #1 (3 March 1774) in "A", and it's dated "Tuesday".`,
    `Not after [Tue 15 Mar 1774]: it comes before #4 (20 March 1774) in "A", and it's dated "Tuesday".`,
    `Possible days: [Tue 8 Mar 1774, Tue 15 Mar 1774].`,
  ]
  expect lines_for(outline, 4) == [
    `No date is written on it.`,
    `Not before [Tue 8 Mar 1774]: it comes after #2 (not before [Tue 8 Mar 1774]) in "A". That rests on the date written on #1.`,
    `Not after [Sun 20 Mar 1774]: it comes before #4 (20 March 1774) in "A".`,
  ]
}

test "a reply's evidence gives the mail time" {
  var outline = outline_of("-\n  -")
  _ = outline.apply(:correct(0, Letter {
    written: "March 1774",
    sent_from: "Boston",
    sent_to: "London",
  }))

  _ = outline.apply(:set_route(Route { from: "Boston", to: "London", days: 28 }))
  expect lines_for(outline, 1)[1..] == [
    "Not before [Tue 29 Mar 1774]: it answers #1 (not before [Tue 1 Mar 1774]), allowing 28 days for the mail from Boston to London. That rests on the date written on #1.",
    "Nothing says how late it is.",
  ]

  _ = outline.apply(:correct(1, Letter { written: "2 April 1774" }))
  expect lines_for(outline, 0)[1..] == [
    "Not before [Tue 1 Mar 1774], from the date written on #1.",
    "Not after [Sat 5 Mar 1774]: it's answered by #2 (2 April 1774), allowing 28 days for the mail from Boston to London.",
  ]
}

test "a letter that answers two waits for the mail of each" {
  var outline = outline_of("-\n-\n  -")
  for (row, written, from, days) in [
    (0, "3 March 1774", "Boston", 28),
    (1, "20 March 1774", "Paris", 5),
  ] {
    _ = outline.apply(:correct(row, Letter { written, sent_from: from, sent_to: "London" }))
    _ = outline.apply(:set_route(Route { from, to: "London", days }))
  }

  expect lines_for(outline, 2)[1].starts_with("Not before [Fri 25 Mar 1774]: it answers #2")
  for line in ["#3 answers #1", "#3 answers #2"] {
    _ = outline.apply(:set_reference(reference_of(line)))
    expect lines_for(outline, 2)[1]
      == "Not before [Thu 31 Mar 1774]: it answers #1 (3 March 1774), allowing 28 days for the mail from Boston to London."
  }
}

test "a mention that sets a limit, or is part of a conflict, is cited" {
  expect lines_for(
    outline_of("-\n3 March 1774\n9 March 1774\n#1 mentions #2\n#3 mentions #1"),
    0,
  )[1..]
    == [
      "Not before [Thu 3 Mar 1774]: it mentions #2 (3 March 1774).",
      "Not after [Wed 9 Mar 1774]: it's mentioned in #3 (9 March 1774).",
    ]
  expect refusal(outline_of("1773\n3 March 1774\n#1 mentions #2"))[1..]
    == [`#2. Dated "3 March 1774".`, `#1. Dated "1773". Yet it mentions #2 (3 March 1774).`]
}

test "limits that she entered are quoted" {
  var outline = outline_of("-")
  _ = outline.apply(:describe("", Limits { not_after: "1775" }))
  _ = outline.apply(:correct(0, Letter {
    written: "March",
    limits: Limits { not_before: "16 Dec 1773" },
    because: "mentions the tea",
  }))

  expect lines_for(outline, 0)[1..] == [
    `Not before [Tue 1 Mar 1774], from the limit entered for #1 (not before 16 Dec 1773: mentions the tea), and it's dated "March".`,
    `Not after [Fri 31 Mar 1775], from the collection's limit (not after 1775), and it's dated "March".`,
    `In that range, only the days that fit "March" are possible.`,
  ]
}

test "a reading is in brackets, even where a neighbor's evidence or a refusal rests on it" {
  var outline = outline_of("-\n  -")
  _ = outline.apply(:correct(0, Letter { written: "Lady Day", read_as: "25 March 1774" }))
  expect lines_for(outline, 0) == [`Dated "Lady Day", read as [25 March 1774].`]
  expect lines_for(outline, 1)[1]
    == "Not before [Fri 25 Mar 1774]: it answers #1 (not before [Fri 25 Mar 1774]). That rests on the reading of #1's date."

  _ = outline.apply(:correct(1, Letter { written: "1773" }))
  expect refusal(outline)[1..] == [
    `#1. Dated "Lady Day", read as [25 March 1774].`,
    `#2. Dated "1773". Yet it answers #1 (not before [Fri 25 Mar 1774]).`,
  ]
}

test "a range is explained by the reading, and never by the words that it overrides" {
  written = each("Friday", "5 March 1773", "Tuesday last")
  var outline = outline_of("> A\n  3 March 1774\n  -\n  1774")
  _ = outline.apply(:correct(2, Letter { written, read_as: "Tuesday" }))
  expect lines_for(outline, 2) == [
    "Dated \"{written}\", read as [Tuesday].",
    `Not before [Tue 8 Mar 1774]: it comes after #1 (3 March 1774) in "A", and it's read as [Tuesday].`,
    `Not after [Tue 27 Dec 1774]: it comes before #3 (not after [Sat 31 Dec 1774]) in "A", and it's read as [Tuesday]. That rests on the date written on #3.`,
    `In that range, only the days that fit [Tuesday] are possible.`,
  ]

  _ = outline.apply(:correct(3, Letter { written: "7 March 1774" }))
  expect refusal(outline)[2..] == [
    `#2. Not before [Tue 8 Mar 1774]: it comes after #1 (3 March 1774) in "A", and it's read as [Tuesday].`,
    `#3. Dated "7 March 1774". Yet it comes after #2 (not before [Tue 8 Mar 1774]) in "A".`,
  ]
}

test "replies can be in order" {
  var outline = outline_of("-\n  3 March 1774\n  -")
  _ = outline.apply(:toggle_order(0))
  expect lines_for(outline, 2)[1]
    == "Not before [Thu 3 Mar 1774]: it comes after #2 (3 March 1774) among the replies to #1."
}

test "a conflict is explained a letter at a time" {
  expect refusal(outline_of("> A\n  2 March 1774\n  Tuesday\n  7 March 1774")) == [
    "#1, #2 and #3 would conflict, leaving no possible day.",
    `#1. Dated "2 March 1774".`,
    `#2. Not before [Tue 8 Mar 1774]: it comes after #1 (2 March 1774) in "A", and it's dated "Tuesday".`,
    `#3. Dated "7 March 1774". Yet it comes after #2 (not before [Tue 8 Mar 1774]) in "A".`,
  ]

  var outline = outline_of("1776")
  _ = outline.apply(:describe("", Limits { not_after: "1775" }))
  expect refusal(outline)
    == ["#1 would have no possible day.", `#1. Dated "1776". The collection is not after 1775.`]
}

test "a place beside a reply is named as a reply" {
  outline = outline_of("+ A\n  -\n    -")
  places: [Place; 5] = [:inside(0), :before(1), :inside(1), :after(2), :at_end]
  expect places.map(place => place_name(outline, place))
    == [`in "A"`, "before #1", "in reply to #1", "after #2, in reply to #1", "on its own"]
}

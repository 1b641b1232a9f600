import ./outline { Letter, Limits, Outline, outline_of }

// Returns each bundle's covering dates, or "" if it has none.
fn all_covers(outline: Outline) -> List<Text> {
  covering = of(Collection.of(outline))
  covering.bundles.map(row => covering.by_row[row]?.text() else "")
}

fn covers(sketch: Str) -> List<Text> { all_covers(outline_of(sketch)) }

test "covering dates run from the earliest day of any letter to the latest, in any order" {
  expect covers("+ Loose\n  6 May 1774\n  1773-12-30\n  February 1774")
    == ["30 Dec 1773 – 6 May 1774"]
  expect covers("+ A\n  12 March 1774\n  3 March 1774\n1 May 1775") == ["3 Mar 1774 – 12 Mar 1774"]
}

test "letters in inner bundles count, however deep, and replies don't" {
  expect covers("+ A\n  + B\n    + C\n      1 March 1774\n    + D\n  + E\n    9 March 1774")
    == ["1 Mar 1774 – 9 Mar 1774", "1 Mar 1774", "1 Mar 1774", "", "9 Mar 1774"]
  expect covers("+ A\n  + B\n    3 March 1774\n      1775\n        -")
    == ["3 Mar 1774", "3 Mar 1774"]
  expect covers("+ A\n  + B\n3 March 1774") == ["", ""]
}

test "an end is open if any letter is open on that side" {
  expect covers("> In\n  -\n  6 May 1774") == ["? – 6 May 1774"]
  expect covers("> In\n  6 May 1774\n  Tuesday") == ["6 May 1774 – ?"]
  expect covers("+ In\n  -\n  6 May 1774") == ["? – ?"]
  expect covers("> A\n  + B\n    March\n  6 May 1774") == ["? – 6 May 1774", "? – [31 Mar 1774]"]
}

test "an end that no letter in the bundle gives in full is in brackets" {
  expect covers("+ A\n  February 1774\n  6 May 1774") == ["[1 Feb 1774] – 6 May 1774"]
  expect covers("+ A\n  February 1774") == ["[1 Feb 1774] – [28 Feb 1774]"]
  expect covers("> A\n  3 March 1774\n  + B\n    Tuesday\n  8 March 1774")
    == ["3 Mar 1774 – 8 Mar 1774", "[8 Mar 1774]"]
  expect covers("+ A\n  -\n3 March 1774\n#1 mentions #2") == ["[3 Mar 1774] – ?"]
}

test "a day that's written on one letter is bare, even if another's range ends there" {
  expect covers("+ A\n  1 May 1774\n  May 1774\n  31 May 1774") == ["1 May 1774 – 31 May 1774"]
  expect covers("+ A\n  31 May 1774\n  May 1774\n  1 May 1774") == ["1 May 1774 – 31 May 1774"]
  expect covers("+ A\n  -\n  1 May 1774\n    1 May 1774\n#1 mentions #2\n#3 mentions #1")
    == ["1 May 1774"]
}

test "an end that comes from a reading or a limit is in brackets" {
  var outline = outline_of("+ A\n  -\n+ B\n  -")
  _ = outline.apply(:correct(1, Letter { written: "5 March 1774", read_as: "5 March 1774" }))
  _ = outline.apply(:correct(3, Letter { limits: Limits { not_after: "21 March 1774" } }))
  expect all_covers(outline) == ["[5 Mar 1774]", "? – [21 Mar 1774]"]
}

test "the calendar's first and last days aren't open sides" {
  expect covers("+ A\n  1 January 0000\n  31 December 9999") == ["1 Jan 0 – 31 Dec 9999"]
  expect covers("+ A\n  1 January 0000\n  -\n  31 December 9999") == ["? – ?"]
}

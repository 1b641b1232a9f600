import ./outline { Letter, Limits, Outline, outline_of }

test "the listing has each letter in order of date, with its evidence" {
  var outline =
    outline_of("Friday\n9 March 1774\n> Letterbook\n  3 March 1774\n  -\n  10 March 1774")
  _ = outline.apply(:describe("Governor's papers", Limits {}))
  _ = outline.apply(:correct(4, Letter {
    title: "To the Council",
    written: "Tuesday",
    sent_from: "Milton",
  }))

  expect text(Collection.of(outline)) == """
    Governor's papers
    Dates in [square brackets] are inferred. Others are as written or entered.

    #3  3 March 1774
        In "Letterbook".
        Dated "3 March 1774".

    #4  Tuesday [Tue 8 Mar 1774]
        To the Council. Milton to (no place). In "Letterbook".
        Dated "Tuesday".
        Not before [Tue 8 Mar 1774]: it comes after #3 (3 March 1774) in
          "Letterbook", and it's dated "Tuesday".
        Not after [Tue 8 Mar 1774]: it comes before #5 (10 March 1774) in
          "Letterbook", and it's dated "Tuesday".

    #2  9 March 1774
        Dated "9 March 1774".

    #5  10 March 1774
        In "Letterbook".
        Dated "10 March 1774".

    #1  Friday [date unknown]
        Dated "Friday".
        Nothing says how early it is.
        Nothing says how late it is.

    """
}

test "text from a file can't control the terminal" {
  var outline = Outline.new()
  _ = outline.apply(:add_letter(:at_end, Letter { title: "\x1b[2J" }))
  expect not text(Collection.of(outline)).contains("\x1b")
}

test "letters that have only a latest day are listed by that day" {
  var outline = Outline.new()
  for (written, not_after) in [("January", "1790"), ("March", "1771")] {
    _ = outline.apply(:add_letter(:at_end, Letter { written, limits: Limits { not_after } }))
  }

  expect order(Collection.of(outline)) == [1, 0]
}

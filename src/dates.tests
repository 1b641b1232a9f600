import ./outline { Letter, Outline, outline_of }

fn all_shown(outline: Outline) -> List<Text> {
  collection = Collection.of(outline)
  collection.network.subjects.filter_map(subject => shown(collection, try subject))
}

fn between(first: Str, written: Str, last: Str) -> Text {
  all_shown(outline_of("> A\n  {first}\n  {written}\n  {last}"))[1]
}

test "a range says no more than once what its ends share" {
  expect between("3 March 1774", "Tuesday", "10 March 1774") == "Tuesday [Tue 8 Mar 1774]"
  expect between("3 March 1774", "Tuesday", "25 March 1774") == "Tuesday [8–22 Mar 1774]"
  expect between("3 March 1774", "-", "April 1774") == "[3 Mar – 30 Apr 1774]"
  expect between("1773", "March", "1774") == "March [1 Mar 1773 – 31 Mar 1774]"
}

test "a range that crosses years gives both, even if its ends share a month or a day" {
  expect between("1771", "March", "1774") == "March [1 Mar 1771 – 31 Mar 1774]"
  expect between("1674", "5 March", "1774") == "5 March [5 Mar 1674 – 5 Mar 1774]"
  expect between("31 Dec 1773", "-", "1 Jan 1774") == "[31 Dec 1773 – 1 Jan 1774]"
}

test "a side that nothing limits is left open" {
  expect between("3 March 1774", "Tuesday", "March") == "Tuesday [not before 8 Mar 1774]"
  expect between("March", "n.d.", "3 March 1774") == "n.d. [not after 3 Mar 1774]"
  expect between("March", "Tuesday", "April") == "Tuesday [date unknown]"
}

test "a full date is shown just as it was written" {
  expect between("1774", "MARCH the 5th,  1774", "1774") == "MARCH the 5th,  1774"
}

test "a reading is an inference" {
  var outline = Outline.new()
  _ = outline.apply(:add_letter(:at_end, Letter {
    written: "Tuesday 5 March 1774",
    read_as: "5 March 1774",
  }))

  expect all_shown(outline) == ["Tuesday 5 March 1774 [Sat 5 Mar 1774]"]
}

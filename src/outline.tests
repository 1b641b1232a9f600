// Builds an outline from a line for each row, with two spaces for each level. A bundle is "+ Name",
// or "> Name" if it's in order. Any other line is a letter's date, or "-" for none. A line such
// as "#1 answers #4" is a cross-reference.
pub fn outline_of(sketch: Str) -> Outline {
  var outline = Outline.new()
  for line in sketch.lines() {
    if line.starts_with("#") {
      outline.references.push(reference_of(line))
      continue
    }

    text = line.trim_start()
    item: Item = if text.starts_with("+ ") or text.starts_with("> ") {
      :bundle(text[2..])
    } else {
      outline.last_number += 1
      :letter(Frozen.of(Letter {
        number: outline.last_number,
        written: if text == "-" { "" } else { text },
      }))
    }

    outline.rows.push(Row {
      depth: (line.size - text.size) / 2,
      is_ordered: text.starts_with("> "),
      item,
    })
  }

  outline
}

// Reads "#1 answers #4", or "#1 mentions #4: her note".
pub fn reference_of(line: Str) -> Reference {
  (words, note) = line.cut_text(": ")
  [from, kind, to] = words.words().list() else panic("{line} isn't a cross-reference")
  Reference {
    from: from[1..].to_int() else panic("it's a number"),
    to: to[1..].to_int() else panic("it's a number"),
    kind: Kind.from_name(kind) else panic("it's a kind"),
    note: note else "",
  }
}

fn sketch_after(change: Change) -> Text {
  var outline = outline_of("+ A\n  a\n    b\n  c\nd")
  _ = outline.apply(change)
  outline.check_shape()
  outline.rows
    .map(
      row => ".".repeat(row.depth) + match row.item {
        :letter(letter) => "{letter.written}{letter.number}"
        :bundle(name) => name
      }
    )
    .join(" ")
}

test "a new letter gets the next number, in any place" {
  new = Letter { written: "n" }
  expect sketch_after(:add_letter(:before(1), new)) == "A .n5 .a1 ..b2 .c3 d4"
  expect sketch_after(:add_letter(:after(1), new)) == "A .a1 ..b2 .n5 .c3 d4"
  expect sketch_after(:add_letter(:inside(1), new)) == "A .a1 ..b2 ..n5 .c3 d4"
  expect sketch_after(:add_letter(:at_end, new)) == "A .a1 ..b2 .c3 d4 n5"
}

test "a letter moves with its replies" {
  expect sketch_after(:move(1, :after(3))) == "A .c3 .a1 ..b2 d4"
  expect sketch_after(:move(1, :inside(4))) == "A .c3 d4 .a1 ..b2"
  expect sketch_after(:move(1, :before(0))) == "a1 .b2 A .c3 d4"
  expect sketch_after(:move(2, :after(1))) == "A .a1 .b2 .c3 d4"
  expect sketch_after(:move(4, :inside(0))) == "A .a1 ..b2 .c3 .d4"
  expect sketch_after(:move(1, :inside(each(1, 2)))) fails :inside_itself
  expect sketch_after(:move(0, :inside(4))) fails :bundle_as_reply
}

test "a move keeps the in-order marks, of the rows that it carries and of the rest" {
  var outline = outline_of("> A\n  a\n    b\n  > B\n  + C\n> D\n  c")
  _ = outline.apply(:toggle_order(1))
  expect outline.apply(:move(0, :inside(5))) == 2
  expect outline.rows.map(row => row.is_ordered) == [true, false, true, true, false, true, false]
  expect outline.rows.map(row => row.depth) == [0, 1, 1, 2, 3, 2, 2]
}

test "a correction keeps the letter's number" {
  expect sketch_after(:correct(3, Letter { written: "x" })) == "A .a1 ..b2 .x3 d4"
}

test "only a row with nothing under it is removed, and its number isn't used again" {
  expect sketch_after(:remove(1)) fails :not_empty
  var outline = outline_of("a\nb")
  _ = outline.apply(:remove(1))
  _ = outline.apply(:add_letter(:at_end, Letter {}))
  expect outline.rows[1].item is :letter(letter) and letter.number == 3
}

test "a route has one time in each direction" {
  var outline = Outline.new()
  _ = outline.apply(:set_route(Route { from: "Boston", to: "London", days: 30 }))
  _ = outline.apply(:set_route(Route { from: "London", to: "Boston", days: 40 }))
  _ = outline.apply(:set_route(Route { from: "boston ", to: "LONDON", days: 25 }))
  expect outline.routes.map(route => route.days) == [40, 25]
}

test "setting a mail time keeps the others from that place, and to it" {
  var outline = Outline.new()
  _ = outline.apply(:set_route(Route { from: "Boston", to: "London", days: 30 }))
  _ = outline.apply(:set_route(Route { from: "Salem", to: "York", days: 4 }))
  _ = outline.apply(:set_route(Route { from: "Boston", to: "York", days: 5 }))
  expect outline.routes.map(route => route.days) == [30, 4, 5]
}

test "a second cross-reference to a letter replaces the first, and the others are kept" {
  var outline = outline_of("a\nb\nc\n#1 answers #2: old\n#1 answers #3\n#3 mentions #2")
  _ = outline.apply(:set_reference(reference_of("#1 mentions #2")))
  expect outline.references
    == ["#1 answers #3", "#3 mentions #2", "#1 mentions #2"].map(line => reference_of(line))
  _ = outline.apply(:remove_reference(1, 2))
  expect outline.references == ["#1 answers #3", "#3 mentions #2"].map(line => reference_of(line))
}

test "a letter at either end of a cross-reference isn't removed" {
  var outline = outline_of("a\n  b\nc\nd\n#1 answers #3\n#2 mentions #1")
  expect outline.apply(:remove(0)) fails BadReference.still_joined(1, [3, 2])
  expect outline.apply(:remove(2)) fails BadReference.still_joined(3, [1])
  expect outline.apply(:remove(3)) succeeds
}

test "rows know their neighbors" {
  outline = outline_of("+ A\n  a\n    b\n  c\nd")
  rows = [0, 1, 2, 3, 4]
  expect rows.map(row => outline.parent_of(row)) == [none, 0, 1, 0, none]
  expect rows.map(row => outline.previous_sibling(row)) == [none, none, none, 1, 0]
  expect rows.map(row => outline.next_sibling(row)) == [4, 3, none, none, none]
}

test "a letter's row is found by its number" {
  outline = outline_of("+ A\n  a\n+ B\n  b")
  expect [1, 2, 3].map(number => outline.row_of(number)) == [1, 3, none]
}

expect outline_of("a\n    b").check_shape() fails :too_deep

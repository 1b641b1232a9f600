import ./calendar { on }

fn alone(letter: Letter) -> Clues { read(letter, Span {}) }

test "a reading stands in for words that can't be read" {
  expect alone(Letter { written: "Christmas Eve", read_as: "24 Dec" }).pattern
    == Pattern { day: 24, month: 12 }
  expect alone(Letter { written: "Christmas Eve" }) fails BadField {
    field: :written,
    fault: :unreadable(_),
    ..,
  }

  expect alone(Letter { written: each("Xmas", "March"), read_as: "Yule" }) fails BadField {
    field: :read_as,
    fault: :unreadable(_),
    ..,
  }
}

test "a reading wholly takes the place of words that can be read" {
  written = each("March", "Tuesday", "5 March 1774", "n.d.", ".")
  expect alone(Letter { written, read_as: "April" }).pattern == Pattern { month: 4 }
  expect alone(Letter { written, read_as: "n.d." }).pattern == Pattern {}
  expect alone(Letter { written, read_as: " " }) == alone(Letter { written })
}

test "a letter with no written date takes no reading" {
  expect alone(Letter { written: each("", " ", "  "), read_as: "April" }) fails BadField {
    field: :read_as,
    fault: :nothing_written,
    ..,
  }
}

test "a written date can't pass for an inference" {
  expect alone(Letter {
    written: each("March [1774]", "]", "["),
    read_as: "March",
  }) fails BadField { fault: :has_brackets, .. }
}

test "limits are taken at their widest" {
  expect span_of(Limits { not_before: "Feb 1774", not_after: "1775" }, none)
    == Span { from: on(1774, 2, 1), to: on(1775, 12, 31) }
  expect span_of(Limits {}, none) == Span {}
  expect span_of(Limits { not_after: "March" }, none) fails BadField { fault: :needs_year, .. }
  expect span_of(Limits { not_before: "1775", not_after: "1774" }, none) fails BadField {
    fault: :before_start,
    ..,
  }
}

test "each side rests on its tightest clue" {
  years = Span { from: on(1774, 1, 1), to: on(1774, 12, 31) }
  docketed = Letter { written: "March 1774", limits: Limits { not_after: "9 March 1774" } }
  expect Side.all.map(side => read(docketed, years).source(side)) == [:writing, :own_limit]
  side = each(Side.all)
  expect read(Letter { written: "1774" }, years).source(side) == :writing
  expect read(Letter { written: "March" }, years).source(side) == :collection_limit
  expect alone(Letter { written: "March" }).source(side) == :nothing
}

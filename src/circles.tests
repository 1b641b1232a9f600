import ./collection { Collection }
import ./evidence
import ./outline { outline_of }

fn refusal(sketch: Str) -> List<Text> {
  _ = Collection.of(outline_of(sketch)) catch Circle(circle) {
    return [evidence.circle_summary(circle)] + evidence.for_circle(circle)
  }

  []
}

fn circle_in(sketch: Str) -> List<Int> {
  _ = Collection.of(outline_of(sketch)) catch Circle(circle) {
    return circle.steps.map(step => Int(step.subject.letter.number)).sorted()
  }

  []
}

test "a circle says how each letter follows the last" {
  expect refusal("> A\n  -\n  -\n  -\n    -\n-\n#1 mentions #5\n#5 answers #4") == [
    "There would be a circle: #1, #3, #4 and #5 would have to follow one another.",
    "#1: it mentions #5.",
    `#3: it comes after #1 in "A".`,
    "#4: it answers #3.",
    "#5: it answers #4.",
  ]
}

test "a letter can't answer or mention itself" {
  kind = each("answers", "mentions")
  expect refusal("> A\n  -\n  -\n#2 {kind} #2")
    == ["There would be a circle: #2 would have to follow itself.", "#2: it {kind} #2."]
}

test "it's a circle even if the letters could share a day, or also conflict" {
  last = each("5 March 1774", "1775")
  expect circle_in("5 March 1774\n{last}\n#1 mentions #2\n#2 mentions #1") == [1, 2]
}

test "cross-references that repeat the outline, or cross without closing, make no circle" {
  expect circle_in("> A\n  -\n    -\n  -\n#2 answers #1\n#3 mentions #1\n#2 mentions #3") == []
  expect circle_in("> A\n  + B\n    -\n    -\n  -\n#1 mentions #2") == []
}

test "a circle leaves out the letters that it doesn't need" {
  expect circle_in("> A\n" + "  -\n".repeat(150) + "#1 mentions #150") == [1, 150]
  expect circle_in("> A\n  + B\n    -\n    -\n  -\n#1 mentions #2\n#2 mentions #3") == [2, 3]
  expect circle_in("-\n  -\n    -\n#3 mentions #1\n#1 mentions #3") == [1, 3]
  expect circle_in("-\n-\n-\n#1 mentions #2\n#2 mentions #3\n#3 mentions #1\n#3 mentions #2")
    == [2, 3]
}

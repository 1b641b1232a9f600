import ./outline { outline_of }

test "a search goes on from the selected row, and round to the top" {
  outline = outline_of("+ March papers\n  1 March\n  April\n  march")
  expect [0, 1, 2, 3].map(from => next(outline, from, "MARCH")) == [1, 3, 3, 0]
  expect next(outline, 2, "#2") == 2
  expect next(outline, 0, each("#4", "May")) is none
}

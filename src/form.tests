test "a form that's saved untouched changes nothing" (letter: Letter) {
  var outline = Outline.new()
  _ = outline.apply(:add_letter(:at_end, letter))
  before = copy outline
  _ = outline.apply(for_row(before, 0).change())
  expect outline == before
}

test "a reply starts with the letter's places reversed" {
  var outline = Outline.new()
  _ = outline.apply(:add_letter(:at_end, Letter { sent_from: "Boston", sent_to: "Salem" }))
  reply = new_letter(outline, :inside(0))
  expect reply.title == "New letter #2, in reply to #1"
  expect reply.letter() == Letter { sent_from: "Salem", sent_to: "Boston" }
}

expect new_bundle(:at_end).change() fails Refusal { .. }

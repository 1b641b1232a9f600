// Helpers that read parts of a screen, from the text that `Desk.press` returns.

// Returns the date beside a letter in the outline, with its star if it has one.
pub fn date_of(screen: Str, number: Int) -> Text {
  line = screen.lines().first_where(each => each.contains("#{number} ")) else panic("it's shown")
  (line.cut_text("     ").1 else panic("it has a date")).trim_suffix("│").trim()
}

// Leaves out the spaces, the borders and the scroll bar, so that it doesn't matter where the lines
// wrap.
pub fn squeezed(text: Str) -> Text {
  var kept = ""
  for char in text.chars {
    if not char.is_space() and char is not '│' | '┃' { kept.push_char(char) }
  }

  kept
}

// Returns what's in the column of dates, on the row of the bundle that has this name.
pub fn bundle_dates(screen: Str, name: Str) -> Text {
  line =
    screen.lines().first_where(each => each.contains("order: {name} ")) else panic("it's shown")
  (line.cut_text("order: {name} ").1 else "").trim_suffix("│").trim()
}

// Returns the lines in the listing's panel, down to the last that isn't blank.
pub fn panel_text(screen: Str) -> Text {
  lines = screen.lines().filter_map(line => line.strip_prefix("│"))
  lines.map(line => copy line.trim_suffix("│").trim_suffix("┃").trim_end()).join("\n").trim_end()
}

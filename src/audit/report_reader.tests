// Reads the lists of a printed report back into rows.

// The rows of a printed list, each with its cells joined by bars.
pub fn printed_rows(section: Str, title: Str) -> List<Text> {
  lines = section.lines()
  rows = lines[min(2, lines.size)..].map(
    line => line.split_text("  ")
      .filter(cell => not cell.is_blank())
      .map(cell => cell.trim())
      .join("|")
  )
  expect lines[0] == "{title}: {rows.size}"
  rows
}

// The cells of the rows that one of the three printed lists has for a sample.
pub fn rows_for(output: Str, title: Str, name: Str) -> List<List<Text>> {
  section = output.split_text("\n\n").first_where(each => each.starts_with(title))
    else panic("a list is missing")
  printed_rows(section, title)
    .map(row => row.split('|').map(cell => "{cell}"))
    .filter(cells => cells[0] == name)
}

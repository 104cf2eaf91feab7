import ./fixtures { frost }

// The headings and then each line, with a slash between cells.
fn sketch(text: Str) -> List<Text> {
  grid = read_grid(text)
  lines = grid.lines.map(line => match line {
    :plain(phrase) => "plain {phrase.text}"
    :row(cells) => cells.map(cell => cell.text).join("/")
  })

  [grid.headings.map(heading => heading.text).join("/")] + lines
}

test "the first row of cells has the headings, and a line with no cells is plain" {
  expect sketch("Loaves\nFlour\tWater\nDark\nRye | 850 g\n\t* Warm")
    == ["Flour/Water", "plain Loaves", "plain Dark", "Rye/850 g", "/* Warm"]
  expect sketch("Loaves\n• Flour\tWater\nDark\n• Rye | 850 g\n\t* Warm")
    == ["Flour/Water", "plain Loaves", "plain Dark", "Rye/850 g", "plain \t* Warm"]
  expect sketch(frost) == ["/Low/Advice", "Frost/- 5 °C/Cover it.", "Thaw/Wait./Uncover"]
}

test "blank lines and empty rows are ignored, even before the headings" {
  expect sketch(" | |\n\nA | B\r\n\t\t\n |\n1 | 2\n ") == ["A/B", "1/2"]
}

test "a cell keeps its ticks and its spacing, but not a bullet that every row opens with" {
  expect sketch("• A | B | C\n• N•m | • | 5\u{a0}g") == ["A/B/C", "N•m/•/5\u{a0}g"]
  expect sketch("A | B | C\n• N•m | • | 5\u{a0}g\n• | • x")
    == ["A/B/C", "• N•m/•/5\u{a0}g", "•/• x"]
}

test "a column with no words needs no heading" {
  expect sketch("| A | | B |\n| 1 | | 2 | |") == ["/A//B/", "/1//2//"]
}

test "a table that would take a guess is refused, with the reason" {
  expect read_grid("Size | Min | Min\nS | 1 | 2") fails Doubt.repeated_heading("Min")
  expect read_grid("Min  g | Min g\n1 | 2") fails Doubt.repeated_heading("Min g")
  expect read_grid("Size | Min |\nS | 1 | 2") fails Doubt.no_heading(2)
  expect read_grid("Size | Min\nS | 1 | | 2") fails Doubt.no_heading(3)
  expect read_grid(each("Size | Min", "Size | Min\n |\nNote", "Size", "")) fails Doubt.no_rows
}

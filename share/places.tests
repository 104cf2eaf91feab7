test "a word's column is where a table would draw it, if any line is a row of cells" {
  expect columns("Drug | Adult | Child\nAspirin | | 5 mg*") == [1, 2, 3, 1, 3, 3, 3]
  expect columns("| Rye\t300\n\tHot\n•\tSalt\nNote") == [2, 3, 2, 1, 2, 1]
  expect columns("• Rye\t300\n\tHot\n•\tSalt\nNote") == [1, 2, 2, 2, 1]
  expect columns("Rye\t") == [1] and columns("Rye\n|") == [1]
  expect columns("Rye 300\n\tHot\n•\tSalt\n\t•\tFine\n\t") == []
}

test "an indented line is neither a row nor full width, where there can be bullets" {
  expect places("• A | B\n\nNote\n\tHot\n•\tSalt").map(it => (it.line, it.shape))
    == [(0, :row), (0, :row), (2, :full_width), (3, :indented), (4, :indented)]
  expect places("A | B\nNote\n\tHot").map(it => it.shape) == [:row, :row, :full_width, :row]
}

test "a word's column is where a table would draw it, if any line is a row of cells" {
  expect columns("Drug | Adult | Child\nAspirin | | 5 mg*") == [1, 2, 3, 1, 3, 3, 3]
  expect columns("| Rye\t300\n\tHot\n•\tSalt\nNote") == [2, 3, 2, 1, 2, 1]
  expect columns("• Rye\t300\n\tHot\n•\tSalt\nNote") == [1, 2, 2, 2, 1]
  expect columns("Rye\t") == [1] and columns("Rye\n|") == [1]
  expect columns("Rye 300\n\tHot\n•\tSalt\n\t•\tFine\n\t") == []
}

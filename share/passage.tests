test "a table, a list and a paragraph can have the same words" {
  expected: List<Text> = ["Rye", "300", "g", "Salt", "9", "g"]
  expect words("Rye | 300 g\nSalt|9 g") == expected
  expect words("- Rye 300 g\r\n  • Salt 9 g\n") == expected
  expect words("\t- Rye 300 g\n•\tSalt 9 g") == expected
  expect words("  Rye\t300\u{a0}g   Salt 9 g") == expected
}

test "marks at the end of a word are words too" {
  expect words("Add salt,* then rest.†") == ["Add", "salt", ",", "*", "then", "rest", ".", "†"]
  expect words("* Fine salt") == ["*", "Fine", "salt"]
}

test "a change that could alter the sense changes the words" {
  (printed, reworked) = each(
    ("3.5 mm", "35 mm"),
    ("3.5 mm", "3. 5 mm"),
    ("-5 °C", "5 °C"),
    ("10 - 5", "10 5"),
    ("- | 5", "| 5"),
    ("-\t5", "\t5"),
    ("10²", "10"),
    ("Polish", "polish"),
    ("dog bites man", "man bites dog"),
    ("very very hot", "very hot"),
    ("now here", "nowhere"),
  )
  expect words(printed) != words(reworked)
}

table Scrap | text: Str {
  letter    | "é"
  digit     | "5"
  space     | " "
  new_line  | "\n"
  bar       | "|"
  bullet    | "•"
  hyphen    | "-"
  stop      | "."
  dagger    | "†"
}

test "the tokens have every character but the spaces, in order" (scraps: List<Scrap>) {
  text = scraps.map(scrap => scrap.text).join("")
  expect tokens(text).map(token => token.text).join("") == text.replace(" ", "").replace("\n", "")
  expect words(text).all(word => not word.is_empty() and not word.has('|'))
}

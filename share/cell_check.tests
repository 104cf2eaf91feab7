import ./fixtures { bread, bread_list, departure_of, passage_of }
import ./passage { Kind }

fn checked(first: Passage, original: Passage, list: Str) -> CellCheck {
  departure = Departure { original, replacement: passage_of(:list, list) }
  check_cells(first, departure) else panic("there's no check")
}

fn texts(outcome: Outcome) -> List<Text> { outcome.findings().map(it => it.text) }

const loaves = Passage { kind: :table, text: bread }
const slip = "In row “Rye”, under “Water”, “850 g” became “580 g”."

test "there's a check just when a table becomes a list or a numbered list" {
  for was in Kind.all {
    for now in Kind.all {
      departure = departure_of(bread, bread_list, from: was, to: now)
      check = check_cells(departure.original, departure)
      is_due = was is :table and now is :list | :numbered_list
      expect check?.all_match() == if is_due { some(true) } else { none }
    }
  }
}

test "rewriting the original to match a slip doesn't make all cells match" {
  rewritten = passage_of(:table, bread.replace("850", "580"))
  check = checked(loaves, rewritten, bread_list.replace("850", "580"))
  expect check.current == :checked([]) and texts(check.first) == [slip] and not check.all_match()
}

test "nor is the slip hidden by an original that isn't a table, or can't be checked" {
  for original in [passage_of(:list, bread), passage_of(:table, "Flour | Water")] {
    expect texts(checked(loaves, original, bread_list.replace("850", "580")).first) == [slip]
  }
}

test "nor do all cells match once every heading is rewritten, in the original and the list" {
  (first, current) =
    (passage_of(:table, " | Adult\nAlpha | 5"), passage_of(:table, " | Child\nAlpha | 5"))
  check = checked(first, current, "Alpha; Child: 5")
  expect check.first == :unchecked(:no_labels) and not check.all_match()
}

test "the first original adds only the findings that aren't shown already" {
  (first, current) = ("A | B\n1 | 2\n1 | 2\n1 | 2", "A | B\n1 | 2\n1 | 3\n1 | 3")
  check = checked(passage_of(:table, first), passage_of(:table, current), "A: 1; B: 3\n".repeat(3))
  expect texts(check.current).size == 1 and texts(check.first).size == 2
}

test "a first original that can't be checked is told of, and doesn't stop a match" {
  no_rows = passage_of(:table, "Flour | Water")
  check = checked(no_rows, loaves, bread_list)
  expect check.all_match() and check.first == :unchecked(:no_rows)
  expect checked(passage_of(:paragraph, "Rye"), loaves, bread_list).all_match()
  expect not checked(loaves, no_rows, bread_list).all_match()
  expect checked(no_rows, passage_of(:table, "Flour | Salt"), bread_list).first == :checked([])
}

fn letters(count: Int, step: Int = 1) -> List<Text> {
  List.filled_by(count, at => "{Char.of(0x4e00 + at * step % 5_003) else panic("it's a letter")}")
}

fn finding_count(printed: Str, list: Str) -> Int {
  original = passage_of(:table, printed)
  checked(original, original, list).current.findings().size
}

test "the widest, longest and most tangled passages are checked" {
  wide = "{letters(2_500).join("|")}{"\n1|".repeat(1_666)}"
  expect finding_count(wide, "一: 1\n".repeat(2_000)) == 334 + 2_499
  (notes, shuffled) = (letters(4_990).join("\n"), letters(4_990, step: 7).join("\n"))
  expect finding_count("A|\n1|\n{notes}", "A: 1\n{notes}") == 0
  expect finding_count("A|\n1|\n{notes}", "A: 1\n{shuffled}") > 4_000
  expect finding_count("{":".repeat(4_999)}x|B\n1|2", "B: {":".repeat(9_990)}") == 3
}

import ./passage { PassageText }
import ./route { route_for }

fn table_to(kind: Kind, printed: PassageText, reworked: PassageText) -> Departure {
  Departure {
    original: Passage { kind: :table, text: printed },
    replacement: Passage { kind, text: reworked },
  }
}

// Writes each line with " / " between its cells, and each callout as [number words].
fn sketch(figure: Figure) -> List<Text> {
  figure.lines.map(line => line.cells.map(cell => sketch_cell(cell)).join(" / "))
}

fn sketch_cell(spans: [Span]) -> Text {
  var text = ""
  for span in spans {
    if span.follows_space { text.add(" ") }
    text.add(if span.callout is some(number) { "[{number} {span.text}]" } else { "{span.text}" })
  }

  text.trim()
}

test "a dropped footnote gets a callout on its mark and on its text" {
  shown = compare(
    table_to(:list, "Rye | 300 g\nSalt* | 9 g\n\n* Fine, not flaked.", "- Rye 350 g\n- Salt 9 g")
  )
  expect sketch(shown.original) == ["Rye / [1 300] g", "Salt[2 *] / 9 g", "[3 * Fine, not flaked.]"]
  expect sketch(shown.replacement) == ["Rye [4 350] g", "Salt 9 g"]
  expect shown.callouts().map(it => it.change) == [:lost, :lost, :lost, :added]
  expect shown.callouts().map(it => it.has_footnote_mark()) == [false, true, true, false]
  expect shown.original.changed_word_count() == 8 and shown.replacement.changed_word_count() == 1
}

test "a word gets a callout even if the other passage has it somewhere else" {
  shown = compare(table_to(:list, "Oven\nRye | 220\nSpelt | 200", "Oven Rye 220\nOven Spelt 220"))
  expect sketch(shown.original) == ["Oven", "Rye / 220", "Spelt / [1 200]"]
  expect sketch(shown.replacement) == ["Oven Rye 220", "[2 Oven] Spelt [3 220]"]
}

test "a table keeps its empty cells, and layout that a kind has no use for is shown as typed" {
  shown = compare(table_to(:paragraph, "\tHot\nRye | | 5", "- Hot\n• Rye | 5"))
  expect sketch(shown.original) == [" / Hot", "Rye /  / 5"]
  expect sketch(shown.replacement) == ["- Hot", "• Rye | 5"]
  expect shown.callouts().is_empty()
}

table Scrap | text: Str {
  rye       | "rye "
  salt      | "salt"
  star      | "* "
  hyphen    | "- "
  bar       | "|"
  new_line  | "\n"
}

fn unmarked_text(figure: Figure) -> Text {
  spans = figure.lines.flat_map(line => line.cells.flat_map(cell => cell))
  text = spans.filter(span => span.callout is none).map(span => span.text).join("")
  text.replace(" ", "").replace("|", "").replace("-", "")
}

test "no word is added or lost without a callout" (
  kind: Kind,
  printed: List<Scrap>,
  reworked: List<Scrap>,
) {
  before = PassageText.of(printed.map(scrap => scrap.text).join("")) else return
  after = PassageText.of(reworked.map(scrap => scrap.text).join("")) else return
  departure = table_to(kind, before, after)
  shown = compare(departure)

  expect unmarked_text(shown.original) == unmarked_text(shown.replacement)
  expect words(before).size - shown.original.changed_word_count()
    == words(after).size - shown.replacement.changed_word_count()
  expect shown.callouts().is_empty() != route_for(departure).needs(:editor)
  for index, callout in shown.callouts() { expect callout.number == index + 1 }
}

// Tables that are drawn as a reader would see them, and then typed. These tests know nothing of how
// bullets or rows are found.
import ./cell_check { passage_of }
import ./comparison { compare }
import ./passage { Departure, Kind, words }
import ./route { is_revised_for, route_for }

table Cell | text: Str {
  empty    | ""
  tick     | "•"
  rating   | "• mild"
  dotted   | "hot • dry"
  dash     | "-"
  dashed   | "- low"
  dose     | "5 mg"
}

type Line = row([Cell; 3]) | note(Cell)
type Lines = List<Line> where it.size <= 5

data Drawn { lines: Lines, has_corner: Bool, has_tabs: Bool }

// Each line's cells. A note has only one.
fn Drawn.cells(self) -> List<List<Text>> {
  headings: List<Text> = [if @has_corner { "A" } else { "" }, "B", "C"]
  [headings] + @lines.map(line => match line {
    :row(cells) => cells.map(cell => "{cell.text}")
    :note(cell) => ["{cell.text}"]
  })
}

fn Drawn.text(self) -> Text {
  @cells().map(cells => cells.join(if @has_tabs { "\t" } else { "|" })).join("\n")
}

fn split(text: Str) -> List<Text> { text.words().list().map(word => "{word}") }

fn between(kind: Kind, printed: Str, reworked: Str) -> Departure {
  Departure { original: passage_of(kind, printed), replacement: passage_of(kind, reworked) }
}

test "all that's in a table's cells and notes is words" (drawn: Drawn) {
  expect words(drawn.text()) == split(drawn.cells().flatten().join(" "))
}

test "no • or dash leaves a table without the editor and a callout" (drawn: Drawn, kind: Kind) {
  printed = drawn.text()
  for sign in ["•", "-"] {
    parts = printed.split_text(sign).list()
    for at in 1..parts.size {
      departure = between(kind, printed, parts[..at].join(sign) + parts[at..].join(sign))
      expect route_for(departure).needs(:editor)
      expect is_revised_for(:editor, between(kind, printed, printed), departure)
      expect compare(departure).callouts().any(it => it.change is :lost and it.text == sign)
    }
  }
}

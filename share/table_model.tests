// Tables that are drawn as a reader would see them, and then typed. These tests know nothing of how
// bullets or rows are found.
import ./cell_check { check_cells }
import ./comparison { compare }
import ./fixtures { departure_of }
import ./grid { read_grid }
import ./lines { words }
import ./list_draft { draft_list }
import ./passage { Kind }
import ./route { is_revised_for, route_for }

table Cell | text: Str {
  empty    | ""
  tick     | "•"
  rating   | "• mild"
  dotted   | "hot • dry"
  dash     | "-"
  dashed   | "- low"
  dose     | "5 mg"
}

type Line = row([Cell; 3]) | note(Cell)
type Lines = List<Line> where it.size <= 5

data Drawn { lines: Lines, has_corner: Bool, has_tabs: Bool }

// Each line's cells. A note has only one.
fn Drawn.cells(self) -> List<List<Text>> {
  headings: List<Text> = [if @has_corner { "A" } else { "" }, "B", "C"]
  [headings] + @lines.map(line => match line {
    :row(cells) => cells.map(cell => "{cell.text}")
    :note(cell) => ["{cell.text}"]
  })
}

fn Drawn.text(self) -> Text {
  @cells().map(cells => cells.join(if @has_tabs { "\t" } else { "|" })).join("\n")
}

fn split(text: Str) -> List<Text> { text.words().list().map(word => "{word}") }

test "all that's in a table's cells and notes is words" (drawn: Drawn) {
  expect words(drawn.text()) == split(drawn.cells().flatten().join(" "))
}

test "no • or dash leaves a table without the editor and a callout" (drawn: Drawn, kind: Kind) {
  printed = drawn.text()
  for (sign, shorter) in without_one_sign(printed) {
    departure = departure_of(printed, shorter, from: kind, to: kind)
    expect route_for(departure).needs(:editor)
    expect is_revised_for(:editor, departure_of(printed, printed, from: kind, to: kind), departure)
    expect compare(departure).callouts().any(it => it.change is some(:lost) and it.text == sign)
  }
}

// Each • or dash, with the text that's left when it's deleted.
fn without_one_sign(text: Str) -> List<(Text, Text)> {
  var found = List<(Text, Text)>()
  for sign in ["•", "-"] {
    parts = text.split_text(sign).list()
    for at in 1..parts.size {
      found.push((sign, parts[..at].join(sign) + parts[at..].join(sign)))
    }
  }

  found
}

// ## Tabs and bars

test "a table is read as the headings, rows and notes that were drawn" (drawn: Drawn) {
  filled = drawn.cells().filter(cells => cells.any(cell => not cell.is_empty()))
  if not filled[1..].any(cells => cells.size > 1) {
    expect read_grid(drawn.text()) fails e and e is :no_rows
    return
  }

  grid = read_grid(drawn.text())
  expect grid.headings.map(heading => heading.text) == filled[0]
  expect grid.lines.map(line => match line {
    :row(cells) => cells.map(cell => cell.text)
    :plain(phrase) => [copy phrase.text]
  }) == filled[1..]
}

fn drafted(printed: Str) -> Text {
  draft_list(printed) catch refusal { refusal.reason() }
}

// Unlike the others, this takes any text after a row that has no bullet.
test "a table with tabs gets the same route, callouts, draft and findings as with bars" (
  scraps: List<Scrap>,
  other: Drawn,
) {
  tabbed = "{each("A\tB\tC", "\tB\nA\tB")}\n{scraps.map(scrap => scrap.text).join("")}"
  barred = tabbed.replace("\t", "|")
  expect drafted(tabbed) == drafted(barred)
  for text in [other.text(), drafted(barred), drafted(other.text())] {
    expect outcome(tabbed, text) == outcome(barred, text)
  }

  expect outcome(tabbed, barred) == outcome(barred, barred)
  expect outcome(barred, tabbed).0 == outcome(barred, barred).0
}

table Scrap | text: Str {
  word      | "x"
  space     | " "
  bullet    | "•"
  hyphen    | "-"
  tab       | "\t"
  new_line  | "\n"
}

fn outcome(
  printed: Str,
  list: Str,
) -> (route.Route, List<comparison.Callout>, cell_check.CellCheck?) {
  departure = departure_of(printed, list, to: :list)
  (route_for(departure), compare(departure).callouts(), check_cells(departure.original, departure))
}

// ## A row that's typed as a list's item

table Bullet | text: Str {
  missing    | ""
  dot        | "• "
  tabbed     | "\t•\t"
  dash       | "- "
}

table Value | text: Str {
  tick      | "•"
  rating    | "• • •"
  ticked    | "yes •"
  dash      | "-"
  dose      | "5 mg"
}

table Closer | text: Str {
  comma      | ","
  semicolon  | ";"
  stop       | "."
  spaced     | " ;"
}

test "all of a value that a mark closes is words, so deleting any cancels the editor's approval" (
  bullet: Bullet,
  values: [(Value, Closer); 3],
) {
  body = values.map(((value, closer)) => "Nuts: {value.text}{closer.text}").join(" ")
  expected = values.map(((value, closer)) => "Nuts : {value.text} {closer.text}").join(" ")
  expect words("{bullet.text}{body}") == split(expected)

  approved = departure_of("Nuts", "{bullet.text}{body}", from: :list, to: :list)
  for (_, shorter) in without_one_sign(body) {
    revised = departure_of("Nuts", "{bullet.text}{shorter}", from: :list, to: :list)
    expect is_revised_for(:editor, approved, revised)
  }
}

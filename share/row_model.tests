// Sets four words under a row of headings in every way, as rows and as plain lines. They all stay
// in the first column, so only their lines tell one layout from another.
import ./fixtures { passage_of }
import ./passage { Departure }
import ./route { is_revised_for, route_for }

data Line { words: Text, is_row: Bool }
data Layout { lines: List<Line>, has_cells: Bool }

fn ways_to_set(words: [Text]) -> List<List<Line>> {
  if words.is_empty() { return [[]] }
  var found = List<List<Line>>()
  for count in 1..=words.size {
    for is_row in [false, true] {
      first: List<Line> = [Line { words: words[..count].join(" "), is_row }]
      found.append(ways_to_set(words[count..]).map(rest => first + rest))
    }
  }

  found
}

// A layout with only plain lines also comes with its headings' cells taken away.
fn all_layouts() -> List<Layout> {
  ways = ways_to_set(["a", "b", "c", "d"])
  plain = ways.filter(lines => not lines.any(line => line.is_row))
  ways.map(lines => Layout { lines, has_cells: true })
    + plain.map(lines => Layout { lines, has_cells: false })
}

fn Layout.passage(self, line_break: Str = "\n") -> passage.Passage {
  headings: List<Text> = [if @has_cells { "A | B" } else { "A B" }]
  lines = @lines.map(line => if line.is_row { "{line.words} |" } else { "{line.words}" })
  passage_of(:table, (headings + lines).join(line_break))
}

fn Layout.rows(self) -> List<Text> { @lines.filter(it => it.is_row).map(it => it.words) }

fn Layout.has_as_lines(self, rows: [Text]) -> Bool {
  rows.all(row => @lines.any(line => line.words == row))
}

// A row that's neither joined nor split is a whole line of the other passage.
fn is_joined_or_split(was: Layout, now: Layout) -> Bool {
  was.has_cells
    and now.has_cells
    and not (was.has_as_lines(now.rows()) and now.has_as_lines(was.rows()))
}

fn cancels(before: passage.Passage, after: passage.Passage) -> Bool {
  approved = Departure { original: before, replacement: before }
  is_revised_for(:editor, approved, Departure { ..approved, replacement: after })
}

test "the same words in the same columns go to the editor exactly if a row is joined or split" {
  (layouts, line_break) = (all_layouts(), each("\n", "\n\n", "\n|\n"))
  for was in layouts {
    for now in layouts.filter(it => it.has_cells or not line_break.has('|')) {
      departure = Departure { original: was.passage(), replacement: now.passage(line_break) }
      expect route_for(departure).needs(:editor) == is_joined_or_split(was, now)
    }
  }
}

test "no run of revisions joins or splits a row while the editor's approval stands" {
  layouts = all_layouts()
  for approved in layouts {
    var reached = [approved].list(), at = 0
    while at < reached.size {
      from = reached[at].passage()
      reached.append(layouts.filter(it => not reached.has(it) and not cancels(from, it.passage())))
      at += 1
    }

    expect reached.filter(it => is_joined_or_split(approved, it)) == []
  }
}

test "her approval stands while the rows stay as they are, however the rest is wrapped" {
  (layouts, line_break) = (all_layouts().filter(it => it.has_cells), each("\n", "\n\n", "\n|\n"))
  for was in layouts {
    for now in layouts.filter(it => it.rows() == was.rows()) {
      expect not cancels(was.passage(), now.passage(line_break))
    }
  }
}

// Each way in which a list differs from a table, cell by cell.
import unicode
import ./grid { Doubt, Grid, GridLine, Phrase }
import ./labels { Item, Value, is_separator, read_items }
import ./pairing { pair_lines }
import ./token { is_footnote_mark }

pub data Finding {
  text: Text,  // A sentence, for the screen and for the editor's note.
  is_footnote: Bool,
  is_an_empty_column: Bool = false,  // Its heading labels nothing, and has nothing to label.
}

pub fn findings_against(grid: Grid, list: Str) -> List<Finding> fails Doubt {
  claim if succeeds and result.is_empty() { is_faithful(grid, read_items(grid, list)) }

  items = read_items(grid, list)
  if labelled_columns(items).is_empty() { fail Doubt.no_labels }
  all_findings(grid, items)
}

// They're in the table's order, with the headings' last.
pub fn all_findings(grid: Grid, items: [Item]) -> List<Finding> {
  claim if result.all(it => it.is_an_empty_column) { keeps_every_line(grid, items) }
  claim if result.is_empty() { is_faithful(grid, items) }

  (labelled, marks) = (labelled_columns(items), Marks(grid))
  var found = line_findings(grid, items, marks)
  for column, heading in grid.headings {
    invariant if found.all(it => it.is_an_empty_column) { keeps_every_line(grid, items) }
    invariant if found.is_empty() {
      every at in 0..column { grid.headings[at].is_empty() or is_labelled(items, at) }
    }

    if heading.is_empty() or labelled.has(column) { continue }
    finding = marks.finding("The heading {quoted(heading.text)} labels nothing.", [heading], [])
    found.push(Finding { ..finding, is_an_empty_column: grid.is_empty_column(column) })
  }

  found
}

// A title such as "Water: a guide" was in the table already, so it doesn't keep that heading.
fn labelled_columns(items: [Item]) -> Set<Int> {
  claim every column in result { is_labelled(items, column) }

  var columns = Set<Int>()
  for item in items {
    invariant every column in columns { is_labelled(items, column) }

    if item.is_plain { continue }
    for value in item.values {
      invariant every column in columns { is_labelled(items, column) }

      if value.is_labelled { _ = columns.add(value.column) }
    }
  }

  columns
}

fn line_findings(grid: Grid, items: [Item], marks: Marks) -> List<Finding> {
  claim if result.is_empty() { keeps_every_line(grid, items) }
  claim every finding in result { not finding.is_an_empty_column }

  pairs = pair_lines(grid.lines, items)
  var found = List<Finding>()
  for at, pair in pairs {
    invariant every finding in found { not finding.is_an_empty_column }
    invariant if found.is_empty() {
      every k in 0..at {
        pairs[k] is :both(i, j) and keeps_line(grid.headings, grid.lines[i], items[j])
      }
    }

    match pair {
      :both(i, j) => found.append(differences(grid.headings, grid.lines[i], items[j], marks))
      :lost(i) => found.push(lost(grid.lines[i], marks))
      :added(j) => found.push(added(items[j].line, marks))
    }
  }

  found
}

fn lost(line: GridLine, marks: Marks) -> Finding {
  match line {
    :plain(phrase) => marks.finding("The line {quoted(phrase.text)} is lost.", [phrase], [])
    :row(cells) => {
      row = cells.filter(cell => not cell.is_empty()).map(cell => cell.text).join(" | ")
      marks.finding("The row {quoted(row)} is lost.", cells, [])
    }
  }
}

fn added(line: Phrase, marks: Marks) -> Finding {
  marks.finding("The line {quoted(line.text)} is added.", [], [line])
}

fn differences(headings: [Phrase], line: GridLine, item: Item, marks: Marks) -> List<Finding> {
  claim result.is_empty() == keeps_line(headings, line, item)
  claim every finding in result { not finding.is_an_empty_column }

  match line {
    :row(cells) => cell_findings(headings, cells, item.values, marks)
    :plain(phrase) if phrase.words == item.line.words => []
    :plain(phrase) => {
      [marks.finding(line_change(phrase, item.line), [phrase], [item.line])]
    }
  }
}

fn cell_findings(
  headings: [Phrase],
  cells: [Phrase],
  values: [Value],
  marks: Marks,
) -> List<Finding> {
  claim result.is_empty() == every column in 0..headings.size { keeps_cell(cells, values, column) }
  claim every finding in result { not finding.is_an_empty_column }

  var found = List<Finding>()
  for column, heading in headings {
    invariant found.is_empty() == every at in 0..column { keeps_cell(cells, values, at) }
    invariant every finding in found { not finding.is_an_empty_column }

    cell = cells.get(column) else Phrase {}
    given = values.filter(value => value.column == column).map(value => value.phrase)
    if matches(cell, given) { continue }
    text = "{place(cells, heading)}, {what_became_of(cell, given)}."
    found.push(marks.finding(text, [cell], given))
  }

  found
}

fn matches(cell: Phrase, given: [Phrase]) -> Bool {
  match given {
    [] => cell.is_empty()
    [value] => value.words == cell.words
      or (value.words.strip_prefix(cell.words) is some([last]) and is_separator(last))
    else => false
  }
}

// ## Wording

fn place(cells: [Phrase], heading: Phrase) -> Text {
  first = cells.first_where(cell => not cell.is_empty()) else panic("empty rows are ignored")
  column = if heading.is_empty() { "in the first column" } else { "under {quoted(heading.text)}" }
  "In row {quoted(first.text)}, {column}"
}

// The same text can have different words, since whether a • or a dash is a bullet depends on the
// rest of its passage. A table's key "• With food" has three words, and in a list it has two.
fn line_change(was: Phrase, now: Phrase) -> Text {
  (printed, typed) = (quoted(was.text), quoted(now.text))
  if printed != typed { return "The line {printed} became {typed}." }
  "The line {printed} has a • or a dash that's a word in one passage, and a bullet in the other."
}

fn what_became_of(cell: Phrase, given: [Phrase]) -> Text {
  wordings = given.map(value => without_separator(value, cell))
  (was, now) = (quoted(cell.text), wordings.map(it => quoted(it)).join(" and "))
  if given.size > 1 {
    "{if cell.is_empty() { "the empty cell" } else { was }} is given more than once, as {now}"
  } else if cell.is_empty() {
    "{now} is given, but the cell was empty"
  } else if wordings.all(it => it.is_empty()) {
    "{was} is missing"
  } else {
    "{was} became {now}"
  }
}

// A closing mark that the cell has too is left on, so that it doesn't seem to have been lost.
fn without_separator(value: Phrase, cell: Phrase) -> Text {
  last = value.words.last() else return ""
  if not is_separator(last) or cell.words.last() == last { return value.text }
  value.text[..value.text.size - last.size].trim()
}

fn quoted(text: Str) -> Text { "“{unicode.trim(text).words().list().join(" ")}”" }

// ## Footnote marks

// The superscript numerals that open a table's plain lines. Any other is a power, as in m².
data Marks { numerals: Set<Text> }

fn Marks.new(grid: Grid) -> Marks {
  var numerals = Set<Text>()
  for line in grid.lines {
    :plain(phrase) = line else continue
    opening = phrase.words[0]
    if superscripts(opening).first() is some(numeral) and opening.starts_with(numeral) {
      _ = numerals.add(numeral)
    }
  }

  Marks { numerals }
}

// Each whole run of superscript digits, so that ¹² isn't taken for ¹.
fn superscripts(word: Str) -> List<Text> {
  var runs = List<Text>(), is_in_a_run = false
  for c in word.chars {
    is_superscript = c is '⁰' | '¹' | '²' | '³' | '⁴'..='⁹'
    if is_superscript and not is_in_a_run { runs.push("") }
    if is_superscript { runs[runs.size - 1].push_char(c) }
    is_in_a_run = is_superscript
  }

  runs
}

fn Marks.found_in(self, phrases: [Phrase]) -> List<Text> {
  var found = List<Text>()
  for word in phrases.flat_map(phrase => phrase.words) {
    found.append(superscripts(word).filter(numeral => @numerals.has(numeral)))
    for c in word.chars {
      if is_footnote_mark(c) { found.push("{c}") }
    }
  }

  found.sorted()
}

fn Marks.finding(self, take text: Text, was: [Phrase], now: [Phrase]) -> Finding {
  Finding { text, is_footnote: @found_in(was) != @found_in(now) }
}

// ## For the claims

pub spec fn is_faithful(grid: Grid, items: [Item]) -> Bool {
  keeps_every_line(grid, items)
    and every column, heading in grid.headings { heading.is_empty() or is_labelled(items, column) }
}

// The list has a line for each of the table's, in the same order, and no other.
pub spec fn keeps_every_line(grid: Grid, items: [Item]) -> Bool {
  items.size == grid.lines.size
    and every at, line in grid.lines { keeps_line(grid.headings, line, items[at]) }
}

spec fn keeps_line(headings: [Phrase], line: GridLine, item: Item) -> Bool {
  match line {
    :plain(phrase) => item.line.words == phrase.words
    :row(cells) => every column in 0..headings.size { keeps_cell(cells, item.values, column) }
  }
}

spec fn keeps_cell(cells: [Phrase], values: [Value], column: Int) -> Bool {
  printed: [Text] = if column < cells.size { cells[column].words } else { [] }
  given = values.filter(value => value.column == column)
  if given.is_empty() { return printed.is_empty() }
  typed = given[0].phrase.words
  given.size == 1
    and (typed == printed
      or (typed.size == printed.size + 1
        and typed[..printed.size] == printed
        and typed[printed.size] is "." | "," | ";"))
}

spec fn is_labelled(items: [Item], column: Int) -> Bool {
  any item in items {
    not item.is_plain and any value in item.values { value.is_labelled and value.column == column }
  }
}

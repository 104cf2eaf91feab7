// A table's text read as headings, rows and plain lines, for drafting a list and for checking one.
import unicode
import ./lines { read_lines }
import ./token { Token, words_of }

// Some words, and the text that they were read from.
pub data Phrase { words: List<Text> = [], text: Text = "" }

pub fn Phrase.is_empty(self) -> Bool { @words.is_empty() }

// A row may have fewer cells than there are headings, or more that are empty.
pub type GridLine = plain(Phrase) | row(List<Phrase>)

// Here columns count from 0. Only the first can have words and no heading.
pub data Grid { headings: List<Phrase>, lines: List<GridLine> }

pub fn Grid.is_empty_column(self, column: Int) -> Bool {
  not @lines.any(line => line is :row(cells) and cells.get(column)?.is_empty() == false)
}

// Why a table can't be drafted, or a list checked against it, without guessing.
pub type Doubt = no_rows | repeated_heading(Text) | no_heading(column: Int) | no_labels

pub fn Doubt.reason(self) -> Text {
  match self {
    :no_rows => "The table has no rows of cells under its headings."
    :repeated_heading(heading) => "The table repeats the heading “{heading}”."
    :no_heading(column) => "The table has words with no heading, in column {column + 1}."
    :no_labels => "The list has no labels to check. A label is a heading and then a colon."
  }
}

pub fn read_grid(text: Str) -> Grid fails Doubt {
  var grid = Grid { headings: [], lines: [] }
  for line in read_lines(text) {
    if not line.tokens.any(token => token.kind is :word) { continue }
    if line.shape is not :row {
      grid.lines.push(:plain(Phrase { words: words_of(line.tokens), text: line.text }))
    } else if grid.headings.is_empty() {
      grid.headings = cells_of(line.text, line.tokens)
    } else {
      grid.lines.push(:row(cells_of(line.text, line.tokens)))
    }
  }

  grid.check_shape()
  grid
}

// A cell's text is cut from the line, so that a draft keeps a no-break space in it.
fn cells_of(typed: Str, line: [Token]) -> List<Phrase> {
  has_bullet = line.any(token => token.kind is :bullet)
  (before, after) = typed.cut_text("•")
  body = if has_bullet and after is some(rest) { "{before}{rest}" } else { "{typed}" }
  texts = body.replace("\t", "|").split('|').list().map(text => "{unicode.trim(text)}")
  cells = line.split_where(token => token.kind is :bar | :tab)
  List.filled_by(cells.size, at => Phrase { words: words_of(cells[at]), text: texts[at] })
}

fn Grid.check_shape(self) {
  if not @lines.any(line => line is :row(_)) { fail Doubt.no_rows }
  var seen = Set<List<Text>>()
  for heading in @headings {
    if heading.is_empty() { continue }
    if not seen.add(heading.words) { fail Doubt.repeated_heading(heading.text) }
  }

  for line in @lines {
    :row(cells) = line else continue
    for column, cell in cells {
      has_heading = @headings.get(column) is some(heading) and not heading.is_empty()
      if column > 0 and not has_heading and not cell.is_empty() { fail Doubt.no_heading(column) }
    }
  }
}

// Drafts a list from a table, with a line for each row and a label before each cell.
import ./findings { Finding, all_findings, keeps_every_line }
import ./grid { Doubt, Grid, GridLine, Phrase, read_grid }
import ./labels { read_items }
import ./lines { words }
import ./passage { PassageText }

const most_bytes_in_a_passage = 4 * 10_000

pub type Refusal = doubtful(Doubt) | too_long | misread(Finding) | loses_a_word

pub fn Refusal.reason(self) -> Text {
  match self {
    :doubtful(doubt) => doubt.reason()
    :too_long => "It would be too long, since a passage has up to 10,000 characters."
    :misread(finding) =>
      "It wouldn't pass the cell check, as when a cell holds a label. {finding.text}"
    :loses_a_word =>
      "It would lose a word, as when a • or a dash opens a line and is read as a bullet."
  }
}

pub fn draft_list(printed: Str) -> PassageText fails Refusal {
  claim if succeeds { reads_back(printed, result) }

  grid = read_grid(printed) catch doubt { fail Refusal.doubtful(doubt) }
  draft = write_list(grid)
  if words(draft) != grid.lines.flat_map(line => line_words(grid.headings, line)) {
    fail Refusal.loses_a_word
  }

  found = all_findings(grid, read_items(grid, draft))
  if found.first_where(it => not it.is_an_empty_column) is some(finding) {
    fail Refusal.misread(finding)
  }

  draft
}

fn write_list(grid: Grid) -> PassageText fails Refusal {
  var text = ""
  for line in grid.lines {
    if not text.is_empty() { text.add("\n") }
    text.add(line_text(grid.headings, line))

    // A long heading over many rows would otherwise be copied into megabytes first.
    if text.size > most_bytes_in_a_passage { fail Refusal.too_long }
  }

  PassageText.of(text) else fail Refusal.too_long
}

fn line_text(headings: [Phrase], line: GridLine) -> Text fails Refusal {
  cells = match line {
    :plain(phrase) => return keeping_ticks("", phrase.text, phrase.words)
    :row(cells) => cells
  }

  body = pieces(headings, cells).map(piece => piece.text).join(" ")

  // A first cell with no label may open with a tick. No bullet can come before a •, so the item's
  // own would be read as a word. In "• • mild" the tick is then read as the bullet.
  if body.starts_with("•") { fail Refusal.loses_a_word }
  keeping_ticks("• ", body, line_words(headings, line))
}

fn keeping_ticks(bullet: Str, body: Str, printed: [Text]) -> Text {
  if words("{bullet}{body}") == printed { "{bullet}{body}" } else { "{bullet}{closed_up(body)}" }
}

// After a space, a tick would count as a bullet, and could be deleted without the editor.
fn closed_up(body: Str) -> Text {
  var text = "", spaces = ""
  for c in body.chars {
    if c.is_space() {
      spaces.push_char(c)
      continue
    }

    if c != '•' { text.add(spaces) }
    text.push_char(c)
    spaces.clear()
  }

  text
}

fn line_words(headings: [Phrase], line: GridLine) -> List<Text> {
  match line {
    :plain(phrase) => phrase.words
    :row(cells) => pieces(headings, cells).flat_map(piece => piece.words)
  }
}

// Each label and each cell, with the mark that follows it.
fn pieces(headings: [Phrase], cells: [Phrase]) -> List<Phrase> {
  last = cells.find_last_where(cell => not cell.is_empty())
  var found = List<Phrase>()
  for column, cell in cells {
    if cell.is_empty() { continue }
    if not headings[column].is_empty() { found.push(followed_by(headings[column], ":")) }
    is_closed = column == last or cell.words.last() == "."
    found.push(if is_closed { copy cell } else { followed_by(cell, ";") })
  }

  found
}

fn followed_by(phrase: Phrase, mark: Text) -> Phrase {
  Phrase { words: phrase.words + [copy mark], text: phrase.text + mark }
}

spec fn reads_back(printed: Str, draft: Str) -> Bool {
  grid = read_grid(printed) catch _ { return false }
  keeps_every_line(grid, read_items(grid, draft))
}

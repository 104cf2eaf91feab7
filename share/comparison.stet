// Lays out the two passages as figures, with a numbered callout on each run of words that was lost
// from the first, added to the second, or moved to another column, and on the words after each join
// or split of a row.
import ./changes { Change, PassageChanges, changes_between }
import ./lines { tokens }
import ./passage { Departure, Kind, Passage }
import ./places { Seam }
import ./token { Token, is_footnote_mark }

// It has a change to its words, or a seam just before them, or both.
pub data Callout { key number: Int, change: Change?, seam: Seam?, text: Text, word_count: Int }

// A run of text within one cell. All of it is under the same callout, or under none.
pub data Span { text: Text, follows_space: Bool, callout: Callout? }

// Only a table's lines have more than one cell, and only a list's have a bullet apart from their
// spans.
pub data Line { cells: List<List<Span>> = [], has_bullet: Bool = false }

pub data Figure { kind: Kind, lines: List<Line>, callouts: List<Callout> }
pub data Comparison { original: Figure, replacement: Figure }

pub fn compare(departure: Departure) -> Comparison {
  found = changes_between(departure.original.text, departure.replacement.text)
  original = draw(departure.original, found.original, 1)
  replacement = draw(departure.replacement, found.replacement, original.callouts.size + 1)
  Comparison { original, replacement }
}

pub fn without_callouts(passage: Passage) -> Figure { draw(passage, PassageChanges {}, 1) }

pub fn Comparison.callouts(self) -> List<Callout> { @original.callouts + @replacement.callouts }

pub fn Figure.lost_or_added_count(self) -> Int {
  @callouts.filter(it => it.change is some(:lost | :added)).sum(it => it.word_count)
}

pub fn Figure.moved_count(self) -> Int {
  @callouts.filter(it => it.change is some(:moved(_, _))).sum(it => it.word_count)
}

pub fn Figure.seam_count(self, seam: Seam) -> Int { @callouts.count(it => it.seam == seam) }

pub fn Callout.has_footnote_mark(self) -> Bool { @text.chars.any(c => is_footnote_mark(c)) }

// Neighboring tokens that all have the same change, or none. Only the first can follow a seam.
data Run { tokens: List<Token>, change: Change?, seam: Seam? }

fn draw(passage: Passage, changes: PassageChanges, first_number: Int) -> Figure {
  var figure = Figure { kind: passage.kind, lines: [], callouts: [] }
  var line = Line {}, spans = List<Span>()
  for run in runs(passage.text, changes) {
    match (run.tokens[0].kind, passage.kind) {
      (:line_break, _) => figure.add_line(replace(edit line, Line {}), replace(edit spans, []))
      (:bar | :tab, :table) => line.cells.push(replace(edit spans, []))
      (:tab, _) => {}
      (:bullet, :list | :numbered_list) if spans.is_empty() => line.has_bullet = true
      else => spans.push(figure.span_for(run, first_number))
    }
  }

  figure.add_line(line, spans)
  figure
}

// Each token of layout gets a run to itself, so no callout crosses a cell's edge.
fn runs(text: Str, changes: PassageChanges) -> List<Run> {
  var found = List<Run>(), position = 0
  for token in tokens(text) {
    is_word = token.kind is :word
    change: Change? = if is_word { changes.words.get(position) } else { none }
    seam: Seam? = if is_word { changes.seams.get(position) } else { none }
    if is_word { position += 1 }
    continues = is_word
      and seam is none
      and found.last() is some(last)
      and last.tokens[0].kind is :word
      and last.change == change
    if not continues { found.push(Run { tokens: [], change, seam }) }
    found[found.size - 1].tokens.push(token)
  }

  found
}

// A blank line isn't drawn.
fn Figure.add_line(edit self, take line: Line, take last_cell: List<Span>) {
  if line.cells.is_empty() and last_cell.is_empty() { return }
  @lines.push(Line { ..line, cells: line.cells + [last_cell] })
}

// This adds the run's callout, if it needs one.
fn Figure.span_for(edit self, run: Run, first_number: Int) -> Span {
  var text = ""
  for token in run.tokens {
    if token.follows_space and not text.is_empty() { text.add(" ") }
    text.add(token.text)
  }

  follows_space = run.tokens[0].follows_space
  if run.change is none and run.seam is none { return Span { text, follows_space, callout: none } }

  number = first_number + @callouts.size
  callout = Callout {
    number,
    change: run.change,
    seam: run.seam,
    text,
    word_count: run.tokens.size,
  }

  @callouts.push(callout)
  Span { text, follows_space, callout }
}

// Lays out the two passages as figures, with a numbered callout on each run of words that was lost
// from the first or added to the second.
import diff
import ./passage { Departure, Kind, Passage, Token, is_footnote_mark, tokens, words }

pub type Change = lost | added

pub data Callout { key number: Int, change: Change, text: Text, word_count: Int }

// A run of text within one cell. All of it is under the same callout, or under none.
pub data Span { text: Text, follows_space: Bool, callout: Int? }

// Only a table's lines have more than one cell.
pub data Line { cells: List<List<Span>> }

pub data Figure { kind: Kind, change: Change, lines: List<Line>, callouts: List<Callout> }
pub data Comparison { original: Figure, replacement: Figure }

pub fn compare(departure: Departure) -> Comparison {
  (before, after) = (words(departure.original.text), words(departure.replacement.text))
  var lost = Set<Int>(), added = Set<Int>()
  for change in diff.items(before, after) {
    match change {
      :removed(at) => _ = lost.add(at)
      :added(at) => _ = added.add(at)
      :same(_, _) => {}
    }
  }

  original = draw(departure.original, :lost, lost, 1)
  replacement = draw(departure.replacement, :added, added, original.callouts.size + 1)
  Comparison { original, replacement }
}

pub fn Comparison.callouts(self) -> List<Callout> { @original.callouts + @replacement.callouts }

pub fn Figure.changed_word_count(self) -> Int { @callouts.sum(callout => callout.word_count) }

pub fn Callout.has_footnote_mark(self) -> Bool { @text.chars.any(c => is_footnote_mark(c)) }

// Neighboring tokens that are all changed words, or that have none.
data Run { tokens: List<Token>, is_changed: Bool }

// `changed` has the positions of the words to call out.
fn draw(passage: Passage, change: Change, changed: Set<Int>, first_number: Int) -> Figure {
  var figure = Figure { kind: passage.kind, change, lines: [], callouts: [] }
  var cells = List<List<Span>>(), spans = List<Span>()
  for run in runs(passage.text, changed) {
    match (run.tokens[0].kind, passage.kind) {
      (:line_break, _) => figure.add_line(replace(edit cells, []), replace(edit spans, []))
      (:bar | :tab, :table) => cells.push(replace(edit spans, []))
      (:tab, _) => {}
      (:bullet, :list | :numbered_list) if spans.is_empty() => {}  // The list draws its own.
      else => spans.push(figure.span_for(run, first_number))
    }
  }

  figure.add_line(cells, spans)
  figure
}

// Each token of layout gets a run to itself, so no callout crosses a cell's edge.
fn runs(text: Str, changed: Set<Int>) -> List<Run> {
  var found = List<Run>(), position = 0
  for token in tokens(text) {
    is_word = token.kind is :word
    is_changed = is_word and changed.has(position)
    if is_word { position += 1 }
    continues = is_word
      and found.last() is some(last)
      and last.tokens[0].kind is :word
      and last.is_changed == is_changed
    if not continues { found.push(Run { tokens: [], is_changed }) }
    found[found.size - 1].tokens.push(token)
  }

  found
}

// A blank line isn't drawn.
fn Figure.add_line(edit self, take cells: List<List<Span>>, take last_cell: List<Span>) {
  if cells.is_empty() and last_cell.is_empty() { return }
  @lines.push(Line { cells: cells + [last_cell] })
}

// This adds the run's callout, if it needs one.
fn Figure.span_for(edit self, run: Run, first_number: Int) -> Span {
  var text = ""
  for token in run.tokens {
    if token.follows_space and not text.is_empty() { text.add(" ") }
    text.add(token.text)
  }

  follows_space = run.tokens[0].follows_space
  if not run.is_changed { return Span { text, follows_space, callout: none } }

  number = first_number + @callouts.size
  @callouts.push(Callout { number, change: @change, text, word_count: run.tokens.size })
  Span { text, follows_space, callout: number }
}

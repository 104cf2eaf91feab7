// Which of a list's lines stands for which of a table's.
import diff
import ./grid { GridLine }
import ./labels { Item }

// These hold positions among the table's lines and among the list's.
pub type Pair = both(Int, Int) | lost(Int) | added(Int)

// Every line of each comes once, in order.
pub fn pair_lines(lines: [GridLine], items: [Item]) -> List<Pair> {
  // Whatever the anchors are, no line is skipped unless one is reported as left over.
  claim if result.all(pair => pair is :both(_, _)) {
    result.size == lines.size
      and result.size == items.size
      and every at, pair in result { pair == :both(at, at) }
  }

  anchors = best_anchors(lines.map(line => line_outline(line)), items.map(it => item_outline(it)))
  var pairs = List<Pair>(), i = 0, j = 0
  while i < lines.size or j < items.size {
    invariant 0 <= i <= lines.size and 0 <= j <= items.size
    invariant if pairs.all(pair => pair is :both(_, _)) {
      i == pairs.size and j == pairs.size and every at, pair in pairs { pair == :both(at, at) }
    }

    // An anchored line waits for its partner, and the others are paired in turn.
    (line_waits, item_waits) = (anchors.lines.has(i), anchors.items.has(j))
    if j == items.size or (i < lines.size and item_waits and not line_waits) {
      pairs.push(:lost(i))
      i += 1
    } else if i == lines.size or (line_waits and not item_waits) {
      pairs.push(:added(j))
      j += 1
    } else {
      pairs.push(:both(i, j))
      i += 1
      j += 1
    }
  }

  pairs
}

// What a line is recognized by. A plain line is all one first cell, and a row's cells have lost
// their closing separators.
data Outline { is_plain: Bool, first: List<Text>, others: List<(Int, List<Text>)> = [] }

fn line_outline(line: GridLine) -> Outline {
  cells = match line {
    :plain(phrase) => return Outline { is_plain: true, first: phrase.words }
    :row(cells) => cells
  }

  all = List.filled_by(cells.size, column => (column, stem(cells[column].words)))
  Outline { is_plain: false, first: all[0].1, others: later_columns(all) }
}

fn item_outline(item: Item) -> Outline {
  if item.is_plain { return Outline { is_plain: true, first: item.line.words } }

  // Where a line opens with a stray "1.", its labelled value says more.
  firsts = item.values.filter(it => it.column == 0).sorted_by(it => not it.is_labelled)
  first: List<Text> = if firsts.first() is some(value) { stem(value.phrase.words) } else { [] }
  all = item.values.map(value => (value.column, stem(value.phrase.words)))
  Outline { is_plain: false, first, others: later_columns(all) }
}

fn later_columns(all: [(Int, List<Text>)]) -> List<(Int, List<Text>)> {
  all.filter(((column, words)) => column > 0 and not words.is_empty()).sorted_by(it => it.0)
}

fn stem(words: [Text]) -> List<Text> {
  last = words.find_last_where(word => not labels.is_separator(word)) else return []
  words[..last + 1].list()
}

// The lines on each side whose first cells agree.
data Anchors { lines: Set<Int> = Set(), items: Set<Int> = Set() }

// Where first cells repeat, a diff of those alone may keep the wrong row, and blame each one after
// it. So this also tries starting from the lines that agree throughout.
fn best_anchors(lines: [Outline], items: [Outline]) -> Anchors {
  by_first_cells = by_first_cells_within(Anchors {}, lines, items)
  by_whole_lines = by_first_cells_within(kept(diff.items(lines, items)), lines, items)
  if by_whole_lines.lines.size < by_first_cells.lines.size {
    by_first_cells
  } else {
    by_whole_lines
  }
}

fn by_first_cells_within(fixed: Anchors, lines: [Outline], items: [Outline]) -> Anchors {
  kept(diff.items(first_cells(lines, fixed.lines), first_cells(items, fixed.items)))
}

// Each fixed line, and each stretch between them, gets a number that keeps it from the others.
fn first_cells(outlines: [Outline], fixed: Set<Int>) -> List<(Int, Bool, List<Text>)> {
  var found = List<(Int, Bool, List<Text>)>(), stretch = 0
  for at, outline in outlines {
    if fixed.has(at) { stretch += 1 }
    found.push((stretch, outline.is_plain, outline.first))
    if fixed.has(at) { stretch += 1 }
  }

  found
}

fn kept(changes: [diff.ItemChange]) -> Anchors {
  var anchors = Anchors {}
  for change in changes {
    :same(line, item) = change else continue
    _ = anchors.lines.add(line)
    _ = anchors.items.add(item)
  }

  anchors
}

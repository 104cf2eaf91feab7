// Which words of two passages are called out.
import diff
import ./passage { Gap, Place, Seam, places, seam_between, words }

pub type Change = lost | added | moved(from: Int, to: Int)

// Each Map is by a word's position in its passage. A seam is at the first word after it that both
// passages keep.
pub data Marks { words: Map<Int, Change> = Map(), seams: Map<Int, Seam> = Map() }
pub data Changes { original: Marks = Marks {}, replacement: Marks = Marks {} }

data Wording { words: List<Text>, places: List<Place> }

fn Wording.new(text: Str) -> Wording { Wording { words: words(text), places: places(text) } }

// Each word in a column, with its row.
type Column = List<(Int, Text)>

fn Wording.by_column(self) -> List<Column> {
  var columns = List<Column>()
  for at, place in @places {
    while columns.size < place.column { columns.push([]) }
    columns[place.column - 1].push((place.row, @words[at]))
  }

  columns
}

fn first_words(columns: [Column]) -> List<Text> {
  columns.map(column => if column.first() is some((_, word)) { word } else { "" })
}

// Each word, with its column's tag if that has one.
fn Wording.tagged(self, tags: Map<Int, Int>) -> List<(Text, Int?)> {
  List.filled_by(@words.size, at => (copy @words[at], tags.get(@places[at].column)))
}

pub fn changes_between(original: Str, replacement: Str) -> Changes {
  (before, after) = (Wording(original), Wording(replacement))
  var best = from_diff(before, after, diff.items(before.words, after.words))
  if best.moved_count() == 0 { return best }

  // Where a row repeats a value, the diff may keep the wrong one, which then seems to have moved.
  // So this also tries matching the columns first, by all of their words and by their headings.
  (was, now) = (before.by_column(), after.by_column())
  for columns in [diff.items(was, now), diff.items(first_words(was), first_words(now))] {
    other = within_columns(before, after, columns)
    if (other.lost_count(), other.moved_count()) < (best.lost_count(), best.moved_count()) {
      best = other
    }
  }

  best
}

fn Changes.lost_count(self) -> Int { @original.words.count((_, change) => change is :lost) }

fn Changes.moved_count(self) -> Int { @original.words.size - @lost_count() }

// A word in a matched column can be kept only in that column's match.
fn within_columns(before: Wording, after: Wording, columns: [diff.ItemChange]) -> Changes {
  var was_matched = Map<Int, Int>(), now_matched = Map<Int, Int>()
  for pair, column in columns {
    if column is :same(was, now) {
      was_matched[was + 1] = pair
      now_matched[now + 1] = pair
    }
  }

  from_diff(before, after, diff.items(before.tagged(was_matched), after.tagged(now_matched)))
}

// A word that both passages keep, with its position and its place in each.
data Kept { was_at: Int, now_at: Int, was: Place, now: Place }

fn from_diff(before: Wording, after: Wording, items: [diff.ItemChange]) -> Changes {
  var found = Changes {}, kept = List<Kept>()
  for change in items {
    match change {
      :removed(at) => found.original.words[at] = :lost
      :added(at) => found.replacement.words[at] = :added
      :same(was_at, now_at) => {
        (some(was), some(now)) = (before.places.get(was_at), after.places.get(now_at)) else continue
        kept.push(Kept { was_at, now_at, was, now })
      }
    }
  }

  has_same_words = found.original.words.is_empty() and found.replacement.words.is_empty()
  whole = if has_same_words { Set<Int>() } else { whole_columns(kept) }
  for word in kept {
    (from, to) = (word.was.column, word.now.column)
    if from == to or whole.has(from) { continue }
    found.original.words[word.was_at] = :moved(from, to)
    found.replacement.words[word.now_at] = :moved(from, to)
  }

  for at in 1..kept.size {
    (last, word) = (kept[at - 1], kept[at])
    seam = seam_between(Gap(last.was, word.was), Gap(last.now, word.now)) else continue
    found.original.seams[word.was_at] = seam
    found.replacement.seams[word.now_at] = seam
  }

  found
}

// The original's columns whose words stay together, and aren't mixed with another column's. A dose
// that lands under another heading hasn't shifted whole, even if it's all that its column kept.
fn whole_columns(kept: [Kept]) -> Set<Int> {
  var targets = Map<Int, Set<Int>>(), sources = Map<Int, Set<Int>>()
  for word in kept {
    _ = targets.get_or_insert(word.was.column, Set()).add(word.now.column)
    if word.was.spans_the_table and word.now.spans_the_table { continue }
    _ = sources.get_or_insert(word.now.column, Set()).add(word.was.column)
  }

  var whole = Set<Int>()
  for word in kept {
    (from, to) = (word.was.column, word.now.column)
    if targets.get(from)?.size == 1 and sources.get(to)?.size == 1 { _ = whole.add(from) }
  }

  whole
}

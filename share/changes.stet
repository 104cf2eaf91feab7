// Which words of two passages are called out.
import diff
import ./lines { words }
import ./places { Gap, Place, Seam, places, seam_between }

pub type Change = lost | added | moved(from: Int, to: Int)

// Each Map is by a word's position in its passage. A seam is at the first word after it that both
// passages keep.
pub data Marks { words: Map<Int, Change> = Map(), seams: Map<Int, Seam> = Map() }
pub data Changes { original: Marks = Marks {}, replacement: Marks = Marks {} }

data Wording { words: List<Text>, places: List<Place> }

fn Wording.new(text: Str) -> Wording { Wording { words: words(text), places: places(text) } }

// Each word in a column, with its line.
type Column = List<(Int, Text)>

fn Wording.by_column(self) -> List<Column> {
  var columns = List<Column>()
  for at, place in @places {
    while columns.size < place.column { columns.push([]) }
    columns[place.column - 1].push((place.line, @words[at]))
  }

  columns
}

fn first_words(columns: [Column]) -> List<Text> {
  columns.map(column => if column.first() is some((_, word)) { word } else { "" })
}

// The words on each line that has any, each with its column.
fn Wording.by_line(self) -> List<List<(Int, Text)>> {
  all = List.filled_by(@words.size, at => (@places[at].line, (@places[at].column, copy @words[at])))
  all.chunks_by(it => it.0).map(line => line.map(it => it.1))
}

// Each word, with its column's tag if that has one.
fn Wording.tagged(self, tags: Map<Int, Int>) -> List<(Text, Int?)> {
  List.filled_by(@words.size, at => (copy @words[at], tags.get(@places[at].column)))
}

// The words that both passages keep, by their positions in each, in order.
type Pairs = List<(Int, Int)>

fn kept_by(items: [diff.ItemChange]) -> Pairs {
  items.filter_map(item => if item is :same(was, now) { some((Int(was), Int(now))) } else { none })
}

fn swapped(pairs: Pairs) -> Pairs { pairs.map(((first, second)) => (second, first)) }

pub fn changes_between(original: Str, replacement: Str) -> Changes {
  (before, after) = (Wording(original), Wording(replacement))
  by_words = kept_by(diff.items(before.words, after.words))
  var best = keeping(before, after, by_words)
  if best.counts() is (_, 0, 0) { return best }

  // Where a table repeats a value, the diff may keep the wrong one, which then seems to have moved,
  // or to have joined another row. So this also tries matching the columns first, by all of their
  // words and by their headings, and matching the lines first.
  (was, now) = (before.by_column(), after.by_column())
  for pairs in [
    by_words,
    within_columns(before, after, diff.items(was, now)),
    within_columns(before, after, diff.items(first_words(was), first_words(now))),
    within_lines(before.by_line(), after.by_line()),
  ] {
    tidied = swapped(gathered(after, before, swapped(gathered(before, after, pairs))))
    for other in [keeping(before, after, pairs), keeping(before, after, tidied)] {
      if other.counts() < best.counts() { best = other }
    }
  }

  best
}

// The words lost, the words moved, and the seams.
fn Changes.counts(self) -> (Int, Int, Int) {
  lost = @original.words.count((_, change) => change is :lost)
  (lost, @original.words.size - lost, @original.seams.size)
}

// A word in a matched column can be kept only in that column's match.
fn within_columns(before: Wording, after: Wording, columns: [diff.ItemChange]) -> Pairs {
  var was_matched = Map<Int, Int>(), now_matched = Map<Int, Int>()
  for pair, column in columns {
    if column is :same(was, now) {
      was_matched[was + 1] = pair
      now_matched[now + 1] = pair
    }
  }

  kept_by(diff.items(before.tagged(was_matched), after.tagged(now_matched)))
}

// A word can be kept only on its line's match. Equal lines are matched, and the others in turn
// between those.
fn within_lines(before: [List<(Int, Text)>], after: [List<(Int, Text)>]) -> Pairs {
  var was = List<(Int, (Int, Text))>(), now = List<(Int, (Int, Text))>(), was_tag = 0, now_tag = 0
  for line in diff.items(before, after) {
    if line is :same(_, _) {
      was_tag = max(was_tag, now_tag)
      now_tag = was_tag
    }

    if line is :same(at, _) | :removed(at) {
      was.append(before[at].map(word => (was_tag, copy word)))
      was_tag += 1
    }

    if line is :same(_, at) | :added(at) {
      now.append(after[at].map(word => (now_tag, copy word)))
      now_tag += 1
    }
  }

  kept_by(diff.items(was, now))
}

// Where a line of `to` keeps words from several lines of `from`, this takes them all from one
// instead, if one has them all. It starts at the end, so that each line makes room for the one
// before.
fn gathered(from: Wording, to: Wording, pairs: Pairs) -> Pairs {
  var found = Pairs()
  for line in reverse pairs.chunks_by(pair => to.places[pair.1].line) {
    end = found.last()?.0 else from.words.size
    var from_one = Pairs()
    for at in line[0].0..end {
      if from_one.size == line.size { break }
      if at > 0 and from.places[at].line != from.places[at - 1].line { from_one.clear() }
      (was, now) = line[from_one.size]
      is_in_its_column =
        [from.places[was].column, to.places[now].column].has(from.places[at].column)
      if is_in_its_column and from.words[at] == to.words[now] { from_one.push((at, now)) }
    }

    found.extend(if from_one.size == line.size { from_one.reversed() } else { line.reversed() })
  }

  found.reversed()
}

// A word that both passages keep, with its position and its place in each.
data Kept { was_at: Int, now_at: Int, was: Place, now: Place }

fn keeping(before: Wording, after: Wording, pairs: Pairs) -> Changes {
  var found = Changes {}, kept = List<Kept>(), next = (0, 0)
  for (was_at, now_at) in pairs + [(before.words.size, after.words.size)] {
    for at in next.0..was_at { found.original.words[at] = :lost }
    for at in next.1..now_at { found.replacement.words[at] = :added }
    next = (was_at + 1, now_at + 1)
    (some(was), some(now)) = (before.places.get(was_at), after.places.get(now_at)) else continue
    kept.push(Kept { was_at, now_at, was, now })
  }

  has_same_words = found.original.words.is_empty() and found.replacement.words.is_empty()
  whole = if has_same_words { Set<Int>() } else { whole_columns(kept) }
  for word in kept {
    (from, to) = (word.was.column, word.now.column)
    if from == to or whole.has(from) { continue }
    found.original.words[word.was_at] = :moved(from, to)
    found.replacement.words[word.now_at] = :moved(from, to)
  }

  for at in 1..kept.size {
    (last, word) = (kept[at - 1], kept[at])
    seam = seam_between(Gap(last.was, word.was), Gap(last.now, word.now)) else continue
    found.original.seams[word.was_at] = seam
    found.replacement.seams[word.now_at] = seam
  }

  found
}

// The original's columns whose words stay together, and aren't mixed with another column's. A dose
// that lands under another heading hasn't shifted whole, even if it's all that its column kept.
fn whole_columns(kept: [Kept]) -> Set<Int> {
  var targets = Map<Int, Set<Int>>(), sources = Map<Int, Set<Int>>()
  for word in kept {
    _ = targets.get_or_insert(word.was.column, Set()).add(word.now.column)
    if word.was.shape is :full_width and word.now.shape is :full_width { continue }
    _ = sources.get_or_insert(word.now.column, Set()).add(word.was.column)
  }

  var whole = Set<Int>()
  for word in kept {
    (from, to) = (word.was.column, word.now.column)
    if targets.get(from)?.size == 1 and sources.get(to)?.size == 1 { _ = whole.add(from) }
  }

  whole
}

// Which word of the replacement each word of the original was kept as. Where a table repeats a
// value there are several ways to tell, and changes.stet chooses among them.
import diff
import ./lines { read_lines, words_in }
import ./places { Place, places_in }

// `places` has one for each word, or is empty if the text has no cells.
pub data Wording { words: List<Text>, places: List<Place> }

pub fn Wording.new(text: Str) -> Wording {
  typed = read_lines(text)
  Wording { words: words_in(typed), places: places_in(typed) }
}

// A word that both passages keep, by its position in each. A list of these is in order.
pub data Match { was_at: Int, now_at: Int }

pub fn match_words(before: Wording, after: Wording) -> List<Match> {
  matches_in(diff.items(before.words, after.words))
}

fn matches_in(items: [diff.ItemChange]) -> List<Match> {
  items.filter_map(item => {
    :same(was_at, now_at) = item else return none
    Match { was_at, now_at }
  })
}

// The rest of this file is for two passages that both have cells. Its records are for the diff to
// compare, so a word is kept only where all of their fields agree.

// These match the columns first, by all of their words or by their headings, or the lines first.
pub fn other_matchings(before: Wording, after: Wording) -> List<List<Match>> {
  (was, now) = (before.by_column(), after.by_column())
  [
    within_columns(before, after, diff.items(was, now)),
    within_columns(before, after, diff.items(first_words(was), first_words(now))),
    within_lines(before.by_line(), after.by_line()),
  ]
}

// ## Columns first

data WordInColumn { line: Int, text: Text }
type Column = List<WordInColumn>

fn Wording.by_column(self) -> List<Column> {
  var columns = List<Column>()
  for at, place in @places {
    while columns.size < place.column { columns.push([]) }
    columns[place.column - 1].push(WordInColumn { line: place.line, text: @words[at] })
  }

  columns
}

fn first_words(columns: [Column]) -> List<Text> {
  columns.map(column => column.first()?.text else "")
}

// Two matched columns share a tag, so a word in one can be kept only in the other.
data ColumnTagged { tag: Int?, text: Text }

fn within_columns(before: Wording, after: Wording, columns: [diff.ItemChange]) -> List<Match> {
  var was_tags = Map<Int, Int>(), now_tags = Map<Int, Int>()
  for tag, column in columns {
    if column is :same(was, now) {
      was_tags[was + 1] = tag
      now_tags[now + 1] = tag
    }
  }

  matches_in(diff.items(before.tagged(was_tags), after.tagged(now_tags)))
}

fn Wording.tagged(self, tags: Map<Int, Int>) -> List<ColumnTagged> {
  List.filled_by(@words.size, at => ColumnTagged {
    tag: tags.get(@places[at].column),
    text: @words[at],
  })
}

// ## Lines first

data WordOnLine { column: Int, text: Text }
type Line = List<WordOnLine>

// A line with no words is left out.
fn Wording.by_line(self) -> List<Line> {
  var found = List<Line>()
  for at, place in @places {
    if at == 0 or place.line != @places[at - 1].line { found.push([]) }
    found[found.size - 1].push(WordOnLine { column: place.column, text: @words[at] })
  }

  found
}

// Two matched lines share a tag, so a word on one can be kept only on the other, in its own column.
data LineTagged { tag: Int, word: WordOnLine }

// Equal lines are matched, and the others in turn between those.
fn within_lines(before: [Line], after: [Line]) -> List<Match> {
  var was = List<LineTagged>(), now = List<LineTagged>(), was_tag = 0, now_tag = 0
  for line in diff.items(before, after) {
    if line is :same(_, _) {
      was_tag = max(was_tag, now_tag)
      now_tag = was_tag
    }

    if line is :same(at, _) | :removed(at) {
      was.append(before[at].map(word => LineTagged { tag: was_tag, word }))
      was_tag += 1
    }

    if line is :same(_, at) | :added(at) {
      now.append(after[at].map(word => LineTagged { tag: now_tag, word }))
      now_tag += 1
    }
  }

  matches_in(diff.items(was, now))
}

// ## Keeping each line together

// A line that's matched with parts of several others looks like a join or a split, though one of
// them may have all of its words. `gathered` mends only the lines of its second passage, so it's
// run once for false joins, and then with the passages swapped for false splits.
pub fn without_false_seams(before: Wording, after: Wording, matches: [Match]) -> List<Match> {
  without_joins = gathered(before, after, matches)
  swapped(gathered(after, before, swapped(without_joins)))
}

fn swapped(matches: [Match]) -> List<Match> {
  matches.map(it => Match { was_at: it.now_at, now_at: it.was_at })
}

// Where a line of `to` keeps words from several lines of `from`, this takes them all from one
// instead, if one has them all. It starts at the end, so that each line makes room for the one
// before.
fn gathered(from: Wording, to: Wording, matches: [Match]) -> List<Match> {
  var found = List<Match>()
  for line in reverse matches.chunks_by(it => to.places[it.now_at].line) {
    end = found.last()?.was_at else from.words.size
    var from_one = List<Match>()
    for at in line[0].was_at..end {
      if from_one.size == line.size { break }
      if at > 0 and from.places[at].line != from.places[at - 1].line { from_one.clear() }
      Match { was_at, now_at } = line[from_one.size]
      is_in_its_column =
        [from.places[was_at].column, to.places[now_at].column].has(from.places[at].column)
      if is_in_its_column and from.words[at] == to.words[now_at] {
        from_one.push(Match { was_at: at, now_at })
      }
    }

    found.extend(if from_one.size == line.size { from_one.reversed() } else { line.reversed() })
  }

  found.reversed()
}

// Which words of two passages are called out.
import diff
import ./passage { Place, places, words }

pub type Change = lost | added | moved(from: Int, to: Int)

// Each Map is by a word's position in its passage.
pub data Changes { original: Map<Int, Change>, replacement: Map<Int, Change> }

// A word that both passages keep, with its position and its place in each.
data Kept { was_at: Int, now_at: Int, was: Place, now: Place }

pub fn changes_between(original: Str, replacement: Str) -> Changes {
  (was_in, now_in) = (places(original), places(replacement))
  var found = Changes { original: Map(), replacement: Map() }, kept = List<Kept>()
  for change in diff.items(words(original), words(replacement)) {
    match change {
      :removed(at) => found.original[at] = :lost
      :added(at) => found.replacement[at] = :added
      :same(was_at, now_at) => {
        (some(was), some(now)) = (was_in.get(was_at), now_in.get(now_at)) else continue
        kept.push(Kept { was_at, now_at, was, now })
      }
    }
  }

  has_same_words = found.original.is_empty() and found.replacement.is_empty()
  whole = if has_same_words { Set<Int>() } else { whole_columns(kept) }
  for word in kept {
    (from, to) = (word.was.column, word.now.column)
    if from == to or whole.has(from) { continue }
    found.original[word.was_at] = :moved(from, to)
    found.replacement[word.now_at] = :moved(from, to)
  }

  found
}

// The original's columns whose words stay together, and aren't mixed with another column's. A dose
// that lands under another heading hasn't shifted whole, even if it's all that its column kept.
fn whole_columns(kept: [Kept]) -> Set<Int> {
  var targets = Map<Int, Set<Int>>(), sources = Map<Int, Set<Int>>()
  for word in kept {
    _ = targets.get_or_insert(word.was.column, Set()).add(word.now.column)
    if word.was.spans_the_table and word.now.spans_the_table { continue }
    _ = sources.get_or_insert(word.now.column, Set()).add(word.was.column)
  }

  var whole = Set<Int>()
  for word in kept {
    (from, to) = (word.was.column, word.now.column)
    if targets.get(from)?.size == 1 and sources.get(to)?.size == 1 { _ = whole.add(from) }
  }

  whole
}

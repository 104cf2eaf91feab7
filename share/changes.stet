// Which words of two passages are called out.
import ./matching { Match, Wording, match_words, other_matchings, without_false_seams }
import ./places { Gap, Place, Seam, seam_between }

pub type Change = lost | added | moved(from: Int, to: Int)

// Each Map is by a word's position in its passage. A seam is at the first word after it that both
// passages keep.
pub data Marks { words: Map<Int, Change> = Map(), seams: Map<Int, Seam> = Map() }
pub data Changes { original: Marks = Marks {}, replacement: Marks = Marks {} }

pub fn changes_between(original: Str, replacement: Str) -> Changes {
  (before, after) = (Wording(original), Wording(replacement))
  by_words = match_words(before, after)
  var best = keeping(before, after, by_words)
  if best.counts() is (_, 0, 0) { return best }

  // Where a table repeats a value, the diff may keep the wrong one, which then seems to have moved,
  // or to have joined another row. So this tries other ways too.
  for pairs in [by_words] + other_matchings(before, after) {
    tidied = without_false_seams(before, after, pairs)
    for other in [keeping(before, after, pairs), keeping(before, after, tidied)] {
      if other.counts() < best.counts() { best = other }
    }
  }

  best
}

// The words lost, the words moved, and the seams.
fn Changes.counts(self) -> (Int, Int, Int) {
  lost = @original.words.count((_, change) => change is :lost)
  (lost, @original.words.size - lost, @original.seams.size)
}

// A word that both passages keep, with its position and its place in each.
data Kept { was_at: Int, now_at: Int, was: Place, now: Place }

fn keeping(before: Wording, after: Wording, pairs: List<Match>) -> Changes {
  var found = Changes {}, kept = List<Kept>(), next = (0, 0)
  for Match { was_at, now_at } in pairs
      + [Match { was_at: before.words.size, now_at: after.words.size }] {
    for at in next.0..was_at { found.original.words[at] = :lost }
    for at in next.1..now_at { found.replacement.words[at] = :added }
    next = (was_at + 1, now_at + 1)
    (some(was), some(now)) = (before.places.get(was_at), after.places.get(now_at)) else continue
    kept.push(Kept { was_at, now_at, was, now })
  }

  has_same_words = found.original.words.is_empty() and found.replacement.words.is_empty()
  whole = if has_same_words { Set<Int>() } else { whole_columns(kept) }
  for word in kept {
    (from, to) = (word.was.column, word.now.column)
    if from == to or whole.has(from) { continue }
    found.original.words[word.was_at] = :moved(from, to)
    found.replacement.words[word.now_at] = :moved(from, to)
  }

  for at in 1..kept.size {
    (last, word) = (kept[at - 1], kept[at])
    seam = seam_between(Gap(last.was, word.was), Gap(last.now, word.now)) else continue
    found.original.seams[word.was_at] = seam
    found.replacement.seams[word.now_at] = seam
  }

  found
}

// The original's columns whose words stay together, and aren't mixed with another column's. A dose
// that lands under another heading hasn't shifted whole, even if it's all that its column kept.
fn whole_columns(kept: [Kept]) -> Set<Int> {
  var targets = Map<Int, Set<Int>>(), sources = Map<Int, Set<Int>>()
  for word in kept {
    _ = targets.get_or_insert(word.was.column, Set()).add(word.now.column)
    if word.was.shape is :full_width and word.now.shape is :full_width { continue }
    _ = sources.get_or_insert(word.now.column, Set()).add(word.was.column)
  }

  var whole = Set<Int>()
  for word in kept {
    (from, to) = (word.was.column, word.now.column)
    if targets.get(from)?.size == 1 and sources.get(to)?.size == 1 { _ = whole.add(from) }
  }

  whole
}

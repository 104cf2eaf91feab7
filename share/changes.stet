// Which words of two passages are called out.
import ./matching { Match, Wording, match_words, other_matchings, without_false_seams }
import ./places { Gap, Place, Seam, seam_between }

pub type Change = lost | added | moved(from: Int, to: Int)

// Each Map is by a word's position in its passage. A seam is at the first word after it that both
// passages keep.
pub data PassageChanges { words: Map<Int, Change> = Map(), seams: Map<Int, Seam> = Map() }

pub data Changes {
  original: PassageChanges = PassageChanges {},
  replacement: PassageChanges = PassageChanges {},
}

pub fn changes_between(original: Str, replacement: Str) -> Changes {
  (before, after) = (Wording(original), Wording(replacement))
  by_words = match_words(before, after)
  var best = changes_given(before, after, by_words)
  if best.cost() is Cost { moved: 0, seams: 0, .. } { return best }

  // Where a table repeats a value, the diff may keep the wrong one, which then seems to have moved,
  // or to have joined another row. So this tries other matchings, and takes the cheapest.
  for matches in [by_words] + other_matchings(before, after) {
    for candidate in [matches, without_false_seams(before, after, matches)] {
      other = changes_given(before, after, candidate)
      if other.cost() < best.cost() { best = other }
    }
  }

  best
}

// These are compared in order, so no word is called out as lost to spare a move or a seam. Added
// words need no count, since losing fewer means adding fewer.
data Cost { lost: Int, moved: Int, seams: Int }

Cost is Ordered

fn Changes.cost(self) -> Cost {
  lost = @original.words.count((_, change) => change is :lost)
  Cost { lost, moved: @original.words.size - lost, seams: @original.seams.size }
}

// All that's called out, if these are the words that were kept.
fn changes_given(before: Wording, after: Wording, matches: [Match]) -> Changes {
  var found = lost_and_added(before, after, matches)
  kept = kept_in_cells(before, after, matches)
  has_same_words = found.original.words.is_empty() and found.replacement.words.is_empty()
  found.add_moves(kept, if has_same_words { Set<Int>() } else { whole_columns(kept) })
  found.add_seams(kept)
  found
}

fn lost_and_added(before: Wording, after: Wording, matches: [Match]) -> Changes {
  var found = Changes {}, next = Match { was_at: 0, now_at: 0 }
  end = Match { was_at: before.words.size, now_at: after.words.size }
  for Match { was_at, now_at } in matches + [end] {
    for at in next.was_at..was_at { found.original.words[at] = :lost }
    for at in next.now_at..now_at { found.replacement.words[at] = :added }
    next = Match { was_at: was_at + 1, now_at: now_at + 1 }
  }

  found
}

// A word that both passages keep, with its position and its place in each.
data Kept { was_at: Int, now_at: Int, was: Place, now: Place }

// This is empty unless both passages have cells, so only then can there be moves or seams.
fn kept_in_cells(before: Wording, after: Wording, matches: [Match]) -> List<Kept> {
  if before.places.is_empty() or after.places.is_empty() { return [] }
  matches.map(it => Kept {
    was_at: it.was_at,
    now_at: it.now_at,
    was: before.places[it.was_at],
    now: after.places[it.now_at],
  })
}

fn Changes.add_moves(edit self, kept: [Kept], exempt_columns: Set<Int>) {
  for word in kept {
    (from, to) = (word.was.column, word.now.column)
    if from == to or exempt_columns.has(from) { continue }
    @original.words[word.was_at] = :moved(from, to)
    @replacement.words[word.now_at] = :moved(from, to)
  }
}

fn Changes.add_seams(edit self, kept: [Kept]) {
  for at in 1..kept.size {
    (last, word) = (kept[at - 1], kept[at])
    seam = seam_between(Gap(last.was, word.was), Gap(last.now, word.now)) else continue
    @original.seams[word.was_at] = seam
    @replacement.seams[word.now_at] = seam
  }
}

// The original's columns whose kept words stay together, and aren't mixed with another column's, as
// when the column before them is dropped. Only kept words count. So a dose that lands under another
// heading hasn't shifted whole if either heading stays, but it has if both are reworded.
fn whole_columns(kept: [Kept]) -> Set<Int> {
  var targets = Map<Int, Set<Int>>(), sources = Map<Int, Set<Int>>()
  for word in kept {
    _ = targets.get_or_insert(word.was.column, Set()).add(word.now.column)
    if word.was.shape is :full_width and word.now.shape is :full_width { continue }
    _ = sources.get_or_insert(word.now.column, Set()).add(word.was.column)
  }

  var whole = Set<Int>()
  for word in kept {
    (from, to) = (word.was.column, word.now.column)
    if targets.get(from)?.size == 1 and sources.get(to)?.size == 1 { _ = whole.add(from) }
  }

  whole
}

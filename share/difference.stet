// Whether a passage has changed. The app asks that for three reasons, and the answers differ on
// purpose, so they're set side by side here.
import ./lines { read_lines, words_in }
import ./passage { Passage }
import ./places { Place, columns_of, gaps_of, has_a_seam, places_in, row_breaks }

// How one text differs from another, which is the first of these that fits.
// - `needs_the_editor` compares an original with its replacement, for the route.
// - `cancels_her_approval` compares either passage with its next revision.
// - `is_pointed_out` compares the first original with the current one, for the request's screen.
pub table Difference  | needs_the_editor: Bool | cancels_her_approval: Bool | is_pointed_out: Bool {
  words               | true                   | true                       | true

  // Only the first text has cells. Any table that becomes a list loses them, and no word lands in a
  // wrong column. But an original without them would hide a move from the figures.
  cells_taken_away    | false                  | false                      | true

  // Only the second has cells, so no word has left a column. As a revision this counts, or a word
  // could be moved by way of a list.
  cells_given         | false                  | true                       | true

  word_moved          | true                   | true                       | true
  row_joined_or_split | true                   | true                       | true

  // A row became a plain line, or the reverse, and nothing was joined. As a revision this counts,
  // or rows could be made plain, rewrapped, and made rows again.
  row_made_or_unmade  | false                  | true                       | false

  only_layout         | false                  | false                      | false
}

pub fn difference_between(before: Str, after: Str) -> Difference {
  if before == after { return :only_layout }
  (was, now) = (read_lines(before), read_lines(after))
  if words_in(was) != words_in(now) { return :words }
  difference_in_places(places_in(was), places_in(now))
}

// These are the places of the same words. A text with no cells has none.
fn difference_in_places(was: [Place], now: [Place]) -> Difference {
  if was.is_empty() and now.is_empty() { return :only_layout }
  if now.is_empty() { return :cells_taken_away }
  if was.is_empty() { return :cells_given }
  if columns_of(was) != columns_of(now) { return :word_moved }
  (was_gaps, now_gaps) = (gaps_of(was), gaps_of(now))
  if has_a_seam(was_gaps, now_gaps) { return :row_joined_or_split }
  if row_breaks(was_gaps) != row_breaks(now_gaps) { :row_made_or_unmade } else { :only_layout }
}

// Whether a request's screen says that its original was changed.
pub fn is_changed_original(first: Passage, current: Passage) -> Bool {
  first.kind != current.kind or difference_between(first.text, current.text).is_pointed_out
}

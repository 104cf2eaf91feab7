// Which line and column each of a passage's words is in, and what lies between neighbors.
import ./lines { Shape, read_lines }

// Where a table's figure would draw a word. `line` numbers every line, whether or not it's a row,
// and `shape` is that line's. Columns count from 1.
pub data Place { line: Int, shape: Shape, column: Int }

// Each word's place. This is empty if the text has no row of cells, since its words then have none.
pub fn places(text: Str) -> List<Place> {
  lines = read_lines(text)
  if not lines.any(line => line.shape is :row) { return [] }
  var found = List<Place>()
  for number, line in lines {
    var column = 1
    for token in line.tokens {
      if token.kind is :bar | :tab { column += 1 }
      if token.kind is :word {
        found.push(Place { line: number, shape: line.shape, column })
      }
    }
  }

  found
}

pub fn columns(text: Str) -> List<Int> { places(text).map(place => place.column) }

// What lies between two words. It touches a row if either word is in a row of cells.
pub data Gap { breaks_the_line: Bool, touches_a_row: Bool }

pub fn Gap.new(first: Place, next: Place) -> Gap {
  Gap {
    breaks_the_line: first.line != next.line,
    touches_a_row: first.shape is :row or next.shape is :row,
  }
}

// The gap after each word but the last. This is empty if the text has no row of cells.
pub fn gaps(text: Str) -> List<Gap> {
  all = places(text)
  List.filled_by(max(all.size - 1, 0), at => Gap(all[at], all[at + 1]))
}

// Where a row was joined to another line, or split.
pub type Seam = joined | split

// Rewrapping a title or a footnote leaves none.
pub fn seam_between(was: Gap, now: Gap) -> Seam? {
  if was.breaks_the_line == now.breaks_the_line { return none }
  if not was.touches_a_row and not now.touches_a_row { return none }
  if was.breaks_the_line { :joined } else { :split }
}

// This is for two texts that have the same words.
pub fn has_a_seam(was: [Gap], now: [Gap]) -> Bool {
  any at in 0..min(was.size, now.size) { seam_between(was[at], now[at]) is not none }
}

// Which line and column each of a passage's words is in, and what lies between neighbors.
import ./lines { Shape, TypedLine, read_lines }

// Where a table's figure would draw a word. `line` numbers every line, whether or not it's a row,
// and `shape` is that line's. Columns count from 1.
pub data Place { line: Int, shape: Shape, column: Int }

// Each word's place. This is empty if no line is a row of cells, since the words then have none.
pub fn places_in(lines: [TypedLine]) -> List<Place> {
  if not lines.any(line => line.shape is :row) { return [] }
  var found = List<Place>()
  for number, line in lines {
    var column = 1
    for token in line.tokens {
      if token.kind is :bar | :tab { column += 1 }
      if token.kind is :word {
        found.push(Place { line: number, shape: line.shape, column })
      }
    }
  }

  found
}

pub fn columns_of(all: [Place]) -> List<Int> { all.map(place => place.column) }

// What lies between two words. It touches a row if either word is in a row of cells.
pub data Gap { breaks_the_line: Bool, touches_a_row: Bool }

pub fn Gap.new(first: Place, next: Place) -> Gap {
  Gap {
    breaks_the_line: first.line != next.line,
    touches_a_row: first.shape is :row or next.shape is :row,
  }
}

// The gap after each word but the last.
pub fn gaps_of(all: [Place]) -> List<Gap> {
  List.filled_by(max(all.size - 1, 0), at => Gap(all[at], all[at + 1]))
}

// Where a row was joined to another line, or split.
pub type Seam = joined | split

// Rewrapping a title or a footnote leaves none.
pub fn seam_between(was: Gap, now: Gap) -> Seam? {
  if was.breaks_the_line == now.breaks_the_line { return none }
  if not was.touches_a_row and not now.touches_a_row { return none }
  if was.breaks_the_line { :joined } else { :split }
}

// This is for two texts that have the same words.
pub fn has_a_seam(was: [Gap], now: [Gap]) -> Bool {
  any at in 0..min(was.size, now.size) { seam_between(was[at], now[at]) is not none }
}

// Whether each gap breaks the line, if it touches a row. These differ at every seam, and also where
// a gap starts or stops touching a row.
pub fn row_breaks(all: [Gap]) -> List<Bool?> {
  all.map(gap => if gap.touches_a_row { some(gap.breaks_the_line) } else { none })
}

// ## For the claims and the tests

pub fn places(text: Str) -> List<Place> { places_in(read_lines(text)) }

pub fn columns(text: Str) -> List<Int> { columns_of(places(text)) }

pub fn gaps(text: Str) -> List<Gap> { gaps_of(places(text)) }

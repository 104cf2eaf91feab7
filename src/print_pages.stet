// Which pages of the printed book a request is about, going by what its converter typed.
import unicode

// `other` is for anything that isn't a number or a range, such as xiv or 118–19.
pub type Pages = numbered(first: Int, last: Int) | other(key: Text)

const most_digits = 5

pub fn Pages.new(typed: Str) -> Pages {
  if range_in(typed) is some((first, last)) and first <= last { return :numbered(first, last) }
  :other(unicode.name_key(typed))
}

// A single number is both ends of its range.
fn range_in(typed: Str) -> (Int, Int)? {
  hyphenated = typed.replace("–", "-")
  (start, end) = hyphenated.cut('-')
  (try number_in(start), try number_in(end else start))
}

fn number_in(typed: Str) -> Int? {
  digits = unicode.trim(typed)
  if digits.size > most_digits { return none }
  digits.parse_digits(10)
}

pub fn Pages.shares_a_page_with(self, other: Pages) -> Bool {
  claim result
    == ((any page: Int { @covers(page) and other.covers(page) })
      or (self is :other(_) and self == other))

  match (self, other) {
    (:numbered(first, last), :numbered(from, to)) => {
      start = max(first, from)
      prove (start <= min(last, to)) == (@covers(start) and other.covers(start))
      start <= min(last, to)
    }
    else => self == other
  }
}

spec fn Pages.covers(self, page: Int) -> Bool {
  self is :numbered(first, last) and first <= page <= last
}

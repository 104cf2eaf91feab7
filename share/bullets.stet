// Which of a line's • and - are bullets, and so are layout.
import unicode
import ./ink { ink_if_word, ink_in_words }
import ./token { Token, has_a_divider }

// A hyphen or a • stays a word wherever it may mean something. An asterisk always does, since it
// may open a footnote.
pub fn mark_bullets(line: [Token]) -> List<Token> {
  claim ink_in_words(result) == ink_in_words(line)

  var marked = copy line
  start = line.find_where(token => token.kind is not :tab) else return marked
  (body, is_row) = (body_start(line, start), is_row_of_cells(line))
  for at, token in line {
    invariant marked.size == line.size
    invariant every i in 0..line.size { ink_if_word(marked[i]) == ink_if_word(line[i]) }

    next = line.get(if at < body and not is_row { body } else { at + 1 }) else continue
    if is_bullet(token, next, at == start, is_row) { marked[at].kind = :bullet }
  }

  proof flat_map_same(marked, ink_if_word, line, ink_if_word)
  marked
}

// Where there can be bullets, tabs that open a line are only an indent.
pub fn is_row_of_cells(line: [Token]) -> Bool {
  start = line.find_where(token => token.kind is not :tab) else return false
  has_a_divider(line[body_start(line, start)..])
}

// A word processor puts a tab after its bullet, which doesn't make the line a row.
fn body_start(line: [Token], start: Int) -> Int {
  has_tabbed_bullet = line[start..] is [first, second, third, ..]
    and first.text == "•"
    and second.kind is :tab
    and can_start_an_item(third)

  if has_tabbed_bullet { start + 2 } else { start }
}

// These aren't bullets: a cell's tick or "none", a list's tick in "Nuts: •;", a rating's "•••", the
// dot in "N•m", and the minus in "- 5 °C".
fn is_bullet(token: Token, next: Token, opens_the_line: Bool, is_row: Bool) -> Bool {
  if not can_start_an_item(next) { return false }
  opens_an_item = opens_the_line and next.follows_space
  match token.text {
    "•" if is_row => opens_an_item
    "•" => opens_the_line or (token.follows_space and next.text is not "," | ";" | ".")
    "-" => opens_an_item and not is_row and not has_numeral(next.text)
    else => false
  }
}

fn can_start_an_item(token: Token) -> Bool { token.kind is :word and token.text != "•" }

fn has_numeral(word: Str) -> Bool {
  word.chars.any(c => unicode.category(c) is :decimal_number | :other_number)
}

// Which of a line's • and - are bullets, and so are layout.
import unicode
import ./ink { ink_if_word, ink_in_words }
import ./token { Token, has_a_divider }

// A row that opens with no bullet shows that its passage is a real table, where a • may be a tick,
// a rating or a key. An empty row shows nothing, since it's layout.
pub fn rules_out_bullets(line: [Token]) -> Bool {
  opening = Opening(line)
  opening.has_cells
    and line.any(token => token.kind is :word)
    and not is_bullet(line, opening.start, opening)
}

// The rest of this file is for a passage that has no such row.

// A hyphen or a • stays a word wherever it may mean something. An asterisk always does, since it
// may open a footnote.
pub fn mark_bullets(take line: List<Token>) -> List<Token> {
  claim ink_in_words(result) == ink_in_words(line)

  opening = Opening(line)
  spec unmarked = line
  var marked = line
  for at in 0..marked.size {
    invariant marked.size == unmarked.size
    invariant every i in 0..marked.size { ink_if_word(marked[i]) == ink_if_word(unmarked[i]) }

    if is_bullet(marked, at, opening) { marked[at].kind = :bullet }
  }

  proof flat_map_same(marked, ink_if_word, unmarked, ink_if_word)
  marked
}

pub fn has_cells_past_its_indent(line: [Token]) -> Bool { Opening(line).has_cells }

data Opening {
  start: Int,       // The first token after any tabs.
  body: Int,        // The same, but also past a • and the tab that a word processor puts after it.
  has_cells: Bool,  // There's a tab or a | in the body.
}

fn Opening.new(line: [Token]) -> Opening {
  start = line.find_where(token => token.kind is not :tab) else line.size
  has_tabbed_bullet = line[start..] is [first, second, third, ..]
    and first.text == "•"
    and second.kind is :tab
    and can_start_an_item(third)

  body = if has_tabbed_bullet { start + 2 } else { start }
  Opening { start, body, has_cells: has_a_divider(line[body..]) }
}

// These aren't bullets: a cell's tick or "none", a list's tick in "Nuts: •;", a rating's "•••", the
// dot in "N•m", and the minus in "- 5 °C".
fn is_bullet(line: [Token], at: Int, opening: Opening) -> Bool {
  Opening { start, body, has_cells } = opening
  next = line.get(if at < body and not has_cells { body } else { at + 1 }) else return false
  if not can_start_an_item(next) { return false }
  opens_an_item = at == start and next.follows_space
  match line[at].text {
    "•" if has_cells => opens_an_item
    "•" => at == start or (line[at].follows_space and next.text is not "," | ";" | ".")
    "-" => opens_an_item and not has_cells and not has_numeral(next.text)
    else => false
  }
}

fn can_start_an_item(token: Token) -> Bool { token.kind is :word and token.text != "•" }

fn has_numeral(word: Str) -> Bool {
  word.chars.any(c => unicode.category(c) is :decimal_number | :other_number)
}

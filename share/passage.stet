// A passage, and how its text divides into words and layout. The words and their columns never
// depend on the kind, so changing only the kind can't change them.
import unicode

pub table Kind  | label: Str {
  table         | "Table"
  list          | "List"
  numbered_list | "Numbered list"
  paragraph     | "Paragraph"
  sidebar       | "Sidebar"
  footnote      | "Footnote"
  caption       | "Caption"
}

pub type PassageText = Text
  where not it.is_blank() and it.char_count() <= 10_000,
    "Enter a passage of up to 10,000 characters."

pub data Passage { kind: Kind, text: PassageText }

// What was printed, and what the ebook would have in its place.
pub data Departure { original: Passage, replacement: Passage }

pub type TokenKind = word | bar | tab | bullet | line_break
pub data Token { kind: TokenKind, text: Text, follows_space: Bool }

// What the editor signs for.
pub fn words(text: Str) -> List<Text> {
  // The words have every letter, digit and mark of the text, in order.
  claim result.flat_map(word => ink(word)) == ink(text)

  proof ink_of_words(tokens(text))
  tokens(text).filter(token => token.kind is :word).map(token => token.text)
}

// Where a table's figure would draw a word. Columns count from 1. A line with no tab or |, such as
// a title or a footnote, spans the table.
pub data Place { row: Int, column: Int, spans_the_table: Bool, is_in_cells: Bool }

// Each word's place. This is empty if the text has no row of cells, since its words then have none.
pub fn places(text: Str) -> List<Place> {
  lines = read_lines(text)
  if not lines.any(line => line.is_row) { return [] }
  var found = List<Place>()
  for row, line in lines {
    spans_the_table = not has_a_divider(line.tokens)
    var column = 1
    for token in line.tokens {
      if token.kind is :bar | :tab { column += 1 }
      if token.kind is :word {
        found.push(Place { row, column, spans_the_table, is_in_cells: line.is_row })
      }
    }
  }

  found
}

pub fn columns(text: Str) -> List<Int> { places(text).map(place => place.column) }

// What lies between two words. It touches a row if either word is in a row of cells.
pub data Gap { breaks_the_line: Bool, touches_a_row: Bool }

pub fn Gap.new(first: Place, next: Place) -> Gap {
  Gap {
    breaks_the_line: first.row != next.row,
    touches_a_row: first.is_in_cells or next.is_in_cells,
  }
}

// The gap after each word but the last. This is empty if the text has no row of cells.
pub fn gaps(text: Str) -> List<Gap> {
  all = places(text)
  List.filled_by(max(all.size - 1, 0), at => Gap(all[at], all[at + 1]))
}

// Where a row was joined to another line, or split.
pub type Seam = joined | split

// Rewrapping a title or a footnote leaves none.
pub fn seam_between(was: Gap, now: Gap) -> Seam? {
  if was.breaks_the_line == now.breaks_the_line { return none }
  if not was.touches_a_row and not now.touches_a_row { return none }
  if was.breaks_the_line { :joined } else { :split }
}

// This is for two texts that have the same words.
pub fn has_a_seam(was: [Gap], now: [Gap]) -> Bool {
  any at in 0..min(was.size, now.size) { seam_between(was[at], now[at]) is not none }
}

// Whether two passages differ in more than their layout.
pub fn Passage.differs_from(self, other: Passage) -> Bool {
  @kind != other.kind
    or words(@text) != words(other.text)
    or columns(@text) != columns(other.text)
    or has_a_seam(gaps(@text), gaps(other.text))
}

pub data TypedLine { text: Str, tokens: List<Token>, is_row: Bool }

// A line can't be read alone, since the others decide what its bullets and tabs mean.
pub fn read_lines(text: Str) -> List<TypedLine> {
  has_bullets = can_have_bullets(text)
  var found = List<TypedLine>()
  for typed in text.lines() {
    line = line_tokens(typed, has_bullets)
    is_row = if has_bullets { is_row_of_cells(line) } else { has_a_divider(line) }
    found.push(TypedLine { text: typed, tokens: line, is_row })
  }

  found
}

// A row that opens with no bullet shows that this is a real table, where a • may be a tick, a
// rating or a key. An empty row shows nothing, since it's layout.
fn can_have_bullets(text: Str) -> Bool {
  for typed in text.lines() {
    if not typed.has('|') and not typed.has('\t') { continue }
    line = line_tokens(typed, true)
    is_filled_row = is_row_of_cells(line) and line.any(token => token.kind is :word)
    if is_filled_row and not line.any(token => token.kind is :bullet) { return false }
  }

  true
}

// Everything in the text but its spaces.
pub fn tokens(text: Str) -> List<Token> {
  claim ink_in_words(result) == ink(text)

  proof utf8_chars_lines(text, is_ink)
  has_bullets = can_have_bullets(text)
  var found = List<Token>()
  for index, line in text.lines() {
    invariant ink_in_words(found) == text.lines()[..index].flat_map(it => ink(it))

    if index > 0 {
      found.push(Token { kind: :line_break, text: "", follows_space: false })
    }

    found.append(line_tokens(line, has_bullets))
  }

  found
}

fn line_tokens(line: Str, has_bullets: Bool) -> List<Token> {
  claim ink_in_words(result) == ink(line)

  var found = List<Token>(), word = "", follows_space = false
  for c in line.chars {
    invariant ink_in_words(found) + ink(word) + ink(_rest) == ink(line)

    if not (c.is_space() or c is '|' | '•') {
      word.push_char(c)
      continue
    }

    if not word.is_empty() {
      found.append(word_tokens(word, follows_space))
      word.clear()
      follows_space = false
    }

    spec ink_so_far = ink_in_words(found)
    match c {
      '•' => found.push(Token { kind: :word, text: "•", follows_space })
      '|' => found.push(Token { kind: :bar, text: "|", follows_space })
      '\t' => found.push(Token { kind: :tab, text: "", follows_space })
      else => {}
    }

    prove ink_in_words(found) == ink_so_far
    follows_space = c.is_space()
  }

  found.append(word_tokens(word, follows_space))
  if has_bullets { mark_bullets(found) } else { found }
}

// A hyphen or a • stays a word wherever it may mean something. An asterisk always does, since it
// may open a footnote.
fn mark_bullets(line: [Token]) -> List<Token> {
  claim ink_in_words(result) == ink_in_words(line)

  var marked = copy line
  start = line.find_where(token => token.kind is not :tab) else return marked
  (body, is_row) = (body_start(line, start), is_row_of_cells(line))
  for at, token in line {
    invariant marked.size == line.size
    invariant every i in 0..line.size { ink_if_word(marked[i]) == ink_if_word(line[i]) }

    next = line.get(if at < body and not is_row { body } else { at + 1 }) else continue
    if is_bullet(token, next, at == start, is_row) { marked[at].kind = :bullet }
  }

  proof flat_map_same(marked, ink_if_word, line, ink_if_word)
  marked
}

// Where there can be bullets, tabs that open a line are only an indent.
fn is_row_of_cells(line: [Token]) -> Bool {
  start = line.find_where(token => token.kind is not :tab) else return false
  has_a_divider(line[body_start(line, start)..])
}

fn has_a_divider(line: [Token]) -> Bool { line.any(token => token.kind is :bar | :tab) }

// A word processor puts a tab after its bullet, which doesn't make the line a row.
fn body_start(line: [Token], start: Int) -> Int {
  has_tabbed_bullet = line[start..] is [first, second, third, ..]
    and first.text == "•"
    and second.kind is :tab
    and can_start_an_item(third)

  if has_tabbed_bullet { start + 2 } else { start }
}

// These aren't bullets: a cell's tick or "none", a list's tick in "Nuts: •;", a rating's "•••", the
// dot in "N•m", and the minus in "- 5 °C".
fn is_bullet(token: Token, next: Token, opens_the_line: Bool, is_row: Bool) -> Bool {
  if not can_start_an_item(next) { return false }
  opens_an_item = opens_the_line and next.follows_space
  match token.text {
    "•" if is_row => opens_an_item
    "•" => opens_the_line or (token.follows_space and next.text is not "," | ";" | ".")
    "-" => opens_an_item and not is_row and not has_numeral(next.text)
    else => false
  }
}

fn can_start_an_item(token: Token) -> Bool { token.kind is :word and token.text != "•" }

fn has_numeral(word: Str) -> Bool {
  word.chars.any(c => unicode.category(c) is :decimal_number | :other_number)
}

// Each mark at a word's end is a word of its own, so that a lost dagger gets its own callout.
fn word_tokens(word: Str, follows_space: Bool) -> List<Token> {
  claim ink_in_words(result) == ink(word)

  var stem = "", marks = List<Text>()
  for c in word.chars {
    invariant stem.bytes + marks.join("") + _rest.bytes == word.bytes

    if c is ',' | ';' | ':' | '.' | '!' | '?' or is_footnote_mark(c) {
      marks.push("{c}")
    } else {
      stem += "{marks.join("")}{c}"
      marks.clear()
    }
  }

  proof ink_of_marks(stem, marks)
  var found = List<Token>()
  if not stem.is_empty() { found.push(Token { kind: :word, text: stem, follows_space }) }
  for at, text in marks {
    invariant ink_in_words(found) + marks[at..].flat_map(mark => ink(mark)) == ink(word)

    found.push(Token { kind: :word, text, follows_space: follows_space and found.is_empty() })
  }

  found
}

pub fn is_footnote_mark(c: Char) -> Bool { c is '*' | '†' | '‡' }

// ## For the claims

// A text's characters, apart from those that can be layout, and a byte order mark.
pub spec fn ink(text: [u8]) -> [Int] { utf8_chars(text).filter(is_ink) }

spec fn is_ink(code: Int) -> Bool {
  Char.of(code) is some(c) and not c.is_space() and c is not '|' | '•' | '-' | '\u{feff}'
}

spec fn ink_in_words(found: [Token]) -> [Int] { found.flat_map(ink_if_word) }

spec fn ink_if_word(token: Token) -> List<Int> {
  if token.kind is :word { ink(token.text) } else { [] }
}

proof fn ink_of_words(found: [Token]) {
  spec texts = found.filter(token => token.kind is :word).map(token => token.text)
  claim texts.flat_map(word => ink(word)) == ink_in_words(found)

  if found.size > 0 { ink_of_words(found[..found.size - 1]) }
}

proof fn ink_of_marks(stem: Str, marks: [Text]) {
  claim is_utf8(stem.bytes + marks.join(""))
  claim ink(stem.bytes + marks.join("")) == ink(stem) + marks.flat_map(mark => ink(mark))

  if marks.last() is some(last) { ink_of_marks(stem, marks[..marks.size - 1]) }
}

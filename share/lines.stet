// Reads a passage's text as lines of words and layout.
import ./bullets { is_row_of_cells }
import ./ink { ink, ink_in_words, ink_of_words, is_ink }
import ./token { Token, has_a_divider, line_tokens }

// What the editor signs for.
pub fn words(text: Str) -> List<Text> {
  // The words have every letter, digit and mark of the text, in order.
  claim result.flat_map(word => ink(word)) == ink(text)

  proof ink_of_words(tokens(text))
  tokens(text).filter(token => token.kind is :word).map(token => token.text)
}

pub data TypedLine { text: Str, tokens: List<Token>, is_row: Bool }

// A line can't be read alone, since the others decide what its bullets and tabs mean.
pub fn read_lines(text: Str) -> List<TypedLine> {
  has_bullets = can_have_bullets(text)
  var found = List<TypedLine>()
  for typed in text.lines() {
    line = line_tokens(typed, has_bullets)
    is_row = if has_bullets { is_row_of_cells(line) } else { has_a_divider(line) }
    found.push(TypedLine { text: typed, tokens: line, is_row })
  }

  found
}

// A row that opens with no bullet shows that this is a real table, where a • may be a tick, a
// rating or a key. An empty row shows nothing, since it's layout.
fn can_have_bullets(text: Str) -> Bool {
  for typed in text.lines() {
    if not typed.has('|') and not typed.has('\t') { continue }
    line = line_tokens(typed, true)
    is_filled_row = is_row_of_cells(line) and line.any(token => token.kind is :word)
    if is_filled_row and not line.any(token => token.kind is :bullet) { return false }
  }

  true
}

// Everything in the text but its spaces.
pub fn tokens(text: Str) -> List<Token> {
  claim ink_in_words(result) == ink(text)

  proof utf8_chars_lines(text, is_ink)
  has_bullets = can_have_bullets(text)
  var found = List<Token>()
  for index, line in text.lines() {
    invariant ink_in_words(found) == text.lines()[..index].flat_map(it => ink(it))

    if index > 0 {
      found.push(Token { kind: :line_break, text: "", follows_space: false })
    }

    found.append(line_tokens(line, has_bullets))
  }

  found
}

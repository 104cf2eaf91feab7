// Reads a passage's text as lines of words and layout.
import ./bullets { has_cells_past_its_indent, mark_bullets, rules_out_bullets }
import ./ink { ink, ink_in_words, is_ink }
import ./token { Token, has_a_divider, line_tokens }

// What a line's tabs and bars make of it. Any line but a row is called plain.
pub type Shape =
  | row         // They divide it into cells.
  | indented    // It has only tabs that indent it, though a table's figure still counts them.
  | full_width  // It has none, as with a title or a footnote, so it spans a table.

pub data TypedLine { text: Str, tokens: List<Token>, shape: Shape }

// A line can't be read alone, since the others decide what its bullets and tabs mean.
pub fn read_lines(text: Str) -> List<TypedLine> {
  claim result.flat_map(line => ink_in_words(line.tokens)) == ink(text)

  proof utf8_chars_lines(text, is_ink)
  typed = text.lines()
  unmarked = typed.map(line => line_tokens(line))
  has_bullets = not unmarked.any(line => rules_out_bullets(line))
  var found = List<TypedLine>()
  for at, line in take unmarked {
    invariant found.flat_map(it => ink_in_words(it.tokens)) == typed[..at].flat_map(it => ink(it))

    shape = shape_of(line, has_bullets)
    marked = if has_bullets { mark_bullets(line) } else { line }
    found.push(TypedLine { text: typed[at], tokens: marked, shape })
  }

  found
}

// In a passage with no bullets, a tab that opens a line follows an empty first cell.
fn shape_of(line: [Token], has_bullets: Bool) -> Shape {
  if not has_a_divider(line) { return :full_width }
  if has_bullets and not has_cells_past_its_indent(line) { :indented } else { :row }
}

// What the editor signs for.
pub fn words(text: Str) -> List<Text> {
  // The words have every letter, digit and mark of the text, in order.
  claim result.flat_map(word => ink(word)) == ink(text)

  words_in(read_lines(text))
}

pub fn words_in(lines: [TypedLine]) -> List<Text> {
  claim result.flat_map(word => ink(word)) == lines.flat_map(line => ink_in_words(line.tokens))

  var found = List<Text>()
  for line in lines {
    spec earlier = found.flat_map(word => ink(word))
    for index, token in line.tokens {
      invariant found.flat_map(word => ink(word)) == earlier + ink_in_words(line.tokens[..index])

      if token.kind is :word { found.push(token.text) }
    }
  }

  found
}

// Everything in the text but its spaces.
pub fn tokens(text: Str) -> List<Token> {
  claim ink_in_words(result) == ink(text)

  var found = List<Token>()
  for index, line in take read_lines(text) {
    invariant ink_in_words(found)
      == read_lines(text)[..index].flat_map(it => ink_in_words(it.tokens))

    if index > 0 {
      found.push(Token { kind: :line_break, text: "", follows_space: false })
    }

    found.append(take line.tokens)
  }

  found
}

// A text's ink is what dividing it into words must never lose. Only claims and proofs use this.
import ./token { Token }

// A text's characters, apart from those that can be layout, and a byte order mark.
pub spec fn ink(text: [u8]) -> [Int] { utf8_chars(text).filter(is_ink) }

pub spec fn is_ink(code: Int) -> Bool {
  Char.of(code) is some(c) and not c.is_space() and c is not '|' | '•' | '-' | '\u{feff}'
}

pub spec fn ink_in_words(found: [Token]) -> [Int] { found.flat_map(ink_if_word) }

pub spec fn ink_if_word(token: Token) -> List<Int> {
  if token.kind is :word { ink(token.text) } else { [] }
}

pub proof fn ink_of_marks(stem: Str, marks: [Text]) {
  claim is_utf8(stem.bytes + marks.join(""))
  claim ink(stem.bytes + marks.join("")) == ink(stem) + marks.flat_map(mark => ink(mark))

  if marks.last() is some(last) { ink_of_marks(stem, marks[..marks.size - 1]) }
}

// Cuts one line into words, and the bars and tabs between its cells.
import ./ink { ink, ink_in_words, ink_of_marks }

pub type TokenKind = word | bar | tab | bullet | line_break
pub data Token { kind: TokenKind, text: Text, follows_space: Bool }

// Every • and - comes out as a word, since it takes the whole passage to tell which are bullets.
pub fn line_tokens(line: Str) -> List<Token> {
  claim ink_in_words(result) == ink(line)

  var found = List<Token>(), word = "", follows_space = false
  for c in line.chars {
    invariant ink_in_words(found) + ink(word) + ink(_rest) == ink(line)

    if not (c.is_space() or c is '|' | '•') {
      word.push_char(c)
      continue
    }

    if not word.is_empty() {
      found.append(word_tokens(word, follows_space))
      word.clear()
      follows_space = false
    }

    spec ink_so_far = ink_in_words(found)
    match c {
      '•' => found.push(Token { kind: :word, text: "•", follows_space })
      '|' => found.push(Token { kind: :bar, text: "|", follows_space })
      '\t' => found.push(Token { kind: :tab, text: "", follows_space })
      else => {}
    }

    prove ink_in_words(found) == ink_so_far
    follows_space = c.is_space()
  }

  found.append(word_tokens(word, follows_space))
  found
}

// Each mark at a word's end is a word of its own, so that a lost dagger gets its own callout.
fn word_tokens(word: Str, follows_space: Bool) -> List<Token> {
  claim ink_in_words(result) == ink(word)

  var stem = "", marks = List<Text>()
  for c in word.chars {
    invariant stem.bytes + marks.join("") + _rest.bytes == word.bytes

    if c is ',' | ';' | ':' | '.' | '!' | '?' or is_footnote_mark(c) {
      marks.push("{c}")
    } else {
      stem += "{marks.join("")}{c}"
      marks.clear()
    }
  }

  proof ink_of_marks(stem, marks)
  var found = List<Token>()
  if not stem.is_empty() { found.push(Token { kind: :word, text: stem, follows_space }) }
  for at, text in marks {
    invariant ink_in_words(found) + marks[at..].flat_map(mark => ink(mark)) == ink(word)

    found.push(Token { kind: :word, text, follows_space: follows_space and found.is_empty() })
  }

  found
}

pub fn is_footnote_mark(c: Char) -> Bool { c is '*' | '†' | '‡' }

pub fn has_a_divider(line: [Token]) -> Bool { line.any(token => token.kind is :bar | :tab) }

pub fn words_of(all: [Token]) -> List<Text> {
  all.filter(token => token.kind is :word).map(token => token.text)
}

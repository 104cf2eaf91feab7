import ./places { columns }
import ./token { TokenKind }

test "a table, a list and a paragraph can have the same words" {
  expected: List<Text> = ["Rye", "300", "g", "Salt", "9", "g"]
  expect words("Rye | 300 g\nSalt|9 g") == expected
  expect words("- Rye 300 g\r\n  • Salt 9 g\n") == expected
  expect words("\t- Rye 300 g\n•\tSalt 9 g") == expected
  expect words("  Rye\t300\u{a0}g   Salt 9 g") == expected
}

test "marks at the end of a word are words too" {
  expect words("Add salt,* then rest.†") == ["Add", "salt", ",", "*", "then", "rest", ".", "†"]
  expect words("* Fine salt") == ["*", "Fine", "salt"]
}

test "a change that could alter the sense changes the words" {
  (printed, reworked) = each(
    ("3.5 mm", "35 mm"),
    ("3.5 mm", "3. 5 mm"),
    ("-5 °C", "5 °C"),
    ("10 - 5", "10 5"),
    ("- | 5", "| 5"),
    ("-\t5", "\t5"),
    ("-*", "*"),
    ("-† not measured", "† not measured"),
    ("- •", "•"),
    ("10²", "10"),
    ("Polish", "polish"),
    ("dog bites man", "man bites dog"),
    ("very very hot", "very hot"),
    ("now here", "nowhere"),
  )
  expect words(printed) != words(reworked)
}

test "a passage has no bullets if it has a row of cells that doesn't open with one" {
  expect words("• a | b\n- c\nd • e\n | ") == ["a", "b", "c", "d", "e"]
  for row in ["f | g", "f\tg", "| f", "• | g", "- f | g"] {
    expect words("• a | b\n- c\nd • e\n{row}")
      == ["•", "a", "b", "-", "c", "d", "•", "e"] + words(row)
  }
}

test "a • before a comma, a semicolon or a full stop is a word, unless it opens its line" {
  for mark in plain_marks {
    expect words("a •{mark} b").has("•") == (mark is "," | ";" | ".")
    expect words("\t• {mark} b") == [mark, "b"]
  }

  expect words("a • .5 g") == ["a", ".5", "g"]
}

// ## Against a plain version

table Scrap  | text: Str {
  letter     | "é"
  digit      | "5"
  space      | " "
  hard_space | "\u{a0}"
  tab        | "\t"
  new_line   | "\n"
  return_too | "\r\n"
  bar        | "|"
  bullet     | "•"
  hyphen     | "-"
  stop       | "."
  dagger     | "†"
}

const plain_marks: List<Text> = [",", ";", ":", ".", "!", "?", "*", "†", "‡"]

// This is written from NOTES.md, and shares no code with `tokens`.
fn plain_tokens(text: Str) -> List<(TokenKind, Text)> {
  var found = List<(TokenKind, Text)>()
  has_bullets = not has_row_with_no_bullet(text)
  for index, line in text.replace("\u{a0}", " ").lines() {
    if index > 0 { found.push((:line_break, "")) }
    var from = 0
    for piece in line.replace("|", " | ").replace("•", " • ").replace("\t", " \t ").split(' ') {
      start = from + (line[from..].find_bytes(piece) else panic("the pieces come in order"))
      from = start + piece.size
      match piece {
        "|" => found.push((:bar, "|"))
        "\t" => found.push((:tab, ""))
        "•" if has_bullets and is_plain_dot_bullet(line[..start], line[from..]) =>
          found.push((:bullet, "•"))
        "-" if has_bullets and is_plain_dash_bullet(line[..start], line[from..]) =>
          found.push((:bullet, "-"))
        else => found.append(plain_words(piece).map(word => (TokenKind.word, copy word)))
      }
    }
  }

  found
}

fn has_row_with_no_bullet(text: Str) -> Bool {
  text.replace("\u{a0}", " ").lines().any(line => {
    (left, rest) = line.cut_text("•")
    is_empty = line.replace("|", "").is_blank()
    is_plain_row(line)
      and not is_empty
      and not (rest is some(right) and is_plain_dot_bullet(left, right))
  })
}

// These two take the rest of the line, on each side of the mark.
fn is_plain_dot_bullet(left: Str, right: Str) -> Bool {
  if is_plain_row("{left}•{right}") {
    first_cell = right.cut('|').0.cut('\t').0
    return left.is_blank() and right.starts_with(" ") and is_plain_item(first_cell)
  }

  next = plain_words(right.trim_start().cut(' ').0.cut_text("•").0).first()
  is_closed = next == "," or next == ";" or next == "."
  (left.is_blank() or (left.ends_with(" ") and not is_closed)) and is_plain_item(right)
}

fn is_plain_dash_bullet(left: Str, right: Str) -> Bool {
  first_word = right.trim_start().cut(' ').0.cut_text("•").0
  if has_cells(right) or first_word.has('5') { return false }
  left.is_blank() and right.starts_with(" ") and is_plain_item(right)
}

fn is_plain_row(line: Str) -> Bool {
  (opening, rest) = line.trim_start().cut('\t')
  if opening.trim() == "•" and rest is some(item) and is_plain_item(item) { return has_cells(item) }
  has_cells(line.trim_start())
}

fn is_plain_item(text: Str) -> Bool {
  not text.is_blank() and not text.trim_start().starts_with("•")
}

fn has_cells(text: Str) -> Bool { text.has('|') or text.has('\t') }

fn plain_words(piece: Str) -> List<Text> {
  for mark in plain_marks {
    if piece.strip_suffix(mark) is some(stem) { return plain_words(stem) + [copy mark] }
  }

  if piece.is_empty() { [] } else { [piece] }
}

fn plain_columns(text: Str) -> List<Int> {
  if not text.replace("\u{a0}", " ").lines().any(line => is_plain_row(line)) { return [] }
  var found = List<Int>()
  for line in plain_tokens(text).split_where(it => it.0 is :line_break) {
    kinds = line.map(it => it.0)
    for at, kind in kinds {
      if kind is :word { found.push(1 + kinds[..at].count(it => it is :bar | :tab)) }
    }
  }

  found
}

fn check_division(scraps: [Scrap]) {
  text = scraps.map(scrap => scrap.text).join("")
  expected = plain_tokens(text)
  expect tokens(text).map(token => (token.kind, copy token.text)) == expected
  expect words(text) == expected.filter(it => it.0 is :word).map(it => it.1)
  expect columns(text) == plain_columns(text)
}

test "text divides into words and layout as the plain version does" (scraps: List<Scrap>) {
  check_division(scraps)
}

// Drawn text seldom has a hyphen just where it could be a bullet.
test "so does every line of up to five characters" {
  alphabet: List<Scrap> = [:letter, :digit, :space, :tab, :bar, :bullet, :hyphen, :stop, :dagger]
  var lines: List<List<Scrap>> = [[]]
  for _ in 0..5 {
    lines = lines.flat_map(line => alphabet.map(scrap => line + [scrap]))
    for line in lines { check_division(line) }
  }
}

test "just the listed marks are split from a word's end, and none from its start or middle" {
  for c in "!\"#$%&'()*+,-./:;<=>?@[\\]^_`~†‡§…—”".chars {
    expect words("a{c}") == plain_words("a{c}")
    expect words("{c}a{c}b") == ["{c}a{c}b"]
  }
}

test "the tokens have every character but the spaces, in order" (scraps: List<Scrap>) {
  text = scraps.map(scrap => scrap.text).join("")
  visible = scraps.filter(it => it is not :space | :hard_space | :tab | :new_line | :return_too)
  expect tokens(text).map(token => token.text).join("") == visible.map(it => it.text).join("")
  expect words(text).all(word => not word.is_empty() and not word.has('|'))
}

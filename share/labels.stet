// A list's lines read as values, each under one of a table's headings.
import ./grid { Grid, Phrase }
import ./lines { read_lines }
import ./token { Token, words_of }

// Words before a line's first label are the first column's, and aren't labelled.
pub data Value { column: Int, is_labelled: Bool, phrase: Phrase }

// `is_plain` says that the line copies one of the table's plain lines.
pub data Item { line: Phrase, is_plain: Bool, values: List<Value> }

// One of these may close a value.
pub fn is_separator(word: Str) -> Bool { word is "." | "," | ";" }

// Blank lines are left out.
pub fn read_items(grid: Grid, text: Str) -> List<Item> {
  plain_lines = Set.of(grid.lines.filter_map(line => plain_words(line)))
  labels = Labels(grid.headings)
  var items = List<Item>()
  for line in read_lines(text) {
    words = words_of(line.tokens)
    if words.is_empty() { continue }
    is_plain = plain_lines.has(words)
    values = labels.values_in(without_layout(line.tokens))
    items.push(Item { line: Phrase { words, text: line.text }, is_plain, values })
  }

  items
}

fn plain_words(line: grid.GridLine) -> List<Text>? {
  if line is :plain(phrase) { phrase.words } else { none }
}

// A • after the line's opening stays, since in a value it may be a tick.
fn without_layout(line: [Token]) -> List<Token> {
  var kept = List<Token>(), follows_a_bar = false
  for token in line {
    if token.kind is :word or (token.kind is :bullet and not kept.is_empty()) {
      kept.push(Token { ..token, follows_space: token.follows_space or follows_a_bar })
    }

    follows_a_bar = token.kind is :bar
  }

  kept
}

data Label { column: Int, words: List<Text> }

// The longest label comes first, among those with the same first word.
data Labels { by_first_word: Map<Text, List<Label>> }

fn Labels.new(headings: [Phrase]) -> Labels {
  var all = List<Label>()
  for column, heading in headings {
    if not heading.is_empty() { all.push(Label { column, words: heading.words + [":"] }) }
  }

  all.sort_by(label => -label.words.size)
  Labels { by_first_word: all.group_by(label => copy label.words[0]) }
}

fn Labels.opening(self, words: [Text]) -> Label? {
  candidates = try @by_first_word.get(words[0])
  candidates.first_where(label => words.starts_with(label.words))
}

fn Labels.values_in(self, line: [Token]) -> List<Value> {
  words = line.map(token => token.text)
  var values = List<Value>(), column: Int? = none, start = 0, at = 0
  while at < line.size {
    label = @opening(words[at..]) else {
      at += 1
      continue
    }

    // As in "Flour: Rye • Water: 850 g". A • that's all of its value is a tick.
    has_separator = at - start > 1 and line[at - 1].kind is :bullet
    add_value(edit values, column, line[start..if has_separator { at - 1 } else { at }])
    column = label.column
    at += label.words.size
    start = at
  }

  add_value(edit values, column, line[start..])
  values
}

fn add_value(edit values: List<Value>, labelled_column: Int?, tokens: [Token]) {
  if labelled_column is none and tokens.is_empty() { return }
  var phrase = Phrase {}
  for token in tokens {
    if token.follows_space and not phrase.is_empty() { phrase.text.add(" ") }
    phrase.text.add(token.text)
    phrase.words.push(token.text)
  }

  is_labelled = labelled_column is not none
  values.push(Value { column: labelled_column else 0, is_labelled, phrase })
}

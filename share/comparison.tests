import ./fixtures { adult, departure_of, doses, joined_doses }
import ./lines { TypedLine, read_lines, words }
import ./passage { PassageText }
import ./places { Place, places }
import ./route { route_for }

// Writes each line with " / " between its cells, and each callout as [number words].
fn sketch(figure: Figure) -> List<Text> {
  figure.lines.map(line => line.cells.map(cell => sketch_cell(cell)).join(" / "))
}

fn sketch_cell(spans: [Span]) -> Text {
  var text = ""
  for span in spans {
    if span.follows_space { text.add(" ") }
    text.add(if span.callout is some(it) { "[{it.number} {span.text}]" } else { "{span.text}" })
  }

  text.trim()
}

test "a dropped footnote gets a callout on its mark and on its text" {
  shown = compare(
    departure_of(
      "Rye | 300 g\nSalt* | 9 g\n\n* Fine, not flaked.",
      "- Rye 350 g\n- Salt 9 g",
      to: :list,
    )
  )
  expect sketch(shown.original) == ["Rye / [1 300] g", "Salt[2 *] / 9 g", "[3 * Fine, not flaked.]"]
  expect sketch(shown.replacement) == ["Rye [4 350] g", "Salt 9 g"]
  expect shown.callouts().map(it => it.change) == [:lost, :lost, :lost, :added]
  expect shown.callouts().map(it => it.has_footnote_mark()) == [false, true, true, false]
  expect shown.original.lost_or_added_count() == 8 and shown.replacement.lost_or_added_count() == 1
}

test "a word gets a callout even if the other passage has it somewhere else" {
  shown =
    compare(departure_of("Oven\nRye | 220\nSpelt | 200", "Oven Rye 220\nOven Spelt 220", to: :list))
  expect sketch(shown.original) == ["Oven", "Rye / 220", "Spelt / [1 200]"]
  expect sketch(shown.replacement) == ["Oven Rye 220", "[2 Oven] Spelt [3 220]"]
}

test "a table keeps its empty cells, and layout that a kind has no use for is shown as typed" {
  shown = compare(departure_of("\tHot\nRye | | 5", "- Hot\n• Rye | 5", to: :paragraph))
  expect sketch(shown.original) == [" / [1 Hot]", "Rye /  / [2 5]"]
  expect sketch(shown.replacement) == ["- [3 Hot]", "• Rye | [4 5]"]
  expect shown.callouts().map(it => it.change)
    == [:moved(2, 1), :moved(3, 2), :moved(2, 1), :moved(3, 2)]
}

test "words that move have a callout in each figure, and aren't counted as lost or added" {
  shown = compare(departure_of("Rye | 300 g | Salt | 9 g", "Rye | 300 g\nSalt 9 g"))
  expect sketch(shown.original) == ["Rye / 300 g / [1 Salt] / [2 9 g]"]
  expect sketch(shown.replacement) == ["Rye / 300 g", "[3 Salt] [4 9 g]"]
  for figure in [shown.original, shown.replacement] {
    expect figure.callouts.map(it => it.change) == [:moved(3, 1), :moved(4, 1)]
    expect figure.lost_or_added_count() == 0 and figure.moved_count() == 3
  }
}

fn called_out(printed: Str, reworked: Str) -> List<Text> {
  compare(departure_of(printed, reworked)).callouts().map(it => {
    text = if it.seam is some(seam) { "{seam.name} {it.text}" } else { "{it.text}" }
    match it.change {
      some(:lost) => "-{text}"
      some(:added) => "+{text}"
      some(:moved(from, to)) => "{text} {from}>{to}"
      none => text
    }
  })
}

test "a column that shifts whole has no callouts, if words are also lost or added" {
  wide = "Loaf | Salt | Oven\nRye | 20 | 220\nSpelt | 18 | 230"
  narrow = "Loaf | Oven\nRye | 220\nSpelt | 230"
  expect called_out(wide, narrow) == ["-Salt", "-20", "-18"]
  expect called_out(narrow, wide) == ["+Salt", "+20", "+18"]
  expect called_out(wide, "Loaf | Oven\nRye | 220\nSpelt | 200")
    == ["-Salt", "-20", "-18", "-230", "+200"]
  expect called_out("Loaf | Salt | Oven\n* Fan", "Salt | Oven\n* Fan") == ["-Loaf"]
  expect called_out("Rye | 220", "Rye | | 220") == ["220 2>3", "220 2>3"]
}

test "a column that splits, or joins another, hasn't shifted whole" {
  expect called_out(adult.text, "Drug | Adult\nAspirin | | 5 mg")
    == ["-Child", "5 mg 2>3", "5 mg 2>3"]
  expect called_out(adult.text, "Drug | Adults | Child\nAspirin | | 5 mg")
    == ["-Adult", "5 mg 2>3", "+Adults", "5 mg 2>3"]
  expect called_out(adult.text, "Drug | Child\nAspirin | 5 mg")
    == ["-Adult", "Child 3>2", "Child 3>2"]
}

test "a lost value isn't taken for a move when the next cell has the same one" {
  expect called_out("Adult | Child\n5 mg | 5 mg", "Adult | Child\n| 5 mg") == ["-5 mg"]
  expect called_out("Rye | 5 |\nOat | | 5\nBap | 9 | 9", "Rye |\nOat | 5\nBap | 9") == ["-5", "-9"]
  expect called_out(
    "Loaf | Nuts | Soy\nRye | yes | yes\nOat | no | yes",
    "Loaf | Soy\nRye | yes\nOat | some",
  ) == ["-Nuts", "-yes", "-no", "-yes", "+some"]
}

test "a join or a split is called out where it is, whatever else has changed" {
  expect called_out(doses, joined_doses) == ["joined Ibuprofen", "joined Ibuprofen"]
  expect called_out(joined_doses, doses) == ["split Ibuprofen", "split Ibuprofen"]
  expect called_out(doses, joined_doses.replace("Child", "Children"))
    == ["-Child", "joined Ibuprofen", "+Children", "joined Ibuprofen"]
  expect called_out(doses, joined_doses.replace("Ibuprofen", "or ibuprofen"))
    == ["-Ibuprofen", "joined 5 mg", "+or ibuprofen", "joined 5 mg"]
  expect called_out("A | B\nRye | 5", "A | B | Rye\n| 5")
    == ["joined Rye 1>3", "split 5", "joined Rye 1>3", "split 5"]
  expect called_out(doses, doses.replace("Ibuprofen | 5 mg\n", "")) == ["-Ibuprofen", "-5 mg"]
}

table Cell | text: Str {
  empty    | ""
  tick     | "•"
  five     | "5 mg"
  ten      | "10 mg"
}

fn grid_text(rows: [[Cell; 4]], without: Int?) -> PassageText? {
  lines =
    rows.map(row => [0, 1, 2, 3].filter(at => at != without).map(at => row[at].text).join("|"))
  PassageText.of(lines.join("\n"))
}

test "dropping or adding a column of words moves nothing, however its values repeat" (
  rows: List<[Cell; 4]>,
) {
  few = rows[..min(rows.size, 100)]  // Past 500 changed words, a diff may not be the shortest.
  for column in 0..4 {
    (some(wide), some(narrow)) = (grid_text(few, none), grid_text(few, column)) else return

    // With no word lost, a shift is called out.
    if few.all(row => row[column] is :empty) { continue }
    expect called_out(wide, narrow).filter(it => not it.starts_with("-")) == []
    expect called_out(narrow, wide).filter(it => not it.starts_with("+")) == []
  }
}

test "a lost row isn't taken for a join when its neighbor has the same words" {
  expect called_out("A | 5 mg\nB | 1 mg", "A | 6 mg") == ["-5", "-B", "-1 mg", "+6"]
  expect called_out("X | Adult | 9\nX | Child | 2", "X | Child | 3")
    == ["-X", "-Adult", "-9", "-2", "+3"]
  expect called_out("A | B\n• | Walnut\n| Rye", "A | B\n| Walnut\n• | Rye") == ["-•", "+•"]

  // The diff takes each of the last two rows' first words from the row above.
  expect called_out("5 mg | P\n| Q | 5 mg | 10 mg\n10 mg | R", "| S | 5 mg | 20 mg\n10 mg | R")
    == ["-5 mg", "-P", "-Q", "-10", "+S", "+20"]
}

test "dropping or adding whole rows joins and moves nothing, however their values repeat" (
  rows: List<([Cell; 4], Bool)>,
) {
  few = rows[..min(rows.size, 60)]
  long = grid_text(few.map(it => it.0), none) else return
  short = grid_text(few.filter(it => it.1).map(it => it.0), none) else return
  expect called_out(long, short).filter(it => not it.starts_with("-")) == []
  expect called_out(short, long).filter(it => not it.starts_with("+")) == []
}

test "nor is a named row taken for a join if it's dropped while other cells are reworded" (
  rows: List<([Cell; 4], Bool, Bool)>,
) {
  var long = "A | B", short = "A | B"
  for at, (cells, is_kept, is_reworded) in rows[..min(rows.size, 40)] {
    line = "\n{cells[0].text} | row{at} | {cells[1..].map(it => it.text).join("|")}"
    long.add(line)
    if is_kept {
      short.add(if is_reworded { line.replace("10 mg", "20 mg") } else { line })
    }
  }

  for (printed, reworked) in [(long, short), (short, long)] {
    expect called_out(printed, reworked).filter(it => it[0] is not '-' | '+') == []
  }
}

// ## For any two passages

table Scrap | text: Str {
  rye       | "rye "
  salt      | "salt"
  star      | "* "
  hyphen    | "- "
  dash      | "-"
  bullet    | "•"
  bar       | "|"
  tab       | "\t"
  new_line  | "\n"
}

// The text of each cell that a reader should see. This shares no code with `draw`.
fn plain_cells(passage: Passage) -> List<List<Text>> {
  rows = read_lines(passage.text).map(line => plain_row(passage.kind, line))
  rows.filter(cells => cells != [""])
}

fn plain_row(kind: Kind, line: TypedLine) -> List<Text> {
  match kind {
    :table => line.text.replace("\t", "|").split('|').list().map(cell => single_spaced(cell))
    :list | :numbered_list => [single_spaced(without_bullets(line))]
    else => [single_spaced(line.text)]
  }
}

fn single_spaced(text: Str) -> Text { text.words().list().join(" ") }

fn without_bullets(line: TypedLine) -> Str {
  var rest = line.text
  for token in line.tokens {
    if token.kind is not :bullet | :tab { break }
    rest = rest.trim().strip_prefix(token.text) else panic("tokens come in order")
  }

  rest
}

fn shown_cells(figure: Figure) -> List<List<Text>> {
  figure.lines.map(line => line.cells.map(cell => {
    sketch_cell(cell.map(span => Span { ..span, callout: none }))
  }))
}

fn spans_of(figure: Figure) -> List<Span> {
  figure.lines.flat_map(line => line.cells.flat_map(cell => cell))
}

// Reads the passage's words off its figure, each with the callout that it's under.
fn read_words(passage: Passage, figure: Figure) -> List<(Text, Callout?)> {
  var shown = List<(Text, Callout?)>()
  for span in spans_of(figure) {
    for token in tokens(span.text) { shown.push((token.text, span.callout)) }
  }

  // A list leaves out the bullets that open a line, so this goes through each line from its end.
  var found = List<(Text, Callout?)>()
  for line in reverse read_lines(passage.text) {
    drawn = plain_row(passage.kind, line).sum(cell => tokens(cell).size)
    typed = line.tokens.filter(
      it => it.kind is not :tab and (it.kind, passage.kind) is not (:bar, :table)
    )
    for token in reverse typed[typed.size - drawn..] {
      (text, callout) = shown.pop() else panic("the figure leaves out {token.text}")
      if token.kind is :word { found.push((text, callout)) }
    }
  }

  found.reversed()
}

data ShownWord { text: Text, place: Place?, change: Change?, seam: Seam? }

// Returns the words that aren't called out as lost or added.
fn check_figure(passage: Passage, change: Change, figure: Figure) -> List<ShownWord> {
  expect figure.kind == passage.kind
  expect shown_cells(figure) == plain_cells(passage)
  shown = read_words(passage, figure)
  expect shown.map(it => it.0) == words(passage.text)

  // The key lists just what's marked, and only words are marked.
  marked = spans_of(figure).filter_map(span => span.callout.map(callout => Callout {
    number: callout.number,
    change: if callout.change is some(:lost | :added) { some(change) } else { callout.change },
    seam: callout.seam,
    text: span.text,
    word_count: tokens(span.text).size,
  }))

  expect figure.callouts == marked
  expect figure.lost_or_added_count() == shown.count(it => it.1?.change == change)
  expect figure.moved_count() == shown.count(it => it.1?.change is some(:moved(_, _)))
  drawn_in = places(passage.text)
  all = List.filled_by(shown.size, at => ShownWord {
    text: shown[at].0,
    place: drawn_in.get(at),
    change: shown[at].1?.change,
    seam: if at > 0 and shown[at - 1].1 == shown[at].1 { none } else { shown[at].1?.seam },
  })

  expect all.all(word => word.change != change or word.seam is none)
  all.filter(word => word.change != change)
}

fn shifts_whole(printed: [ShownWord], reworked: [ShownWord], from: Int, to: Int) -> Bool {
  for at, word in printed {
    (some(was), some(now)) = (word.place, reworked[at].place) else panic("every word has a place")
    if was.column == from and now.column != to { return false }
    is_aside = was.shape is :full_width and now.shape is :full_width
    if was.column != from and now.column == to and not is_aside { return false }
  }

  true
}

// Whether the word at this position has gone onto the line of the one before, or off it.
fn plain_seam(printed: [ShownWord], reworked: [ShownWord], at: Int) -> Seam? {
  if at == 0 { return none }
  (a, b) = (try printed[at - 1].place, try printed[at].place)
  (c, d) = (try reworked[at - 1].place, try reworked[at].place)
  if not [a, b, c, d].any(place => place.shape is :row) { return none }
  match (a.line == b.line, c.line == d.line) {
    (false, true) => :joined
    (true, false) => :split
    else => none
  }
}

// Returns how many words both passages keep.
fn check_comparison(departure: Departure) -> Int {
  shown = compare(departure)
  printed = check_figure(departure.original, :lost, shown.original)
  reworked = check_figure(departure.replacement, :added, shown.replacement)
  expect printed.map(word => word.text) == reworked.map(word => word.text)
  has_same_words = words(departure.original.text) == words(departure.replacement.text)
  for at, was in printed {
    now = reworked[at]
    expect was.change == now.change and was.seam == now.seam
    expect was.seam == plain_seam(printed, reworked, at)
    if was.place?.column is some(from)
        and now.place?.column is some(to)
        and from != to
        and (has_same_words or not shifts_whole(printed, reworked, from, to)) {
      expect was.change == Change.moved(from, to)
    } else {
      expect was.change is none
    }
  }

  expect shown.callouts().is_empty() != route_for(departure).needs(:editor)
  for index, callout in shown.callouts() { expect callout.number == index + 1 }
  printed.size
}

// The most words that both lists have in the same order.
fn most_in_common(before: [Text], after: [Text]) -> Int {
  var most = List.filled(before.size + 1, List.filled(after.size + 1, 0))
  for i, printed in before {
    for j, reworked in after {
      most[i + 1][j + 1] = if printed == reworked {
        most[i][j] + 1
      } else {
        max(most[i][j + 1], most[i + 1][j])
      }
    }
  }

  most[before.size][after.size]
}

test "the figures show both passages whole, and call out just what's added, lost, moved, joined or split" (
  printed_kind: Kind,
  printed: List<Scrap>,
  reworked_kind: Kind,
  reworked: List<Scrap>,
) {
  before = PassageText.of(printed.map(scrap => scrap.text).join("")) else return
  after = PassageText.of(reworked.map(scrap => scrap.text).join("")) else return
  departure = departure_of(before, after, from: printed_kind, to: reworked_kind)
  expect check_comparison(departure) == most_in_common(words(before), words(after))
}

fn numbers(count: Int, number_at: fn(Int) -> Int) -> Text {
  List.filled_by(count, at => "{number_at(at)}").join(" ")
}

test "one changed word in a long passage is the only one called out" {
  (before, after) =
    (numbers(2_000, at => at % 900), numbers(2_000, at => if at == 1_234 { 7 } else { at % 900 }))
  expect check_comparison(departure_of(before, after, to: :paragraph)) == 1_999
}

test "the longest table has a callout for each join, and none for the rows between" {
  (apart, joined) = ("a|\n".repeat(3_333), "a a|\na|\n".repeat(1_111))
  expect called_out(apart, joined) == List.filled(2 * 1_111, "joined a")
}

// Past 500 changes, the diff library takes a quicker way that may call out more than it has to.
test "no word is added or lost without a callout in a long passage that's mostly rewritten" {
  variety = each(7, 900, 2_003)
  (before, after) = (numbers(2_000, at => at % variety), numbers(1_900, at => at * at % variety))
  _ = check_comparison(departure_of(before, after, to: :paragraph))
}

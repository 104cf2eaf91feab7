// Compares the cell check with a plain version, and tries drafts of awkward tables. Every word here
// has a space on each side, so the plain version shares no code with the real one.
import ./findings { findings_against }
import ./grid { read_grid }
import ./lines { words }
import ./list_draft { draft_list }

// The headings are N or nothing, D, and C D.
table Word | text: Str {
  x        | "x"
  y        | "y"
  c        | "C"
  d        | "D"
  colon    | ":"
  stop     | "."
  comma    | ","
  star     | "*"
}

type Words = List<Word> where it.size <= 2
type Line = row([Words; 3]) | plain(Word)
type Lines = List<Line> where it.size <= 4

fn texts(some_words: [Word]) -> List<Text> { some_words.map(word => "{word.text}") }

fn has_words(line: Line) -> Bool { not (line is :row(cells) and cells.all(it => it.is_empty())) }

fn table_text(headings: [Text], lines: [Line]) -> Text {
  rest = lines.map(line => match line {
    :row(cells) => cells.map(cell => texts(cell).join(" ")).join(" | ")
    :plain(word) => "Note {word.text}"
  })

  "{headings.join(" | ")}\n{rest.join("\n")}"
}

// A list as someone might type it, with each line's later labels in either order.
fn typed_words(headings: [Text], lines: [Line], is_reversed: Bool) -> List<Text> {
  lines.flat_map(line => match line {
    :plain(word) => ["Note", "{word.text}", "\n"]
    :row(cells) => {
      columns: List<Int> = if is_reversed { [0, 2, 1] } else { [0, 1, 2] }
      columns.filter(at => not cells[at].is_empty()).flat_map(at => {
        label: List<Text> = if headings[at].is_empty() { [] } else { split("{headings[at]} :") }
        label + texts(cells[at]) + [";"]
      }) + ["\n"]
    }
  })
}

fn split(text: Str) -> List<Text> { text.words().list().map(word => "{word}") }

type Slip = drop(u8) | put(u8, Word) | swap(u8, u8) | break_line(u8)
type Slips = List<Slip> where it.size <= 2

fn with_slips(take typed: List<Text>, slips: [Slip]) -> Text {
  var list = typed
  for slip in slips {
    if list.is_empty() { break }
    match slip {
      :drop(at) => _ = list.remove(at % list.size)
      :put(at, word) => list.insert(at % list.size, "{word.text}")
      :swap(i, j) => list.swap(i % list.size, j % list.size)
      :break_line(at) => list.insert(at % list.size, "\n")
    }
  }

  list.join(" ")
}

// Each value with its column. A ~ stands for a label while the line is cut up.
fn plain_values(headings: [Text], line: Str) -> List<(Int, Text)> {
  var marked = " {split(line).join("  ")} ".replace(" C  D  : ", "~2").replace(" D  : ", "~1")
  if not headings[0].is_empty() { marked = marked.replace(" N  : ", "~0") }
  var values = List<(Int, Text)>()
  for at, part in marked.split('~').list() {
    if at > 0 {
      values.push((Int(part[0] - '0'), split(part[1..]).join(" ")))
    } else if not part.is_blank() {
      values.push((0, split(part).join(" ")))
    }
  }

  values
}

fn plainly_matches(headings: [Text], lines: [Line], list: Str) -> Bool {
  typed = list.lines().filter(line => not line.is_blank())
  if typed.size != lines.size { return false }
  var row_text = ""
  for at, line in lines {
    match line {
      :plain(word) => if split(typed[at]) != ["Note", "{word.text}"] { return false }
      :row(cells) => {
        values = plain_values(headings, typed[at])
        for column, cell in cells {
          given = values.filter(it => it.0 == column).map(it => it.1)
          allowed = ["", ".", ",", ";"].map(end => "{"{texts(cell).join(" ")} {end}".trim()}")
          is_kept = if given is [value] {
            allowed.has(value)
          } else {
            given.is_empty() and cell.is_empty()
          }

          if not is_kept { return false }
        }

        row_text.add(" {split(typed[at]).join(" ")} \n")
      }
    }
  }

  row_text.contains(" C D : ")
    and row_text.replace(" C D :", " ~").contains(" D : ")
    and (headings[0].is_empty() or row_text.contains(" N : "))
}

test "a list has no findings just when the plain version says that it matches" (
  has_first_heading: Bool,
  drawn: Lines,
  full_row_at: u8,
  is_reversed: Bool,
  slips: Slips,
) {
  headings: List<Text> = [if has_first_heading { "N" } else { "" }, "D", "C D"]
  var lines = drawn.filter(line => has_words(line))
  lines.insert(full_row_at % (lines.size + 1), :row([[:x], [:y, :stop], [:x, :star]]))
  grid = read_grid(table_text(headings, lines))
  for count in 0..=slips.size {
    list = with_slips(typed_words(headings, lines, is_reversed), slips[..count])
    has_none = findings_against(grid, list).is_empty() catch _ { false }
    expect has_none == plainly_matches(headings, lines, list)
  }
}

// ## Drafts

table Cell  | text: Str {
  empty     | ""
  tick      | "•"
  rating    | "• • •"
  ticked    | "• yes"
  dash      | "-"
  minus     | "- 5 °C"
  sentence  | "Wait."
  stop      | "."
  semicolon | "a;"
  marked    | "2 h*"
}

test "any row of signs and ticks is drafted with all of its words, and none can then be dropped" {
  for first in Cell.all {
    for second in Cell.all {
      for third in Cell.all {
        check_draft("x | y | z | w\n{first.text}|{second.text}|{third.text}|end\n1 | 2 | 3 | 4")
        check_draft("x | y | z | w\nstart|{first.text}|{second.text}|{third.text}\n1 | 2 | 3 | 4")
      }
    }
  }
}

fn check_draft(printed: Str) {
  (draft, grid) = (draft_list(printed), read_grid(printed))
  expect cell_words(draft) == cell_words(printed) and findings_against(grid, draft) == []
  for sign in ["•", "-", "*"] {
    row = draft.lines()[0].strip_prefix("• ") else panic("a row opens with a bullet")
    (before, some(after)) = row.cut_text(sign) else continue
    expect findings_against(grid, draft.replace(row, "{before}{after}")).size == 1
  }
}

fn cell_words(text: Str) -> List<Text> {
  words(text).filter(word => word is not "x" | "y" | "z" | "w" | ":" | ";")
}

import ./grid { read_grid }
import ./labels { read_items }

// The table has the headings A and B, and both texts have a slash for each line break.
fn paired(rows: Str, list: Str) -> Text {
  grid = read_grid("A | B\n{rows.replace("/", "\n")}")
  pairs = pair_lines(grid.lines, read_items(grid, list.replace("/", "\n")))
  pairs
    .map(pair => match pair {
      :both(line, item) => "{line}={item}"
      :lost(line) => "-{line}"
      :added(item) => "+{item}"
    })
    .join(" ")
}

test "lines are paired by their first cells, whatever their other values" {
  expect paired("x|1/y|2/z|3", "A: x; B: 3/B: 1, A: z.") == "0=0 -1 2=1"
  expect paired("x|1/z|3", "x; B: 1/y; B: 3/z; B: 2") == "0=0 +1 1=2"
  expect paired("x|1/y|2", "1. A: y; B: 9") == "-0 1=0"
}

test "between such pairs they're paired in turn, and the rest are left over" {
  expect paired("x|1/y|2/w|4/z|3/End", "A: x/A: q/A: z/Fin/More") == "0=0 1=1 -2 3=2 4=3 +4"
}

test "a row that changes places is lost and added" {
  expect paired("x|1/y|2/z|3", "A: y; B: 2/A: z; B: 3/A: x; B: 1") == "-0 1=0 2=1 +2"
}

test "a plain line isn't taken for a row that starts with the same words" {
  expect paired("x/x|1", "A: x; B: 2") == "-0 1=0"
  expect paired("x|1/x", "x") == "-0 1=0"
}

test "where first cells repeat or are empty, a lost row isn't blamed on those after it" {
  expect paired("x|1/x|2/x|3", "A: x; B: 2/B: 3; A: x") == "-0 1=0 2=1"
  expect paired("|1/|2/|3/|4", "B: 1/B: 3./B: 5") == "0=0 -1 2=1 3=2"
  expect paired("x|1/x|2", "A: x; B: 2/A: x; B: 1") == "0=0 1=1"
}

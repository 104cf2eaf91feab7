import ./fixtures { alpha_beta, bread }
import ./grid { read_grid }

// Writes each value as its column and its text, with a question mark if it has no label.
fn values(printed: Str, line: Str) -> List<Text> {
  read_items(read_grid(printed), line)[0].values
    .map(it => "{it.column}{if it.is_labelled { "" } else { "?" }}={it.phrase.text}")
}

test "a value runs to the next label or the line's end, and labels come in any order" {
  expect values(bread, "- First rise: 2 h*. Flour: Rye,  Water: 850 g")
    == ["2=2 h*.", "0=Rye,", "1=850 g"]
  expect values(bread, "Water: Water: 1") == ["1=", "1=1"]
}

test "words before the first label are the first column's" {
  expect values(bread, "• Dark rye; Water: 850 g") == ["0?=Dark rye;", "1=850 g"]
  expect values(bread, "Rye Water 850 g water: 1 Water:2")
    == ["0?=Rye Water 850 g water: 1 Water:2"]
}

test "a label takes the longest heading that fits" {
  expect values(alpha_beta, "Child Dose: 20 mg Dose: 40 mg") == ["2=20 mg", "1=40 mg"]
  expect values("Time | Time: h\n1 | 2", "Time: h: 2 Time: h") == ["1=2", "0=h"]
}

test "a • in a value is a tick, unless it only parts the value from the next label" {
  expect values(alpha_beta, "•\tDrug: Alpha • Dose: • Child Dose: •; x")
    == ["0=Alpha", "1=•", "2=•; x"]
  expect values(alpha_beta, "Drug: a|b | Dose: 5") == ["0=a b", "1=5"]
}

test "blank lines are left out, and a copy of a plain line is known by its words" {
  items = read_items(read_grid(bread), "\n• ¹  Stoneground.\n |\n¹ Stoneground")
  expect items.map(item => item.is_plain) == [true, false]
}

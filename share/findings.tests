import ./fixtures {
  alpha_beta, alpha_beta_list, bread, bread_list, bread_with_slips, frost, frost_list,
}
import ./grid { read_grid }

fn found(printed: Str, list: Str) -> List<Text> {
  findings_against(read_grid(printed), list)
    .map(it => if it.is_footnote { "{it.text} Footnote" } else { "{it.text}" })
}

test "a faithful list has no findings, whatever the order of its labels" {
  expect found(bread, bread_list) == [] and found(alpha_beta, alpha_beta_list) == []
  expect found(frost, frost_list) == []
  expect found(
    alpha_beta,
    "• Drug: Alpha; Dose: 5 mg\n• Drug: Beta, Child Dose: 20 mg, Dose: 40 mg",
  ) == []
  expect found(
    alpha_beta,
    "Drug: Alpha; Dose: 5 mg; Child Dose:\nBeta Dose: 40 mg Child Dose: 20 mg",
  ) == []
}

test "each slip is one finding, in the table's order" {
  expect found(bread, bread_with_slips) == [
    "In row “Wholemeal¹”, under “Flour”, “Wholemeal¹” became “Wholemeal”. Footnote",
    "In row “Rye”, under “Water”, “850 g” became “580 g”.",
    "The line “¹ Stoneground.” is lost. Footnote",
  ]
  expect found(frost, frost_list.replace("-", ""))
    == ["In row “Frost”, under “Low”, “- 5 °C” became “5 °C”."]
}

test "a value under another heading or in another row is two findings" {
  expect found(alpha_beta, alpha_beta_list.replace("Alpha; Dose", "Alpha; Child Dose")) == [
    "In row “Alpha”, under “Dose”, “5 mg” is missing.",
    "In row “Alpha”, under “Child Dose”, “5 mg” is given, but the cell was empty.",
  ]
  expect found(bread, bread_list.replace("650", "x").replace("750", "650").replace("x", "750")) == [
    "In row “White”, under “Water”, “650 g” became “750 g”.",
    "In row “Wholemeal¹”, under “Water”, “750 g” became “650 g”.",
  ]
}

test "a line that's lost, added or changed is one finding" {
  expect found(bread, bread_list.replace(bread_list.lines()[1], ""))
    == ["The row “Wholemeal¹ | 750 g | 3 h” is lost. Footnote"]
  expect found(alpha_beta, "Doses†\n{alpha_beta_list}\nDrug: Gamma")
    == ["The line “Doses†” is added. Footnote", "The line “Drug: Gamma” is added."]
  expect found(bread, bread_list.replace("winter.", "winter.;"))
    == ["The line “* Longer in winter.” became “* Longer in winter.;”."]
}

test "a key that a list would draw as an item is a finding, though it's typed the same" {
  expect found("{alpha_beta}\n• With food", "{alpha_beta_list}\n• With food") == [
    "The line “• With food” has a • or a dash that's a word in one passage, and a bullet in the other.",
  ]
}

test "a heading that labels nothing is one finding, listed last" {
  expect found(bread, bread_list.replace("Flour: ", "")) == ["The heading “Flour” labels nothing."]
  expect found("A* | B\n1 | 2", "1; B: 3")
    == ["In row “1”, under “B”, “2” became “3”.", "The heading “A*” labels nothing. Footnote"]
  expect found("A | Note\n1 |\nNote: none", "A: 1\nNote: none")
    == ["The heading “Note” labels nothing."]
}

// What's said of the cell under B, when the list has this after "A: x; ".
fn under_b(cell: Str, rest: Str) -> Text {
  found("A | B | C\nx | {cell} | z\ny | 1 |", "A: x; {rest} C: z\nA: y; B: 1")
    .map(it => it.replace("In row “x”, under “B”, ", ""))
    .join(" ")
}

test under_b {
  "Wait.", "B: Wait.;" => ""
  "Wait.", "B: Wait;"  => "“Wait.” became “Wait”."
  "Wait.", "B: Go."    => "“Wait.” became “Go.”."
  "5", "B: 5.;"        => "“5” became “5.”."
  "5", "B: 5!"         => "“5” became “5!”."
  "5", "B: ;"          => "“5” is missing."
  "5", "B: 5; B: 5;"   => "“5” is given more than once, as “5” and “5”."
  "", "B: 5; B: 6;"    => "the empty cell is given more than once, as “5” and “6”."
  "•", "B: •;"         => ""
  "•", "B: ;"          => "“•” is missing."
  "", "B: •;"          => "“•” is given, but the cell was empty."
  "2 h*", "B: 3 h*;"   => "“2 h*” became “3 h*”."
  "2 h*", "B: 2 h†;"   => "“2 h*” became “2 h†”. Footnote"
}

test "a row is named by its first cell that has words" {
  expect found(frost, frost_list.replace("Thaw", "Melt"))
    == ["In row “Thaw”, in the first column, “Thaw” became “Melt”."]
  expect found("| A | B |\n| x | 1 |", "A: x; B: 2") == ["In row “x”, under “B”, “1” became “2”."]
}

test "a superscript is a footnote mark only if that whole numeral opens a plain line" {
  for (note, is_footnote) in [("² Net", true), ("²Net", true), ("¹² Net", false), ("m²", false)] {
    findings = findings_against(read_grid("A | B\nx | 5 m²\n{note}"), "A: x; B: 5 m\n{note}")
    expect findings.map(it => it.is_footnote) == [is_footnote]
  }
}

test "a list with no labels can't be checked" {
  expect found(
    alpha_beta,
    "Drug Dose Child Dose\nAlpha 5 mg\nBeta 40 mg 20 mg",
  ) fails Doubt.no_labels
  expect found("Dose: a guide\n{alpha_beta}", "Dose: a guide\nAlpha 5 mg") fails Doubt.no_labels
}

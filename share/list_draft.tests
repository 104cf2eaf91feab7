import ./findings { findings_against }
import ./fixtures {
  alpha_beta, alpha_beta_list, bread, bread_list, frost, frost_list, ones_and_twos,
}

test draft_list {
  bread                             => bread_list
  alpha_beta                        => alpha_beta_list
  frost                             => frost_list
  "Loaves\n\n• A\tB\n|\n- Dark\n• 1\t5\u{a0}g\n\tEnd" => "Loaves\n- Dark\n• A: 1; B: 5\u{a0}g\n\tEnd"
  "| A | B |\n| - | x; |\n| | -* |" => "• A: -; B: x;\n• B: -*"
  " | A\n- 5 |"                     => "• - 5"
}

test "a tick stays a word, so that losing it later goes to the editor" {
  draft = draft_list("Loaf | Nuts | Soy\nRye | • | •\nOat | | •\nBap | a • b |\nCob | ••• | N•m")
  expect draft.lines() == [
    "• Loaf: Rye; Nuts: •; Soy: •",
    "• Loaf: Oat; Soy: •",
    "• Loaf: Bap; Nuts: a• b",
    "• Loaf: Cob; Nuts: •••; Soy: N•m",
  ]
  expect words(draft).count(word => word == "•") == 8
}

test "a rating that opens its row is kept, and a list without it has a finding" {
  printed = "Heat | Dish\n• mild | Korma\n•• medium | Madras"
  (grid, draft) = (read_grid(printed), draft_list(printed))
  expect draft == "• Heat:• mild; Dish: Korma\n• Heat: •• medium; Dish: Madras"
  expect findings_against(grid, draft) == []
  expect findings_against(grid, draft.replace(":• mild", ": mild")).map(it => it.text)
    == ["In row “• mild”, under “Heat”, “• mild” became “mild”."]
}

test "a key isn't drafted as one more item" {
  satay = "Dish | Nuts\nSatay | •"
  expect draft_list("{satay}\n{each("•", "-")} contains nuts") fails Refusal.loses_a_word
  expect draft_list("{satay}\nKey: • contains nuts").lines()[1] == "Key:• contains nuts"
}

test "a row that has only its last cell keeps its label" {
  printed = "Drug\tAdult\tChild\nAspirin\t10 mg\t2 mg\n\t\t5 mg"
  (grid, aspirin) = (read_grid(printed), "• Drug: Aspirin; Adult: 10 mg; Child: 2 mg")
  expect draft_list(printed) == "{aspirin}\n• Child: 5 mg"
  expect findings_against(grid, draft_list(printed)) == []
  expect findings_against(grid, "{aspirin}\n5 mg").map(it => it.text) == [
    "In row “5 mg”, under “Drug”, “5 mg” is given, but the cell was empty.",
    "In row “5 mg”, under “Child”, “5 mg” is missing.",
  ]
}

test "a blank corner doesn't turn the first row into the headings" {
  printed = "\tWater\nRye\t850 g\nSpelt\t700 g"
  expect draft_list(printed) == "• Rye; Water: 850 g\n• Spelt; Water: 700 g"
  expect findings_against(read_grid(printed), draft_list(printed)) == []
}

test "an empty column's heading is left out, and is the only finding" {
  printed = "A | B | C\n1 | | 3"
  expect draft_list(printed) == "• A: 1; C: 3"
  expect findings_against(read_grid(printed), draft_list(printed)).map(it => it.text)
    == ["The heading “B” labels nothing."]
}

test "a draft that wouldn't read back as its table is refused" {
  expect draft_list("A | B\nsee B: 1 | 2") fails Refusal.misread(_)
  expect draft_list("A | B | No. B\nNo. | 2 |") fails Refusal.misread(_)
  expect draft_list(" | B\n• | 2") fails Refusal.loses_a_word
  expect draft_list("Size | Min") fails Refusal.doubtful(:no_rows)
}

test "a draft is refused just when it would be over 10,000 characters" {
  expect draft_list(ones_and_twos(1_000)) fails Refusal.too_long
  expect findings_against(read_grid(ones_and_twos(500)), draft_list(ones_and_twos(500))) == []
  expect draft_list("A | {"b ".repeat(2_400)}{"\n1|2".repeat(1_250)}") fails Refusal.too_long
  expect draft_list("A |\n{"𝔞".repeat(9_995)} |").char_count() == 10_000
  expect draft_list("A |\n{"é".repeat(9_996)} |") fails Refusal.too_long
}

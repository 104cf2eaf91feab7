// The passages that several files of tests use, and the ways to make others.
import ./passage { Departure, Kind, Passage, PassageText }

pub fn passage_of(kind: Kind, text: Str) -> Passage {
  Passage { kind, text: PassageText.of(text) else panic("that isn't a passage") }
}

pub fn departure_of(
  printed: Str,
  reworked: Str,
  from: Kind = :table,
  to: Kind = :table,
) -> Departure {
  Departure { original: passage_of(from, printed), replacement: passage_of(to, reworked) }
}

// ## A small table, and texts to replace it with

pub const rye_table = Passage { kind: :table, text: "Rye | 300 g*\nSalt | 9 g" }
pub const same_words: PassageText = "Rye 300 g*\nSalt 9 g"
pub const fewer_words: PassageText = "Rye 300 g\nSalt 9 g"
pub const other_words: PassageText = "Rye 350 g\nSalt 9 g"

// ## Moves and joins

// These three have the same words.
pub const adult = Passage { kind: :table, text: "Drug | Adult | Child\nAspirin | 5 mg |" }
pub const child = Passage { kind: :table, text: "Drug | Adult | Child\nAspirin | | 5 mg" }
pub const flat = Passage { kind: :list, text: "Drug Adult Child\nAspirin 5 mg" }

pub const adult_with_food = Passage { kind: :table, text: "{adult.text}\nTake with food" }

// These two have the same words in the same columns, but the second gives aspirin a dose.
pub const doses: PassageText = "Drug | Child\nAspirin |\nIbuprofen | 5 mg\nCodeine | 1 mg"
pub const joined_doses: PassageText = "Drug | Child\nAspirin Ibuprofen | 5 mg\nCodeine | 1 mg"

// ## Tables and their lists

pub const bread: PassageText = """
  Flour | Water | First rise
  White | 650 g | 4 h
  Wholemeal¹ | 750 g | 3 h
  Rye | 850 g | 2 h*
  * Longer in winter.
  ¹ Stoneground.
  """

pub const bread_list: PassageText = """
  • Flour: White; Water: 650 g; First rise: 4 h
  • Flour: Wholemeal¹; Water: 750 g; First rise: 3 h
  • Flour: Rye; Water: 850 g; First rise: 2 h*
  * Longer in winter.
  ¹ Stoneground.
  """

pub const bread_with_slips: PassageText = """
  - Flour: White. Water: 650 g. First rise: 4 h.
  - Flour: Wholemeal. Water: 750 g. First rise: 3 h.
  - Flour: Rye. Water: 580 g. First rise: 2 h*.
  * Longer in winter.
  """

// One heading ends with another, and a cell is empty.
pub const alpha_beta: PassageText = "Drug | Dose | Child Dose\nAlpha | 5 mg |\nBeta | 40 mg | 20 mg"

pub const alpha_beta_list: PassageText =
  "• Drug: Alpha; Dose: 5 mg\n• Drug: Beta; Dose: 40 mg; Child Dose: 20 mg"

// The first column has no heading, and the cells have a minus and full stops.
pub const frost: PassageText = " | Low | Advice\nFrost | - 5 °C | Cover it.\nThaw | Wait. | Uncover"

pub const frost_list: PassageText =
  "• Frost; Low: - 5 °C; Advice: Cover it.\n• Thaw; Low: Wait. Advice: Uncover"

pub fn ones_and_twos(row_count: Int) -> Text { "A | B{"\n1 | 2".repeat(row_count)}" }

// Proposals for tests, which differ only in their passages.
import ../share/fixtures { rye_table }
import ../share/passage { Departure, Kind, Passage, PassageText }
import ./request { Proposal }

// Proposes a replacement for `rye_table`, whose words are "Rye 300 g* Salt 9 g".
pub fn proposing(kind: Kind, text: PassageText) -> Proposal {
  replacing(rye_table, Passage { kind, text })
}

pub fn replacing(original: Passage, replacement: Passage) -> Proposal {
  departure = Departure { original, replacement }
  Proposal { title: "Rye table", page: "42", reason: "Too wide.", departure }
}

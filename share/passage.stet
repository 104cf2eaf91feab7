// A passage, and a departure from one. Only its text is divided into words and columns, so changing
// only the kind can't change them.
import ./lines { words }
import ./places { columns, gaps, has_a_seam }

pub table Kind  | label: Str {
  table         | "Table"
  list          | "List"
  numbered_list | "Numbered list"
  paragraph     | "Paragraph"
  sidebar       | "Sidebar"
  footnote      | "Footnote"
  caption       | "Caption"
}

pub type PassageText = Text
  where not it.is_blank() and it.char_count() <= 10_000,
    "Enter a passage of up to 10,000 characters."

pub data Passage { kind: Kind, text: PassageText }

// What was printed, and what the ebook would have in its place.
pub data Departure { original: Passage, replacement: Passage }

// Whether two passages differ in more than their layout.
pub fn Passage.differs_from(self, other: Passage) -> Bool {
  @kind != other.kind
    or words(@text) != words(other.text)
    or columns(@text) != columns(other.text)
    or has_a_seam(gaps(@text), gaps(other.text))
}

// A passage, and a departure from one. Only its text is divided into words and columns, so changing
// only the kind can't change them.

pub table Kind  | label: Str {
  table         | "Table"
  list          | "List"
  numbered_list | "Numbered list"
  paragraph     | "Paragraph"
  sidebar       | "Sidebar"
  footnote      | "Footnote"
  caption       | "Caption"
}

pub type PassageText = Text
  where not it.is_blank() and it.char_count() <= 10_000,
    "Enter a passage of up to 10,000 characters."

pub data Passage { kind: Kind, text: PassageText }

// What was printed, and what the ebook would have in its place.
pub data Departure { original: Passage, replacement: Passage }

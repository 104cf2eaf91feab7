// Who has to sign a request. The server chooses, and the form uses the same code to say what the
// server will choose.
import ./ink { ink }
import ./lines { words }
import ./passage { Departure, Passage }
import ./places { Gap, columns, gaps, has_a_seam }

pub table Desk  | label: Str {
  editor        | "Editor"
  accessibility | "Accessibility"
  production    | "Production"
}

// Moving a word to another column is a change of words, and so is joining or splitting a row.
pub data Route { has_changed_words: Bool, has_changed_kind: Bool }

pub fn route_for(departure: Departure) -> Route {
  claim result.needs(:editor)
    == (words(departure.original.text) != words(departure.replacement.text)
      or (not columns(departure.original.text).is_empty()
        and not columns(departure.replacement.text).is_empty()
        and columns(departure.original.text) != columns(departure.replacement.text))
      or has_a_seam(gaps(departure.original.text), gaps(departure.replacement.text)))
  claim result.needs(:accessibility) == (departure.original.kind != departure.replacement.kind)

  // However text divides into words, no letter, digit or mark is changed without the editor.
  claim result.needs(:editor) or ink(departure.original.text) == ink(departure.replacement.text)

  Departure { original, replacement } = departure
  Route {
    has_changed_words: words(original.text) != words(replacement.text)
      or moves_a_word(original.text, replacement.text)
      or has_a_seam(gaps(original.text), gaps(replacement.text)),
    has_changed_kind: original.kind != replacement.kind,
  }
}

// A revision's route. Correcting the original can add a desk, but can't take away one that the
// replacement needs against the original first submitted.
pub fn route_since(first_original: Passage, departure: Departure) -> Route {
  claim every desk: Desk {
    result.needs(desk)
      == (route_for(departure).needs(desk)
        or route_for(Departure { ..departure, original: first_original }).needs(desk))
  }

  current = route_for(departure)
  if first_original == departure.original { return current }
  first = route_for(Departure { original: first_original, replacement: departure.replacement })
  Route {
    has_changed_words: current.has_changed_words or first.has_changed_words,
    has_changed_kind: current.has_changed_kind or first.has_changed_kind,
  }
}

// This is for two texts that have the same words.
fn moves_a_word(before: Str, after: Str) -> Bool {
  (was, now) = (columns(before), columns(after))
  not was.is_empty() and not now.is_empty() and was != now
}

pub fn Route.needs(self, desk: Desk) -> Bool {
  claim if desk is :production { result }

  match desk {
    :editor => @has_changed_words
    :accessibility => @has_changed_kind
    :production => true
  }
}

// Whether a revision alters what this desk signs for. An approval is of the step from one passage
// to the other, so correcting the original counts too.
pub fn is_revised_for(desk: Desk, before: Departure, after: Departure) -> Bool {
  claim if desk is :editor and not result {
    ink(before.original.text) == ink(after.original.text)
      and ink(before.replacement.text) == ink(after.replacement.text)
  }

  match desk {
    :editor => revises_words(before.original.text, after.original.text)
      or revises_words(before.replacement.text, after.replacement.text)
    :accessibility => before.original.kind != after.original.kind
      or before.replacement.kind != after.replacement.kind
    :production => false
  }
}

// Giving columns to words that had none counts, or a word could be moved by way of a list.
fn revises_words(before: Str, after: Str) -> Bool {
  if before == after { return false }
  if words(before) != words(after) { return true }
  now = columns(after)
  not now.is_empty()
    and (now != columns(before) or row_breaks(gaps(after)) != row_breaks(gaps(before)))
}

// Whether each gap breaks the line, if it touches a row. A gap that starts or stops touching one
// counts as revised, or rows could be made plain, rewrapped, and made rows again.
pub fn row_breaks(all: [Gap]) -> List<Bool?> {
  all.map(gap => if gap.touches_a_row { some(gap.breaks_the_line) } else { none })
}

// Who has to sign a request. The server chooses, and the form uses the same code to say what the
// server will choose.
import ./difference { difference_between }
import ./ink { ink }
import ./lines { words }
import ./passage { Departure, Passage }
import ./places { columns, gaps, has_a_seam }

pub table Desk  | label: Str {
  editor        | "Editor"
  accessibility | "Accessibility"
  production    | "Production"
}

// Moving a word to another column is a change of words, and so is joining or splitting a row.
pub data Route { has_changed_words: Bool, has_changed_kind: Bool }

pub fn route_for(departure: Departure) -> Route {
  claim result.needs(:editor)
    == (words(departure.original.text) != words(departure.replacement.text)
      or (not columns(departure.original.text).is_empty()
        and not columns(departure.replacement.text).is_empty()
        and columns(departure.original.text) != columns(departure.replacement.text))
      or has_a_seam(gaps(departure.original.text), gaps(departure.replacement.text)))
  claim result.needs(:accessibility) == (departure.original.kind != departure.replacement.kind)

  // However text divides into words, no letter, digit or mark is changed without the editor.
  claim result.needs(:editor) or ink(departure.original.text) == ink(departure.replacement.text)

  Departure { original, replacement } = departure
  Route {
    has_changed_words: difference_between(original.text, replacement.text).needs_the_editor,
    has_changed_kind: original.kind != replacement.kind,
  }
}

// A revision's route. Correcting the original can add a desk, but can't take away one that the
// replacement needs against the original first submitted.
pub fn route_since(first_original: Passage, departure: Departure) -> Route {
  claim every desk: Desk {
    result.needs(desk)
      == (route_for(departure).needs(desk)
        or route_for(Departure { ..departure, original: first_original }).needs(desk))
  }

  current = route_for(departure)
  if first_original == departure.original { return current }
  first = route_for(Departure { original: first_original, replacement: departure.replacement })
  Route {
    has_changed_words: current.has_changed_words or first.has_changed_words,
    has_changed_kind: current.has_changed_kind or first.has_changed_kind,
  }
}

pub fn Route.needs(self, desk: Desk) -> Bool {
  claim if desk is :production { result }

  match desk {
    :editor => @has_changed_words
    :accessibility => @has_changed_kind
    :production => true
  }
}

// Whether a revision alters what this desk signs for. An approval is of the step from one passage
// to the other, so correcting the original counts too.
pub fn is_revised_for(desk: Desk, before: Departure, after: Departure) -> Bool {
  claim if desk is :editor and not result {
    ink(before.original.text) == ink(after.original.text)
      and ink(before.replacement.text) == ink(after.replacement.text)
  }

  match desk {
    :editor => revises_words(before.original.text, after.original.text)
      or revises_words(before.replacement.text, after.replacement.text)
    :accessibility => before.original.kind != after.original.kind
      or before.replacement.kind != after.replacement.kind
    :production => false
  }
}

fn revises_words(before: Str, after: Str) -> Bool {
  difference_between(before, after).cancels_her_approval
}

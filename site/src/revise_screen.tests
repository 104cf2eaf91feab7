import ../../share/passage { Passage }

test "an earlier version's route is forecast until something is typed" {
  original = Passage { kind: :table, text: "5 mg |" }
  departure = Departure { original, replacement: Passage { kind: :table, text: "| 5 mg" } }
  proposal = Proposal { title: "Doses", page: "9", reason: "", departure }
  sheet = Sheet {
    id: "1",
    book_title: "Drugs",
    author_name: "Fay",
    editor_name: "Ed",
    is_by_its_editor: false,
    proposal,
    first_original: original,
    route: Route { has_changed_words: false, has_changed_kind: false },
    revision: 1,
    stage: :ready,
    stops: [],
    may_change: true,
  }

  expect route_if_saved(sheet, proposal, departure) == sheet.route
  expect route_if_saved(sheet, Proposal { ..proposal, page: "10" }, departure)?.needs(:editor)
    == true
}

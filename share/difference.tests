import ./fixtures { adult, child, departure_of, doses, flat, joined_doses }
import ./route { is_revised_for, route_for }

// Asks each question as the app does: of the route, of a revision, and of a changed original.
fn answers(before: Str, after: Str) -> (Bool, Bool, Bool) {
  departure = departure_of(before, after)
  (
    route_for(departure).needs(:editor),
    is_revised_for(:editor, departure_of(before, before), departure),
    is_changed_original(departure.original, departure.replacement),
  )
}

const row = "Drug | Dose\nAspirin tablets |"
const plain = "Drug | Dose\nAspirin tablets"

test answers {
  row, "Drug | Dose\nAspirin pills |"     => (true, true, true)
  adult.text, "Aspirin"                   => (true, true, true)
  adult.text, flat.text                   => (false, false, true)
  flat.text, adult.text                   => (false, true, true)
  adult.text, child.text                  => (true, true, true)
  doses, joined_doses                     => (true, true, true)
  joined_doses, doses                     => (true, true, true)
  row, plain                              => (false, true, false)
  plain, row                              => (false, true, false)
  row, "Drug\tDose\n\nAspirin  tablets\t" => (false, false, false)
  "Aspirin tablets", "Aspirin\ntablets"   => (false, false, false)
  row, row                                => (false, false, false)
}

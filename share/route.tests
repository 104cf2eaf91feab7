import ./fixtures { departure_of }
import ./passage { Kind }

const rye = "Rye | 300 g*"

fn desks(kind: Kind, text: Str) -> List<Desk> {
  Desk.all.filter(desk => route_for(departure_of(rye, text, to: kind)).needs(desk))
}

test "the route follows what changed" {
  expect desks(:table, "Rye\n300 g*") == [:production]
  expect desks(:table, "Rye | 300 g") == [:editor, :production]
  expect desks(:list, "- Rye 300 g*") == [:accessibility, :production]
  expect desks(:list, "- Rye: 300 g*") == [:editor, :accessibility, :production]
}

test "a revision of either passage concerns just the desk whose part it alters" {
  before = departure_of(rye, "Rye 300 g", to: :list)
  var new_words = copy before, new_kind = copy before
  if each(true, false) {
    new_words.original.text = "Rye | 350 g*"
    new_kind.original.kind = :sidebar
  } else {
    new_words.replacement.text = "Rye 350 g"
    new_kind.replacement.kind = :sidebar
  }

  expect Desk.all.filter(desk => is_revised_for(desk, before, new_words)) == [:editor]
  expect Desk.all.filter(desk => is_revised_for(desk, before, new_kind)) == [:accessibility]
  rewrapped = departure_of(rye, "Rye\n300 g", to: :list)
  expect not Desk.all.any(desk => is_revised_for(desk, before, rewrapped))
}

// ## Signs that look like bullets

test "a lost minus sign goes to the editor" {
  expect route_for(departure_of("- 18 °C or colder", "18 °C or colder")).needs(:editor)
}

test "a table's lost tick goes to the editor" {
  expect route_for(departure_of("Loaf | Nuts\nRye | •", "Loaf | Nuts\nRye |")).needs(:editor)
}

// A reader would take each of these for a different value.
const values: List<Text> = [
  "", "-", "•", "••", "•••", "• • • •", "*", "-*", "5", "-5", "- 5", "− 5", "5 -", "5•", "3 5",
  "3-5", "3 - 5", "3•5", ".5", "- .5", "½", "- ½", "£5", "- £5", "٥", "- ٥", "N m", "N•m",
]

// Each puts the word "Rye" and then a value in a different layout, and gives their columns.
const layouts: List<(Text, List<Int>)> = [
  ("Rye _", []), ("Rye\n_", []), ("Rye\n\t_", []), ("- Rye _", []), ("• Rye _", []),
  ("•\tRye _", []), ("Rye | _", [1, 2]), ("Rye\t_", [1, 2]), ("| Rye |_|", [2, 3]),
  ("Rye |\n_ |", [1, 1]),
]

// This starts from what a passage means, and not from what counts as a bullet.
test "in any two layouts, a value concerns the editor exactly if it has changed or moved" {
  (printed_layout, was_in) = layouts[each(0..layouts.size)]
  (layout, now_in) = layouts[each(0..layouts.size)]
  for printed_value in values {
    printed = printed_layout.replace("_", printed_value)
    var skips_the_editor = List<Text>(), keeps_the_approval = List<Text>()
    for value in values {
      departure = departure_of(printed, layout.replace("_", value))
      if not route_for(departure).needs(:editor) { skips_the_editor.push(value) }
      if not is_revised_for(:editor, departure_of(printed, printed), departure) {
        keeps_the_approval.push(value)
      }
    }

    is_in_place = now_in.is_empty()
      or if printed_value.is_empty() { now_in.first() == was_in.first() } else { now_in == was_in }
    unchanged: List<Text> = [printed_value]
    expect skips_the_editor == if is_in_place or was_in.is_empty() { unchanged } else { [] }
    expect keeps_the_approval == if is_in_place { unchanged } else { [] }
  }
}

// The check of a list against the current original, and against the one first submitted. It only
// informs, so no route or approval depends on it.
import ./findings { Finding, findings_against, is_faithful }
import ./grid { Doubt, read_grid }
import ./labels { read_items }
import ./passage { Departure, Passage }

pub type Outcome = not_a_table | unchecked(Doubt) | checked(List<Finding>)

// `first` has only what the first original adds to `current`.
pub data CellCheck { current: Outcome, first: Outcome }

// This is none unless a table has become a list.
pub fn check_cells(first_original: Passage, departure: Departure) -> CellCheck? {
  // All cells are said to match only if the list is faithful to both originals.
  claim if result is some(check) and check.all_match() {
    read_grid(departure.original.text) succeeds
      and is_faithful_if_readable(departure.original, departure.replacement.text)
      and is_faithful_if_readable(first_original, departure.replacement.text)
  }

  Departure { original, replacement } = departure
  if replacement.kind is not :list | :numbered_list { return none }
  current = outcome_for(original, replacement.text)
  if first_original == original and original.kind is :table {
    return CellCheck { current, first: :checked([]) }
  }

  first = outcome_for(first_original, replacement.text).beyond(current)

  // Changing the original's kind doesn't hide what was found against the first.
  if current is :not_a_table and first.findings().is_empty() { return none }
  CellCheck { current, first }
}

// If the list has labels for the current original but none for the first, every heading was
// changed.
pub fn CellCheck.all_match(self) -> Bool {
  @current is :checked([]) and @first.findings().is_empty() and @first is not :unchecked(:no_labels)
}

pub fn Outcome.findings(self) -> List<Finding> {
  if self is :checked(found) { found } else { [] }
}

fn outcome_for(original: Passage, list: Str) -> Outcome {
  claim if result is :checked(_) { read_grid(original.text) succeeds }
  claim if result.findings().is_empty() and result is not :unchecked(:no_labels) {
    is_faithful_if_readable(original, list)
  }

  if original.kind is not :table { return :not_a_table }
  found = findings_against(read_grid(original.text), list) catch doubt { return :unchecked(doubt) }
  :checked(found)
}

// Rows can be alike, so each finding that's shown accounts for just one of these.
fn Outcome.beyond(self, shown: Outcome) -> Outcome {
  if self == shown { return :checked([]) }
  (:checked(found), :checked([_, ..])) = (self, shown) else return self
  var counts = Map<Finding, Int>(), others = List<Finding>()
  for finding in shown.findings() { counts.get_or_insert(finding, 0) += 1 }
  for finding in found {
    edit count = counts.get_or_insert(finding, 0)
    if count > 0 { count -= 1 } else { others.push(finding) }
  }

  :checked(others)
}

spec fn is_faithful_if_readable(original: Passage, list: Str) -> Bool {
  if original.kind is not :table { return true }
  grid = read_grid(original.text) catch _ { return true }
  is_faithful(grid, read_items(grid, list))
}

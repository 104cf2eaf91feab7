// The cell check, which goes above the figures when a table has become a list.
import icons { Icon }
import ../../share/cell_check { CellCheck, check_cells }
import ../../share/findings { Finding }
import ../../share/passage { Departure, Passage }

pub const first_original_title = "Against the original first submitted"

pub view CellCheckView(first_original: Passage, departure: Departure) {
  live latest = check_cells(first_original, departure)

  check = @latest else return

  <div class="cell-check" class.matched={check.all_match()} role="group" aria-label="Cell check">
    <h2>"Cell check"</h2>
    <p class="verdict">
      <Icon name={if check.all_match() { icons.circle_check } else { icons.triangle_alert }}/>
      <span>{verdict(check)}</span>
    </p>
    <Findings findings={check.current.findings()}/>
    match check.first {
      :checked([]) | :not_a_table => {}
      :checked(others) => {
        <div class="first"><h3>{first_original_title}</h3><Findings findings={others}/></div>
      }
      :unchecked(doubt) => {
        <p class="first muted">"The original first submitted can't be checked. {doubt.reason()}"</p>
      }
    }
  </div>
}

fn verdict(check: CellCheck) -> Text {
  if check.all_match() { return "All cells match." }
  match check.current {
    :checked([]) => "No findings against the current original."
    :checked(found) => "{found.size.with_noun("finding", "findings")}:"
    :unchecked(doubt) => "The cells can't be checked. {doubt.reason()}"
    :not_a_table => "The current original isn't a table."
  }
}

view Findings(findings: [Finding]) {
  if findings.is_empty() { return }
  <ul>
    for at, finding in findings key at {
      <li>
        <span>{finding.text}</span>
        if finding.is_footnote { <small class="badge warning">"Footnote"</small> }
      </li>
    }
  </ul>
}

// The note that the editor starts from when she sends a list back.
import ../../share/cell_check { CellCheck }
import ../../share/findings { Finding }
import ../../src/request { Note }
import ./cell_check_view { first_original_title }

// It has a line for each finding that fits, and a count of the rest. It's none if there are none.
pub fn findings_note(check: CellCheck) -> Note? {
  total = check.current.findings().size + check.first.findings().size
  (whole, left_out) = lines_that_fit(check, "")
  if left_out == 0 { return Note.of(whole) }

  // This keeps room for the longest count that could be needed.
  (start, rest) = lines_that_fit(check, "\n{count_line(total)}")
  Note.of("{start}\n{count_line(rest)}".trim())
}

// Returns the lines that leave room for `ending`, and how many findings were left out.
fn lines_that_fit(check: CellCheck, ending: Str) -> (Text, Int) {
  var text = "", left_out = 0
  for (title, findings) in [
    ("", check.current.findings()),
    ("{first_original_title}:\n", check.first.findings()),
  ] {
    var opening = copy title
    for finding in findings {
      longer = "{text}\n{opening}{line_for(finding)}".trim()
      if Note.of("{longer}{ending}") is none {
        left_out += 1
      } else {
        text = longer
        opening.clear()
      }
    }
  }

  (text, left_out)
}

fn line_for(finding: Finding) -> Text {
  if finding.is_footnote { "{finding.text} (Footnote)" } else { finding.text }
}

fn count_line(count: Int) -> Text {
  "This note leaves out {count.with_noun("finding", "findings")}. See the cell check."
}

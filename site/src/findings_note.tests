fn plain(texts: [Text]) -> List<Finding> { texts.map(text => Finding { text, is_footnote: false }) }

fn note_for(current: [Text], first: [Text]) -> Note? {
  findings_note(CellCheck { current: :checked(plain(current)), first: :checked(plain(first)) })
}

test "the first original's findings have their own title" {
  expect note_for([], []) is none
  expect note_for(["A."], ["B.", "C."]) == "A.\nAgainst the original first submitted:\nB.\nC."
  expect note_for([], ["B."]) == "Against the original first submitted:\nB."
}

test "findings that just fit need no count, and one that's too long is counted and not cut" {
  expect note_for(["é".repeat(1_997), "B."], [])?.char_count() == 2_000
  count = "This note leaves out 1 finding. See the cell check."
  expect note_for(["é".repeat(1_998), "B."], []) == "B.\n{count}"
  expect note_for([], ["é".repeat(2_000)]) == count
}

type Length = Int where 1 <= it <= 2_100

test "a note can be sent, and accounts for every finding" (
  current: List<Length>,
  first: List<Length>,
) {
  if current.is_empty() and first.is_empty() { return }
  (now, before) = (current.map(n => "é".repeat(n)), first.map(n => "è".repeat(n)))
  note = note_for(now, before) else panic("there's no note")
  shown = note.lines().count(line => now.has(line) or before.has(line))
  rest = now.size + before.size - shown
  expect if rest == 0 {
    not note.contains("leaves out")
  } else {
    note.contains("out {rest} finding")
  }

  expect note.contains("first submitted:\nè") == note.contains("è")
}

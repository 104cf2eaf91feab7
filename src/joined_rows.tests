// Scenes in which a row is joined to another line, or split.
import test_tabs { css }
import server/scenarios
import ../share/fixtures { doses, joined_doses }
import ./house { open_house }
import ./main { play }

with scenarios, test_tabs

test "rows that are joined or split aren't released until the editor approves" {
  play(() => {
    house = open_house()
    for (printed, reworked) in [
      (doses, joined_doses),
      (joined_doses, doses),
      ("Drug | Dose\nAspirin |\n| 5 mg", "Drug | Dose\nAspirin | 5 mg"),
    ] {
      id = house.submit_table(printed, reworked)
      expect house.standings(id) == [:waiting, :not_needed, :not_yet]
      expect house.approve(id, [:production]) fails e and e.message.contains("until every approval")
      house.approve(id, [:editor, :production])
    }
  })
}

test "each figure calls out the join, and no word as lost or added" {
  play(() => {
    (house, join, split) = (open_house(), "joined to the line before", "split onto a new line")
    tab = house.ed.open_tab("/requests/{house.submit_table(doses, joined_doses)}")
    expect tab.texts(css("td:has(.balloon)")) == ["1 Ibuprofen", "Aspirin 2 Ibuprofen"]
    expect tab.texts(css(".key li > *")) == ["1", "Ibuprofen", join, "2", "Ibuprofen", join]
    expect tab.texts(css(".key h3")) == ["No words lost, 1 join", "No words added, 1 join"]

    tab.visit("/requests/{house.submit_table("A | B | Rye", "A | B\nRye")}")
    expect tab.texts(css(".lost .key li > *"))
      == ["1", "Rye", split, "moved from column 3 to column 1"]
    expect tab.texts(css(".key h3"))[1] == "No words added, 1 moved, 1 split"
  })
}

test "a join cancels the editor's approval, and blank lines, empty rows and rewrapping don't" {
  play(() => {
    (house, printed) = (open_house(), "{doses}\n* With food, twice a day")
    var reworked = printed.replace("5 mg", "6 mg")
    id = house.submit_table(printed, reworked)
    house.approve(id, [:editor])
    for (from, to, stands) in [
      ("Child\n", "Child\n\n", true),
      ("Codeine", "|\nCodeine", true),
      ("food, ", "food,\n", true),
      ("Aspirin |\n", "Aspirin ", false),
    ] {
      reworked = reworked.replace(from, to)
      house.revise_table(id, printed, reworked)
      expect house.standings(id)[0] == if stands { :approved } else { :cancelled }
    }
  })
}

test "joining the original's rows too doesn't spare the editor, and the screen tells of it" {
  play(() => {
    house = open_house()
    id = house.submit_table(doses, joined_doses)
    house.revise_table(id, joined_doses, joined_doses)
    expect house.standings(id) == [:waiting, :not_needed, :not_yet]
    expect house.ed.open_tab("/requests/{id}").count(css(".changed-original")) == 1
  })
}

test "a row that becomes a plain line needs no editor, but as a revision it cancels her approval" {
  play(() => {
    house = open_house()
    (row, plain) = ("Drug | Dose\nAspirin tablets |", "Drug | Dose\nAspirin tablets")
    expect house.standings(house.submit_table(row, plain)) == [:not_needed, :not_needed, :waiting]

    corrected = house.submit_table(row, row)
    house.revise_table(corrected, plain, row)
    expect house.standings(corrected) == [:not_needed, :not_needed, :waiting]
    tab = house.ed.open_tab("/requests/{corrected}")
    expect tab.has_text(css("hgroup"), "Revision 2") and tab.count(css(".changed-original")) == 0

    pills = "Drug | Dose\nAspirin pills |"
    approved = house.submit_table(pills, row)
    house.approve(approved, [:editor])
    house.revise_table(approved, pills, plain)
    expect house.standings(approved) == [:cancelled, :not_needed, :not_yet]
  })
}

test "a row that takes the dose of a lost one has a callout for the loss, and two for the join" {
  play(() => {
    (house, join) = (open_house(), "joined to the line before")
    id = house.submit_table(
      "Drug | Dose\nAspirin |\nIbuprofen | 5 mg",
      "Drug | Dose\nAspirin | 5 mg",
    )
    tab = house.ed.open_tab("/requests/{id}")
    expect tab.texts(css(".key h3")) == ["1 word or mark lost, 1 join", "No words added, 1 join"]
    expect tab.texts(css(".key li > *")) == ["1", "Ibuprofen", "2", "5 mg", join, "3", "5 mg", join]
  })
}

test "comparing with an earlier revision calls out just the join that was made since" {
  play(() => {
    (house, join) = (open_house(), "joined to the line before")
    id = house.submit_table(doses, doses.replace("1 mg", "2 mg"))
    house.revise_table(id, doses, joined_doses.replace("1 mg", "2 mg"))
    tab = house.ed.open_tab("/requests/{id}")
    tab.type("Compare with", "Revision 1")
    expect tab.texts(css(".key li > *")) == ["1", "Ibuprofen", join, "2", "Ibuprofen", join]
  })
}

test "joining only the original's rows cancels the editor's approval, and no other" {
  play(() => {
    house = open_house()
    id = house.submit_table(doses, "Aspirin: none", to: :list)
    house.approve(id, [:editor, :accessibility])
    house.revise_table(id, joined_doses, "Aspirin: none", to: :list)
    expect house.standings(id) == [:cancelled, :approved, :not_yet]
    tab = house.ed.open_tab("/requests/{id}")
    expect tab.texts(css(".history p")).last()
      == "Fay made revision 2, which cancelled the editor's approval"
    expect tab.is_visible("The original was changed after this request was first submitted.")
  })
}

// Scenes in which a row is joined to another line, or split.
import test_tabs { css }
import server/scenarios
import ../share/fixtures { doses, joined_doses }
import ./house { open_house }
import ./main { play }

with scenarios, test_tabs

test "rows that are joined or split aren't released until the editor approves" {
  play(() => {
    house = open_house()
    for (printed, reworked) in [
      (doses, joined_doses),
      (joined_doses, doses),
      ("Drug | Dose\nAspirin |\n| 5 mg", "Drug | Dose\nAspirin | 5 mg"),
    ] {
      id = house.submit_table(printed, reworked)
      expect house.standings(id) == [:waiting, :not_needed, :not_yet]
      expect house.approve(id, [:production]) fails e and e.message.contains("until every approval")
      house.approve(id, [:editor, :production])
    }
  })
}

test "each figure calls out the join, and no word as lost or added" {
  play(() => {
    (house, join, split) = (open_house(), "joined to the line before", "split onto a new line")
    tab = house.ed.open_tab("/requests/{house.submit_table(doses, joined_doses)}")
    expect tab.texts(css("td:has(.balloon)")) == ["1 Ibuprofen", "Aspirin 2 Ibuprofen"]
    expect tab.texts(css(".key li > *")) == ["1", "Ibuprofen", join, "2", "Ibuprofen", join]
    expect tab.texts(css(".key h3")) == ["No words lost, 1 join", "No words added, 1 join"]

    tab.visit("/requests/{house.submit_table("A | B | Rye", "A | B\nRye")}")
    expect tab.texts(css(".lost .key li > *"))
      == ["1", "Rye", split, "moved from column 3 to column 1"]
    expect tab.texts(css(".key h3"))[1] == "No words added, 1 moved, 1 split"
  })
}

test "a join cancels the editor's approval, and blank lines, empty rows and rewrapping don't" {
  play(() => {
    (house, printed) = (open_house(), "{doses}\n* With food, twice a day")
    var reworked = printed.replace("5 mg", "6 mg")
    id = house.submit_table(printed, reworked)
    house.approve(id, [:editor])
    for (from, to, stands) in [
      ("Child\n", "Child\n\n", true),
      ("Codeine", "|\nCodeine", true),
      ("food, ", "food,\n", true),
      ("Aspirin |\n", "Aspirin ", false),
    ] {
      reworked = reworked.replace(from, to)
      house.revise_table(id, printed, reworked)
      expect house.standings(id)[0] == if stands { :approved } else { :cancelled }
    }
  })
}

test "joining the original's rows too doesn't spare the editor, and the screen tells of it" {
  play(() => {
    house = open_house()
    id = house.submit_table(doses, joined_doses)
    house.revise_table(id, joined_doses, joined_doses)
    expect house.standings(id) == [:waiting, :not_needed, :not_yet]
    expect house.ed.open_tab("/requests/{id}").count(css(".changed-original")) == 1
  })
}

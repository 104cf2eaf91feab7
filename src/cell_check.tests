// Scenes in which a list is checked against its table.
import test_tabs { BrowserTab, css }
import server/scenarios { TestClient, wait }
import ../share/fixtures { alpha_beta, bread, bread_list, bread_with_slips, ones_and_twos }
import ./house { open_house }
import ./main { play }

with scenarios, test_tabs

// The verdict, and then each title, finding and tag.
pub fn check_on(tab: BrowserTab) -> List<Text> { tab.texts(css(".cell-check :is(p, h3, li > *)")) }

test "a faithful list is said to match, and still needs both reviewers" {
  play(() => {
    house = open_house()
    id = house.submit_table(bread, bread_list, to: :list)
    tab = house.ed.open_tab("/requests/{id}")
    expect check_on(tab) == ["All cells match."] and tab.count(css(".cell-check ~ .plate")) == 1
    expect tab.count(css(".added .drawing li")) == 3
    expect house.standings(id) == [:waiting, :waiting, :not_yet]
  })
}

test "the findings are listed above the figures, and the editor can still approve" {
  play(() => {
    house = open_house()
    id = house.submit_table(bread, bread_with_slips, to: :list)
    tab = house.ed.open_tab("/requests/{id}")
    expect check_on(tab) == [
      "3 findings:",
      "In row “Wholemeal¹”, under “Flour”, “Wholemeal¹” became “Wholemeal”.",
      "Footnote",
      "In row “Rye”, under “Water”, “850 g” became “580 g”.",
      "The line “¹ Stoneground.” is lost.",
      "Footnote",
    ]
    tab.click("Approve the words")
    expect house.standings(id) == [:approved, :waiting, :not_yet]
  })
}

test "a slip that's copied into the original is shown against the first, in the form too" {
  play(() => {
    house = open_house()
    id = house.submit_table(bread, bread_list.replace("850", "580"), to: :list)
    slip = "In row “Rye”, under “Water”, “850 g” became “580 g”."
    tab = house.fay.open_tab("/requests/{id}/revise")
    expect check_on(tab) == ["1 finding:", slip]

    tab.type("Original text", bread.replace("850", "580"))
    expected: List<Text> = [
      "No findings against the current original.",
      "Against the original first submitted",
      slip,
    ]
    expect check_on(tab) == expected
    tab.click("Save revision")
    expect tab.address() == "/requests/{id}" and check_on(tab) == expected
  })
}

test "the check says why it can't help" {
  play(() => {
    house = open_house()
    tab = house.ed.open_tab("/")
    for (printed, reason) in [
      ("Size | Min | Min\nS | 1 | 2", "The table repeats the heading “Min”."),
      ("Size | Min |\nS | 1 | 2", "The table has words with no heading, in column 3."),
      ("Size | Min", "The table has no rows of cells under its headings."),
    ] {
      tab.visit("/requests/{house.submit_table(printed, "Size: S; Min: 1", to: :list)}")
      expect check_on(tab) == ["The cells can't be checked. {reason}"]
    }

    id = house.submit_table(
      alpha_beta,
      "Drug Dose Child Dose\nAlpha 5 mg\nBeta 40 mg 20 mg",
      to: :list,
    )
    tab.visit("/requests/{id}")
    expect tab.has_text(css(".cell-check"), "The list has no labels to check.")
    expect house.standings(id) == [:not_needed, :waiting, :not_yet]

    corrected = house.submit_table("Flour | Water", bread_list, to: :list)
    house.revise_table(corrected, bread, bread_list, to: :list)
    tab.visit("/requests/{corrected}")
    expect check_on(tab) == [
      "All cells match.",
      "The original first submitted can't be checked. The table has no rows of cells under its headings.",
    ]
  })
}

test "a new request's preview has the check while a table becomes a list" {
  play(() => {
    tab = open_house().fay.open_tab("/new")
    tab.type("Original kind", "Table")
    tab.type("Original text", bread)
    tab.type("Replacement text", bread_list)
    tab.type("Replacement kind", "Numbered list")
    expect check_on(tab) == ["All cells match."]
    tab.type("Replacement kind", "Paragraph")
    expect tab.count(css(".cell-check")) == 0
  })
}

test "the check is printed, and a long finding stays on the sheet" {
  play(() => {
    house = open_house()
    id = house.submit_table(
      "A | B\n{"W".repeat(500)} | 1*",
      "A: {"M".repeat(500)}; B: 1",
      to: :list,
    )
    tab = house.ed.open_tab("/requests/{id}")
    tab.resize(718, 1_047)
    tab.set_printing(true)
    expect tab.is_visible("2 findings:") and tab.is_visible(css(".cell-check .badge"))
    expect not ["html", ".cell-check"].any(it => tab.overflows_horizontally(css(it)))
  })
}

// ## Sending back

const note_field = "What needs to change?"

fn sending_back(signer: TestClient, id: Str) -> BrowserTab {
  tab = signer.open_tab("/requests/{id}")
  tab.click("Send back")
  tab
}

test "the editor's note starts with the findings, for her to edit, and no other desk's does" {
  play(() => {
    house = open_house()
    id = house.submit_table(bread, bread_with_slips, to: :list)
    expect sending_back(house.ada, id).value(note_field) == ""
    expect sending_back(house.manager, id).value(note_field) == ""
    faithful = house.submit_table(bread, bread_list, to: :list)
    expect sending_back(house.ed, faithful).value(note_field) == ""

    tab = sending_back(house.ed, id)
    expect tab.value(note_field).lines() == [
      "In row “Wholemeal¹”, under “Flour”, “Wholemeal¹” became “Wholemeal”. (Footnote)",
      "In row “Rye”, under “Water”, “850 g” became “580 g”.",
      "The line “¹ Stoneground.” is lost. (Footnote)",
    ]
    tab.type(note_field, "It's 850 g.")
    tab.click("Send to the converter")
    expect house.sheet(id).stops[0].note == "It's 850 g."
  })
}

test "a revision while the editor writes doesn't replace what she has typed" {
  play(() => {
    house = open_house()
    id = house.submit_table(bread, bread_with_slips, to: :list)
    tab = sending_back(house.ed, id)
    tab.type(note_field, "It's 850 g.")
    house.revise_table(id, bread, bread_list, to: :list)
    wait(2s)
    expect check_on(tab) == ["All cells match."] and tab.value(note_field) == "It's 850 g."
  })
}

test "a note of 500 findings counts those that it leaves out, and can be sent as it stands" {
  play(() => {
    house = open_house()
    id = house.submit_table(ones_and_twos(500), "• A: 1; B: 3\n".repeat(500), to: :list)
    tab = sending_back(house.ed, id)
    expect tab.count(css(".cell-check li")) == 500

    // A line takes 39 characters with its break, and the count takes 54.
    expected = "In row “1”, under “B”, “2” became “3”.\n".repeat(49)
      + "This note leaves out 451 findings. See the cell check."
    tab.click("Send to the converter")
    expect house.sheet(id).stops[0].note == expected
  })
}

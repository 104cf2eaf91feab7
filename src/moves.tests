// Scenes in which a word moves to another column.
import test_tabs { css }
import server/scenarios
import ../share/fixtures { adult, adult_with_food, child, flat }
import ../share/passage { Kind, Passage }
import ../share/status { Standing }
import ./house { open_house }
import ./main { play }

with scenarios

test "a dose that changes columns isn't released until the editor approves" {
  play(() => {
    (house, kind) = (open_house(), each(Kind.table, Kind.sidebar))
    id = house.submit_both(Passage { ..adult, kind }, Passage { ..child, kind })
    expect house.standings(id) == [:waiting, :not_needed, :not_yet]
    expect house.approve(id, [:production]) fails e and e.message.contains("until every approval")
    house.approve(id, [:editor, :production])
  })
}

test "a revision that moves a dose cancels the editor's approval, even by way of a list" {
  play(() => {
    house = open_house()
    id = house.submit_both(adult_with_food, adult)
    house.approve(id, [:editor])
    if each(false, true) {
      house.revise_both(id, adult_with_food, flat)
      expect house.standings(id) == [:approved, :waiting, :not_yet]
    }

    house.revise_both(id, adult_with_food, child)
    expect house.standings(id) == [:cancelled, :not_needed, :not_yet]
  })
}

test "each figure says where the dose moved, apart from what was lost" with test_tabs {
  play(() => {
    (house, move) = (open_house(), "moved from column 2 to column 3")
    tab = house.ed.open_tab("/requests/{house.submit_both(adult, child)}")
    expect tab.texts(css(".drawing mark")) == ["1 5 mg", "2 5 mg"]
    expect tab.texts(css(".key li > *")) == ["1", "5 mg", move, "2", "5 mg", move]
    expect tab.texts(css(".key h3")) == ["No words lost, 2 moved", "No words added, 2 moved"]

    tab.visit("/requests/{house.submit_both(adult_with_food, child)}")
    expect tab.texts(css(".lost .key li > *")) == ["1", "5 mg", move, "2", "Take with food"]
    expect tab.texts(css(".added .key li > *")) == ["3", "5 mg", move]
    expect tab.texts(css(".key h3"))[0] == "3 words and marks lost, 2 moved"
  })
}

test "taking the cells away, or typing them as tabs, moves nothing" with test_tabs {
  play(() => {
    house = open_house()
    bulleted = Passage { kind: :list, text: "•\tDrug Adult Child\n•\tAspirin 5 mg" }
    tabbed = Passage { kind: :table, text: "Drug \t Adult \t Child\nAspirin \t 5 mg \t" }
    cases: List<(Passage, List<Standing>)> = [
      (flat, [:not_needed, :waiting, :not_yet]),
      (bulleted, [:not_needed, :waiting, :not_yet]),
      (tabbed, [:not_needed, :not_needed, :waiting]),
    ]

    for (replacement, standings) in cases {
      id = house.submit_both(adult, replacement)
      expect house.standings(id) == standings
      expect house.ed.open_tab("/requests/{id}").count(css(".balloon")) == 0
    }
  })
}

test "the form warns of cancelling an approval that stood while the editor wasn't needed"
    with test_tabs {
  play(() => {
    house = open_house()
    id = house.submit_both(adult, child)
    house.approve(id, [:editor])
    tab = house.fay.open_tab("/requests/{id}/revise")
    tab.type("Replacement text", flat.text)
    expect tab.texts(css(".alert")) == ["Ed's approval of the words will stand."]
    tab.click("Save revision")
    expect house.standings(id) == [:not_needed, :not_needed, :waiting]

    tab.click("Revise")
    tab.type("Replacement text", child.text)
    expect tab.texts(css(".alert")) == ["Saving will cancel Ed's approval of the words."]
    tab.click("Save revision")
    expect house.standings(id) == [:cancelled, :not_needed, :not_yet]
  })
}

// Scenes in which a • that means something is lost.
import test_tabs { css }
import server/scenarios
import ../share/fixtures { passage_of }
import ./cell_check as scenes { check_on }
import ./house { open_house }
import ./main { play }

with scenarios, test_tabs

const allergens = "Nuts\tSoy\tDish\n•\t•\tSatay\n\t•\tMiso soup"

test "a lost tick, rating or key has a callout, and isn't released until the editor approves" {
  play(() => {
    house = open_house()
    tab = house.ed.open_tab("/")

    // The _ is where the • was, and the last text is the line that has the callout.
    for (pattern, line) in [
      ("Nuts\tSoy\tDish\n•\t•\tSatay\n\t_\tMiso soup", "1 • Miso soup"),
      ("Heat | Dish\n_ mild | Korma\n•• medium | Madras", "1 • mild Korma"),
      ("Dish | Nuts\nSatay | •\n_ contains nuts", "1 • contains nuts"),
    ] {
      (printed, reworked) = (pattern.replace("_", "•"), pattern.replace("_", ""))
      id = house.submit_table(printed, reworked)
      expect house.standings(id) == [:waiting, :not_needed, :not_yet]
      expect house.approve(id, [:production]) fails e and e.message.contains("until every approval")
      tab.visit("/requests/{id}")
      expect tab.texts(css(".key li > *")) == ["1", "•"]
      expect tab.texts(css("tr:has(del) td")).join(" ").trim() == line
      house.approve(id, [:editor, :production])
    }
  })
}

test "a tick that goes to another row is called out in each figure" {
  play(() => {
    house = open_house()
    id = house.submit_table(
      "Nuts\tDish\n•\tWalnut loaf\n\tRye loaf",
      "Nuts\tDish\n\tWalnut loaf\n•\tRye loaf",
    )
    expect house.standings(id) == [:waiting, :not_needed, :not_yet]
    tab = house.ed.open_tab("/requests/{id}")
    expect tab.texts(css(".lost .key q")) == ["•"] and tab.texts(css(".added .key q")) == ["•"]
  })
}

test "a list that leaves out a tick isn't said to match" {
  play(() => {
    house = open_house()
    id = house.submit_table(allergens, "• Nuts:•; Soy:•; Dish: Satay\nMiso soup", to: :list)
    tab = house.ed.open_tab("/requests/{id}")
    expect check_on(tab)[0].contains("finding")
  })
}

test "a list's bullets are still layout" {
  play(() => {
    house = open_house()
    id = house.submit_both(
      passage_of(:list, "•\tFlour\n•\tWater"),
      passage_of(:list, "• Flour\n• Water"),
    )
    expect house.standings(id) == [:not_needed, :not_needed, :waiting]

    printed = "Flour | Water\nRye | 850 g"
    listed = house.submit_table(printed, "• Flour: Rye | Water: 850 g", to: :list)
    expect check_on(house.ed.open_tab("/requests/{listed}")) == ["All cells match."]
  })
}

test "an empty row takes no bullets away" {
  play(() => {
    house = open_house()
    id = house.submit_both(
      passage_of(:list, "• Flour\n|\n• Water"),
      passage_of(:list, "Flour\nWater"),
    )
    expect house.standings(id) == [:not_needed, :not_needed, :waiting]
    expect house.ed.open_tab("/requests/{id}").texts(css(".key h3"))
      == ["No words lost", "No words added"]
  })
}

test "a table's • is lost if a list has it as a bullet, though the line is typed the same" {
  play(() => {
    (house, note) = (open_house(), "• Sift it first")
    id = house.submit_table(
      "Flour | Water\nRye | 850 g\n{note}",
      "Flour Water\nRye 850 g\n{note}",
      to: :list,
    )
    expect house.standings(id) == [:waiting, :waiting, :not_yet]
    tab = house.ed.open_tab("/requests/{id}")
    expect tab.texts(css(".key li > *")) == ["1", "•"] and tab.texts(css(".lost del")) == ["1 •"]
  })
}

test "deleting a list's tick cancels the editor's approval, and no other" {
  play(() => {
    (house, printed) = (open_house(), "Dish | Nuts | Soy\nSatay | • | no")
    id = house.submit_table(printed, "Dish: Satay; Nuts: •; Soy: no", to: :list)
    expect check_on(house.ed.open_tab("/requests/{id}")) == ["All cells match."]
    house.approve(id, [:editor, :accessibility])

    house.revise_table(id, printed, "Dish: Satay; Nuts: ; Soy: no", to: :list)
    expect house.standings(id) == [:cancelled, :approved, :not_yet]
    expect house.approve(id, [:production]) fails e and e.message.contains("until every approval")
  })
}

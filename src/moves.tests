// Scenes in which a word moves to another column.
import server/scenarios
import ../share/passage { Kind, Passage }
import ./house { open_house }
import ./main { play }
import ./request { adult, adult_with_food, child, flat }

with scenarios

test "a dose that changes columns isn't released until the editor approves" {
  play(() => {
    (house, kind) = (open_house(), each(Kind.table, Kind.sidebar))
    id = house.submit_both(Passage { ..adult, kind }, Passage { ..child, kind })
    expect house.standings(id) == [:waiting, :not_needed, :not_yet]
    expect house.approve(id, [:production]) fails e and e.message.contains("until every approval")
    house.approve(id, [:editor, :production])
  })
}

test "a revision that moves a dose cancels the editor's approval, even by way of a list" {
  play(() => {
    house = open_house()
    id = house.submit_both(adult_with_food, adult)
    house.approve(id, [:editor])
    if each(false, true) {
      house.revise_both(id, adult_with_food, flat)
      expect house.standings(id) == [:approved, :waiting, :not_yet]
    }

    house.revise_both(id, adult_with_food, child)
    expect house.standings(id) == [:cancelled, :not_needed, :not_yet]
  })
}

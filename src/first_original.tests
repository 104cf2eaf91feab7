// Scenes in which a converter changes the original after submitting it.
import test_tabs { css }
import server/scenarios
import ../share/passage { Passage }
import ./house { House, open_house }
import ./main { play }
import ./queue
import ./request { adult, flat }
import ./signing

with scenarios

const add_850 = Passage { kind: :paragraph, text: "Add 850 g" }
const add_580 = Passage { kind: :paragraph, text: "Add 580 g" }

fn refused_by_the_editor(house: House) -> Text {
  id = house.submit_both(add_850, add_580)
  house.ed.send(Server.signing.send_back(house.slip(id, :editor), "It says 850."))
  id
}

test "pasting refused words over the original doesn't get them past the editor" {
  play(() => {
    house = open_house()
    id = refused_by_the_editor(house)
    house.revise_both(id, add_580, add_580)
    expect house.standings(id) == [:waiting, :not_needed, :not_yet]
    expect house.ed.send(Server.queue.list(:your_turn)).rows.map(row => row.id) == [id]
    expect house.approve(id, [:production]) fails e and e.message.contains("until every approval")
    house.approve(id, [:editor, :production])
  })
}

test "changing the original's kind doesn't get a refused kind past accessibility" {
  play(() => {
    house = open_house()
    id = house.submit_both(adult, flat)
    house.ada.send(Server.signing.send_back(house.slip(id, :accessibility), "Keep the table."))
    house.revise_both(id, Passage { ..adult, kind: :list }, flat)
    expect house.standings(id) == [:not_needed, :waiting, :not_yet]
  })
}

test "the form's forecast goes by both originals, as the server does" with test_tabs {
  play(() => {
    house = open_house()
    tab = house.fay.open_tab("/requests/{refused_by_the_editor(house)}")
    for (original, replacement, needs_the_editor) in [
      (copy add_850, copy add_850, false),
      (copy add_580, copy add_580, true),
      (copy add_580, copy add_850, true),
      (copy add_850, copy add_850, false),
    ] {
      tab.click("Revise")
      tab.type("Original text", original.text)
      tab.type("Replacement text", replacement.text)
      expect tab.has_text(css(".forecast"), "the editor signs") == needs_the_editor
      tab.click("Save revision")
      expect tab.texts(css(".stamp"))[0] == if needs_the_editor { "Waiting" } else { "Not needed" }
    }
  })
}

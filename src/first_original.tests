// Scenes in which a converter changes the original after submitting it.
import test_tabs { css }
import server/scenarios
import ../share/fixtures { adult, child, flat }
import ../share/passage { Passage }
import ./house { House, open_house }
import ./main { play }
import ./queue
import ./signing

with scenarios

const add_850 = Passage { kind: :paragraph, text: "Add 850 g" }
const add_580 = Passage { kind: :paragraph, text: "Add 580 g" }
const notice = "The original was changed after this request was first submitted."

fn refused_by_the_editor(house: House) -> Text {
  id = house.submit_both(add_850, add_580)
  house.ed.send(Server.signing.send_back(house.slip(id, :editor), "It says 850."))
  id
}

test "pasting refused words over the original doesn't get them past the editor" {
  play(() => {
    house = open_house()
    id = refused_by_the_editor(house)
    house.revise_both(id, add_580, add_580)
    expect house.standings(id) == [:waiting, :not_needed, :not_yet]
    expect house.ed.send(Server.queue.list(:your_turn)).rows.map(row => row.id) == [id]
    expect house.approve(id, [:production]) fails e and e.message.contains("until every approval")
    house.approve(id, [:editor, :production])
  })
}

test "changing the original's kind doesn't get a refused kind past accessibility" {
  play(() => {
    house = open_house()
    id = house.submit_both(adult, flat)
    house.ada.send(Server.signing.send_back(house.slip(id, :accessibility), "Keep the table."))
    house.revise_both(id, Passage { ..adult, kind: :list }, flat)
    expect house.standings(id) == [:not_needed, :waiting, :not_yet]
  })
}

test "the form's forecast goes by both originals, as the server does" with test_tabs {
  play(() => {
    house = open_house()
    tab = house.fay.open_tab("/requests/{refused_by_the_editor(house)}")
    for (original, replacement, needs_the_editor) in [
      (copy add_850, copy add_850, false),
      (copy add_580, copy add_580, true),
      (copy add_580, copy add_850, true),
      (copy add_850, copy add_850, false),
    ] {
      tab.click("Revise")
      tab.type("Original text", original.text)
      tab.type("Replacement text", replacement.text)
      expect tab.has_text(css(".forecast"), "the editor signs") == needs_the_editor
      expect tab.is_visible(notice) == (original != add_850)
      tab.click("Save revision")
      expect tab.texts(css(".stamp"))[0] == if needs_the_editor { "Waiting" } else { "Not needed" }
      expect tab.is_visible(notice) == (original != add_850)
    }
  })
}

test "one press shows the first original, and the figures compare the current passages"
    with test_tabs {
  play(() => {
    house = open_house()
    id = refused_by_the_editor(house)
    house.revise_both(id, flat, add_580)
    house.revise_both(id, add_580, add_580)
    tab = house.ed.open_tab("/requests/{id}")
    expect tab.is_visible(notice) and not tab.is_visible("Add 850 g")
    tab.click("Show the first original")
    expect tab.texts(css(".changed-original figure > *"))
      == ["Add 850 g", "The original as first submitted: paragraph"]
    expect tab.texts(css(".plate .drawing")) == ["Add 580 g", "Add 580 g"]
  })
}

test "the screen tells of an original just while its words, columns or kind differ" with test_tabs {
  play(() => {
    house = open_house()
    id = house.submit_both(adult, flat)
    for (original, differs) in [
      (Passage { ..adult, kind: :list }, true),
      (Passage { ..adult, text: "Drug\tAdult\tChild\n\nAspirin\t5  mg" }, false),
      (Passage { ..adult, text: "Drug | Adult | Child\nAspirin | 6 mg |" }, true),
      (Passage { ..flat, kind: :table }, true),
      (copy child, true),
      (copy adult, false),
    ] {
      house.revise_both(id, original, flat)
      expect house.manager.open_tab("/requests/{id}").is_visible(notice) == differs
    }
  })
}

import calls
import test_tabs { BrowserTab, css }
import server/scenarios { TestClient, becomes_true, wait }
import ../share/fixtures { other_words, same_words }
import ./account { signed_in }
import ./house { House, open_house }
import ./main { play }
import ./people { invited }
import ./requests
import ./samples { as_sample }
import ./sheets
import ./signing

with scenarios

fn whose_turn(house: House) -> List<Text> {
  people: List<(Text, TestClient)> = [
    ("Fay", house.fay),
    ("Ed", house.ed),
    ("Ada", house.ada),
    ("manager", house.manager),
  ]
  people.filter(it => not it.1.send(Server.queue.list(:your_turn)).rows.is_empty()).map(it => it.0)
}

test "a request goes to each person's tray when it's their turn" {
  play(() => {
    house = open_house()
    id = house.submit()
    expect whose_turn(house) == ["Ed", "Ada"]
    expect invited("Eve", :editor).0.send(Server.queue.list(:your_turn)).rows.is_empty()
    house.approve(id, [:editor])
    house.ada.send(Server.signing.send_back(house.slip(id, :accessibility), "Name the units."))
    expect whose_turn(house) == ["Fay"]
    house.revise(id, :list, other_words)
    expect whose_turn(house) == ["Ed", "Ada"]
    house.approve(id, [:editor, :accessibility])
    expect whose_turn(house) == ["manager"]
    house.approve(id, [:production])
    expect whose_turn(house) == []
  })
}

test "the first screen counts each tray, and lists what's waiting for you first" with test_tabs {
  play(() => {
    house = open_house()
    house.approve(house.submit(), [:accessibility])
    _ = house.submit(:paragraph, same_words)
    house.approve(house.submit(:sidebar, same_words), [:accessibility])
    for _ in 0..2 {
      house.approve(house.submit(:table, same_words), [:production])
    }

    house.fay.send(Server.requests.withdraw(house.submit(), calls.Seen.of(1)))

    tab = house.ed.open_tab("/")
    expect tab.texts(css("[role=tab]")) == ["Open 3", "Your turn 1", "Released 2", "Withdrawn 1"]
    expect tab.texts(css("tbody small")) == [
      "Your turn · p. 42 · Table → List",
      "p. 42 · Table → Sidebar",
      "p. 42 · Table → Paragraph",
    ]
    expect tab.texts(css("tbody tr:first-child :is(a, cite, td:nth-child(3))"))
      == ["Rye table", "Bread", "Fay"]
    expect tab.texts(css("tbody td:nth-child(4)")) == ["Waiting", "Not needed", "Not needed"]
    expect tab.texts(css("tbody td:nth-child(5)")) == ["Approved", "Approved", "Waiting"]
    expect tab.texts(css("tbody .badge")) == ["In review", "Ready to release", "In review"]
    tab.click("Released 2")
    expect tab.texts(css("tbody .badge")) == ["Released", "Released"]
  })
}

test "a freelancer's first screen neither lists nor counts another's requests" with test_tabs {
  play(() => {
    _ = open_house().submit()
    tab = invited("Gus").0.open_tab("/")
    expect tab.texts(css("[role=tab]")) == ["Open 0", "Your turn 0", "Released 0", "Withdrawn 0"]
    expect tab.is_visible("There are no open requests.")
  })
}

// ## Searching

pub fn search_for(tab: BrowserTab, search: Str) {
  tab.type(css("input[type=search]"), search)
  wait(1s)
}

fn found_by(tab: BrowserTab, search: Str) -> List<Text> {
  search_for(tab, search)
  tab.texts(css(".row-link"))
}

test "a search finds what's ready to release, and whose approval was cancelled" with test_tabs {
  play(() => {
    manager = signed_in("admin")
    manager.send(Server.samples.load("a-password"))
    tab = manager.open_tab("/")
    expect becomes_true(20s, () => tab.count(css(".row-link")) == 5)
    expect found_by(tab, "Ready to release") == ["Spring and neap ranges"]

    title = "Caption to the brake blocks"
    id = manager.send(Server.queue.list(:open)).rows.filter(row => row.title == title)[0].id
    sheet = manager.send(Server.sheets.get(id))
    as_sample(:owen).send(Server.signing.approve(calls.Seen.of(sheet.stops[0].slip)))
    var revised = copy sheet.proposal
    revised.departure.replacement.text = "A new block, and then a worn one."
    _ = as_sample(:tomas).send(Server.requests.revise(id, calls.Edit.of(sheet.proposal, revised)))
    expect found_by(tab, "Approval cancelled") == [title]
    expect found_by(tab, "In review").size == 4
  })
}

test "a freelancer's search finds only her own requests" with test_tabs {
  play(() => {
    manager = signed_in("admin")
    manager.send(Server.samples.load("a-password"))
    expect becomes_true(20s, () => manager.send(Server.queue.list(:open)).rows.size == 5)
    tab = as_sample(:noor).open_tab("/")
    expect found_by(tab, "Ready to release") == []
    expect found_by(tab, "In review").sorted()
      == ["Before you gather cockles", "Table 4, Baking times"]
  })
}

test "a row is found by whatever its Editor, Accessibility and Stage columns show" with test_tabs {
  play(() => {
    house = open_house()
    ids = List.filled_by(6, _ => house.submit())
    house.approve(ids[0], [:editor, :accessibility])
    house.approve(ids[1], [:editor, :accessibility, :production])
    house.fay.send(Server.requests.withdraw(ids[2], calls.Seen.of(1)))
    house.ada.send(Server.signing.send_back(house.slip(ids[3], :accessibility), "No."))
    for id in ids[4..] { house.approve(id, [:editor, :accessibility]) }
    house.revise(ids[4], :list, other_words)
    house.revise(ids[5], :sidebar, same_words)

    var shown = Set<Text>()
    for tray in Tray.all {
      tab = house.manager.open_tab("/?tray={tray.name}")
      for row in house.manager.send(Server.queue.list(tray)).rows {
        search_for(tab, "")
        link = "[href='/requests/{row.id}']"
        for label in tab.texts(css("tr:has({link}) td"))[3..6] {
          search_for(tab, label)
          expect tab.count(css(link)) == 1
          _ = shown.add(label)
        }
      }
    }

    // Only the manager's desk, which has no column, signs last.
    labels = Stage.all.map(it => "{it.label}") + Standing.all.map(it => "{it.label}")
    expect labels.filter(label => not shown.has(label)) == ["Signs last"]
  })
}

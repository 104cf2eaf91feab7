// Scenes on a request's screen.
import test_tabs { BrowserTab, css }
import server/scenarios { becomes_true, wait }
import ../share/fixtures { other_words, same_words }
import ../share/passage { Departure, Kind, Passage, PassageText }
import ./history
import ./house { House, open_house }
import ./main { play }
import ./people { invited }
import ./proposals { proposing }
import ./request { Proposal }
import ./requests

with scenarios, test_tabs

test "the figures call out each word that was lost or added" {
  play(() => {
    house = open_house()
    tab = house.ed.open_tab("/requests/{house.submit(:list, "- Rye 350 g\n- Salt 9 g or less")}")
    expect tab.texts(css("hgroup p")) == ["Bread, p. 42 · Fay · Revision 1"]
    expect tab.texts(css("figcaption")) == ["Fig. 1 As printed: table", "Fig. 2 As proposed: list"]

    // A balloon's number comes just before its words.
    expect tab.texts(css(".lost td")) == ["Rye", "1 300 g 2 *", "Salt", "9 g"]
    expect tab.texts(css(".added .drawing li")) == ["Rye 3 350 g", "Salt 9 g 4 or less"]
    expect tab.texts(css("del .balloon")) == ["1", "2"]
      and tab.texts(css("ins .balloon")) == ["3", "4"]

    expect tab.texts(css(".key h3")) == ["2 words and marks lost", "3 words and marks added"]
    expect tab.texts(css(".key li > *"))
      == ["1", "300", "2", "*", "Footnote", "3", "350", "4", "or less"]
  })
}

test "each kind of figure draws every word and its callouts" {
  play(() => {
    house = open_house()
    for kind in Kind.all {
      tab = house.ed.open_tab("/requests/{house.submit(kind, "Rye 300 g*\nSalt\t9 g “émincé”")}")
      expect tab.texts(css(".added .drawing :is(td, li, p)")).join(" ")
        == "Rye 2 300 g* Salt 9 g 3 “émincé”"
      expect tab.texts(css("mark")) == ["1 300 g*", "2 300 g*"]
      expect tab.texts(css("ins")) == ["3 “émincé”"] and tab.count(css("del")) == 0
    }
  })
}

test "a list's figure bullets just the lines that open with a bullet, or all if none does" {
  play(() => {
    house = open_house()
    some_bullets: PassageText = "Rye\n• 300\n\n\t- g*\nSalt • 9\n•\tg"
    tab = house.ed.open_tab("/requests/{house.submit(:list, some_bullets)}")
    expect tab.texts(css(".added .drawing > *")) == ["Rye", "300 g*", "Salt • 9", "g"]
    expect tab.texts(css(".added .drawing li")) == ["300", "g*", "g"]

    tab.visit("/requests/{house.submit(:list, same_words)}")
    expect tab.texts(css(".added .drawing li")) == ["Rye 300 g*", "Salt 9 g"]
    tab.visit("/requests/{house.submit(:numbered_list, some_bullets)}")
    expect tab.count(css(".added .drawing li")) == 5
  })
}

test "a change of kind alone has no callouts" {
  play(() => {
    house = open_house()
    tab = house.ada.open_tab("/requests/{house.submit(:paragraph, same_words)}")
    expect tab.texts(css(".added .drawing p")) == ["Rye 300 g*", "Salt 9 g"]
    expect tab.texts(css(".key h3")) == ["No words lost", "No words added"]
    expect tab.count(css(".balloon")) == 0
  })
}

test "the replacement is copied just as it was typed" {
  play(() => {
    house = open_house()
    tab = house.fay.open_tab("/requests/{house.submit(:list, "- Rye 350 g\n- Salt 9 g")}")
    tab.click("Copy replacement")
    expect tab.copied() == "- Rye 350 g\n- Salt 9 g"
  })
}

test "a freelancer who follows a link to another's request is shown none of it" {
  play(() => {
    id = open_house().submit()
    tab = invited("Gus").0.open_tab("/requests/{id}")
    expect tab.is_visible("There's no such request, or it isn't one of yours.")
    expect not tab.screen().contains("Rye")
  })
}

// ## Signing

fn stamps(tab: BrowserTab) -> List<Text> { tab.texts(css(".stamp")) }

test "each signer presses their own button, and the converter's screen follows" {
  play(() => {
    house = open_house()
    address = "/requests/{house.submit()}"
    (fay, manager) = (house.fay.open_tab(address), house.manager.open_tab(address))
    expect stamps(fay) == ["Waiting", "Waiting", "Signs last"]
    expect fay.is_visible("The words changed, so Ed signs.")
    expect fay.count(css(".sign-offs button")) == 0
    expect manager.texts(css(".sign-offs button")) == ["Send back"]

    house.ed.open_tab(address).click("Approve the words")
    house.ada.open_tab(address).click("Approve the kind")
    wait(2s)
    manager.click("Release")
    manager.click("Release and freeze")
    expect becomes_true(2s, () => stamps(fay) == ["Approved", "Approved", "Released"])
    expect fay.texts(css(".sign-offs p"))
      == ["Ed", "Ada", "Admin"].map(name => "{name}, on revision 1, Mar 1, 2027.")
    expect manager.count(css(".sign-offs button")) == 0
  })
}

test "sending back takes a note, which the converter then sees" {
  play(() => {
    house = open_house()
    address = "/requests/{house.submit()}"
    ed = house.ed.open_tab(address)
    ed.click("Send back")
    ed.type("What needs to change?", " ")
    ed.click("Send to the converter")
    expect ed.is_visible("Write a note of up to 2,000 characters.")
    ed.type("What needs to change?", "Keep the asterisk.")
    ed.click("Send to the converter")

    fay = house.fay.open_tab(address)
    expect stamps(fay) == ["Sent back", "Waiting", "Signs last"]
    expect fay.has_text(css(".alert"), "Ed sent this back")
      and fay.has_text(css(".alert"), "Keep the asterisk.")
  })
}

test "Approve is refused once if the words are revised while the editor is reading" {
  play(() => {
    house = open_house()
    id = house.submit()
    ed = house.ed.open_tab("/requests/{id}")
    house.revise(id, :list, other_words)
    wait(2s)
    ed.click("Approve the words")
    expect ed.has_text(css("body"), "has changed since") and stamps(ed)[0] == "Waiting"
    ed.click("Approve the words")
    expect stamps(ed)[0] == "Approved"
  })
}

test "an approval is saved once, whatever the network does" {
  play(() => {
    house = open_house()
    id = house.submit()
    ed = house.ed.open_tab("/requests/{id}")
    ed.set_network(each(:lost_request(1), :lost_reply(1), :repeat(5s)))
    ed.click("Approve the words")
    wait(45s)
    expect stamps(ed)[0] == "Approved" and house.fay.send(Server.history.list(id)).size == 2
  })
}

test "an editor who changes their own book's words is told why the request is stuck" {
  play(() => {
    house = open_house()
    id = house.ed.send(Server.requests.submit(house.book_id, proposing(:table, other_words)))
    expect house.ed.open_tab("/requests/{id}")
      .has_text(css(".alert"), "give the book another editor")
  })
}

test "a manager's own request waits for a second manager" {
  play(() => {
    house = open_house()
    id = house.manager.send(Server.requests.submit(house.book_id, proposing(:table, same_words)))
    author = house.manager.open_tab("/requests/{id}")
    expect author.texts(css(".sign-offs p")).last()
      == "This is your own request, so someone else has to sign."

    colleague = invited("Max", :manager).0.open_tab("/requests/{id}")
    colleague.click("Release")
    colleague.click("Release and freeze")
    expect stamps(colleague) == ["Not needed", "Not needed", "Released"]
  })
}

// ## On paper

const timetable: PassageText = """
  Station | Monday | Tuesday | Wednesday | Thursday | Friday | Saturday | Sunday | Holidays
  Aberystwyth | 10:00 | 10:00 | 10:00 | 10:00 | 10:00 | 10:00 | none | 11:30*
  """

// Opens a request whose two passages are the same.
fn open_figures(house: House, passage: Passage) -> BrowserTab {
  var proposal = proposing(passage.kind, passage.text)
  proposal.departure.original = passage
  id = house.fay.send(Server.requests.submit(house.book_id, proposal))
  house.ed.open_tab("/requests/{id}")
}

// An A4 sheet is this wide inside its margins.
fn start_printing(tab: BrowserTab) {
  tab.resize(718, 1_047)
  tab.set_printing(true)
}

test "a wide table is printed with all of its columns" {
  play(() => {
    tab = open_figures(open_house(), Passage { kind: :table, text: timetable })
    start_printing(tab)
    expect not tab.overflows_horizontally(css(".lost .drawing"))
  })
}

test "nothing runs off a printed sheet, whatever the kind, the width or the callouts" {
  set_time_limit(2m)
  play(() => {
    house = open_house()
    tab = house.ed.open_tab("/")
    start_printing(tab)
    for kind in Kind.all {
      for (columns, letters) in [(1, 500), (5, 30), (12, 9), (40, 4)] {
        id = house.fay.send(Server.requests.submit(house.book_id, widest(kind, columns, letters)))
        tab.visit("/requests/{id}")
        expect tab.count(css("del")) > 0 and tab.count(css("ins")) > 0
        cut_off =
          ["html", "main", ".drawing", ".key"].filter(it => tab.overflows_horizontally(css(it)))
        expect (kind, columns, cut_off) == (kind, columns, [])
      }
    }
  })
}

// Every word is called out, and nothing else has a space to break at.
fn widest(kind: Kind, columns: Int, letters: Int) -> Proposal {
  Proposal {
    title: "W".repeat(120),
    page: "W".repeat(20),
    reason: "W".repeat(2_000),
    departure: Departure {
      original: Passage { kind, text: List.filled(columns, "W".repeat(letters)).join(" | ") },
      replacement: Passage { kind, text: List.filled(columns, "M".repeat(letters)).join(" | ") },
    },
  }
}

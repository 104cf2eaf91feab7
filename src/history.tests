import test_tabs { css }
import server/scenarios { becomes_true }
import ../share/fixtures { fewer_words, other_words, same_words }
import ./house { open_house }
import ./main { play }
import ./people { invited }
import ./proposals { proposing }
import ./signing

with scenarios

test "the history has each step, and keeps the notes and revisions that were replaced" {
  play(() => {
    house = open_house()
    id = house.submit()
    house.ed.send(Server.signing.send_back(house.slip(id, :editor), "Keep the asterisk."))
    house.fay.send(Server.history.add_note(id, "It has no footnote."))
    house.approve(id, [:editor, :accessibility])
    house.revise(id, :list, other_words)
    house.revise(id, :paragraph, other_words)
    house.approve(id, [:editor, :accessibility])
    house.revise(id, :table, same_words)
    house.approve(id, [:production])

    entries = house.fay.send(Server.history.list(id))
    expect entries.map(entry => "{entry.who} {entry.deed}") == [
      "Fay submitted the request",
      "Ed sent revision 1 back",
      "Fay added a note",
      "Ed approved the words of revision 1",
      "Ada approved the kind of revision 1",
      "Fay made revision 2, which cancelled the editor's approval",
      "Fay made revision 3, which cancelled the accessibility approval",
      "Ed approved the words of revision 3",
      "Ada approved the kind of revision 3",
      "Fay made revision 4, which cancelled both approvals",
      "Admin released revision 4",
    ]
    expect entries.filter_map(entry => entry.note) == ["Keep the asterisk.", "It has no footnote."]
    expect house.ed.send(Server.history.proposal_at(id, 1)) == proposing(:list, fewer_words)
    expect house.ed.send(Server.history.proposal_at(id, 3)) == proposing(:paragraph, other_words)
    expect house.fay.send(Server.history.add_note(id, "Thanks.")) fails e
      and e.message.contains("frozen")
  })
}

test "another freelancer can't read a request's history, or add to it" {
  play(() => {
    (id, (gus, _)) = (open_house().submit(), invited("Gus"))
    expect gus.send(Server.history.list(id)) fails e and e.kind is :not_found
    expect gus.send(Server.history.earlier(id, 1)) fails e and e.kind is :not_found
    expect gus.send(Server.history.proposal_at(id, 1)) fails e and e.kind is :not_found
    expect gus.send(Server.history.add_note(id, "Hello.")) fails e and e.kind is :not_found
  })
}

test "a note reaches a colleague's open screen" with test_tabs {
  play(() => {
    house = open_house()
    address = "/requests/{house.submit()}"
    (fay, ed) = (house.fay.open_tab(address), house.ed.open_tab(address))
    ed.type("Your note", "Where did the asterisk go?")
    ed.click("Add note")
    expect becomes_true(2s, () => fay.is_visible("Where did the asterisk go?"))
    expect fay.texts(css(".history p")) == ["Fay submitted the request", "Ed added a note"]
  })
}

test "a long history opens at its end, and all of it can be read as it grows" with test_tabs {
  set_time_limit(2m)
  play(() => {
    house = open_house()
    (id, notes) = (house.submit(), List.filled_by(202, at => "Note {at}"))
    for note in notes[..200] { house.ed.send(Server.history.add_note(id, note)) }
    tab = house.fay.open_tab("/requests/{id}")
    expect tab.texts(css("blockquote")) == notes[100..200]
    tab.click("Show earlier steps (101)")
    expect tab.texts(css("blockquote")) == notes[..200]
    tab.click("Show earlier steps (1)")

    for note in notes[200..] { house.ed.send(Server.history.add_note(id, note)) }
    expect becomes_true(5s, () => tab.texts(css("blockquote")) == notes)
    expect tab.texts(css(".history p"))[0] == "Fay submitted the request"
    expect tab.count(css(".history button")) == 0
    expect house.ed.send(Server.history.proposal_at(id, 1)) == proposing(:list, fewer_words)
    expect house.ed.send(Server.history.proposal_at(id, 2)) fails e and e.kind is :not_found
  })
}

test "a reviewer can see just what has changed since an earlier revision" with test_tabs {
  play(() => {
    house = open_house()
    id = house.submit()
    house.revise(id, :list, other_words)
    tab = house.ed.open_tab("/requests/{id}")
    expect tab.texts(css(".key q")) == ["300", "*", "350"]
    tab.type("Compare with", "Revision 1")
    expect tab.texts(css(".key q")) == ["300", "350"]

    var corrected = proposing(:list, other_words)
    corrected.departure.original.text = "Rye | 300 g*\nSalt | 8 g"
    _ = house.fay.send(
      Server.requests.revise(id, calls.Edit.of(proposing(:list, other_words), corrected))
    )
    expect becomes_true(2s, () => tab.texts(css(".key q")) == ["300", "350", "9", "8"])
    expect tab.texts(css("figcaption")).last() == "Fig. 4 The original now: table"
  })
}

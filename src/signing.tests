import tasks
import server/scenarios { TestClient }
import ../share/fixtures { fewer_words, same_words }
import ../share/route { Desk }
import ./books { BookDetails }
import ./history
import ./house { open_house }
import ./main { play }
import ./people { invited }
import ./proposals { proposing }

with scenarios

test "the manager can release once both reviewers have approved, and not before" {
  play(() => {
    house = open_house()
    id = house.submit()
    for desk in each([Desk.editor, Desk.accessibility], [Desk.accessibility, Desk.editor]) {
      expect house.approve(id, [:production]) fails e and e.message.contains("until every approval")
      house.approve(id, [desk])
    }

    expect house.sheet(id).stage is :ready
    house.approve(id, [:production])
    expect house.standings(id) == [:approved, :approved, :released]
  })
}

test "a desk's buttons are offered to just the people whom the server lets sign there" {
  play(() => {
    house = open_house()
    people: List<(TestClient, Desk?)> = [
      (copy house.fay, none),
      (invited("Ivy", :converter).0, none),
      (invited("Eve", :editor).0, none),
      (copy house.ed, some(Desk.editor)),
      (copy house.ada, some(Desk.accessibility)),
      (copy house.manager, some(Desk.production)),
    ]
    for (person, their_desk) in people {
      for desk in Desk.all {
        (id, is_theirs) = (house.submit(), their_desk == desk)
        if desk is :production { house.approve(id, [:editor, :accessibility]) }
        stop = copy person.send(Server.sheets.get(id)).stops[Int(desk)]
        expect stop.may_approve == is_theirs and stop.may_send_back == is_theirs

        status = if is_theirs { 200 } else { 403 }
        expect person.post_call(Server.signing.send_back(house.slip(id, desk), "No.")).status()
          == status
        expect person.post_call(Server.signing.approve(house.slip(id, desk))).status() == status
      }
    }
  })
}

test "nobody signs their own request, even at their own desk" {
  play(() => {
    house = open_house()
    (author, desk, proposal) = each(
      (copy house.ed, Desk.editor, proposing(:table, fewer_words)),
      (copy house.ada, Desk.accessibility, proposing(:list, same_words)),
      (copy house.manager, Desk.production, proposing(:table, same_words)),
    )
    id = author.send(Server.requests.submit(house.book_id, proposal))
    expect not author.send(Server.sheets.get(id)).stops.any(stop => stop.may_approve)
    expect house.approve(id, [desk]) fails e and e.message == "You can't sign your own request."
  })
}

test "a reviewer can't sign a request that isn't routed to them" {
  play(() => {
    house = open_house()
    expect house.approve(house.submit(:table, same_words), [
      each(Desk.editor, Desk.accessibility),
    ]) fails e and e.message == "This request doesn't need that approval."
  })
}

test "a book's new editor takes over what's waiting, and the old one's approvals stand" {
  play(() => {
    (house, (eve, eve_id)) = (open_house(), invited("Eve", :editor))
    (approved, waiting) = (house.submit(:table), house.submit(:table))
    house.approve(approved, [:editor])
    his = BookDetails { title: "Bread", editor_id: house.ed_id }
    _ = house.manager.send(Server.books.update(house.book_id, calls.Edit.of(his, BookDetails {
      ..his,
      editor_id: eve_id,
    })))

    expect house.approve(waiting, [:editor]) fails e and e.kind is :forbidden
    eve.send(Server.signing.approve(house.slip(waiting, :editor)))
    house.approve(approved, [:production])
  })
}

test "an approval that arrives late doesn't undo a colleague's sending back" {
  play(() => {
    (house, (al, _)) = (open_house(), invited("Al", :accessibility))
    id = house.submit()
    seen = house.slip(id, :accessibility)
    al.send(Server.signing.send_back(seen, "The units are lost."))
    expect house.ada.send(Server.signing.approve(seen)) fails e
      and e.message.contains("has changed since")
    expect house.sheet(id).stops[1].note == "The units are lost."
  })
}

test "two reviewers who sign at the same moment both succeed" {
  play(() => {
    house = open_house()
    id = house.submit()
    simulate(only: [], () => {
      _ = tasks.map_index(2, i => house.approve(id, [Desk.all[i]]))
      expect house.standings(id) == [:approved, :approved, :waiting]
    })
  })
}

test "a release and its line in the history are saved once, even if the server or its disk fails" {
  play(() => {
    house = open_house()
    id = house.submit(:table, same_words)
    same_call = house.manager.with_header("idempotency-key", "release")
    releasing = Server.signing.approve(house.slip(id, :production))
    _ = simulate(() => same_call.post_call(releasing))
    same_call.send(releasing)
    deeds = house.fay.send(Server.history.list(id)).map(entry => entry.deed)
    expect deeds == ["submitted the request", "released revision 1"]
    expect house.sheet(id).stage is :released
  })
}

test "a reviewer can take an approval back, and a manager can release what they sent back" {
  play(() => {
    house = open_house()
    id = house.submit(:table)
    house.approve(id, [:editor])
    house.ed.send(Server.signing.send_back(house.slip(id, :editor), "On second thoughts, no."))
    house.manager.send(Server.signing.send_back(house.slip(id, :production), "Please see to that."))
    expect not house.sheet(id).stops[2].may_approve
    expect house.approve(id, [:production]) fails e and e.message.contains("until every approval")

    house.approve(id, [:editor])
    expect house.sheet(id).stops[2].may_approve
    house.approve(id, [:production])
  })
}

import tasks
import test_tabs { BrowserTab, css }
import server/scenarios { anonymous, kill, start, wait }
import ../share/fixtures { fewer_words, other_words, same_words }
import ./house { open_house }
import ./main { play }
import ./people { invited }
import ./proposals { proposing }
import ./queue
import ./sheets
import ./signing

with scenarios

test "the server chooses the route from what changed" {
  play(() => {
    house = open_house()
    expect house.standings(house.submit(:table, same_words)) == [:not_needed, :not_needed, :waiting]
    expect house.standings(house.submit(:table, fewer_words)) == [:waiting, :not_needed, :not_yet]
    expect house.standings(house.submit(:list, same_words)) == [:not_needed, :waiting, :not_yet]
    expect house.standings(house.submit(:list, fewer_words)) == [:waiting, :waiting, :not_yet]
  })
}

test "a request has to be about a book" {
  play(() => {
    submitting = Server.requests.submit("no-such-book", proposing(:list, same_words))
    expect open_house().fay.send(submitting) fails e and e.message == "Choose a book."
  })
}

test "a request is saved once, even if it's sent again after the server is killed" {
  play(() => {
    house = open_house()
    same_call = house.fay.with_header("idempotency-key", "k1")
    submitting = Server.requests.submit(house.book_id, proposing(:list, same_words))
    id = same_call.send(submitting)
    kill()
    start([])
    expect same_call.send(submitting) == id
    expect house.sheet(id).proposal == proposing(:list, same_words)
  })
}

test "everyone in the house can open a request, but another freelancer and a visitor can't" {
  play(() => {
    house = open_house()
    opening = Server.sheets.get(house.submit())
    for person in [copy house.fay, copy house.ed, copy house.ada, invited("Ivy", :converter).0] {
      expect person.send(opening).author_name == "Fay"
    }

    expect invited("Gus").0.send(opening) fails e and e.kind is :not_found
    expect anonymous().send(opening) fails e and e.kind is :signed_out
  })
}

// ## Revising and withdrawing

test "revising the words or the kind cancels that approval, and the release waits for it" {
  play(() => {
    house = open_house()
    id = house.submit()
    house.approve(id, [:editor, :accessibility])
    house.revise(id, :list, other_words)
    expect house.standings(id) == [:cancelled, :approved, :not_yet]
    house.approve(id, [:editor])
    house.revise(id, :paragraph, other_words)
    expect house.standings(id) == [:approved, :cancelled, :not_yet]
    expect house.approve(id, [:production]) fails e and e.message.contains("until every approval")
    house.approve(id, [:accessibility, :production])
  })
}

test "saving a request as it was makes no revision" {
  play(() => {
    house = open_house()
    id = house.submit()
    house.ed.send(Server.signing.send_back(house.slip(id, :editor), "Keep the asterisk."))
    house.revise(id, :list, fewer_words)
    expect house.sheet(id).revision == 1 and house.sheet(id).stage is :sent_back
  })
}

test "an editor whose screen is behind can't approve words that they haven't seen" {
  play(() => {
    house = open_house()
    id = house.submit()
    seen = house.slip(id, :editor)
    house.revise(id, :list, other_words)
    expect house.ed.send(Server.signing.approve(seen)) fails e
      and e.message.contains("has changed since")
  })
}

test "only its author can revise or withdraw a request" {
  play(() => {
    house = open_house()
    id = house.submit()
    expect not house.sheet(id).may_change
    revising =
      Server.requests.revise(id, Edit.of(house.sheet(id).proposal, proposing(:list, same_words)))
    for (person, status) in [
      (copy house.manager, 403),
      (copy house.ed, 403),
      (invited("Gus").0, 404),
    ] {
      expect person.post_call(revising).status() == status
      expect person.post_call(Server.requests.withdraw(id, Seen.of(1))).status() == status
    }
  })
}

test "a released or withdrawn request stays frozen, even after a restart" {
  play(() => {
    house = open_house()
    (id, ending) = (house.submit(), each("released", "withdrawn"))
    house.approve(id, [:editor, :accessibility])
    withdrawing = Server.requests.withdraw(id, Seen.of(1))
    if ending == "released" {
      house.approve(id, [:production])
    } else {
      house.fay.send(withdrawing)
    }

    frozen = house.sheet(id)
    kill()
    start([])

    expect house.revise(id, :list, other_words) fails e and e.message.contains(ending)
    expect house.fay.send(withdrawing) fails e and e.message.contains(ending)
    expect house.approve(id, [:production]) fails e and e.message.contains(ending)
    expect house.ed.send(Server.signing.send_back(house.slip(id, :editor), "Wait.")) fails e
      and e.message.contains(ending)
    expect house.sheet(id) == frozen and not house.fay.send(Server.sheets.get(id)).may_change
  })
}

test "of a release and a revision that race, just one is saved" {
  play(() => {
    house = open_house()
    id = house.submit()
    house.approve(id, [:editor, :accessibility])
    releasing = Server.signing.approve(house.slip(id, :production))
    revising =
      Server.requests.revise(id, Edit.of(house.sheet(id).proposal, proposing(:list, other_words)))
    simulate(only: [], () => {
      replies = tasks.map_index(2, i => if i == 0 {
        house.manager.post_call(releasing)
      } else {
        house.fay.post_call(revising)
      })

      expect replies.count(reply => reply.status() == 200) == 1
      expect (house.sheet(id).stage, house.sheet(id).revision) is (:released, 1) | (:in_review, 2)
    })
  })
}

// ## Through the page

fn forecast(tab: BrowserTab) -> Text { tab.texts(css(".forecast")).join("") }

test "the form says where a request will go, and it's sent just once" with test_tabs {
  play(() => {
    house = open_house()
    tab = house.fay.open_tab("/")
    tab.click("New request")
    tab.type("Book", "bre")
    tab.click("Bread")
    tab.type("Title", "Rye table")
    tab.type("Page in print", "42")
    tab.type("Original kind", "Table")
    tab.type("Original text", "Rye | 300 g*")
    tab.type("Replacement kind", "Table")
    tab.click("Start from the original")
    expect forecast(tab) == "Same words, same kind: only production signs."
    tab.type("Replacement text", "Rye 300 g")
    expect forecast(tab) == "Words changed: the editor signs, then production."
    expect tab.texts(css(".key q")) == ["*"]
    tab.type("Replacement kind", "List")
    expect forecast(tab).starts_with("Words and kind changed")
    tab.type("Replacement text", "Rye 300 g*")
    expect forecast(tab) == "Kind changed: accessibility signs, then production."

    tab.set_network(each(:ok, :lost_reply(1)))
    tab.click("Send for approval")
    wait(30s)
    expect tab.texts(css(".stamp")) == ["Not needed", "Waiting", "Signs last"]
    expect house.fay.send(Server.queue.list(:open)).rows.size == 1
  })
}

test "a converter is warned of what a revision will cancel" with test_tabs {
  play(() => {
    house = open_house()
    id = house.submit()
    house.approve(id, [:editor, :accessibility])
    tab = house.fay.open_tab("/requests/{id}")
    tab.click("Revise")
    tab.type("Replacement text", " ")
    tab.click("Save revision")
    expect tab.is_visible("Enter a passage of up to 10,000 characters.")

    tab.type("Replacement text", other_words)
    expect tab.texts(css(".alert")) == [
      "Saving will cancel Ed's approval of the words.",
      "Ada's approval of the kind will stand.",
    ]
    tab.click("Save revision")
    expect tab.texts(css(".stamp")) == ["Approval cancelled", "Approved", "Signs last"]
    expect tab.is_visible("The words have been revised since Ed approved revision 1.")
  })
}

test "a converter withdraws a request, after being asked" with test_tabs {
  play(() => {
    house = open_house()
    tab = house.fay.open_tab("/requests/{house.submit()}")
    tab.click("Withdraw")
    tab.click("Withdraw for good")
    expect tab.is_visible("Withdrawn") and not tab.is_visible("Revise")
    expect tab.texts(css(".stamp")) == ["Not signed", "Not signed", "Not signed"]
  })
}

import server/scenarios { anonymous, kill, start }
import ./house { open_house }
import ./main { play }
import ./people { invited }
import ./request { fewer_words, proposing, same_words }
import ./sheets

with scenarios

test "the server chooses the route from what changed" {
  play(() => {
    house = open_house()
    expect house.standings(house.submit(:table, same_words)) == [:not_needed, :not_needed, :waiting]
    expect house.standings(house.submit(:table, fewer_words)) == [:waiting, :not_needed, :not_yet]
    expect house.standings(house.submit(:list, same_words)) == [:not_needed, :waiting, :not_yet]
    expect house.standings(house.submit(:list, fewer_words)) == [:waiting, :waiting, :not_yet]
  })
}

test "a request has to be about a book" {
  play(() => {
    submitting = Server.requests.submit("no-such-book", proposing(:list, same_words))
    expect open_house().fay.send(submitting) fails e and e.message == "Choose a book."
  })
}

test "a request is saved once, even if it's sent again after the server is killed" {
  play(() => {
    house = open_house()
    same_call = house.fay.with_header("idempotency-key", "k1")
    submitting = Server.requests.submit(house.book_id, proposing(:list, same_words))
    id = same_call.send(submitting)
    kill()
    start([])
    expect same_call.send(submitting) == id
    expect house.sheet(id).proposal == proposing(:list, same_words)
  })
}

test "everyone in the house can open a request, but another freelancer and a visitor can't" {
  play(() => {
    house = open_house()
    opening = Server.sheets.get(house.submit())
    for person in [copy house.fay, copy house.ed, copy house.ada, invited("Ivy", :converter).0] {
      expect person.send(opening).author_name == "Fay"
    }

    expect invited("Gus").0.send(opening) fails e and e.kind is :not_found
    expect anonymous().send(opening) fails e and e.kind is :signed_out
  })
}

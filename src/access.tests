import calls { Edit, Seen }
import server/access_test { Customer }
import server/request_search
import server/scenarios { Reply, anonymous }
import server/two_worlds
import ../share/fixtures { fewer_words, other_words }
import ./account { joined, signed_in }
import ./books { BookDetails }
import ./history
import ./house { House, open_house }
import ./main { play }
import ./people { id_of, invited }
import ./proposals { proposing }
import ./request { Proposal }
import ./requests
import ./same_page
import ./samples
import ./signing

// This fails if a user can see or change what's another's, or use what's only for managers. It
// finds each export by itself. What the app is meant to share is listed here.
test "each route keeps users apart" with scenarios {
  set_time_limit(5m)
  access_test.run(play, set_up_users, [
    :shared("/_calls/account/join"),
    :shared("/_calls/reset/*"),
    :shared("/_calls/books/list"),
    :shared_input("/_calls/requests/submit", "book_id"),
  ])
}

// The test above lets a `:shared` route send anything. This one plays a scene twice, changing only
// a secret, and fails if any route then sends an outsider something different. Copy it for each
// thing that your app hides, such as a private title or a bid.
test "only a manager can tell what a member's email address is" with scenarios {
  set_time_limit(5m)
  two_worlds.run(play, worlds => {
    house = open_house()
    (admin, fay) = (copy house.manager, copy house.fay)
    _ = worlds.secretly_either(
      owner: admin,
      outsiders: [fay, anonymous()],
      () => admin.post_call(Server.people.invite("Ann", "ann@example.com", :freelancer)),
      () => admin.post_call(Server.people.invite("Ann", "amy@example.com", :freelancer)),
    )
    _ = house.submit()
    _ = fay.post_call(Server.books.add(BookDetails { title: "Knots", editor_id: house.ed_id }))
    _ = fay.post_call(Server.samples.load("a-password"))
  })
}

test "a freelancer can't tell that another has made a request" with scenarios {
  set_time_limit(5m)
  two_worlds.run(play, worlds => {
    (house, (gus, _)) = (open_house(), invited("Gus"))
    submitting = Server.requests.submit(house.book_id, proposing(:list, fewer_words))
    _ = worlds.secretly(
      owner: house.fay,
      outsiders: [gus, anonymous()],
      () => house.fay.post_call(submitting),
    )
    id = gus.send(submitting)
    _ = gus.send(Server.same_page.for_new(house.book_id, "42"))
    _ = gus.send(Server.same_page.for_request(id, "42"))
    change = Edit.of(proposing(:list, fewer_words), proposing(:table, fewer_words))
    _ = gus.send(Server.requests.revise(id, change))
  })
}

type Secret = note | revision | approval | sending_back | release | withdrawal

// Takes that step on Fay's request, which the editor has to approve first for a release.
fn take_step(house: House, id: Str, secret: Secret) -> Reply {
  match secret {
    :note => house.ed.post_call(Server.history.add_note(id, "Mind the asterisk."))
    :revision => house.fay.post_call(Server.requests.revise(id, rewording()))
    :approval => house.ed.post_call(Server.signing.approve(house.slip(id, :editor)))
    :sending_back => house.ed.post_call(Server.signing.send_back(house.slip(id, :editor), "No."))
    :release => house.manager.post_call(Server.signing.approve(house.slip(id, :production)))
    :withdrawal => house.fay.post_call(Server.requests.withdraw(id, Seen.of(1)))
  }
}

fn rewording() -> Edit<Proposal> {
  Edit.of(proposing(:table, fewer_words), proposing(:table, other_words))
}

test "a freelancer can't tell what has happened to another's request" with scenarios {
  set_time_limit(10m)
  secret = each(Secret.note, :revision, :approval, :sending_back, :release, :withdrawal)
  two_worlds.run(play, worlds => {
    (house, (gus, _)) = (open_house(), invited("Gus"))
    submitting = Server.requests.submit(house.book_id, proposing(:table, fewer_words))
    (hers, his) = (house.submit(:table), gus.send(submitting))
    if secret is :release { house.approve(hers, [:editor]) }
    slips = [house.slip(hers, :editor), house.slip(his, :editor)]
    _ = worlds.secretly(
      owner: house.fay,
      outsiders: [gus, anonymous()],
      () => take_step(house, hers, secret),
    )

    // These arguments were right until the secret step, so a check that came too early would tell.
    _ = gus.send(Server.same_page.for_new(house.book_id, "42"))
    for slip in slips {
      id = slip.value.request_id
      _ = gus.post_call(Server.same_page.for_request(id, "42"))
      _ = gus.post_call(Server.signing.approve(slip))
      _ = gus.post_call(Server.signing.send_back(slip, "No."))
      _ = gus.post_call(Server.history.add_note(id, "Hello."))
      _ = gus.post_call(Server.requests.revise(id, rewording()))
      for revision in [1, 2] {
        _ = gus.post_call(Server.history.proposal_at(id, revision))
        _ = gus.post_call(Server.history.earlier(id, revision))
        _ = gus.post_call(Server.requests.withdraw(id, Seen.of(revision)))
      }
    }

    _ = gus.send(submitting)
  })
}

// List what a lower role may use after `except`, so that a route that's added later is refused too.
const only_for_managers =
  "/_calls/people/* /_calls/samples/* /_calls/books/* except /_calls/books/list"

// This is called for each of two users, on one server. If the test can't make an export work, it
// prints a line to add here, and a release waits for that.
fn set_up_users(name: Str) -> Customer {
  // This shows the test how to change a password, which also ends that session.
  joined(name).send(Server.account.change_password("a-password", "a-password"))
  (user, signed_out, admin) = (signed_in(name), joined("old-{name}"), signed_in("admin"))
  expect signed_out.post("/_calls/sign_out", "").status() == 204
  ((editor, editor_id), (leaver, leaver_id)) =
    (invited("editor-{name}", :editor), invited("left-{name}", :manager))

  // Everyone can see a book's title, so that mustn't have the user's name in it.
  title = "Book {admin.send(Server.books.list()).size + 1}"
  book_id = admin.send(Server.books.add(BookDetails { title, editor_id }))
  proposal = Proposal { ..proposing(:list, fewer_words), title: "A table of {name}'s" }
  _ = user.send(Server.requests.submit(book_id, proposal))

  // A second request about that page gives the first a notice.
  twin_id = user.send(Server.requests.submit(book_id, proposal))
  _ = user.send(Server.same_page.for_request(twin_id, proposal.page))
  _ = user.send(Server.same_page.for_new(book_id, proposal.page))

  // These leave the search an invitation to withdraw, and show it how.
  for guest in ["gone", "late"] {
    admin.send(Server.people.invite("Guest", "{guest}-{name}@example.com", :freelancer))
  }

  admin.send(Server.people.withdraw(id_of(admin, "gone-{name}")))
  Customer {
    people: [user],
    staff: [copy admin, copy editor],  // They may see every user's data.
    staff_only: [
      "/_calls/people/*", "/_calls/books/add", "/_calls/books/update", "/_calls/samples/load",
      "/_calls/signing/*",
    ],
    refused: [(signed_out, "/_calls/account/me"), (editor, only_for_managers)],
    leavers: [(leaver, admin.new_call(Server.people.set_disabled(leaver_id, true)))],
  }
}

test "no call breaks a rule, panics or gets a 500" (seed: request_search.Seed) with scenarios {
  set_time_limit(5m)
  request_search.run(play, seed, set_up_users)
}

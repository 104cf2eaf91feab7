// These tests break each rule in `State.rules` on purpose. The mutations never do, so nothing else
// would notice if a rule were weakened or removed.
import ../share/route { Desk }
import ./request { Signature, Verdict, fewer_words, other_words, proposing }

const now = Moment.epoch()

fn is_allowed(
  user_id: Str,
  role: Role,
  before: State = State {},
  make_edit: fn(edit State),
) -> Bool {
  var after = copy before, tx = saved_state.fake_tx(user_id, Moment.epoch(), role.rank)
  make_edit(edit after)
  saved_state.run_rules(before, after, edit tx)
  tx.broken_rule is none
}

test "only a manager can set someone else's name" {
  expect is_allowed("fay", :freelancer, db => db.names.put("fay", "Fay"))
  expect not is_allowed("ed", :editor, db => db.names.put("fay", "Fay"))
  expect is_allowed("max", :manager, db => db.names.put("fay", "Fay"))
}

test "only a manager can change the books" (role: Role) {
  book = Book { title: "Knots", editor_id: "eve" }
  expect is_allowed("eve", role, db => db.books.put("knots", book)) == (role is :manager)
}

// ## Requests

// A request about Ed's book, which changes both words and kind, with these desks' approvals.
fn signed_by(desks: [Desk]) -> Request {
  var request = Request("bread", proposing(:list, fewer_words), now)
  for desk in desks { request.approve(desk, signer_at(desk), now) }
  request
}

table signer_at(desk: Desk) -> Str {
  :editor        => "ed"
  :accessibility => "ada"
  :production    => "max"
}

table role_at(desk: Desk) -> Role {
  :editor        => :editor
  :accessibility => :accessibility
  :production    => :manager
}

fn holding(request: Request, author_id: Str = "fay") -> State {
  var db = State {}
  db.books.put("bread", Book { title: "Bread", editor_id: "ed" })
  db.requests.put("1", Private(author_id, request))
  db
}

fn may_save(
  user_id: Str,
  role: Role,
  before: Request,
  after: Request,
  author_id: Str = "fay",
) -> Bool {
  is_allowed(
    user_id,
    role,
    holding(before, author_id),
    db => db.requests.put("1", Private(author_id, after)),
  )
}

test "a request stays with its author and its book" {
  request = signed_by([])
  expect not is_allowed("fay", :manager, holding(request), db => db.requests.remove("1"))
  expect not is_allowed(
    "gus",
    :manager,
    holding(request),
    db => db.requests.put("1", Private("gus", request)),
  )
  expect not may_save("fay", :freelancer, request, Request { ..request, book_id: "knots" })
}

test "a released or withdrawn request is frozen" {
  closed = each(signed_by(Desk.all), Request { ..signed_by([]), is_withdrawn: true })
  var retitled = copy closed
  retitled.proposal.title = "Another title"
  expect not may_save("fay", :freelancer, closed, retitled)
  expect not may_save("fay", :freelancer, closed, Request {
    ..closed,
    production: :pending,
    is_withdrawn: false,
  })
}

test "only its author makes, revises or withdraws a request" {
  (request, user_id) = (signed_by([]), each("fay", "max"))
  revised = Request("bread", proposing(:list, other_words), now)
  is_author = user_id == "fay"
  expect is_allowed(user_id, :manager, db => db.requests.put("1", Private("fay", request)))
    == is_author
  expect may_save(user_id, :manager, request, revised) == is_author
  expect may_save(user_id, :manager, request, Request { ..request, is_withdrawn: true })
    == is_author
}

test "a request's route follows what changed" {
  var shortcut = signed_by([])
  if each(true, false) {
    shortcut.route.has_changed_words = false
  } else {
    shortcut.route.has_changed_kind = false
  }

  expect not is_allowed("fay", :freelancer, db => db.requests.put("1", Private("fay", shortcut)))
}

test "each desk is signed by its own reviewer, in their own name, and never by the author" {
  for at, desk in Desk.all {
    (before, after) = (signed_by(Desk.all[..at]), signed_by(Desk.all[..at + 1]))
    for role in Role.all {
      expect may_save(signer_at(desk), role, before, after) == (role == role_at(desk))
    }

    expect not may_save("eve", role_at(desk), before, after)
    expect not may_save(signer_at(desk), role_at(desk), before, after, author_id: signer_at(desk))
  }
}

test "an editor can't sign for another's book" {
  var signed = signed_by([])
  signed.approve(:editor, "eve", now)
  expect not may_save("eve", :editor, signed_by([]), signed)
}

test "a revision cancels just the approvals of what it alters" {
  approved = signed_by([:editor, :accessibility])
  var revised = copy approved
  revised.revise(each(proposing(:list, other_words), proposing(:paragraph, fewer_words)), now)
  expect may_save("fay", :freelancer, approved, revised)
  expect not may_save("fay", :freelancer, approved, Request {
    ..approved,
    proposal: revised.proposal,
  })

  expect not may_save("fay", :freelancer, approved, Request {
    ..revised,
    editor: :pending,
    accessibility: :pending,
  })
}

test "a release has every approval that it needs" {
  waiting = signed_by([each(Desk.editor, Desk.accessibility)])
  release = Verdict.approved(Signature { signer_id: "max", at: now, revision: 1 })
  expect not may_save("max", :manager, waiting, Request { ..waiting, production: release })
}

fn note(text: Note) -> Private<Event> {
  Private("fay", Event { user_id: "fay", at: now, revision: 1, happening: :noted(text) })
}

test "a history only grows, until its request is frozen" {
  var before = holding(signed_by([]))
  before.history.put(("1", 0), note("First"))
  expect is_allowed("fay", :manager, before, db => db.history.put(("1", 1), note("Second")))
  expect not is_allowed("fay", :manager, before, db => db.history.put(("1", 0), note("Second")))
  expect not is_allowed("fay", :manager, before, db => db.history.remove(("1", 0)))

  released = holding(signed_by(Desk.all))
  expect not is_allowed("fay", :manager, released, db => db.history.put(("1", 0), note("Late")))
}

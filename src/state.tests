// These tests break each rule in `State.rules` on purpose. The mutations never do, so nothing else
// would notice if a rule were weakened or removed. Each names the rule that has to refuse it, since
// otherwise a later rule could refuse it too, and hide that.
import ../share/fixtures { fewer_words, other_words, rye_table }
import ../share/route { Desk, Route }
import ./history_rules { with_verdict }
import ./proposals { proposing, replacing }
import ./request { Signature, Verdict }

const now = Moment.epoch()

// Returns the first rule that the edit breaks.
fn broken_by(
  user_id: Str,
  role: Role,
  before: State = State {},
  make_edit: fn(edit State),
) -> Text? {
  var after = copy before, tx = saved_state.fake_tx(user_id, now, role.rank)
  make_edit(edit after)
  saved_state.run_rules(before, after, edit tx)
  tx.broken_rule.map(rule => "{rule}")
}

test "only a manager can set someone else's name" {
  expect broken_by("fay", :freelancer, db => db.names.put("fay", "Fay")) is none
  expect broken_by("max", :manager, db => db.names.put("fay", "Fay")) is none
  expect broken_by("ed", :editor, db => db.names.put("fay", "Fay"))
    == "only a manager can set someone else's name"
}

test "only a manager can change the books" (role: Role) {
  book = Book { title: "Knots", editor_id: "eve" }
  expect broken_by("eve", role, db => db.books.put("knots", book))
    == unless(role is :manager, "only a manager can change the books")
}

fn unless(is_allowed: Bool, rule: Str) -> Text? {
  if is_allowed { none } else { rule }
}

// ## Requests

// A request about Ed's book, which changes both words and kind, with these desks' approvals.
fn signed_by(desks: [Desk]) -> Request {
  var request = Request("bread", proposing(:list, fewer_words), now)
  for desk in desks { request.approve(desk, signer_at(desk), now) }
  request
}

fn revised(take request: Request, proposal: Proposal) -> Request {
  request.revise(proposal, rye_table, now)
  request
}

table signer_at(desk: Desk) -> Str {
  :editor        => "ed"
  :accessibility => "ada"
  :production    => "max"
}

table role_at(desk: Desk) -> Role {
  :editor        => :editor
  :accessibility => :accessibility
  :production    => :manager
}

fn holding(request: Request?, author_id: Str = "fay") -> State {
  var db = State {}
  db.books.put("bread", Book { title: "Bread", editor_id: "ed" })
  db.books.put("knots", Book { title: "Knots", editor_id: "eve" })
  if request is some(saved) {
    happening = Happening.proposed(signed_by([]).proposal, [])
    submission = Event { user_id: author_id, at: now, revision: 1, happening }
    db.requests.put("1", Private(author_id, saved))
    db.history.put(("1", 0), Private(author_id, submission))
  }

  db
}

// Saves a step, along with the line of history that tells of it.
fn broken_by_saving(
  user_id: Str,
  role: Role,
  before: Request?,
  after: Request,
  author_id: Str = "fay",
) -> Text? {
  broken_by(user_id, role, holding(before, author_id), db => {
    event = Event {
      user_id,
      at: now,
      revision: after.revision,
      happening: step_between(before, after),
    }

    db.requests.put("1", Private(author_id, after))
    db.history.put(("1", db.history.size()), Private(author_id, event))
  })
}

fn step_between(before: Request?, after: Request) -> Happening {
  was = before else return :proposed(after.proposal, [])
  desks = Desk.all.filter(desk => was.verdict(desk) != after.verdict(desk))
  if was.proposal != after.proposal {
    return :proposed(after.proposal, desks.filter(desk => after.verdict(desk) is :cancelled(_)))
  }

  if after.is_withdrawn { return :withdrawn }
  desk = desks.first() else return :noted("Hello.")
  if after.verdict(desk) is :sent_back(_, why) { :sent_back(desk, why) } else { :approved(desk) }
}

test "a request's book exists, and is never removed" {
  (request, rule) = (signed_by([]), "a request's book exists, and is never removed")
  expect broken_by("max", :manager, holding(request), db => db.books.remove("bread")) == rule
  expect broken_by_saving("fay", :freelancer, none, Request { ..request, book_id: "soup" }) == rule
}

test "a request stays with its author and its book" {
  (request, rule) = (signed_by([]), "a request stays with its author and its book")
  saved = holding(request)
  expect broken_by("fay", :manager, saved, db => db.requests.remove("1")) == rule
  expect broken_by("gus", :manager, saved, db => db.requests.put("1", Private("gus", request)))
    == rule
  expect broken_by_saving("fay", :freelancer, request, Request { ..request, book_id: "knots" })
    == rule
}

test "a released or withdrawn request is frozen" {
  closed = each(signed_by(Desk.all), Request { ..signed_by([]), is_withdrawn: true })
  var retitled = copy closed
  retitled.proposal.title = "Another title"
  reopened = Request { ..closed, production: :pending, is_withdrawn: false }
  expect broken_by_saving("fay", :freelancer, closed, each(retitled, reopened))
    == "a released or withdrawn request is frozen"
}

test "only its author makes, revises or withdraws a request" {
  (request, user_id) = (signed_by([]), each("fay", "max"))
  reworded = revised(request, proposing(:list, other_words))
  withdrawn = Request { ..request, is_withdrawn: true }
  expected = unless(user_id == "fay", "only its author makes, revises or withdraws a request")
  expect broken_by_saving(user_id, :manager, none, request) == expected
  expect broken_by_saving(user_id, :manager, request, reworded) == expected
  expect broken_by_saving(user_id, :manager, request, withdrawn) == expected
}

test "a request's route follows what changed" {
  var shortcut = signed_by([])
  if each(true, false) {
    shortcut.route.has_changed_words = false
  } else {
    shortcut.route.has_changed_kind = false
  }

  rule = "a request's route follows what changed"
  expect broken_by_saving("fay", :freelancer, none, shortcut) == rule
  expect broken_by_saving("fay", :freelancer, signed_by([]), shortcut) == rule

  before = signed_by([])
  old_route = Request { ..revised(before, proposing(:table, fewer_words)), route: before.route }
  expect broken_by_saving("fay", :freelancer, before, old_route) == rule
}

test "a revision's route has the desks that the first original calls for" {
  before = signed_by([])
  replacement = before.proposal.departure.replacement
  pasted = revised(before, replacing(replacement, replacement))
  route = Route { has_changed_words: each(true, false), has_changed_kind: each(true, false) }
  expect broken_by_saving("fay", :freelancer, before, Request { ..pasted, route })
    == unless(route == before.route, "a request's route follows what changed")
}

test "a route that an earlier version chose lasts just until the next revision" {
  (fair, rule) = (signed_by([]), "a request's route follows what changed")
  saved = Request { ..fair, route: Route { has_changed_words: false, has_changed_kind: false } }
  var released = copy saved
  released.approve(:production, "max", now)
  expect broken_by_saving("max", :manager, saved, released) is none
  expect broken_by_saving("fay", :freelancer, saved, fair) == rule

  repaged = revised(saved, Proposal { ..saved.proposal, page: "43" })
  expect repaged.route == fair.route
  expect broken_by_saving("fay", :freelancer, saved, Request { ..repaged, route: saved.route })
    == rule
}

test "each revision gets the next number" {
  (revision, rule) = (each(0..5), "each revision gets the next number")
  first = signed_by([])
  second = revised(first, proposing(:list, other_words))
  third = revised(second, each(first.proposal, Proposal { ..second.proposal, page: "43" }))
  expect broken_by_saving("fay", :freelancer, none, Request { ..first, revision })
    == unless(revision == 1, rule)
  expect broken_by_saving("fay", :freelancer, second, Request { ..second, revision })
    == unless(revision == 2, rule)
  expect broken_by_saving("fay", :freelancer, second, Request { ..third, revision })
    == unless(revision == 3, rule)
}

const own_reviewer = "each desk is signed by its own reviewer"

test "each desk is signed by its own reviewer, in their own name, and never by the author" {
  for at, desk in Desk.all {
    (before, after) = (signed_by(Desk.all[..at]), signed_by(Desk.all[..at + 1]))
    signer_id = signer_at(desk)
    for role in Role.all {
      expect broken_by_saving(signer_id, role, before, after)
        == unless(role == role_at(desk), own_reviewer)
    }

    expect broken_by_saving("eve", role_at(desk), before, after) == own_reviewer
    expect broken_by_saving(signer_id, role_at(desk), before, after, author_id: signer_id)
      == "nobody signs their own request"
  }
}

test "an editor can't sign for another's book" {
  var signed = signed_by([])
  signed.approve(:editor, "eve", now)
  expect broken_by_saving("eve", :editor, signed_by([]), signed) == own_reviewer
}

test "a signature bears the current revision's number" {
  revision = each(1, 2, 3)
  for at, desk in Desk.all {
    first = signed_by(Desk.all[..at])
    second = revised(first, Proposal { ..first.proposal, page: "43" })
    signature = Signature { signer_id: signer_at(desk), at: now, revision }
    for verdict in [Verdict.approved(signature), Verdict.sent_back(signature, "No.")] {
      signed = with_verdict(second, desk, verdict)
      expect broken_by_saving(signer_at(desk), role_at(desk), second, signed)
        == unless(revision == 2, "a signature bears the current revision's number")
    }
  }
}

test "a revision cancels just the approvals of what it alters" {
  approved = signed_by([:editor, :accessibility])
  fair = revised(approved, each(proposing(:list, other_words), proposing(:paragraph, fewer_words)))
  expect broken_by_saving("fay", :freelancer, approved, fair) is none

  keeps_both = Request { ..fair, editor: approved.editor, accessibility: approved.accessibility }
  keeps_neither = Request { ..fair, editor: :pending, accessibility: :pending }
  expect broken_by_saving("fay", :freelancer, approved, each(keeps_both, keeps_neither))
    == "a revision cancels just the approvals of what it alters"
}

fn sent_back_by(desk: Desk) -> Request {
  var request = signed_by([])
  request.send_back(desk, signer_at(desk), now, "Not yet.")
  request
}

test "a sending back is a signature too" (desk: Desk, role: Role) {
  (before, after, signer_id) = (signed_by([]), sent_back_by(desk), signer_at(desk))
  expect broken_by_saving(signer_id, role, before, after)
    == unless(role == role_at(desk), own_reviewer)
  expect broken_by_saving(signer_id, role_at(desk), before, after, author_id: signer_id)
    == "nobody signs their own request"
}

test "a sending back lasts until a revision or a new signature" (desk: Desk, role: Role) {
  (sent, rule) = (sent_back_by(desk), "a sending back lasts until a revision or a new signature")
  for user_id in ["fay", "eve", signer_at(desk)] {
    expect broken_by_saving(user_id, role, sent, with_verdict(sent, desk, :pending)) == rule
  }

  answered = revised(sent, Proposal { ..sent.proposal, reason: "It's far too wide." })
  expect broken_by_saving("fay", role, sent, answered) is none
  expect broken_by_saving("fay", role, sent, with_verdict(answered, desk, sent.verdict(desk)))
    == rule

  var reconsidered = copy sent
  reconsidered.send_back(desk, signer_at(desk), now, "And another thing.")
  expect broken_by_saving(signer_at(desk), role_at(desk), sent, reconsidered) is none
}

test "only an approval that was given can be shown as cancelled" (desk: Desk, role: Role) {
  cancelled = Verdict.cancelled(Signature { signer_id: signer_at(desk), at: now, revision: 1 })
  for before in [signed_by([]), sent_back_by(desk)] {
    for user_id in ["fay", "eve", signer_at(desk)] {
      expect broken_by_saving(user_id, role, before, with_verdict(before, desk, cancelled))
        == own_reviewer
    }
  }
}

test "a release has every approval that it needs" {
  waiting = signed_by([each(Desk.editor, Desk.accessibility)])
  release = Verdict.approved(Signature { signer_id: "max", at: now, revision: 1 })
  expect broken_by_saving("max", :manager, waiting, Request { ..waiting, production: release })
    == "a release has every approval that it needs"
}

// ## Histories

fn note(text: Note) -> Private<Event> {
  Private("fay", Event { user_id: "fay", at: now, revision: 1, happening: :noted(text) })
}

test "a history only grows, until its request is frozen" {
  rule = "a history only grows, until its request is frozen"
  var before = holding(signed_by([]))
  before.history.put(("1", 1), note("First"))
  expect broken_by("fay", :manager, before, db => db.history.put(("1", 2), note("Next"))) is none
  expect broken_by("fay", :manager, before, db => db.history.put(("1", 1), note("Next"))) == rule
  expect broken_by("fay", :manager, before, db => db.history.remove(("1", 0))) == rule

  closed = holding(each(signed_by(Desk.all), Request { ..signed_by([]), is_withdrawn: true }))
  expect broken_by("fay", :manager, closed, db => db.history.put(("1", 1), note("Late"))) == rule
}

fn broken_by_line(key: (Text, Int), line: Private<Event>, user_id: Str = "fay") -> Text? {
  broken_by(user_id, :manager, holding(signed_by([])), db => db.history.put(key, line))
}

const greeting = Event { user_id: "max", at: now, revision: 1, happening: :noted("Hello.") }

test "a line of history belongs to its request's author" {
  rule = "a line of history belongs to its request's author"
  expect broken_by_line(("1", 1), Private("fay", greeting), "max") is none
  expect broken_by_line(("1", 1), Private(each("max", "gus"), greeting), "max") == rule
  expect broken_by_line(("no such request", 0), Private("fay", greeting), "max") == rule
}

test "a line of history says who saved it, and when" {
  forged = each(Event { ..greeting, user_id: "fay" }, Event { ..greeting, at: now + 1s })
  expect broken_by_line(("1", 1), Private("fay", forged), "max")
    == "a line of history says who saved it, and when"
}

data Step { user_id: Text, role: Role, before: Request?, after: Request, happening: Happening }

// One of each kind, with what its line has to say.
fn fair_steps() -> List<Step> {
  (fresh, signed) = (signed_by([]), signed_by([:editor, :accessibility]))
  var steps: List<Step> = [
    by_author(none, fresh, :proposed(fresh.proposal, [])),
    by_author(fresh, Request { ..fresh, is_withdrawn: true }, :withdrawn),
    by_author(fresh, fresh, :noted("Hello.")),
  ]

  rework = proposing(:paragraph, other_words)
  approvals: List<List<Desk>> = [[], [:editor], [:accessibility], [:editor, :accessibility]]
  for desks in approvals {
    steps.push(
      by_author(signed_by(desks), revised(signed_by(desks), rework), :proposed(rework, desks))
    )
  }

  for at, desk in Desk.all {
    steps.push(
      by_signer(desk, signed_by(Desk.all[..at]), signed_by(Desk.all[..at + 1]), :approved(desk))
    )
    steps.push(by_signer(desk, fresh, sent_back_by(desk), :sent_back(desk, "Not yet.")))
  }

  var reconsidered = copy signed
  reconsidered.send_back(:editor, "ed", now, "On second thoughts, no.")
  steps.push(
    by_signer(:editor, signed, reconsidered, :sent_back(:editor, "On second thoughts, no."))
  )
  steps
}

fn by_author(before: Request?, after: Request, happening: Happening) -> Step {
  Step { user_id: "fay", role: :freelancer, before, after, happening }
}

fn by_signer(desk: Desk, before: Request, after: Request, happening: Happening) -> Step {
  Step { user_id: signer_at(desk), role: role_at(desk), before, after, happening }
}

fn Step.broken_by_telling(self, lines: [Happening], revision: Int) -> Text? {
  broken_by(@user_id, @role, holding(@before), db => {
    db.requests.put("1", Private("fay", @after))
    for happening in lines {
      db.history.put(("1", db.history.size()), Private("fay", Event {
        user_id: @user_id,
        at: now,
        revision,
        happening,
      }))
    }
  })
}

test "a line of history tells the step that was saved" {
  (steps, rule) = (fair_steps(), "a line of history tells the step that was saved")
  for step in steps {
    expect step.broken_by_telling([step.happening], step.after.revision + 1) == rule
    for told in steps {
      expect step.broken_by_telling([told.happening], step.after.revision)
        == unless(told == step, rule)
    }
  }
}

test "each step adds one line to the end of its history" {
  rule = "each step adds one line to the end of its history"
  for step in fair_steps() {
    expect step.broken_by_telling([], step.after.revision)
      == unless(step.before == step.after, rule)
    expect step.broken_by_telling([step.happening, step.happening], step.after.revision) == rule
  }

  expect broken_by_line(("1", each(-1, 2)), note("Out of turn")) == rule
}

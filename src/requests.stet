// What a converter does with a request of their own.
import calls { Edit, Seen }
import server/backend { Tx }
import server/private_rows { Private }
import ../share/route { Desk }
import ./access { Found }
import ./request { Obstacle, Proposal, Request }
import ./state { Event, Happening, State }

export mutation submit(edit db: State, edit tx: Tx, book_id: Text, proposal: Proposal) -> Text {
  book = db.books.get(book_id) else fail calls.invalid("Choose a book.", field: "book_id")
  (id, request) = (tx.new_id(), Request(book_id, proposal, tx.now))
  db.requests.insert(id, Private(tx.user_id, request))
  record(edit db, tx, Found { id, author_id: tx.user_id, request, book }, :proposed(proposal, []))
  id
}

export mutation revise(edit db: State, edit tx: Tx, id: Text, change: Edit<Proposal>) -> Proposal {
  caller = access.writer(tx)
  found = caller.find_to(:change, db, id)
  check_open(found)
  proposal = change.over(found.request.proposal)
  if proposal == found.request.proposal { return proposal }

  first_original = caller.first_original(db, found)
  revised = update(edit db, found, request => request.revise(proposal, first_original, tx.now))
  cancelled = cancelled_desks(found.request, revised.request)
  record(edit db, tx, revised, :proposed(proposal, cancelled))
  proposal
}

fn cancelled_desks(before: Request, after: Request) -> List<Desk> {
  claim result.has(:editor) == (before.editor is :approved(_) and after.editor is :cancelled(_))
  claim result.has(:accessibility)
    == (before.accessibility is :approved(_) and after.accessibility is :cancelled(_))
  claim result.has(:production)
    == (before.production is :approved(_) and after.production is :cancelled(_))

  Desk.all.filter(
    desk => before.verdict(desk) is :approved(_) and after.verdict(desk) is :cancelled(_)
  )
}

export mutation withdraw(edit db: State, edit tx: Tx, id: Text, seen_revision: Seen<Int>) {
  found = access.writer(tx).find_to(:change, db, id)
  seen_revision.check_unchanged(found.request.revision)
  withdrawn = update(edit db, found, request => request.withdraw())
  record(edit db, tx, withdrawn, :withdrawn)
}

// Saves one step of a request, or tells the caller what's in the way.
pub fn update(edit db: State, found: Found, step: fn(edit Request) fails Obstacle) -> Found {
  var request = copy found.request
  step(edit request) catch obstacle { fail calls.invalid(obstacle.message) }
  db.requests.put(found.id, Private(found.author_id, request))
  Found { ..found, request }
}

pub fn record(edit db: State, tx: Tx, found: Found, take happening: Happening) {
  event = Event { user_id: tx.user_id, at: tx.now, revision: found.request.revision, happening }
  db.history.insert((found.id, db.history.count_under(found.id)), Private(found.author_id, event))
}

pub fn check_open(found: Found) {
  found.request.check_open() catch obstacle { fail calls.invalid(obstacle.message) }
}

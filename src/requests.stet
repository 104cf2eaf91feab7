// What a converter does with a request of their own.
import calls { Edit, Seen }
import server/backend { Tx }
import server/private_rows { Private }
import ./access { Found }
import ./request { Obstacle, Proposal, Request }
import ./state { State }

export mutation submit(edit db: State, edit tx: Tx, book_id: Text, proposal: Proposal) -> Text {
  if not db.books.has(book_id) { fail calls.invalid("Choose a book.", field: "book_id") }
  id = tx.new_id()
  db.requests.insert(id, Private(tx.user_id, Request(book_id, proposal, tx.now)))
  id
}

export mutation revise(edit db: State, edit tx: Tx, id: Text, change: Edit<Proposal>) -> Proposal {
  found = access.writer(tx).find_to(:change, db, id)
  check_open(found)
  proposal = change.over(found.request.proposal)
  if proposal != found.request.proposal {
    update(edit db, found, request => request.revise(proposal, tx.now))
  }

  proposal
}

export mutation withdraw(edit db: State, edit tx: Tx, id: Text, seen_revision: Seen<Int>) {
  found = access.writer(tx).find_to(:change, db, id)
  seen_revision.check_unchanged(found.request.revision)
  update(edit db, found, request => request.withdraw())
}

// Saves one step of a request, or tells the caller what's in the way.
pub fn update(edit db: State, found: Found, step: fn(edit Request) fails Obstacle) {
  var request = copy found.request
  step(edit request) catch obstacle { fail calls.invalid(obstacle.message) }
  db.requests.put(found.id, Private(found.author_id, request))
}

pub fn check_open(found: Found) {
  found.request.check_open() catch obstacle { fail calls.invalid(obstacle.message) }
}

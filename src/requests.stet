// What a converter does with a request of their own.
import calls
import server/backend { Tx }
import server/private_rows { Private }
import ./request { Proposal, Request }
import ./state { State }

export mutation submit(edit db: State, edit tx: Tx, book_id: Text, proposal: Proposal) -> Text {
  if not db.books.has(book_id) { fail calls.invalid("Choose a book.", field: "book_id") }
  id = tx.new_id()
  db.requests.insert(id, Private(tx.user_id, Request(book_id, proposal, tx.now)))
  id
}

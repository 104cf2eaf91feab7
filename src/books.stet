// The books that are being converted. Everyone can list them, and managers keep the list.
import calls { Edit }
import unicode
import server/backend { Staff, Tx, User }
import ../share/roles { Role }
import ./account
import ./state { Book, BookTitle, State }

pub data BookDetails { title: BookTitle, editor_id: Text }
pub data ListedBook { key id: Text, details: BookDetails, editor_name: Text }

fn BookDetails.new(book: Book) -> BookDetails {
  BookDetails { title: book.title, editor_id: book.editor_id }
}

export query list(_user: User, db: State) -> List<ListedBook> {
  books = db.books.all().map(row => ListedBook {
    id: row.key(),
    details: BookDetails(row.value()),
    editor_name: account.name_of(db, row.value().editor_id),
  })

  books.sorted_by(book => unicode.name_key(book.details.title))
}

export mutation add(_manager: Staff, edit db: State, edit tx: Tx, details: BookDetails) -> Text {
  id = tx.new_id()
  save(edit db, tx, id, details)
  id
}

export mutation update(
  _manager: Staff,
  edit db: State,
  edit tx: Tx,
  id: Text,
  change: Edit<BookDetails>,
) -> BookDetails {
  book = db.books.get(id) else fail calls.not_found("There's no such book.")
  details = change.over(BookDetails(book))
  save(edit db, tx, id, details)
  details
}

fn save(edit db: State, tx: Tx, id: Str, details: BookDetails) {
  BookDetails { title, editor_id } = details
  if not is_editor(tx, editor_id) {
    fail calls.invalid("Choose someone who is an editor.", field: "editor_id")
  }

  for row in db.books.all() {
    if row.key() != id and unicode.name_key(row.value().title) == unicode.name_key(title) {
      fail calls.invalid("There's already a book with that title.", field: "title")
    }
  }

  db.books.put(id, Book { title, editor_id })
}

fn is_editor(tx: Tx, id: Str) -> Bool {
  tx.members.get(id) is some(member) and member.role == Role.editor.rank and not member.disabled
}

// Who may see and do what. Queries and mutations get their requests from here, and don't test the
// caller themselves.
import calls
import server/backend { Tx, User }
import server/private_rows { Private }
import server/store
import ../share/passage { Passage }
import ../share/roles { Role }
import ../share/route { Desk }
import ./request { Request }
import ./state { Book, Event, State }

// Who is asking. Only this file can make one, so an export can't ask as someone else.
pub check Caller { id: Text, role: Role }

pub fn reader(user: User) -> Caller { Caller { id: user.id, role: roles.with_rank(user.role) } }

pub fn writer(tx: Tx) -> Caller { Caller { id: tx.user_id, role: roles.with_rank(tx.role) } }

// Looks inside a private row, whose owner is the author of the request that it's about.
pub fn Caller.open<T>(self, stored: Private<T>) -> read T? {
  from stored

  // Freelance converters see only their own, and everyone else sees all.
  claim (result is none) == (@role is :freelancer and stored.owner != @id)

  owner = if @role is :freelancer { @id } else { stored.owner }
  stored.read(private_rows.read_as(owner))
}

// A request that the caller may see, with what decides who may act on it.
pub data Found { id: Text, author_id: Text, request: Request, book: Book }

fn Found.new(db: State, id: Str, author_id: Str, request: Request) -> Found {
  book = db.books.get(request.book_id) else panic("a book is never removed")
  Found { id, author_id, request, book }
}

// A hidden request gets the same answer as one that doesn't exist.
pub fn Caller.find(self, db: State, id: Str) -> Found {
  @look_up(db, id) else fail calls.not_found("There's no such request, or it isn't one of yours.")
}

pub fn Caller.look_up(self, db: State, id: Str) -> Found? {
  stored = try db.requests.get(id)
  Found(db, id, stored.owner, try @open(stored))
}

pub fn Caller.map_visible<T: Owned>(self, db: State, describe: fn(Found) -> T) -> List<T> {
  claim every item in result { @is_about_a_visible_request(db, describe, item) }

  var described = List<T>()
  for row in db.requests.all() {
    invariant every item in described { @is_about_a_visible_request(db, describe, item) }

    stored = row.value()
    request = @open(stored) else continue
    described.push(describe(Found(db, row.key(), stored.owner, request)))
  }

  described
}

spec fn Caller.is_about_a_visible_request<T>(
  self,
  db: State,
  describe: fn(Found) -> T,
  item: T,
) -> Bool {
  any id: Text {
    db.requests.row(id) is some(stored)
      and @open(stored) is some(request)
      and db.books.row(request.book_id) is some(book)
      and identical(item, describe(Found { id, author_id: stored.owner, request, book }))
  }
}

// A line of a request's history. The first is at position 0.
pub data Line { position: Int, event: Event }

pub type WantedLines = latest | before(position: Int) | proposal(revision: Int)

fn WantedLines.has(self, position: Int, event: Event) -> Bool {
  match self {
    :latest => true
    :before(end) => position < end
    :proposal(revision) => event.revision == revision and event.happening is :proposed(_, _)
  }
}

const lines_at_once = 100

// Returns the last few of the wanted lines, with the oldest first.
pub fn Caller.lines(self, db: State, id: Str, wanted: WantedLines) -> List<Line> {
  @lines_under(db.history, @find(db, id).id, wanted)
}

// This takes only the one table, so that a proof can see that no other matters.
fn Caller.lines_under(
  self,
  history: store.Table<(Text, Int), Private<Event>>,
  id: Str,
  wanted: WantedLines,
) -> List<Line> {
  // However long a history grows, a call holds at most some 9 MB of it.
  claim result.size <= 100

  var lines = List<Line>()
  for row in history.all().under(id).reversed() {
    invariant lines.size < lines_at_once

    (position, stored) = (row.key().1, row.value())
    if @open(stored) is some(event) and wanted.has(position, event) {
      lines.push(Line { position, event })
      if lines.size == lines_at_once { break }
    }
  }

  lines.reverse()
  lines
}

// The original of revision 1, which only the history keeps.
pub fn Caller.first_original(self, db: State, found: Found) -> Passage {
  if db.history.get((found.id, 0)) is some(stored)
      and @open(stored) is some(event)
      and event.happening is :proposed(proposal, _) {
    return proposal.departure.original
  }

  panic("a request's history begins with its submission")
}

pub type Action = change | sign(Desk)

pub fn Caller.find_to(self, action: Action, db: State, id: Str) -> Found {
  found = @find(db, id)
  if @refusal(action, found) is some(reason) { fail calls.forbidden(reason) }
  found
}

// The screens ask this too, so they offer only what the server would allow.
pub fn Caller.may(self, action: Action, found: Found) -> Bool {
  claim if action is :sign(_) and found.author_id == @id { not result }
  claim if action == :sign(:production) { result == (@role is :manager and found.author_id != @id) }

  @refusal(action, found) is none
}

// Whether the caller could have signed at this desk, had someone else made the request.
pub fn Caller.is_barred_as_author(self, desk: Desk, found: Found) -> Bool {
  found.author_id == @id
    and refusals(:sign(desk), @role, false, found.book.editor_id == @id) is none
}

fn Caller.refusal(self, action: Action, found: Found) -> Str? {
  refusals(action, @role, found.author_id == @id, found.book.editor_id == @id)
}

// The first row that matches wins.
table refusals(action: Action, role: Role, is_author: Bool, edits_the_book: Bool) -> Str? {
  :change               | _              | true  | _    => none
  :change               | _              | false | _    => "Only its author can change a request."
  :sign(_)              | _              | true  | _    => "You can't sign your own request."
  :sign(:editor)        | :editor        | _     | true => none
  :sign(:editor)        | _              | _     | _    => "That's for the book's editor to sign."
  :sign(:accessibility) | :accessibility | _     | _    => none
  :sign(:accessibility) | _              | _     | _    => "That's for an accessibility reviewer to sign."
  :sign(:production)    | :manager       | _     | _    => none
  :sign(:production)    | _              | _     | _    => "That's for a production manager to sign."
}

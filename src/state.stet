// What the server saves, and the rules that it follows. Rows are held in memory, and each change is
// synced to a log on disk before the reply is sent.
import server/members
import server/private_rows { Private }
import server/saved_state
import server/store
import ../share/passage { Passage }
import ../share/roles { Role }
import ../share/route { Desk }
import ./history_rules { tells_the_step }
import ./request { Note, Proposal, Request }
import ./request_rules { Change, is_frozen }

// A form shows the message that follows each `where`.
pub type UserName = Text
  where not it.is_blank() and it.char_count() <= 100, "Enter a name of up to 100 characters."

pub type BookTitle = Text
  where not it.is_blank() and it.char_count() <= 200, "Enter a title of up to 200 characters."

pub data Book { title: BookTitle, editor_id: Text }

pub type Happening =
  | proposed(proposal: Proposal, cancelled: List<Desk>)
  | approved(Desk)
  | sent_back(Desk, Note)
  | withdrawn
  | noted(Note)

pub data Event { user_id: Text, at: Moment, revision: Int, happening: Happening }

pub type State {
  // By user id. Show these to others, and not email addresses.
  pub names: store.Table<Text, UserName> = store.Table(),
  pub books: store.Table<Text, Book> = store.Table(),  // by id

  // By id. Each row's owner is the request's author, and access.stet says who may look inside.
  pub requests: store.Table<Text, Private<Request>, store.InMemory, RequestIndexes> = store.Table(),

  // By the request's id and then in order. These rows have the same owner as their request.
  pub history: store.Table<(Text, Int), Private<Event>> = store.Table(),
}

pub State is store.Tables

pub data RequestIndexes { book_id: store.Index<Text> }

pub RequestIndexes is store.Indexes<Text, Private<Request>> {
  fn add_keys(edit self, _id: Text, stored: Private<Request>) {
    @book_id.add(stored.read_for_index(@book_id).book_id)
  }
}

// For claims, which may look inside any request.
pub spec fn State.saved(self, id: Str) -> Request? { inside(try @requests.row(id)) }

pub spec fn State.author_of(self, id: Str) -> Text? { @requests.row(id)?.owner }

pub const database = saved_state.Database<State>.new()

// Users sign in with an email address that they've shown is theirs. Their session is in a cookie.
pub const store_options: saved_state.Options = saved_state.Options {
  members: members.Options {
    token_transport: :cookie,
    names: :confirmed_emails,
    top_role: Role.manager.rank,  // so that a manager who leaves can be removed by another
  },
}

pub State is saved_state.Stored {
  keeps_members = true
  keeps_jobs = true
  staff_role = Role.manager.rank  // An export that takes `Staff` is only for managers.

  // This runs after every change, whichever mutation, job or sign-up made it. If a rule is broken,
  // nothing is saved. state.tests breaks each one on purpose.
  fn rules(before: State, after: State, edit tx: saved_state.Tx) {
    State { names, books, requests, history } = after
    is_manager = tx.role >= Role.manager.rank

    only_own_name = names.all_changes(before.names, (member_id, _, _) => member_id == tx.user_id)
    tx.guard_rule("only a manager can set someone else's name", only_own_name or is_manager)

    same_books = books.all_changes(before.books, (_, _, _) => false)
    kept_books = tx.keeps_rule("only a manager can change the books", same_books or is_manager)
    proved require kept_books

    // A request with no book would make everyone's list of requests fail.
    has_its_book = books.all_changes(before.books, (_, _, book) => book is not none)
      and requests.all_new_values(before.requests, row => inside(row).book_id, id => books.has(id))

    kept_book = tx.keeps_rule("a request's book exists, and is never removed", has_its_book)
    proved require kept_book

    stays_put = requests.all_changes(before.requests, (_, old_row, new_row) => {
      was = old_row else return true
      new_row is some(now) and now.owner == was.owner and inside(now).book_id == inside(was).book_id
    })

    kept_place = tx.keeps_rule("a request stays with its author and its book", stays_put)
    proved require kept_place

    were_open = requests.all_old_rows(before.requests, row => not is_frozen(inside(row)))
    kept_frozen = tx.keeps_rule("a released or withdrawn request is frozen", were_open)
    proved require kept_frozen

    by_author = all_changes(before, after, tx, it => it.is_proposed_by_its_author())
    kept_author = tx.keeps_rule("only its author makes, revises or withdraws a request", by_author)
    proved require kept_author

    is_routed =
      all_changes(before, after, tx, it => it.has_the_right_route(first_original(before, it.id)))
    kept_route = tx.keeps_rule("a request's route follows what changed", is_routed)
    proved require kept_route

    is_numbered = all_changes(before, after, tx, it => it.numbers_its_revision())
    kept_numbers = tx.keeps_rule("each revision gets the next number", is_numbered)
    proved require kept_numbers

    is_signed = all_changes(before, after, tx, it => it.has_the_right_signers())
    kept_signers = tx.keeps_rule("each desk is signed by its own reviewer", is_signed)
    proved require kept_signers

    is_dated = all_changes(before, after, tx, it => it.signs_the_current_revision())
    kept_dated = tx.keeps_rule("a signature bears the current revision's number", is_dated)
    proved require kept_dated

    by_another = all_changes(before, after, tx, it => it.has_no_signature_by_its_author())
    kept_apart = tx.keeps_rule("nobody signs their own request", by_another)
    proved require kept_apart

    is_current = all_changes(before, after, tx, it => it.cancels_just_what_it_revises())
    kept_current =
      tx.keeps_rule("a revision cancels just the approvals of what it alters", is_current)
    proved require kept_current

    is_answered = all_changes(before, after, tx, it => it.respects_each_sending_back())
    kept_sent_back =
      tx.keeps_rule("a sending back lasts until a revision or a new signature", is_answered)
    proved require kept_sent_back

    is_approved = all_changes(before, after, tx, it => it.releases_only_what_is_approved())
    kept_release = tx.keeps_rule("a release has every approval that it needs", is_approved)
    proved require kept_release

    only_grows = history.all_changes(before.history, (key, old_row, _) => {
      old_row is none and not (before.requests.get(key.0) is some(row) and is_frozen(inside(row)))
    })

    kept_history = tx.keeps_rule("a history only grows, until its request is frozen", only_grows)
    proved require kept_history

    has_its_owner =
      all_new_lines(before, after, (id, _, line) => requests.get(id)?.owner == line.owner)
    kept_owner = tx.keeps_rule("a line of history belongs to its request's author", has_its_owner)
    proved require kept_owner

    names_its_caller = all_new_lines(before, after, (_, _, line) => {
      inside(line).user_id == tx.user_id and inside(line).at == tx.now
    })

    kept_caller = tx.keeps_rule("a line of history says who saved it, and when", names_its_caller)
    proved require kept_caller

    is_true = all_new_lines(before, after, (id, _, line) => {
      was = before.requests.get(id).map(it => inside(it))
      requests.get(id) is some(row) and tells_the_step(inside(line), was, inside(row))
    })

    kept_truth = tx.keeps_rule("a line of history tells the step that was saved", is_true)
    proved require kept_truth

    comes_last = all_new_lines(before, after, (id, at, _) => at == before.history.count_under(id))
    has_a_line = requests.all_changes(before.requests, (id, _, _) => {
      history.count_under(id) > before.history.count_under(id)
    })

    kept_steps =
      tx.keeps_rule("each step adds one line to the end of its history", comes_last and has_a_line)
    proved require kept_steps
  }
}

// Tests each request that was added or edited.
fn all_changes(
  before: State,
  after: State,
  tx: saved_state.Tx,
  is_fine: fn(Change) -> Bool,
) -> Bool {
  after.requests.all_changes(before.requests, (id, old_row, new_row) => {
    row = new_row else return true
    is_fine(Change {
      id,
      before: old_row.map(it => inside(it)),
      after: inside(row),
      author_id: row.owner,
      book_editor_id: before.books.get(inside(row).book_id)?.editor_id,
      user_id: tx.user_id,
      user_rank: tx.role,
    })
  })
}

// The original in the first line of a request's history.
fn first_original(db: State, id: Str) -> Passage? {
  event = inside(try db.history.get((id, 0)))
  if event.happening is :proposed(proposal, _) { proposal.departure.original } else { none }
}

// Tests each line of history that was written, with its request's id and its position.
fn all_new_lines(
  before: State,
  after: State,
  is_fine: fn(Str, Int, Private<Event>) -> Bool,
) -> Bool {
  after.history.all_changes(before.history, (key, _, new_row) => {
    line = new_row else return true
    is_fine(key.0, key.1, line)
  })
}

// Only the rules and claims may use this, by the claim in main.stet.
fn inside<T: Copy + Owned>(row: Private<T>) -> T {
  row.read(private_rows.read_as(row.owner)) else panic("its owner can read a row")
}

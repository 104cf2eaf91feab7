// Proves that a freelancer's calls tell them nothing of another's requests. Nothing calls this
// code. Most proofs make a call on two servers, and compare the answers, including any refusals.
import calls { Edit, Seen }
import server/backend { Tx, User }
import server/private_rows { Private }
import ../share/roles { Role }
import ../share/status { Tray }
import ./history
import ./queue
import ./request { Note, PrintPage, Proposal, Request }
import ./requests
import ./same_page { Notice }
import ./sheets { Slip }
import ./signing
import ./state { State }

// Every export that names a request. Add a case for each new one.
pub type Read =
  | sheet
  | history
  | earlier(position: Int)
  | proposal_at(revision: Int)
  | notice(PrintPage)

pub type Write =
  | revise(id: Text, change: Edit<Proposal>)
  | withdraw(id: Text, seen: Seen<Int>)
  | add_note(id: Text, note: Note)
  | approve(Seen<Slip>)
  | send_back(Seen<Slip>, Note)

type Reply =
  | sheet(sheets.Sheet)
  | history(List<history.Entry>)
  | proposal(Proposal)
  | notice(Notice)

type Outcome<T, E> = replied(T) | refused(E)

fn outcome<T, E>(call: fn() -> T fails E) -> Outcome<T, E> {
  :replied(call() catch refusal { return :refused(refusal) })
}

fn Read.run(self, user: User, db: State, id: Str) -> Reply {
  match self {
    :sheet => :sheet(sheets.get(user, db, id))
    :history => :history(history.list(user, db, id))
    :earlier(position) => :history(history.earlier(user, db, id, position))
    :proposal_at(revision) => :proposal(history.proposal_at(user, db, id, revision))
    :notice(page) => :notice(same_page.for_request(user, db, id, page))
  }
}

fn Write.run(self, edit db: State, edit tx: Tx) {
  match self {
    :revise(id, change) => _ = requests.revise(edit db, edit tx, id, change)
    :withdraw(id, seen) => requests.withdraw(edit db, edit tx, id, seen)
    :add_note(id, note) => history.add_note(edit db, edit tx, id, note)
    :approve(seen) => signing.approve(edit db, edit tx, seen)
    :send_back(seen, note) => signing.send_back(edit db, edit tx, seen, note)
  }
}

fn Write.request_id(self) -> Str {
  match self {
    :revise(id, _) | :withdraw(id, _) | :add_note(id, _) => id
    :approve(seen) | :send_back(seen, _) => seen.value.request_id
  }
}

// ## Another's request gets the answer that an empty server would give

pub fn reading_anothers_tells_nothing(user: User, db: State, id: Str, call: Read) -> ProofOnly<Bool>
    fails nothing {
  claim result

  if user.role != Role.freelancer.rank or db.requests.get(id)?.owner == user.id {
    return proof_only(true)
  }

  (answer, if_empty) =
    (outcome(() => call.run(user, db, id)), outcome(() => call.run(user, State {}, id)))
  proof_only(answer is :refused(_) and identical(answer, if_empty))
}

pub fn changing_anothers_tells_nothing(edit db: State, edit tx: Tx, call: Write) -> ProofOnly<Bool>
    fails nothing {
  claim result

  is_theirs = db.requests.get(call.request_id())?.owner == tx.user_id
  if tx.role != Role.freelancer.rank or is_theirs { return proof_only(true) }
  var empty = State {}
  answer = outcome(() => call.run(edit db, edit tx))

  // allow(lost-edit): only the answer matters.
  if_empty = outcome(() => call.run(edit empty, edit tx))
  proof_only(answer is :refused(_) and identical(answer, if_empty))
}

// ## Their own screens don't depend on anyone else's requests

pub fn reads_ignore_anothers_request(
  user: User,
  edit db: State,
  id: Str,
  call: Read,
  hidden_id: Str,
  hidden: Private<Request>,
) -> ProofOnly<Bool> fails nothing {
  claim result

  is_theirs = hidden.owner == user.id or db.requests.get(hidden_id)?.owner == user.id
  if user.role != Role.freelancer.rank or is_theirs { return proof_only(true) }
  if call is :notice(_) { return proof_only(true) }  // It walks over rows, so it's claimed below.
  before = outcome(() => call.run(user, db, id))
  db.requests.put(hidden_id, hidden)
  after = outcome(() => call.run(user, db, id))
  proof_only(identical(before, after))
}

// A proof can't compare two walks over different rows, so this is about one list. access.tests
// compares two.
pub fn lists_only_their_own(user: User, db: State, tray: Tray) -> queue.Queue {
  claim if succeeds and user.role == Role.freelancer.rank {
    every row in result.rows { db.author_of(row.id) == user.id }
  }

  claim if succeeds { result.counts[Int(tray)] == result.rows.size }

  queue.list(user, db, tray)
}

// This is about one notice, for the same reason. promises.stet says what it counts.
pub fn notice_has_only_their_own(
  user: User,
  db: State,
  book_id: Str,
  id: Str?,
  page: PrintPage,
) -> Notice {
  claim if succeeds and user.role == Role.freelancer.rank {
    every neighbor in result.listed { db.author_of(neighbor.id) == user.id }
  }

  if id is some(own_id) { return same_page.for_request(user, db, own_id, page) }
  same_page.for_new(user, db, book_id, page)
}

// When the server accepts a call, and what it then saves. A server that refused everything would
// keep all of `State.rules`, but not these. Nothing calls them, since they're only there to be
// proved. If the claims were on the exports themselves, the rules' proofs would know only those.
import calls { Edit, Seen }
import server/backend { Tx, User }
import ../share/roles { Role }
import ./history
import ./progress
import ./request { Note, PrintPage, Proposal, Signature, Verdict }
import ./requests
import ./same_page { Notice, belongs, count_belonging }
import ./sheets { Sheet, Slip }
import ./signing
import ./state { State }

// ## Reading

pub fn open_sheet(user: User, db: State, id: Text) -> Sheet {
  claim succeeds == may_see(db, id, user.id, user.role)

  // Each slip has the number of the very proposal that it's sent with.
  claim if succeeds {
    db.saved(id) is some(saved)
      and result.proposal == saved.proposal
      and result.revision == saved.revision
      and every stop in result.stops {
        stop.slip.request_id == id and stop.slip.revision == saved.revision
      }
  }

  sheets.get(user, db, id)
}

spec fn may_see(db: State, id: Str, user_id: Str, rank: Int) -> Bool {
  db.author_of(id) is some(author_id)
    and (author_id == user_id or roles.with_rank(rank) is not :freelancer)
}

// ## Also on this page

pub fn notice_for_new(user: User, db: State, book_id: Text, page: PrintPage) -> Notice {
  claim succeeds and is_true_notice(result, db, user, book_id, page, none)

  same_page.for_new(user, db, book_id, page)
}

pub fn notice_for_request(user: User, db: State, id: Text, page: PrintPage) -> Notice {
  claim succeeds == may_see(db, id, user.id, user.role)
  claim if succeeds and db.saved(id) is some(saved) {
    if saved.is_open() {
      is_true_notice(result, db, user, saved.book_id, page, id)
    } else {
      result.listed.is_empty() and result.more == 0
    }
  }

  same_page.for_request(user, db, id, page)
}

spec fn is_true_notice(
  notice: Notice,
  db: State,
  user: User,
  book_id: Str,
  page: Str,
  own_id: Str?,
) -> Bool {
  count = count_belonging(db, user, book_id, page, own_id)
  notice.listed.size == min(count, 5)
    and notice.listed.size + notice.more == count
    and every neighbor in notice.listed { belongs(db, user, book_id, page, own_id, neighbor.id) }
}

// ## Proposing

pub fn submit(edit db: State, edit tx: Tx, book_id: Text, proposal: Proposal) -> Text {
  claim succeeds == (old db.books.row(book_id) is not none)
  claim if succeeds {
    db.saved(result) is some(saved)
      and saved.proposal == proposal
      and saved.book_id == book_id
      and saved.is_open()
  }

  requests.submit(edit db, edit tx, book_id, proposal)
}

pub fn revise(edit db: State, edit tx: Tx, id: Text, seen: Proposal, typed: Proposal) {
  claim succeeds == (may_change(old db, old tx, id) and old db.saved(id)?.proposal == seen)
  claim if succeeds { db.saved(id)?.proposal == typed }

  _ = requests.revise(edit db, edit tx, id, Edit.of(seen, typed))
}

pub fn withdraw(edit db: State, edit tx: Tx, id: Text, seen: Seen<Int>) {
  claim succeeds == (may_change(old db, old tx, id) and old db.saved(id)?.revision == seen.value)
  claim if succeeds { db.saved(id)?.is_withdrawn == true }

  requests.withdraw(edit db, edit tx, id, seen)
}

pub fn add_note(edit db: State, edit tx: Tx, id: Text, note: Note) {
  claim succeeds == old (may_see(db, id, tx.user_id, tx.role) and db.saved(id)?.is_open() == true)

  history.add_note(edit db, edit tx, id, note)
}

spec fn may_change(db: State, tx: Tx, id: Str) -> Bool {
  db.author_of(id) == tx.user_id and db.saved(id)?.is_open() == true
}

// ## Signing

// The production desk's approval is the release.
pub fn approve(edit db: State, edit tx: Tx, seen: Seen<Slip>) {
  claim succeeds == (may_sign(old db, old tx, seen.value) and is_due(old db, seen.value))
  claim if succeeds {
    verdict_on(db, seen.value) == Verdict.approved(signature_on(old tx, seen.value))
  }

  signing.approve(edit db, edit tx, seen)
}

pub fn send_back(edit db: State, edit tx: Tx, seen: Seen<Slip>, note: Note) {
  claim succeeds == may_sign(old db, old tx, seen.value)
  claim if succeeds {
    verdict_on(db, seen.value) == Verdict.sent_back(signature_on(old tx, seen.value), note)
  }

  signing.send_back(edit db, edit tx, seen, note)
}

spec fn may_sign(db: State, tx: Tx, seen: Slip) -> Bool {
  request = db.saved(seen.request_id) else return false
  is_their_desk = match seen.desk {
    :editor => request.route.has_changed_words
      and tx.role == Role.editor.rank
      and db.books.row(request.book_id)?.editor_id == tx.user_id
    :accessibility => request.route.has_changed_kind and tx.role == Role.accessibility.rank
    :production => tx.role == Role.manager.rank
  }

  is_as_seen = seen.revision == request.revision
    and seen.standing == progress.standing(request, seen.desk)
    and seen.signed_at == request.verdict(seen.desk).signature()?.at

  request.is_open() and is_their_desk and db.author_of(seen.request_id) != tx.user_id and is_as_seen
}

spec fn is_due(db: State, seen: Slip) -> Bool {
  request = db.saved(seen.request_id) else return false
  if seen.desk is not :production { return true }
  (request.editor is :approved(_) or not request.route.has_changed_words)
    and (request.accessibility is :approved(_) or not request.route.has_changed_kind)
}

spec fn verdict_on(db: State, seen: Slip) -> Verdict? {
  db.saved(seen.request_id)?.verdict(seen.desk)
}

spec fn signature_on(tx: Tx, seen: Slip) -> Signature {
  Signature { signer_id: tx.user_id, at: tx.now, revision: seen.revision }
}

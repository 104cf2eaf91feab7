// What reviewers and managers do with a request. The production desk's approval is the release.
import calls { Seen }
import server/backend { Tx }
import ./access { Found }
import ./request { Note }
import ./requests
import ./sheets { Slip }
import ./state { State }

export mutation approve(edit db: State, edit tx: Tx, seen: Seen<Slip>) {
  (found, desk) = (find_to_sign(db, tx, seen), seen.value.desk)
  signed = requests.update(edit db, found, it => it.approve(desk, tx.user_id, tx.now))
  requests.record(edit db, tx, signed, :approved(desk))
}

export mutation send_back(edit db: State, edit tx: Tx, seen: Seen<Slip>, note: Note) {
  (found, desk) = (find_to_sign(db, tx, seen), seen.value.desk)
  signed = requests.update(edit db, found, it => it.send_back(desk, tx.user_id, tx.now, note))
  requests.record(edit db, tx, signed, :sent_back(desk, note))
}

// `seen` comes from the browser, so it's only compared. The saved row says what's allowed.
fn find_to_sign(db: State, tx: Tx, seen: Seen<Slip>) -> Found {
  Slip { request_id, desk, .. } = seen.value
  found = access.writer(tx).find_to(:sign(desk), db, request_id)
  requests.check_open(found)
  seen.check_unchanged(
    sheets.slip_for(found, desk),
    message: "This request has changed since you saw it. Look it over again before you sign.",
  )
  found
}

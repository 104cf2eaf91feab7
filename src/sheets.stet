// A request's sheet, which is all that its screen shows.
import server/backend { User }
import ../share/passage { Passage }
import ../share/route { Desk, Route }
import ../share/status { Stage, Standing }
import ./access { Caller, Found }
import ./account { name_of }
import ./progress
import ./request { Proposal }
import ./state { State }

pub data Sheet {
  key id: Text,
  book_title: Text,
  author_name: Text,
  editor_name: Text,
  is_by_its_editor: Bool,
  proposal: Proposal,
  first_original: Passage,
  route: Route,
  revision: Int,
  stage: Stage,
  stops: List<Stop>,
  may_change: Bool,
}

// One desk's box on the sheet. `note` is why it was sent back.
pub data Stop {
  slip: Slip,
  signer_name: Text?,
  signed_revision: Int?,
  note: Text?,
  has_approval: Bool,  // An approval can stand while its desk is off the route.
  may_approve: Bool,
  may_send_back: Bool,
  is_barred_as_author: Bool,
}

// What a signer's decision rests on. The page sends it back with the decision, which is refused if
// any of it has changed. It leaves out the other desks, so two reviewers can sign at once.
pub data Slip {
  request_id: Text,
  revision: Int,
  desk: Desk,
  standing: Standing,
  signed_at: Moment?,
}

pub fn slip_for(found: Found, desk: Desk) -> Slip {
  Slip {
    request_id: found.id,
    revision: found.request.revision,
    desk,
    standing: progress.standing(found.request, desk),
    signed_at: found.request.verdict(desk).signature()?.at,
  }
}

export query get(user: User, db: State, id: Text) -> Sheet {
  caller = access.reader(user)
  found = caller.find(db, id)
  Sheet {
    id,
    book_title: found.book.title,
    author_name: name_of(db, found.author_id),
    editor_name: name_of(db, found.book.editor_id),
    is_by_its_editor: found.author_id == found.book.editor_id,
    proposal: found.request.proposal,
    first_original: caller.first_original(db, found),
    route: found.request.route,
    revision: found.request.revision,
    stage: progress.stage(found.request),
    stops: Desk.all.map(desk => stop_at(db, caller, found, desk)),
    may_change: found.request.is_open() and caller.may(:change, found),
  }
}

fn stop_at(db: State, caller: Caller, found: Found, desk: Desk) -> Stop {
  (slip, verdict) = (slip_for(found, desk), found.request.verdict(desk))
  may_sign = found.request.is_open() and caller.may(:sign(desk), found)
  is_due = desk is not :production or found.request.has_its_approvals()
  Stop {
    slip,
    signer_name: verdict.signature().map(signature => name_of(db, signature.signer_id)),
    signed_revision: verdict.signature()?.revision,
    note: if verdict is :sent_back(_, note) { note } else { none },
    has_approval: verdict is :approved(_),
    may_approve: may_sign and is_due and slip.standing is :waiting | :cancelled | :sent_back,
    may_send_back: may_sign and slip.standing is :waiting | :not_yet | :cancelled | :approved,
    is_barred_as_author: caller.is_barred_as_author(desk, found),
  }
}

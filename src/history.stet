// Who did what to a request, with every note and every earlier revision.
import calls
import server/backend { Tx, User }
import ../share/route { Desk }
import ./access
import ./account { name_of }
import ./request { Note, Proposal }
import ./requests
import ./state { Event, State }

// `deed` follows `who` in a sentence.
pub data Entry { who: Text, at: Moment, deed: Text, note: Text? }

// The oldest comes first.
export query list(user: User, db: State, id: Text) -> List<Entry> {
  access.reader(user).events(db, id).map(event => Entry {
    who: name_of(db, event.user_id),
    at: event.at,
    deed: describe(event),
    note: if event.happening is :sent_back(_, note) | :noted(note) { note } else { none },
  })
}

export query proposal_at(user: User, db: State, id: Text, revision: Int) -> Proposal {
  find_proposal(access.reader(user).events(db, id), revision)
}

// This doesn't take the State, since privacy.stet's proofs can't follow that through a loop.
fn find_proposal(events: [Event], revision: Int) -> Proposal {
  for event in events {
    if event.revision == revision and event.happening is :proposed(proposal, _) { return proposal }
  }

  fail calls.not_found("This request has no such revision.")
}

export mutation add_note(edit db: State, edit tx: Tx, id: Text, note: Note) {
  found = access.writer(tx).find(db, id)
  requests.check_open(found)
  requests.record(edit db, tx, found, :noted(note))
}

fn describe(event: Event) -> Text {
  revision = event.revision
  match event.happening {
    :proposed(_, _) if revision == 1 => "submitted the request"
    :proposed(_, cancelled) => "made revision {revision}{describe_cancelled(cancelled)}"
    :approved(:editor) => "approved the words of revision {revision}"
    :approved(:accessibility) => "approved the kind of revision {revision}"
    :approved(:production) => "released revision {revision}"
    :sent_back(_, _) => "sent revision {revision} back"
    :withdrawn => "withdrew the request"
    :noted(_) => "added a note"
  }
}

fn describe_cancelled(desks: [Desk]) -> Str {
  match desks {
    [] => ""
    [:editor] => ", which cancelled the editor's approval"
    [:accessibility] => ", which cancelled the accessibility approval"
    else => ", which cancelled both approvals"
  }
}

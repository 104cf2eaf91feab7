// Who did what to a request, with every note and every earlier revision.
import calls
import server/backend { Tx, User }
import ../share/route { Desk }
import ./access { Line }
import ./account { name_of }
import ./request { Note, Proposal }
import ./requests
import ./state { Event, State }

// `deed` follows `who` in a sentence.
pub data Entry { key position: Int, who: Text, at: Moment, deed: Text, note: Text? }

fn Entry.new(db: State, line: Line) -> Entry {
  Line { position, event } = line
  Entry {
    position,
    who: name_of(db, event.user_id),
    at: event.at,
    deed: describe(event),
    note: if event.happening is :sent_back(_, note) | :noted(note) { note } else { none },
  }
}

// The latest entries, with the oldest first. If that one isn't at position 0, `earlier` has more.
export query list(user: User, db: State, id: Text) -> List<Entry> {
  access.reader(user).lines(db, id, :latest).map(line => Entry(db, line))
}

export query earlier(user: User, db: State, id: Text, position: Int) -> List<Entry> {
  access.reader(user).lines(db, id, :before(position)).map(line => Entry(db, line))
}

export query proposal_at(user: User, db: State, id: Text, revision: Int) -> Proposal {
  lines = access.reader(user).lines(db, id, :proposal(revision))
  if lines is [line] and line.event.happening is :proposed(proposal, _) { return proposal }
  fail calls.not_found("This request has no such revision.")
}

export mutation add_note(edit db: State, edit tx: Tx, id: Text, note: Note) {
  found = access.writer(tx).find(db, id)
  requests.check_open(found)
  requests.record(edit db, tx, found, :noted(note))
}

fn describe(event: Event) -> Text {
  revision = event.revision
  match event.happening {
    :proposed(_, _) if revision == 1 => "submitted the request"
    :proposed(_, cancelled) => "made revision {revision}{describe_cancelled(cancelled)}"
    :approved(:editor) => "approved the words of revision {revision}"
    :approved(:accessibility) => "approved the kind of revision {revision}"
    :approved(:production) => "released revision {revision}"
    :sent_back(_, _) => "sent revision {revision} back"
    :withdrawn => "withdrew the request"
    :noted(_) => "added a note"
  }
}

fn describe_cancelled(desks: [Desk]) -> Str {
  match desks {
    [] => ""
    [:editor] => ", which cancelled the editor's approval"
    [:accessibility] => ", which cancelled the accessibility approval"
    else => ", which cancelled both approvals"
  }
}

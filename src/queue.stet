// The lists of requests on the first screen.
import fields
import server/backend { User }
import ../share/passage { Kind }
import ../share/route { Desk }
import ../share/status { Stage, Standing, Tray }
import ./access { Caller, Found }
import ./account { name_of }
import ./progress
import ./state { State }

pub data Summary {
  key id: Text,
  title: Text,
  page: Text,
  book: Text,
  author: Text,
  original_kind: Kind,
  replacement_kind: Kind,
  editor: Standing,
  accessibility: Standing,
  stage: Stage,
  revised_at: Moment,
  is_your_turn: Bool,
}

pub Summary is fields.Fields

// `counts` has a number for each tray, in order.
pub data Queue { rows: List<Summary>, counts: List<Int> }

// Requests that are waiting for the caller come first, and then the most recently revised.
export query list(user: User, db: State, tray: Tray) -> Queue {
  caller = access.reader(user)
  all = caller.map_visible(db, found => summarize(db, caller, found))
  var rows = all.filter(row => is_in(tray, row))
  rows.sort_by(row => (row.is_your_turn, row.revised_at))
  rows.reverse()
  Queue { rows, counts: Tray.all.map(each_tray => all.count(row => is_in(each_tray, row))) }
}

fn is_in(tray: Tray, row: Summary) -> Bool {
  match tray {
    :open => row.stage is :in_review | :sent_back | :ready
    :your_turn => row.is_your_turn
    :released => row.stage is :released
    :withdrawn => row.stage is :withdrawn
  }
}

fn summarize(db: State, caller: Caller, found: Found) -> Summary {
  (request, proposal) = (found.request, found.request.proposal)
  Summary {
    id: found.id,
    title: proposal.title,
    page: proposal.page,
    book: found.book.title,
    author: name_of(db, found.author_id),
    original_kind: proposal.departure.original.kind,
    replacement_kind: proposal.departure.replacement.kind,
    editor: progress.standing(request, :editor),
    accessibility: progress.standing(request, :accessibility),
    stage: progress.stage(request),
    revised_at: request.revised_at,
    is_your_turn: is_waiting_for(caller, found),
  }
}

fn is_waiting_for(caller: Caller, found: Found) -> Bool {
  request = found.request
  if not request.is_open() { return false }
  if caller.may(:change, found) { return progress.stage(request) is :sent_back }
  Desk.all.any(desk => {
    progress.standing(request, desk) is :waiting | :cancelled and caller.may(:sign(desk), found)
  })
}

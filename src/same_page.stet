// The other requests about a page, for the notice that points them out.
import server/backend { User }
import ../share/status { Stage }
import ./access { Caller, Found }
import ./account { name_of }
import ./print_pages { Pages }
import ./progress
import ./request { PrintPage }
import ./state { State }

pub data Neighbor {
  key id: Text,
  title: Text,
  page: Text,
  author: Text,
  stage: Stage,
  revised_at: Moment,
}

// `more` counts those that there's no room to list.
pub data Notice { listed: List<Neighbor> = [], more: Int = 0 }

const most_listed = 5

export query for_new(user: User, db: State, book_id: Text, page: PrintPage) -> Notice {
  Notice(neighbors(db, access.reader(user), book_id, page, own_id: none))
}

// The page is the saved one on the request's screen, and the one that's typed in its revise form.
export query for_request(user: User, db: State, id: Text, page: PrintPage) -> Notice {
  caller = access.reader(user)
  request = caller.find(db, id).request
  if not request.is_open() { return Notice {} }
  Notice(neighbors(db, caller, request.book_id, page, own_id: id))
}

fn neighbors(db: State, caller: Caller, book_id: Str, page: Str, own_id: Str?) -> List<Neighbor> {
  pages = Pages(page)
  caller.filter_map_in_book(db, book_id, found => {
    if found.id == own_id or found.request.is_withdrawn { return none }
    if not Pages(found.request.proposal.page).shares_a_page_with(pages) { return none }
    Neighbor(db, found)
  })
}

fn Neighbor.new(db: State, found: Found) -> Neighbor {
  Neighbor {
    id: found.id,
    title: found.request.proposal.title,
    page: found.request.proposal.page,
    author: name_of(db, found.author_id),
    stage: progress.stage(found.request),
    revised_at: found.request.revised_at,
  }
}

fn Notice.new(take all: List<Neighbor>) -> Notice {
  all.sort_by(neighbor => neighbor.revised_at)
  all.reverse()
  more = max(all.size - most_listed, 0)
  all.truncate(most_listed)
  Notice { listed: all, more }
}

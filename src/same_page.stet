// The other requests about a page, for the notice that points them out.
import server/backend { User }
import ../share/roles
import ../share/status { Stage }
import ./access { Found }
import ./account { name_of }
import ./print_pages { Pages }
import ./progress
import ./request { PrintPage }
import ./state { State }

pub data Neighbor {
  key id: Text,
  title: Text,
  page: Text,
  author: Text,
  stage: Stage,
  revised_at: Moment,
}

// `more` counts those that there's no room to list.
pub data Notice { listed: List<Neighbor> = [], more: Int = 0 }

const most_listed = 5

export query for_new(user: User, db: State, book_id: Text, page: PrintPage) -> Notice {
  Notice(neighbors(db, user, book_id, page, own_id: none))
}

// The page is the saved one on the request's screen, and the one that's typed in its revise form.
export query for_request(user: User, db: State, id: Text, page: PrintPage) -> Notice {
  request = access.reader(user).find(db, id).request
  if not request.is_open() { return Notice {} }
  Notice(neighbors(db, user, request.book_id, page, own_id: id))
}

fn neighbors(db: State, user: User, book_id: Str, page: Str, own_id: Str?) -> List<Neighbor> {
  claim every neighbor in result { belongs(db, user, book_id, page, own_id, neighbor.id) }
  claim result.size == count_belonging(db, user, book_id, page, own_id)

  (caller, pages) = (access.reader(user), Pages(page))
  ids = db.requests.all_with_key(it => it.book_id, book_id).keys()
  prove is_permutation(ids, db.requests.rows_with(it => it.book_id, book_id).keys())
  var kept = List<Neighbor>()
  for at, id in ids {
    invariant every neighbor in kept { belongs(db, user, book_id, page, own_id, neighbor.id) }
    invariant kept.size == ids[..at].count(it => belongs(db, user, book_id, page, own_id, it))

    found = caller.look_up(db, id) else continue
    prove db.requests.rows_with(it => it.book_id, book_id).has(id)
    prove found.request.book_id == book_id
    prove db.saved(id) is some(saved) and identical(saved, found.request)
    if id == own_id or found.request.is_withdrawn { continue }
    if Pages(found.request.proposal.page).shares_a_page_with(pages) {
      kept.push(Neighbor(db, found))
    }
  }

  kept
}

pub spec fn count_belonging(db: State, user: User, book_id: Str, page: Str, own_id: Str?) -> Int {
  db.requests
    .rows_with(it => it.book_id, book_id)
    .keys()
    .count(it => belongs(db, user, book_id, page, own_id, it))
}

// Whether a request may be listed or counted in this reader's notice.
pub spec fn belongs(db: State, user: User, book_id: Str, page: Str, own_id: Str?, id: Str) -> Bool {
  db.saved(id) is some(saved)
    and id != own_id
    and not saved.is_withdrawn
    and saved.book_id == book_id
    and Pages(saved.proposal.page).shares_a_page_with(Pages(page))
    and (db.author_of(id) == user.id or roles.with_rank(user.role) is not :freelancer)
}

fn Neighbor.new(db: State, found: Found) -> Neighbor {
  Neighbor {
    id: found.id,
    title: found.request.proposal.title,
    page: found.request.proposal.page,
    author: name_of(db, found.author_id),
    stage: progress.stage(found.request),
    revised_at: found.request.revised_at,
  }
}

fn Notice.new(take all: List<Neighbor>) -> Notice {
  claim result.listed.size == min((old all).size, 5)
  claim result.listed.size + result.more == (old all).size
  claim every neighbor in result.listed { (old all).has(neighbor) }

  all.sort_by(neighbor => neighbor.revised_at)
  all.reverse()
  more = max(all.size - most_listed, 0)
  all.truncate(most_listed)
  Notice { listed: all, more }
}

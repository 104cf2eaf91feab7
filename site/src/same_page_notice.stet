// Points out the other requests about a page. It only informs, so no screen awaits its query.
import ../../src/request { PrintPage }
import ../../src/same_page { Notice }

pub view NoticeForNew(book_id: Str, page: PrintPage) {
  live notice = Server.same_page.for_new(book_id, page)

  <SamePageNotice notice={@notice} is_in_form={true}/>
}

pub view NoticeForRequest(id: Str, page: PrintPage, is_in_form: Bool = false) {
  live notice = Server.same_page.for_request(id, page)

  <SamePageNotice notice={@notice} is_in_form={is_in_form}/>
}

// A form's links open a new tab, since leaving it would lose the book that was chosen.
view SamePageNotice(notice: Notice?, is_in_form: Bool) {
  Notice { listed, more } = notice else return

  if listed.is_empty() { return }

  <div class="same-page screen-only" role="group" aria-label="Also on this page">
    <div class="row">
      <h2>"Also on this page"</h2>
      if is_in_form { <span class="hint muted">"Links open in a new tab."</span> }
    </div>
    <ul>
      for neighbor in listed {
        <li>
          <a href="/requests/{neighbor.id}" target={if is_in_form { "_blank" }} rel="noopener">
            {neighbor.title}
          </a>
          <small class="muted">"p. {neighbor.page} · {neighbor.author}"</small>
          <span class="badge {neighbor.stage.tone}">{neighbor.stage.label}</span>
        </li>
      }
    </ul>
    if more > 0 {
      <p class="muted">"There {if more == 1 { "is" } else { "are" }} {more.with_commas()} more."</p>
    }
  </div>
}

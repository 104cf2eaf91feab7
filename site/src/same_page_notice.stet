// Points out the other requests about a page. Its query isn't awaited, so it never holds up a screen.
import ../../src/same_page { Notice }

pub view SamePageNotice(notice: Notice?) {
  Notice { listed, more } = notice else return
  if listed.is_empty() { return }

  <div class="same-page screen-only" role="group" aria-label="Also on this page">
    <h2>"Also on this page"</h2>
    <ul>
      for neighbor in listed {
        <li>
          <a href="/requests/{neighbor.id}">{neighbor.title}</a>
          <small class="muted">"p. {neighbor.page} · {neighbor.author}"</small>
          <span class="badge {neighbor.stage.tone}">{neighbor.stage.label}</span>
        </li>
      }
    </ul>
    if more > 0 {
      <p class="muted">"There {if more == 1 { "is" } else { "are" }} {more.with_commas()} more."</p>
    }
  </div>
}

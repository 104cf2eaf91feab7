// The first screen, which lists the requests that this person may see.
import fields
import icons { Icon }
import extra/data_table { DataTable, column }
import widgets/relative_time { RelativeTime }
import widgets/tabs
import ../../share/status { Standing, Tray }
import ../../src/account
import ../../src/books
import ../../src/queue { Summary }
import ./layout { Shell }
import ./welcome { Welcome }

view QueueScreen(edit tray: Tray = :open) at "/" in Shell {
  live listed = await Server.queue.list(@tray)
  live me = await Server.account.me()
  live shelf = await Server.books.list()

  <title>"Requests"</title>
  <header>
    <hgroup>
      <h1>"Requests"</h1><p>"Where an ebook needs to depart from the printed page."</p>
    </hgroup>
    <a class="button primary" href="/new"><Icon name={icons.plus}/>"New request"</a>
  </header>
  if @me.role is :manager and @shelf.is_empty() { <Welcome/> }
  <tabs.Tabs
    id="trays"
    aria-label="Trays"
    items={Tray.all}
    selected={@tray}
    on.select={@tray = value}
  >
    view label(item) {
      "{item.label} "
      <span class="tally">"{@listed.counts[Int(item)]}"</span>
    }
  </tabs.Tabs>
  <tabs.Panel id="trays">
    <RequestTable
      key={@tray}
      requests={@listed.rows}
      empty={@tray.when_empty}
      has_one_author={@me.role is :freelancer}
    />
  </tabs.Panel>
}

// The search reads a row's fields, and not what its cells draw, so it needs the labels too.
data RequestRow { request: Summary, editor: Text, accessibility: Text, stage: Text }

RequestRow is fields.Fields

fn RequestRow.new(request: Summary) -> RequestRow {
  Summary { editor, accessibility, stage, .. } = request
  RequestRow {
    request,
    editor: editor.label,
    accessibility: accessibility.label,
    stage: stage.label,
  }
}

view RequestTable(requests: List<Summary>, empty: Str, has_one_author: Bool) {
  live columns = [
    column("request.title", "Passage", cell_class: "wrap", also_shows: ["request.page"]),
    column("request.book", "Book", filter: true, cell_class: "wrap"),
    column("request.author", "Converter", filter: not has_one_author, hidden: has_one_author),
    column("request.editor", "Editor", also_shows: ["editor"]),
    column("request.accessibility", "Accessibility", also_shows: ["accessibility"]),
    column("request.stage", "Stage", cell_class: "card-top", also_shows: ["stage"]),
    column("request.revised_at", "Revised", cell_class: "wide-only"),
  ]
  live table = data_table.table(requests.map(it => RequestRow(it)), row => row.request.id, @columns)

  <DataTable table={@table} label="Requests" empty={empty}>
    view cell(row, field) {
      request = row.request
      match field {
        "request.title" => <PassageCell request={request}/>
        "request.book" => <cite>{request.book}</cite>
        "request.editor" => <StandingCell standing={request.editor}/>
        "request.accessibility" => <StandingCell standing={request.accessibility}/>
        "request.stage" => <span class="badge {request.stage.tone}">{request.stage.label}</span>
        "request.revised_at" => <RelativeTime class="muted" at={request.revised_at} is_past={true}/>
        else => "{@table.cell_text(row, field)}"
      }
    }
  </DataTable>
}

view PassageCell(request: Summary) {
  <div class="passage-cell">
    <a class="row-link" href="/requests/{request.id}">{request.title}</a>
    <small class="muted">
      if request.is_your_turn { <strong class="your-turn">"Your turn"</strong> " · " }
      "p. {request.page} · {request.original_kind.label}"
      if request.replacement_kind != request.original_kind { " → {request.replacement_kind.label}" }
    </small>
  </div>
}

view StandingCell(standing: Standing) {
  <span class={standing.tone} class.status={standing is not :not_needed}>{standing.label}</span>
}

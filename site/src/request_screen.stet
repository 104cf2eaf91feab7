// One request, with its route, its figures and its history.
import calls
import icons { Icon }
import widgets/dialog
import widgets/toasts
import ../../src/history
import ../../src/requests
import ../../src/sheets { Sheet }
import ./cell_check_view { CellCheckView }
import ./figures { ChangedOriginal, Plate }
import ./history_views { History, SinceRevision }
import ./layout { Shell }
import ./same_page_notice { NoticeForRequest }
import ./sign_offs { SignOffs }

view RequestScreen(id: Text) at "/requests/{id}" in Shell {
  live sheet = await Server.sheets.get(id)
  live entries = await Server.history.list(id)

  <title>{@sheet.proposal.title}</title>
  <Heading sheet={@sheet}/>
  <Alerts sheet={@sheet}/>
  <SignOffs sheet={@sheet}/>
  <NoticeForRequest id={id} page={@sheet.proposal.page}/>
  <Figures sheet={@sheet}/>
  <History sheet={@sheet} entries={@entries}/>
}

view Figures(sheet: Sheet) {
  var since: Int? = none

  <div class="row brief">
    if not sheet.proposal.reason.is_blank() {
      <p class="typed"><strong>"Why: "</strong>{sheet.proposal.reason}</p>
    }
    if sheet.revision > 1 {
      <label class="end screen-only">
        "Compare with"
        <select value={edit @since}>
          <option value="">"The print"</option>
          for revision in 1..sheet.revision {
            <option value="{revision}">"Revision {revision}"</option>
          }
        </select>
      </label>
    }
  </div>
  <ChangedOriginal first={sheet.first_original} current={sheet.proposal.departure.original}/>
  <CellCheckView first_original={sheet.first_original} departure={sheet.proposal.departure}/>
  if @since is some(revision) {
    <SinceRevision sheet={sheet} revision={revision}/>
  } else {
    <Plate first={sheet.proposal.departure.original} second={sheet.proposal.departure.replacement}/>
  }
}

view Heading(sheet: Sheet) {
  <header>
    <hgroup>
      <div class="row">
        <h1>{sheet.proposal.title}</h1>
        <span class="badge {sheet.stage.tone}">{sheet.stage.label}</span>
      </div>
      <p>
        <cite>{sheet.book_title}</cite>
        ", p. {sheet.proposal.page} · {sheet.author_name} · Revision {sheet.revision}"
      </p>
    </hgroup>
    <div class="row screen-only">
      <button class="ghost" on.click={await copy_text(sheet.proposal.departure.replacement.text)}>
        <Icon name={icons.clipboard_copy}/>"Copy replacement"
      </button>
      <button class="ghost wide-only" on.click={Window.print()}>
        <Icon name={icons.printer}/>"Print"
      </button>
      if sheet.may_change { <AuthorButtons sheet={sheet}/> }
    </div>
  </header>
}

view AuthorButtons(sheet: Sheet) {
  live decision = calls.deciding_on(sheet.revision)

  <button
    class="ghost"
    on.click={
      if await confirm_withdrawal() { await Server.requests.withdraw(sheet.id, @decision.seen) }
    }
  >
    <Icon name={icons.archive_x}/>"Withdraw"
  </button>
  <a class="button primary" href="/requests/{sheet.id}/revise">
    <Icon name={icons.pencil}/>"Revise"
  </a>
}

fn confirm_withdrawal() -> Bool {
  await dialog.confirm(
    "Withdraw this request?",
    detail: "It will stay on record, but can't be revised or released.",
    accept: "Withdraw for good",
    is_destructive: true,
  )
}

// Says what's holding the request up, if that's more than a wait.
pub view Alerts(sheet: Sheet) {
  if sheet.stage is :released | :withdrawn { return }
  for stop in sheet.stops key stop.slip.desk {
    if stop.note is some(note) and stop.signer_name is some(name) {
      <div class="alert warning">
        <Icon name={icons.undo_2}/>
        <div><strong>"{name} sent this back"</strong><p class="typed">{note}</p></div>
      </div>
    }
    if stop.slip.desk is :editor
        and sheet.is_by_its_editor
        and stop.slip.standing is :waiting | :cancelled {
      <p class="alert warning">
        "{sheet.editor_name} edits this book and made this request, so can't approve it. A manager has to give the book another editor."
      </p>
    }
  }
}

fn copy_text(text: Str) {
  if await Clipboard.write(text) {
    toasts.show("The replacement has been copied.", kind: :success)
  } else {
    toasts.show("This browser didn't allow copying.", kind: :error)
  }
}

// One request, with its route and its figures.
import icons { Icon }
import widgets/toasts
import ../../src/sheets { Sheet }
import ./figures { Plate }
import ./layout { Shell }
import ./sign_offs { SignOffs }

view RequestScreen(id: Text) at "/requests/{id}" in Shell {
  live sheet = await Server.sheets.get(id)

  <title>{@sheet.proposal.title}</title>
  <Heading sheet={@sheet}/>
  <Alerts sheet={@sheet}/>
  <SignOffs sheet={@sheet}/>
  <Plate departure={@sheet.proposal.departure}/>
}

view Heading(sheet: Sheet) {
  <header>
    <hgroup>
      <div class="row">
        <h1>{sheet.proposal.title}</h1>
        <span class="badge {sheet.stage.tone}">{sheet.stage.label}</span>
      </div>
      <p>
        <cite>{sheet.book_title}</cite>
        ", p. {sheet.proposal.page} · {sheet.author_name} · Revision {sheet.revision}"
      </p>
    </hgroup>
    <div class="row screen-only">
      <button class="ghost" on.click={await copy_text(sheet.proposal.departure.replacement.text)}>
        <Icon name={icons.clipboard_copy}/>"Copy replacement"
      </button>
      <button class="ghost wide-only" on.click={Window.print()}>
        <Icon name={icons.printer}/>"Print"
      </button>
    </div>
  </header>
}

// Says what's holding the request up, if that's more than a wait.
view Alerts(sheet: Sheet) {
  if sheet.stage is :released | :withdrawn { return }
  for stop in sheet.stops key stop.slip.desk {
    if stop.note is some(note) and stop.signer_name is some(name) {
      <div class="alert warning">
        <Icon name={icons.undo_2}/>
        <div><strong>"{name} sent this back"</strong><p class="typed">{note}</p></div>
      </div>
    }
    if stop.slip.desk is :editor
        and sheet.is_by_its_editor
        and stop.slip.standing is :waiting | :cancelled {
      <p class="alert warning">
        "{sheet.editor_name} edits this book and made this request, so can't approve it. A manager has to give the book another editor."
      </p>
    }
  }
}

fn copy_text(text: Str) {
  if await Clipboard.write(text) {
    toasts.show("The replacement has been copied.", kind: :success)
  } else {
    toasts.show("This browser didn't allow copying.", kind: :error)
  }
}

// One request, with its figures.
import icons { Icon }
import widgets/toasts
import ../../src/sheets { Sheet }
import ./figures { Plate }
import ./layout { Shell }

view RequestScreen(id: Text) at "/requests/{id}" in Shell {
  live sheet = await Server.sheets.get(id)

  <title>{@sheet.proposal.title}</title>
  <Heading sheet={@sheet}/>
  <Plate departure={@sheet.proposal.departure}/>
}

view Heading(sheet: Sheet) {
  <header>
    <hgroup>
      <div class="row">
        <h1>{sheet.proposal.title}</h1>
        <span class="badge {sheet.stage.tone}">{sheet.stage.label}</span>
      </div>
      <p>
        <cite>{sheet.book_title}</cite>
        ", p. {sheet.proposal.page} · {sheet.author_name} · Revision {sheet.revision}"
      </p>
    </hgroup>
    <div class="row screen-only">
      <button class="ghost" on.click={await copy_text(sheet.proposal.departure.replacement.text)}>
        <Icon name={icons.clipboard_copy}/>"Copy replacement"
      </button>
      <button class="ghost wide-only" on.click={Window.print()}>
        <Icon name={icons.printer}/>"Print"
      </button>
    </div>
  </header>
}

fn copy_text(text: Str) {
  if await Clipboard.write(text) {
    toasts.show("The replacement has been copied.", kind: :success)
  } else {
    toasts.show("This browser didn't allow copying.", kind: :error)
  }
}

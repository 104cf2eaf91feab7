// A box for each desk on the route, like the title block of a drawing. Whoever may sign there gets
// its buttons.
import calls
import icons { Icon }
import locale
import widgets/dialog
import ../../share/cell_check { check_cells }
import ../../share/route { Desk }
import ../../src/sheets { Sheet, Stop }
import ../../src/signing
import ./findings_note { findings_note }

pub view SignOffs(sheet: Sheet) {
  <ol class="sign-offs" aria-label="Route">
    for stop in sheet.stops key stop.slip.desk { <SignOff sheet={sheet} stop={stop}/> }
  </ol>
}

view SignOff(sheet: Sheet, stop: Stop) {
  live standing = stop.slip.standing

  <li tabindex="-1" class.skipped={@standing is :not_needed} class.yours={stop.may_approve}>
    <div class="row">
      <h2>{stop.slip.desk.label}</h2>
      <strong class="stamp end {@standing.tone}">{@standing.label}</strong>
    </div>
    <p>{explain(sheet, stop)}</p>
    <Buttons sheet={sheet} stop={stop}/>
  </li>
}

fn explain(sheet: Sheet, stop: Stop) -> Text {
  (desk, standing) = (stop.slip.desk, stop.slip.standing)
  if standing is :not_needed {
    return if desk is :editor { "The words are unchanged." } else { "The kind is unchanged." }
  }

  if standing is :unsigned { return "The request was withdrawn." }
  (some(name), some(revision), some(at)) =
    (stop.signer_name, stop.signed_revision, stop.slip.signed_at) else return who_signs(sheet, stop)
  if standing is :cancelled {
    what = if desk is :editor { "words have" } else { "kind has" }
    return "The {what} been revised since {name} approved revision {revision}."
  }

  "{name}, on revision {revision}, {locale.moment_date(at)}."
}

fn who_signs(sheet: Sheet, stop: Stop) -> Text {
  if stop.is_barred_as_author {
    return "This is your own request, so someone else has to sign."
  }

  match stop.slip.desk {
    :editor => "The words changed, so {sheet.editor_name} signs."
    :accessibility => "The kind changed, so an accessibility reviewer signs."
    :production => "A manager releases it once every approval is current."
  }
}

// Each button sends the slip that its signer saw. If the request has moved on, they're told so, and
// can press again once they've looked.
view Buttons(sheet: Sheet, stop: Stop) {
  live decision = calls.deciding_on(stop.slip)
  var is_sending_back = false

  <div class="row buttons screen-only">
    if stop.may_approve {
      <button
        class="primary"
        on.click={
          if stop.slip.desk is :production and not await confirm_release() { return }
          await Server.signing.approve(@decision.seen)
        }
      >
        <Icon name={icons.stamp}/>{approve_label(stop.slip.desk)}
      </button>
    }
    if stop.may_send_back {
      <button on.click={@is_sending_back = true}><Icon name={icons.undo_2}/>"Send back"</button>
    }
  </div>
  if @is_sending_back {
    <dialog.Dialog aria-label="Send this request back" on.close={@is_sending_back = false}>
      <form
        on.submit={
          await Server.signing.send_back(@decision.seen, form)
          @is_sending_back = false
        }
      >
        <h2>"Send this request back"</h2>
        <NoteField sheet={sheet} desk={stop.slip.desk}/>
        <footer>
          <button type="button" on.click={@is_sending_back = false}>"Cancel"</button>
          <button class="primary">"Send to the converter"</button>
        </footer>
      </form>
    </dialog.Dialog>
  }
}

view NoteField(sheet: Sheet, desk: Desk) {
  live start = opening_note(sheet, desk) else ""

  <div>
    <label>
      "What needs to change?"
      <textarea name="note" rows="4" value={@start} required></textarea>
    </label>
  </div>
}

fn opening_note(sheet: Sheet, desk: Desk) -> Text? {
  if desk is not :editor { return none }
  findings_note(try check_cells(sheet.first_original, sheet.proposal.departure))
}

table approve_label(desk: Desk) -> Str {
  :editor        => "Approve the words"
  :accessibility => "Approve the kind"
  :production    => "Release"
}

fn confirm_release() -> Bool {
  await dialog.confirm(
    "Release this request?",
    detail: "It will be frozen, and nobody will be able to revise it or send it back.",
    accept: "Release and freeze",
  )
}

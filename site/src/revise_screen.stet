// Where a converter revises a request, and sees what that would cancel before saving it.
import drafts
import editing { Draft }
import router
import ../../share/passage { Departure }
import ../../share/route { Route, is_revised_for, route_since }
import ../../src/request { Proposal }
import ../../src/requests
import ../../src/sheets { Sheet }
import ./layout { Shell }
import ./proposal_fields { Preview, ProposalFields, RouteForecast }
import ./request_screen { Alerts }
import ./same_page_notice { NoticeForRequest }

// The form stays if the request is released meanwhile, so that what was typed can still be copied.
view ReviseScreen(id: Text) at "/requests/{id}/revise" in Shell {
  live sheet = await Server.sheets.get(id)
  var draft = Draft.of(@sheet.proposal)
  live forecast = route_if_saved(@sheet, @draft.value(), @draft.departure.value())

  <title>"Revise a request"</title>
  <hgroup>
    <h1>"Revise a request"</h1>
    <p><cite>{@sheet.book_title}</cite>" · This will be revision {@sheet.revision + 1}"</p>
  </hgroup>
  if not @sheet.may_change {
    <p class="alert warning">
      "Only its author can revise a request, and not once it's released or withdrawn."
    </p>
  }
  <Alerts sheet={@sheet}/>
  <form
    class="full-form"
    edits={edit @draft}
    key={id}
    on.submit={
      await Server.requests.revise(id, form)
      router.push("/requests/{id}")
    }
  >
    <ProposalFields proposal={edit @draft}>
      view notice(page) {
        <NoticeForRequest id={id} page={page} is_in_form={true}/>
      }
    </ProposalFields>
    if @draft.departure.value() is some(departure) {
      <Consequences sheet={@sheet} revised={departure}/>
    }
    <drafts.Autosave name="revision"/>
    <footer>
      <RouteForecast forecast={@forecast}/>
      <button
        type="button"
        on.click={
          form.reset()
          router.push("/requests/{id}")
        }
      >
        "Cancel"
      </button>
      <button class="primary" disabled={not @sheet.may_change}>"Save revision"</button>
    </footer>
  </form>
  <Preview departure={@draft.departure.value()} first_original={@sheet.first_original}/>
}

// Saving with no change makes no revision, so it keeps a route that an earlier version chose.
fn route_if_saved(sheet: Sheet, proposal: Proposal?, departure: Departure?) -> Route? {
  if proposal == sheet.proposal { return sheet.route }
  route_since(sheet.first_original, try departure)
}

view Consequences(sheet: Sheet, revised: Departure) {
  for stop in sheet.stops key stop.slip.desk {
    if stop.has_approval and stop.signer_name is some(name) {
      part = if stop.slip.desk is :editor { "words" } else { "kind" }
      if is_revised_for(stop.slip.desk, sheet.proposal.departure, revised) {
        <p class="alert warning">"Saving will cancel {name}'s approval of the {part}."</p>
      } else {
        <p class="alert success">"{name}'s approval of the {part} will stand."</p>
      }
    }
  }
}

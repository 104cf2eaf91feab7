// A request's past: its history, and what has changed since an earlier revision.
import avatar { Avatar }
import calls
import locale
import ../../src/history
import ../../src/sheets { Sheet }
import ./figures { Plate }

pub view History(sheet: Sheet, entries: [history.Entry]) {
  <section>
    <h2>"History"</h2>
    <ol class="history" tabindex="-1"><Steps id={sheet.id} entries={entries}/></ol>
    if sheet.stage is not :released | :withdrawn { <NoteForm id={sheet.id}/> }
  </section>
}

view Steps(id: Str, entries: [history.Entry]) {
  var shows_earlier = false

  if entries.first() is some(first) and first.position > 0 {
    if @shows_earlier {
      <EarlierSteps id={id} position={first.position}/>
    } else {
      <li>
        <button class="small" on.click={@shows_earlier = true}>
          "Show earlier steps ({first.position.with_commas()})"
        </button>
      </li>
    }
  }
  for entry in entries {
    <li>
      <Avatar name={entry.who}/>
      <div>
        <p><strong>{entry.who}</strong>" {entry.deed}"</p>
        <small class="muted">{locale.date_time(entry.at)}</small>
        if entry.note is some(note) { <blockquote class="typed">{note}</blockquote> }
      </div>
    </li>
  }
}

// Each new step moves `position`, and what's shown stays until the next answer has come.
view EarlierSteps(id: Str, position: Int) {
  live latest = Server.history.earlier(id, position)
  live shown = calls.keep_previous(@latest)

  if @shown.value is some(entries) { <Steps id={id} entries={entries}/> }
}

view NoteForm(id: Str) {
  <form
    class="screen-only"
    on.submit={
      await Server.history.add_note(id, form)
      form.reset()
    }
  >
    <div>
      <textarea
        name="note"
        aria-label="Your note"
        placeholder="Ask a question, or explain a choice"
        rows="2"
        required
      ></textarea>
    </div>
    <div><button>"Add note"</button></div>
  </form>
}

// This spares a reviewer whose approval was cancelled from reading everything again.
pub view SinceRevision(sheet: Sheet, revision: Int) {
  live earlier = Server.history.proposal_at(sheet.id, revision)

  (was, now) = (@earlier?.departure else return, sheet.proposal.departure)

  <Plate
    first={was.replacement}
    second={now.replacement}
    first_caption="The replacement in revision {revision}"
    second_caption="The replacement now"
  />
  if was.original != now.original {
    <Plate
      first={was.original}
      second={now.original}
      first_caption="The original in revision {revision}"
      second_caption="The original now"
      first_number={3}
    />
  }
}

// What a manager sees on a new server, and the dialog that loads the samples.
import widgets/dialog
import ../../share/sample_people { SamplePerson }
import ../../src/samples
import ./layout { Field }

pub view Welcome() {
  var is_loading_samples = false

  <div class="card stack">
    <h2>"Set up your house"</h2>
    <p>
      <a href="/people">"Invite"</a>
      " your converters, editors and an accessibility reviewer, and then "
      <a href="/books">"add a book"</a>
      ". Or look around first, with some made-up people and passages."
    </p>
    <div><button on.click={@is_loading_samples = true}>"Try it with samples"</button></div>
  </div>
  if @is_loading_samples { <SamplesDialog on.close={@is_loading_samples = false}/> }
}

view SamplesDialog(on.close) {
  <dialog.Dialog aria-label="Samples" on.close={on.close()}>
    <form on.submit={await Server.samples.load(form)}>
      <h2>"Samples"</h2>
      <p>
        "This adds a few books and requests, which can't be deleted, and these accounts to sign in with."
      </p>
      <ul class="list">
        for person in SamplePerson.all {
          <li><div>{person.email()}</div><span class="muted">{person.role.label}</span></li>
        }
      </ul>
      <Field
        label="A password for all of them"
        name="password"
        type="password"
        required
        autocomplete="new-password"
      />
      <footer>
        <button type="button" on.click={on.close()}>"Cancel"</button>
        <button class="primary">"Load the samples"</button>
      </footer>
    </form>
  </dialog.Dialog>
}

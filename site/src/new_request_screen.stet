// Where a converter asks to rework a passage.
import drafts
import editing { Draft }
import router
import text_search
import widgets/combobox
import ../../share/route { route_for }
import ../../src/books { ListedBook }
import ../../src/request { Proposal }
import ../../src/requests
import ./layout { Shell }
import ./proposal_fields { Preview, ProposalFields, RouteForecast }

view NewRequestScreen() at "/new" in Shell {
  live shelf = await Server.books.list()

  <title>"New request"</title>
  <h1>"New request"</h1>
  if @shelf.is_empty() {
    <p class="empty">"There are no books yet. A production manager has to add one first."</p>
  } else {
    <NewRequestForm shelf={@shelf}/>
  }
}

view NewRequestForm(shelf: [ListedBook]) {
  var draft = Draft<Proposal>.blank()
  var typed_title = ""
  live matching_books = shelf
    .filter(book => text_search.contains(book.details.title, @typed_title))
    .map(book => combobox.Option { value: book.id, label: book.details.title })

  <form
    class="full-form"
    edits={edit @draft}
    key={1}
    on.submit={
      id = await Server.requests.submit(form)
      router.push("/requests/{id}")
    }
  >
    <ProposalFields proposal={edit @draft}>
      <div>
        <label>
          "Book"
          <combobox.SearchableSelect
            name="book_id"
            placeholder="Search by title"
            options={@matching_books}
            mode={:auto_highlight}
            no_options="No book has that title."
            on.search={@typed_title = value}
            required
          />
        </label>
      </div>
    </ProposalFields>
    <drafts.Autosave name="new request"/>
    <footer>
      <RouteForecast forecast={@draft.departure.value().map(it => route_for(it))}/>
      <button class="primary">"Send for approval"</button>
    </footer>
  </form>
  <Preview departure={@draft.departure.value()}/>
}

// Where a converter asks to rework a passage.
import drafts
import editing { Draft }
import router
import ../../src/books { ListedBook }
import ../../src/request { Proposal }
import ../../src/requests
import ./layout { Shell }
import ./proposal_fields { Preview, ProposalFields, RouteForecast }

view NewRequestScreen() at "/new" in Shell {
  live shelf = await Server.books.list()

  <title>"New request"</title>
  <h1>"New request"</h1>
  if @shelf.is_empty() {
    <p class="empty">"There are no books yet. A production manager has to add one first."</p>
  } else {
    <NewRequestForm shelf={@shelf}/>
  }
}

view NewRequestForm(shelf: [ListedBook]) {
  var draft = Draft<Proposal>.blank()

  <form
    class="full-form"
    edits={edit @draft}
    key={1}
    on.submit={
      id = await Server.requests.submit(form)
      router.push("/requests/{id}")
    }
  >
    <ProposalFields proposal={edit @draft}>
      <div>
        <label>
          "Book"
          <select name="book_id" required>
            <option value="">"Choose a book"</option>
            for book in shelf { <option value={book.id}>{book.details.title}</option> }
          </select>
        </label>
      </div>
    </ProposalFields>
    <drafts.Autosave name="new request"/>
    <footer>
      <RouteForecast departure={@draft.departure.value()}/>
      <button class="primary">"Send for approval"</button>
    </footer>
  </form>
  <Preview departure={@draft.departure.value()}/>
}

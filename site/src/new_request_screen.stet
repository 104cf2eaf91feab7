// Where a converter asks to rework a passage.
import drafts
import editing { Draft }
import router
import text_search
import unicode
import widgets/combobox
import ../../share/route { route_for }
import ../../src/books { ListedBook }
import ../../src/request { Proposal }
import ../../src/requests
import ./layout { Shell }
import ./proposal_fields { Preview, ProposalFields, RouteForecast }
import ./same_page_notice { NoticeForNew }

view NewRequestScreen() at "/new" in Shell {
  live shelf = await Server.books.list()

  <title>"New request"</title>
  <h1>"New request"</h1>
  if @shelf.is_empty() {
    <p class="empty">"There are no books yet. A production manager has to add one first."</p>
  } else {
    <NewRequestForm shelf={@shelf}/>
  }
}

view NewRequestForm(shelf: [ListedBook]) {
  var draft = Draft<Proposal>.blank()
  var typed_title = ""

  // The Book field gives no id until the form is sent, so this follows its text. A pick or an
  // Escape ends the search, and then puts a title there.
  var book_field = ""
  live book_id = id_of(shelf, @book_field)
  live matching_books = shelf
    .filter(book => text_search.contains(book.details.title, @typed_title))
    .map(book => combobox.Option { value: book.id, label: book.details.title })

  <form
    class="full-form"
    edits={edit @draft}
    key={1}
    on.submit={
      id = await Server.requests.submit(form)
      router.push("/requests/{id}")
    }
  >
    <ProposalFields proposal={edit @draft}>
      <div>
        <label>
          "Book"
          <combobox.SearchableSelect
            name="book_id"
            placeholder="Search by title"
            options={@matching_books}
            mode={:auto_highlight}
            no_options="No book has that title."
            on.search={
              @typed_title = value
              @book_field = value
            }
            on.change={@book_field = value}
            on.keyup.escape={@book_field = value}
            required
          />
        </label>
      </div>
      view notice(page) {
        if @book_id is some(book_id) { <NoticeForNew book_id={book_id} page={page}/> }
      }
    </ProposalFields>
    <drafts.Autosave name="new request"/>
    <footer>
      <RouteForecast forecast={@draft.departure.value().map(it => route_for(it))}/>
      <button class="primary">"Send for approval"</button>
    </footer>
  </form>
  <Preview departure={@draft.departure.value()}/>
}

// No two books have the same title.
fn id_of(shelf: [ListedBook], title: Str) -> Text? {
  key = unicode.name_key(title)
  shelf.first_where(book => unicode.name_key(book.details.title) == key)?.id
}

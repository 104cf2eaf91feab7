// Where managers add books, and choose who edits each.
import editing { Draft }
import fields
import icons { Icon }
import extra/data_table { DataTable, column }
import widgets/dialog
import ../../src/books { BookDetails, ListedBook }
import ../../src/people { Person }
import ./layout { Field, Shell }

data BookRow { title: Text, editor: Text, warning: Text?, id: Text }

BookRow is fields.Fields

view BooksScreen() at "/books" in Shell {
  live shelf = await Server.books.list()
  live everyone = await Server.people.list()
  live editors = @everyone.filter(person => person.role is :editor and not person.is_disabled)
  live rows = @shelf.map(book => BookRow {
    title: book.details.title,
    editor: book.editor_name,
    warning: if @editors.any(editor => editor.id == book.details.editor_id) {
      none
    } else {
      "No longer an editor"
    },
    id: book.id,
  })

  live columns = [
    column("title", "Title", cell_class: "wrap"),
    column("editor", "Editor", filter: true, also_shows: ["warning"]),
    data_table.actions_column("Edit"),
  ]
  live table = data_table.table(@rows, row => row.id, @columns, default_sort: "title")
  var is_adding = false
  var edited_id: Text? = none

  <title>"Books"</title>
  <header>
    <hgroup><h1>"Books"</h1><p>"A book's editor signs for every change to its words."</p></hgroup>
    <button class="primary" on.click={@is_adding = true}>
      <Icon name={icons.plus}/>"Add a book"
    </button>
  </header>
  <DataTable table={@table} label="Books" empty="There are no books yet.">
    view cell(row, field) {
      match field {
        "title" => <cite>{row.title}</cite>
        "editor" => {
          <span class="person">
            {row.editor}
            if row.warning is some(warning) { <span class="badge warning">{warning}</span> }
          </span>
        }
        else => {
          <button
            class="ghost icon small"
            aria-label="Edit {row.title}"
            on.click={@edited_id = row.id}
          >
            <Icon name={icons.pencil}/>
          </button>
        }
      }
    }
  </DataTable>
  if @is_adding {
    <NewBookDialog editors={@editors} on.close={@is_adding = false}/>
  }
  if @shelf.first_where(book => @edited_id == book.id) is some(book) {
    <EditBookDialog key={book.id} book={book} editors={@editors} on.close={@edited_id = none}/>
  }
}

view NewBookDialog(editors: [Person], on.close) {
  var draft = Draft<BookDetails>.blank()

  <dialog.Dialog aria-label="Add a book" on.close={on.close()}>
    <form
      edits={edit @draft}
      key={1}
      on.submit={
        _ = await Server.books.add(form)
        await on.close()
      }
    >
      <h2>"Add a book"</h2>
      <BookFields book={edit @draft} editors={editors} on.close={on.close()}/>
    </form>
  </dialog.Dialog>
}

view EditBookDialog(book: ListedBook, editors: [Person], on.close) {
  var draft = Draft.of(book.details)

  <dialog.Dialog aria-label="Edit a book" on.close={on.close()}>
    <form
      edits={edit @draft}
      key={book.id}
      on.submit={
        await Server.books.update(book.id, form)
        await on.close()
      }
    >
      <h2>"Edit a book"</h2>
      <p class="muted">
        "A new editor takes over what's waiting. Approvals already given will stand."
      </p>
      <BookFields book={edit @draft} editors={editors} on.close={on.close()}/>
    </form>
  </dialog.Dialog>
}

view BookFields(edit book: Draft<BookDetails>, editors: [Person], on.close) {
  <Field label="Book title" value={edit @book.title} required/>
  <div>
    <label>
      "Its editor"
      <select value={edit @book.editor_id} required>
        <option value="">"Choose an editor"</option>
        chosen = @book.editor_id.text()
        if chosen != "" and not editors.any(editor => editor.id == chosen) {
          <option value={chosen}>"Someone who is no longer an editor"</option>
        }
        for editor in editors { <option value={editor.id}>{editor.name}</option> }
      </select>
    </label>
  </div>
  if editors.is_empty() {
    <p class="alert warning">"There are no editors yet. Invite one on the People screen first."</p>
  }
  <footer>
    <button type="button" on.click={on.close()}>"Cancel"</button>
    <button class="primary">"Save"</button>
  </footer>
}

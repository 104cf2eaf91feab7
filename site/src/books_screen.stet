// The list of books, and who edits each.
import ../../src/books
import ./layout { Shell }

view BooksScreen() at "/" in Shell {
  live shelf = await Server.books.list()

  <title>"Books"</title>
  <h1>"Books"</h1>
  <ul class="list">
    for book in @shelf { <li>"{book.details.title} ({book.editor_name})"</li> }
  </ul>
}

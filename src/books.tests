import test_tabs { css }
import server/scenarios
import ./account { signed_in }
import ./main { play }
import ./queue { search_for }
import ./people { invited }

with scenarios

test "a manager adds books, and everyone gets them in order of title" {
  play(() => {
    (manager, (_, editor_id), (fay, _)) =
      (signed_in("admin"), invited("ed", :editor), invited("fay"))
    for title in ["Knots", "bread", "Tides"] {
      _ = manager.send(Server.books.add(BookDetails { title, editor_id }))
    }

    listed = fay.send(Server.books.list()).map(book => "{book.details.title}: {book.editor_name}")
    expect listed == ["bread: ed", "Knots: ed", "Tides: ed"]
  })
}

test "a book needs a title of its own, and an editor who is still here" {
  play(() => {
    (manager, (_, editor_id), (_, fay_id)) =
      (signed_in("admin"), invited("ed", :editor), invited("fay"))
    _ = manager.send(Server.books.add(BookDetails { title: "Knots", editor_id }))
    expect manager.send(Server.books.add(BookDetails { title: " KNOTS", editor_id })) fails e
      and e.message == "There's already a book with that title."

    manager.send(Server.people.set_disabled(editor_id, true))
    for id in [editor_id, fay_id, "nobody"] {
      expect manager.send(Server.books.add(BookDetails { title: "Tides", editor_id: id })) fails e
        and e.message == "Choose someone who is an editor."
    }
  })
}

test "an editor can't add a book, or take over another's" {
  play(() => {
    ((_, ed_id), (eve, eve_id)) = (invited("ed", :editor), invited("eve", :editor))
    (his, hers) = (
      BookDetails { title: "Knots", editor_id: ed_id },
      BookDetails { title: "Tides", editor_id: eve_id },
    )
    id = signed_in("admin").send(Server.books.add(his))
    expect eve.send(Server.books.add(hers)) fails e and e.kind is :forbidden
    expect eve.send(Server.books.update(id, Edit.of(his, hers))) fails e and e.kind is :forbidden
  })
}

test "a manager adds a book, and hands it over when its editor leaves" with test_tabs {
  play(() => {
    (manager, (_, ed_id), _) = (signed_in("admin"), invited("ed", :editor), invited("eve", :editor))
    tab = manager.open_tab("/books")
    expect tab.is_visible("There are no books yet.")
    tab.click("Add a book")
    tab.type("Book title", "Knots")
    tab.type("Its editor", "ed")
    tab.click("Save")
    expect tab.texts(css("tbody cite, tbody .person")) == ["Knots", "ed"]

    manager.send(Server.people.set_disabled(ed_id, true))
    tab.reload()
    expect tab.is_visible("No longer an editor")
    search_for(tab, "No longer an editor")
    expect tab.texts(css("tbody cite")) == ["Knots"]
    search_for(tab, "")
    tab.click("Edit Knots")
    tab.type("Its editor", "eve")
    tab.click("Save")
    expect tab.texts(css("tbody cite, tbody .person")) == ["Knots", "eve"]
  })
}

test "an invitation isn't withdrawn while that would leave a book's editor nameless" {
  play(() => {
    (manager, (_, ed_id)) = (signed_in("admin"), invited("ed", :editor))
    manager.send(Server.people.invite("eve", "eve@example.com", :editor))
    eve_id = copy manager.send(Server.people.list())[2].id
    hers = BookDetails { title: "Knots", editor_id: eve_id }
    id = manager.send(Server.books.add(hers))
    expect manager.send(Server.people.withdraw(eve_id)) fails e
      and e.message == "Give their books to another editor first."

    _ = manager.send(Server.books.update(id, Edit.of(hers, BookDetails {
      ..hers,
      editor_id: ed_id,
    })))

    manager.send(Server.people.withdraw(eve_id))
  })
}

import calls { Edit, Seen }
import tasks
import server/scenarios { TestClient, kill, start, wait }
import ./books { BookDetails }
import ./history
import ./house { House, open_house }
import ./main { play }
import ./people { invited }
import ./request { Proposal, Title, fewer_words, proposing }
import ./requests
import ./signing

with scenarios

// The house, with two in-house converters and a second book. Its first is Bread.
pub data Office { house: House, ivy: TestClient, tom: TestClient, knots_id: Text }

pub fn open_office() -> Office {
  house = open_house()
  knots = BookDetails { title: "Knots", editor_id: house.ed_id }
  knots_id = house.manager.send(Server.books.add(knots))
  Office { house, ivy: invited("Ivy", :converter).0, tom: invited("Tom", :converter).0, knots_id }
}

fn titled(title: Title, page: PrintPage) -> Proposal {
  Proposal { ..proposing(:list, fewer_words), title, page }
}

// Has someone submit a request about Bread.
pub fn Office.submit(self, author: TestClient, title: Title, page: PrintPage) -> Text {
  author.send(Server.requests.submit(@house.book_id, titled(title, page)))
}

pub fn Office.revise_reason(self, author: TestClient, id: Str) {
  saved = @house.sheet(id).proposal
  revised = Proposal { ..saved, reason: "{saved.reason} Far too wide." }
  _ = author.send(Server.requests.revise(id, Edit.of(saved, revised)))
}

fn Notice.titles(self) -> List<Text> { @listed.map(neighbor => neighbor.title) }

test "only the book's other requests that share a page, and aren't withdrawn, are listed" {
  play(() => {
    office = open_office()
    (ivy, tom, bread_id) = (copy office.ivy, copy office.tom, office.house.book_id)
    expect tom.send(Server.same_page.for_new(bread_id, "31")) == Notice {}

    spread = office.submit(ivy, "Spread", "30–31")
    own = office.submit(tom, "Own", "31")
    _ = office.submit(ivy, "Overleaf", "32")
    _ = ivy.send(Server.requests.submit(office.knots_id, titled("Bowline", "31")))
    ivy.send(Server.requests.withdraw(office.submit(ivy, "Withdrawn", "31"), Seen.of(1)))
    kill()
    start([])

    expect tom.send(Server.same_page.for_new(bread_id, "31")).titles() == ["Own", "Spread"]
    expect tom.send(Server.same_page.for_new(office.knots_id, "31")).titles() == ["Bowline"]
    expect tom.send(Server.same_page.for_new("no-such-book", "31")) == Notice {}
    expect tom.send(Server.same_page.for_request(own, "31-32")).titles() == ["Overleaf", "Spread"]
    notice = tom.send(Server.same_page.for_request(own, "31"))
    expect notice.listed.map(it => (it.id, it.page, it.author, it.stage))
      == [(spread, "30–31", "Ivy", Stage.in_review)]
    expect notice.more == 0
  })
}

test "a revision moves a request to the top, and a signature or a note doesn't" {
  play(() => {
    office = open_office()
    (house, ivy) = (copy office.house, copy office.ivy)
    ids = ["A", "B", "C", "D", "E"].map(title => office.submit(ivy, "{title}", "12"))
    wait(1m)
    office.revise_reason(ivy, ids[2])
    wait(1m)
    house.approve(ids[0], [:editor, :accessibility, :production])
    house.ed.send(Server.history.add_note(ids[1], "Mind the asterisk."))
    notice = ivy.send(Server.same_page.for_new(house.book_id, "12"))
    expect notice.titles() == ["C", "E", "D", "B", "A"] and notice.more == 0
  })
}

test "a freelancer's notice neither lists nor counts another's requests" {
  play(() => {
    office = open_office()
    (house, fay) = (copy office.house, copy office.house.fay)
    (first, _) = (office.submit(fay, "First", "12"), office.submit(fay, "Second", "12"))
    others = [0, 1, 2, 3, 4, 5].map(_ => office.submit(office.ivy, "Ivy's", "12"))

    for_new = fay.send(Server.same_page.for_new(house.book_id, "12"))
    expect for_new.titles() == ["Second", "First"] and for_new.more == 0
    for_first = fay.send(Server.same_page.for_request(first, "12"))
    expect for_first.titles() == ["Second"] and for_first.more == 0
    expect fay.send(Server.same_page.for_request(others[0], "12")) fails e and e.kind is :not_found
    expect house.ed.send(Server.same_page.for_request(first, "12")).more == 2
  })
}

test "two requests that are sent at once for one page are both saved, and point out each other" {
  play(() => {
    office = open_office()
    simulate(only: [], () => {
      ids = tasks.map_index(2, i => if i == 0 {
        office.submit(office.ivy, "Ivy's", "31")
      } else {
        office.submit(office.tom, "Tom's", "31")
      })

      expect ids.map(id => office.house.ed.send(Server.same_page.for_request(id, "31")).titles())
        == [["Tom's"], ["Ivy's"]]
    })
  })
}

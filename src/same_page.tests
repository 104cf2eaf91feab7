import calls { Edit, Seen }
import tasks
import test_tabs { BrowserTab, becomes_true, css }
import server/scenarios { TestClient, kill, start, wait }
import ../share/fixtures { fewer_words }
import ./books { BookDetails }
import ./history
import ./house { House, open_house }
import ./main { play }
import ./people { invited }
import ./proposals { proposing }
import ./request { Proposal, Title }
import ./requests

with scenarios

// The house, with two in-house converters and a second book. Its first is Bread.
pub data Office { house: House, ivy: TestClient, tom: TestClient, knots_id: Text }

pub fn open_office() -> Office {
  house = open_house()
  knots = BookDetails { title: "Knots", editor_id: house.ed_id }
  knots_id = house.manager.send(Server.books.add(knots))
  Office { house, ivy: invited("Ivy", :converter).0, tom: invited("Tom", :converter).0, knots_id }
}

fn titled(title: Title, page: PrintPage) -> Proposal {
  Proposal { ..proposing(:list, fewer_words), title, page }
}

// Has someone submit a request about Bread.
pub fn Office.submit(self, author: TestClient, title: Title, page: PrintPage) -> Text {
  author.send(Server.requests.submit(@house.book_id, titled(title, page)))
}

pub fn Office.revise_reason(self, author: TestClient, id: Str) {
  saved = @house.sheet(id).proposal
  revised = Proposal { ..saved, reason: "{saved.reason} Far too wide." }
  _ = author.send(Server.requests.revise(id, Edit.of(saved, revised)))
}

fn Notice.titles(self) -> List<Text> { @listed.map(neighbor => neighbor.title) }

test "only the book's other requests that share a page, and aren't withdrawn, are listed" {
  play(() => {
    office = open_office()
    (ivy, tom, bread_id) = (copy office.ivy, copy office.tom, office.house.book_id)
    expect tom.send(Server.same_page.for_new(bread_id, "31")) == Notice {}

    spread = office.submit(ivy, "Spread", "30–31")
    own = office.submit(tom, "Own", "31")
    _ = office.submit(ivy, "Overleaf", "32")
    _ = ivy.send(Server.requests.submit(office.knots_id, titled("Bowline", "31")))
    ivy.send(Server.requests.withdraw(office.submit(ivy, "Withdrawn", "31"), Seen.of(1)))
    kill()
    start([])

    expect tom.send(Server.same_page.for_new(bread_id, "31")).titles() == ["Own", "Spread"]
    expect tom.send(Server.same_page.for_new(office.knots_id, "31")).titles() == ["Bowline"]
    expect tom.send(Server.same_page.for_new("no-such-book", "31")) == Notice {}
    expect tom.send(Server.same_page.for_request(own, "31-32")).titles() == ["Overleaf", "Spread"]
    notice = tom.send(Server.same_page.for_request(own, "31"))
    expect notice.listed.map(it => (it.id, it.page, it.author, it.stage))
      == [(spread, "30–31", "Ivy", Stage.in_review)]
    expect notice.more == 0
  })
}

test "a revision moves a request to the top, and a signature or a note doesn't" {
  play(() => {
    office = open_office()
    (house, ivy) = (copy office.house, copy office.ivy)
    ids = ["A", "B", "C", "D", "E"].map(title => office.submit(ivy, "{title}", "12"))
    wait(1m)
    office.revise_reason(ivy, ids[2])
    wait(1m)
    house.approve(ids[0], [:editor, :accessibility, :production])
    house.ed.send(Server.history.add_note(ids[1], "Mind the asterisk."))
    notice = ivy.send(Server.same_page.for_new(house.book_id, "12"))
    expect notice.titles() == ["C", "E", "D", "B", "A"] and notice.more == 0
  })
}

test "a freelancer's notice neither lists nor counts another's requests" {
  play(() => {
    office = open_office()
    (house, fay) = (copy office.house, copy office.house.fay)
    (first, _) = (office.submit(fay, "First", "12"), office.submit(fay, "Second", "12"))
    others = [0, 1, 2, 3, 4, 5].map(_ => office.submit(office.ivy, "Ivy's", "12"))

    for_new = fay.send(Server.same_page.for_new(house.book_id, "12"))
    expect for_new.titles() == ["Second", "First"] and for_new.more == 0
    for_first = fay.send(Server.same_page.for_request(first, "12"))
    expect for_first.titles() == ["Second"] and for_first.more == 0
    expect fay.send(Server.same_page.for_request(others[0], "12")) fails e and e.kind is :not_found
    expect house.ed.send(Server.same_page.for_request(first, "12")).more == 2
  })
}

test "two requests that are sent at once for one page are both saved, and point out each other" {
  play(() => {
    office = open_office()
    simulate(only: [], () => {
      ids = tasks.map_index(2, i => if i == 0 {
        office.submit(office.ivy, "Ivy's", "31")
      } else {
        office.submit(office.tom, "Tom's", "31")
      })

      expect ids.map(id => office.house.ed.send(Server.same_page.for_request(id, "31")).titles())
        == [["Tom's"], ["Ivy's"]]
    })
  })
}

// ## On a request's screen

// Each row of the notice, and then what it says of the rest. It's empty only if there's no notice.
fn notice_on(tab: BrowserTab) -> List<Text> {
  (titles, details) = (tab.texts(css(".same-page a")), tab.texts(css(".same-page small")))
  stages = tab.texts(css(".same-page .badge"))
  expect tab.is_visible("Also on this page") == not titles.is_empty()
  List.filled_by(titles.size, i => "{titles[i]}, {details[i]}, {stages[i]}")
    + tab.texts(css(".same-page p"))
}

test "two requests about a page list each other, until one is moved to another" with test_tabs {
  play(() => {
    office = open_office()
    (house, table_id) = (copy office.house, office.submit(office.ivy, "Table 2", "31"))
    tab = house.ed.open_tab("/requests/{table_id}")
    expect notice_on(tab) == []

    id = office.submit(office.tom, "Hydration", "31")
    expect becomes_true(1s, () => notice_on(tab) == ["Hydration, p. 31 · Tom, In review"])
    wait(1s)
    tab.click("Hydration")
    expect tab.texts(css("h1")) == ["Hydration"]
    expect notice_on(tab) == ["Table 2, p. 31 · Ivy, In review"]
    for each_id in [copy table_id, copy id] {
      expect house.standings(each_id) == [:waiting, :waiting, :not_yet]
      expect house.ed.send(Server.history.list(each_id)).map(it => it.deed)
        == ["submitted the request"]
    }

    moving = Edit.of(titled("Hydration", "31"), titled("Hydration", "40"))
    _ = office.tom.send(Server.requests.revise(id, moving))
    expect becomes_true(1s, () => notice_on(tab) == [])
    expect notice_on(house.ed.open_tab("/requests/{table_id}")) == []
  })
}

test "a released request is listed, but it and a withdrawn one have no notice" with test_tabs {
  play(() => {
    office = open_office()
    (house, ivy) = (copy office.house, copy office.ivy)
    (a, b) = (office.submit(ivy, "A", "7"), office.submit(ivy, "B", "7"))
    c = office.submit(office.tom, "C", "7")
    house.approve(a, [:editor, :accessibility, :production])
    ivy.send(Server.requests.withdraw(b, Seen.of(1)))
    house.approve(c, [:editor, :accessibility])
    expect notice_on(house.manager.open_tab("/requests/{a}")) == []
    expect notice_on(house.manager.open_tab("/requests/{b}")) == []

    tab = house.manager.open_tab("/requests/{c}")
    expect notice_on(tab) == ["A, p. 7 · Ivy, Released"]
    tab.click("Release")
    tab.click("Release and freeze")
    expect house.sheet(c).stage is :released and notice_on(tab) == []
  })
}

// Submits R1 to R7 a minute apart, and then revises R1. Returns R7's id.
fn Office.crowd_page_12(self) -> Text {
  var ids = List<Text>()
  for number in 1..=7 {
    ids.push(@submit(@ivy, "R{number}", "12"))
    wait(1m)
  }

  @revise_reason(@ivy, ids[0])
  ids[6]
}

fn rows_on_page_12(numbers: [Int]) -> List<Text> {
  numbers.map(number => "R{number}, p. 12 · Ivy, In review")
}

test "a screen lists the latest five above the figures, and doesn't print them" with test_tabs {
  play(() => {
    office = open_office()
    tab = office.house.ed.open_tab("/requests/{office.crowd_page_12()}")
    expect notice_on(tab) == rows_on_page_12([1, 6, 5, 4, 3]) + ["There is 1 more."]
    expect tab.bounding_box(css(".same-page")).y < tab.bounding_boxes(css("figure"))[0].y
    tab.set_printing(true)
    expect not tab.is_visible(css(".same-page")) and tab.is_visible(css("h1"))
  })
}

// ## In the forms

fn choose_book(tab: BrowserTab, title: Str) {
  tab.type("Book", title[..3])
  tab.click(title)
}

fn Office.form_for_bread(self) -> BrowserTab {
  tab = @tom.open_tab("/new")
  choose_book(tab, "Bread")
  tab
}

fn notice_at(tab: BrowserTab, page: Str) -> List<Text> {
  tab.type("Page in print", page)
  notice_on(tab)
}

fn type_the_rest(tab: BrowserTab) {
  tab.type("Title", "Hydration")
  tab.type("Original kind", "Table")
  tab.type("Original text", "Rye | 85%")
  tab.type("Replacement kind", "List")
  tab.type("Replacement text", "Rye: 85%")
}

const table_2: List<Text> = ["Table 2, p. 31 · Ivy, In review"]

test "the new request form's notice follows the book and the page" with test_tabs {
  play(() => {
    office = open_office()
    _ = office.submit(office.ivy, "Table 2", "31")
    tab = office.tom.open_tab("/new")
    expect notice_at(tab, "31") == []
    choose_book(tab, "Bread")
    expect notice_on(tab) == table_2
    for page in ["3", "310", "32", "", "3".repeat(21)] { expect notice_at(tab, page) == [] }
    expect notice_at(tab, "31") == table_2
    choose_book(tab, "Knots")
    expect notice_on(tab) == []
  })
}

test "the notice follows a book's title that's typed, taken back or erased" with test_tabs {
  play(() => {
    office = open_office()
    _ = office.submit(office.ivy, "Table 2", "31")
    tab = office.tom.open_tab("/new")
    tab.type("Page in print", "31")
    tab.type("Book", "bread")
    expect notice_on(tab) == table_2
    choose_book(tab, "Bread")
    tab.type("Book", "Kno")
    expect notice_on(tab) == []
    for _ in 0..2 { tab.press("escape") }
    expect tab.value("Book") == "Bread" and notice_on(tab) == table_2
    tab.type("Book", "")
    tab.focus("Title")
    expect notice_on(tab) == []
  })
}

test "a request is sent in spite of the notice, and its revise form lists the other"
    with test_tabs {
  play(() => {
    office = open_office()
    _ = office.submit(office.ivy, "Table 2", "31")
    tab = office.form_for_bread()
    type_the_rest(tab)
    expect notice_at(tab, "31") == table_2
    tab.click("Send for approval")
    expect tab.texts(css(".stamp")) == ["Waiting", "Waiting", "Signs last"]

    tab.click("Revise")
    expect notice_on(tab) == table_2 and tab.attribute("Table 2", "target") == "_blank"
    expect notice_at(tab, "30-32") == table_2 and notice_at(tab, "40") == []
    tab.click("Save revision")
    expect tab.texts(css("h1")) == ["Hydration"] and notice_on(tab) == []
  })
}

test "the form lists a range at each page that it covers" with test_tabs {
  play(() => {
    office = open_office()
    _ = office.submit(office.ivy, "Spread", "88–90")
    tab = office.form_for_bread()
    for page in ["88", "89", " 90 ", "90-95", "80 – 88", "1-99999"] {
      expect notice_at(tab, page) == ["Spread, p. 88–90 · Ivy, In review"]
    }

    for page in ["87", "91", "91–95", "90–88"] { expect notice_at(tab, page) == [] }
  })
}

test "the form lists any other page only at the same text, and still sends one" with test_tabs {
  play(() => {
    office = open_office()
    _ = office.submit(office.ivy, "Preface", "xiv")
    _ = office.submit(office.ivy, "Spread", "118–19")
    _ = office.submit(office.ivy, "Starter", "14")
    tab = office.form_for_bread()
    expect notice_at(tab, "XIV") == ["Preface, p. xiv · Ivy, In review"]
    expect notice_at(tab, "118–19") == ["Spread, p. 118–19 · Ivy, In review"]
    expect notice_at(tab, "118") == [] and notice_at(tab, "119") == []
    expect notice_at(tab, "14") == ["Starter, p. 14 · Ivy, In review"]
    expect notice_at(tab, "99999999999999999999") == []
    type_the_rest(tab)
    tab.click("Send for approval")
    expect tab.texts(css("h1")) == ["Hydration"]
  })
}

test "the form lists the latest five, and says how many more there are" with test_tabs {
  play(() => {
    office = open_office()
    _ = office.crowd_page_12()
    expect notice_at(office.form_for_bread(), "12")
      == rows_on_page_12([1, 7, 6, 5, 4]) + ["There are 2 more."]
  })
}

test "a link from the form opens a new tab, and leaves all that was typed" with test_tabs {
  play(() => {
    office = open_office()
    id = office.submit(office.ivy, "Table 2", "31")
    tab = office.form_for_bread()
    type_the_rest(tab)
    tab.type("Page in print", "31")
    expect tab.attribute("Table 2", "href") == "/requests/{id}"
    expect tab.attribute("Table 2", "target") == "_blank"
    tab.click("Table 2")
    expect tab.address() == "/new" and notice_on(tab) == table_2
    fields: List<Text> = ["Book", "Page in print", "Title", "Original text", "Replacement text"]
    expect fields.map(field => tab.value(field))
      == ["Bread", "31", "Hydration", "Rye | 85%", "Rye: 85%"]
  })
}

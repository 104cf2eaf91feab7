// Scenes in which a converter has a list drafted from her table.
import test_tabs { BrowserTab, css }
import server/scenarios
import ../share/fixtures {
  alpha_beta, alpha_beta_list, bread, bread_list, ones_and_twos, passage_of,
}
import ./cell_check as scenes { check_on }
import ./house { House, open_house }
import ./main { play }
import ./queue

with scenarios, test_tabs

fn form_with_table(house: House, printed: Str) -> BrowserTab {
  tab = house.fay.open_tab("/new")
  tab.type("Original kind", "Table")
  tab.type("Original text", printed)
  tab
}

fn paste_over(tab: BrowserTab, field: Str, text: Str) {
  tab.type(field, "")
  tab.paste(field, text)
}

fn replacement(tab: BrowserTab) -> (Text, Text) {
  (tab.value("Replacement kind"), tab.value("Replacement text"))
}

test "a draft fills in the replacement, saves nothing, and goes to both reviewers once it's sent" {
  play(() => {
    house = open_house()
    tab = form_with_table(house, bread)
    tab.type("Book", "bre")
    tab.click("Bread")
    tab.type("Title", "Loaves")
    tab.type("Page in print", "42")
    tab.click("Draft a list")
    expect replacement(tab) == ("list", "{bread_list}") and check_on(tab) == ["All cells match."]
    expect house.fay.send(Server.queue.list(:open)).rows.is_empty()

    tab.click("Send for approval")
    expect tab.texts(css(".stamp")) == ["Waiting", "Waiting", "Signs last"]
    expect check_on(tab) == ["All cells match."]
  })
}

test "a draft is offered only for a table" {
  play(() => {
    tab = form_with_table(open_house(), bread)
    tab.type("Original kind", "List")
    expect not tab.is_visible("Draft a list")
  })
}

test "the revision form asks before a draft overwrites the replacement" {
  play(() => {
    house = open_house()
    id = house.submit_table(alpha_beta, "Alpha", to: :paragraph)
    tab = house.fay.open_tab("/requests/{id}/revise")
    tab.click("Draft a list")
    tab.click(css("dialog button", text: "Cancel"))
    expect replacement(tab) == ("paragraph", "Alpha")

    tab.click("Draft a list")
    tab.click("Overwrite")
    expect replacement(tab) == ("list", "{alpha_beta_list}") and house.sheet(id).revision == 1
    tab.click("Save revision")
    expect house.sheet(id).proposal.departure.replacement == passage_of(:list, alpha_beta_list)
  })
}

test "a refused draft says why and changes nothing, until the table is mended" {
  set_time_limit(120s)
  play(() => {
    tab = form_with_table(open_house(), "")
    tab.type("Replacement kind", "Paragraph")
    tab.type("Replacement text", "Mine")
    for (printed, reason) in [
      ("Size | Min | Min\nS | 1 | 2", "The table repeats the heading “Min”."),
      ("Size | Min |\nS | 1 | 2", "The table has words with no heading, in column 3."),
      ("Size | Min", "The table has no rows of cells under its headings."),
      (ones_and_twos(1_000), "It would be too long, since a passage has up to 10,000 characters."),
    ] {
      paste_over(tab, "Original text", printed)
      expect tab.count(css(".alert")) == 0
      tab.click("Draft a list")
      expect tab.texts(css(".alert")) == ["A list can't be drafted. {reason}"]
      expect replacement(tab) == ("paragraph", "Mine") and tab.count(css("dialog")) == 0
    }

    paste_over(tab, "Original text", ones_and_twos(500))
    tab.click("Draft a list")
    tab.click("Overwrite")
    expect check_on(tab) == ["All cells match."] and tab.count(css(".alert")) == 0
  })
}

test "a key that opens with a dash isn't drafted, until it has a word before it" {
  play(() => {
    tab = form_with_table(open_house(), "Drug | Child\nAspirin | -\n- not tested")
    tab.click("Draft a list")
    expect tab.texts(css(".alert")) == [
      "A list can't be drafted. It would lose a word, as when a • or a dash opens a line and is read as a bullet.",
    ]

    paste_over(tab, "Original text", "Drug | Child\nAspirin | -\nKey: - not tested")
    tab.click("Draft a list")
    expect replacement(tab) == ("list", "• Drug: Aspirin; Child: -\nKey: - not tested")
    expect check_on(tab) == ["All cells match."]
  })
}

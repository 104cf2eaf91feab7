// The example in README.md, step by step.
import test_tabs { BrowserTab, css }
import server/scenarios { anonymous, becomes_true }
import ./account { sign_in_by_form }
import ./cell_check as scenes { check_on }
import ./main { play }

with scenarios, test_tabs

const password = "samples for a day"
const title = "Water for each flour"

fn switch_to_sample(tab: BrowserTab, name: Str) {
  tab.click("Sign out")
  tab.type("Email", "{name}@press.example")
  tab.type("Password", password)
  tab.click("Sign in")
}

test "the README's request goes from a drafted list to its release" {
  set_time_limit(120s)
  play(() => {
    tab = anonymous().open_tab("/")
    sign_in_by_form(tab, "admin", "a-password")
    tab.click("Try it with samples")
    tab.type("A password for all of them", password)
    tab.click("Load the samples")
    expect becomes_true(20s, () => tab.count(css(".row-link")) == 5)

    switch_to_sample(tab, "noor")
    tab.click("New request")
    tab.type("Book", "Patient")
    tab.click("The Patient Loaf")
    tab.type("Title", title)
    tab.type("Page in print", "12")
    tab.type("Original kind", "Table")
    tab.type("Original text", "Flour | Water\nRye | 850 g\nSpelt | 700 g")
    tab.click("Draft a list")
    expect tab.value("Replacement text")
      == "• Flour: Rye; Water: 850 g\n• Flour: Spelt; Water: 700 g"
    expect check_on(tab) == ["All cells match."]
    tab.click("Send for approval")
    expect tab.texts(css(".stamp")) == ["Waiting", "Waiting", "Signs last"]

    for (name, button) in [("edith", "Approve the words"), ("amara", "Approve the kind")] {
      switch_to_sample(tab, name)
      tab.click(title)
      tab.click(button)
    }

    tab.click("Sign out")
    sign_in_by_form(tab, "admin", "a-password")
    tab.click(title)
    tab.click("Release")
    tab.click("Release and freeze")
    expect tab.texts(css(".stamp")) == ["Approved", "Approved", "Released"]
  })
}

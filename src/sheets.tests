// Scenes on a request's screen.
import test_tabs { css }
import server/scenarios
import ./house { open_house }
import ./main { play }
import ./people { invited }
import ./request { same_words }

with scenarios, test_tabs

test "the figures call out each word that was lost or added" {
  play(() => {
    house = open_house()
    tab = house.ed.open_tab("/requests/{house.submit(:list, "- Rye 350 g\n- Salt 9 g or less")}")
    expect tab.texts(css("hgroup p")) == ["Bread, p. 42 · Fay · Revision 1"]
    expect tab.texts(css("figcaption")) == ["Fig. 1 As printed: table", "Fig. 2 As proposed: list"]

    // A balloon's number comes just before its words.
    expect tab.texts(css(".lost td")) == ["Rye", "1 300 g 2 *", "Salt", "9 g"]
    expect tab.texts(css(".added .drawing li")) == ["Rye 3 350 g", "Salt 9 g 4 or less"]
    expect tab.texts(css("del .balloon")) == ["1", "2"]
      and tab.texts(css("ins .balloon")) == ["3", "4"]

    expect tab.texts(css(".key h3")) == ["2 words and marks lost", "3 words and marks added"]
    expect tab.texts(css(".key li > *"))
      == ["1", "300", "2", "*", "Footnote", "3", "350", "4", "or less"]
  })
}

test "a change of kind alone has no callouts" {
  play(() => {
    house = open_house()
    tab = house.ada.open_tab("/requests/{house.submit(:paragraph, same_words)}")
    expect tab.texts(css(".added .drawing p")) == ["Rye 300 g*", "Salt 9 g"]
    expect tab.texts(css(".key h3")) == ["No words lost", "No words added"]
    expect tab.count(css(".balloon")) == 0
  })
}

test "a freelancer who follows a link to another's request is shown none of it" {
  play(() => {
    id = open_house().submit()
    tab = invited("Gus").0.open_tab("/requests/{id}")
    expect tab.is_visible("There's no such request, or it isn't one of yours.")
    expect not tab.screen().contains("Rye")
  })
}

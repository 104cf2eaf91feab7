fn share_a_page(one: Str, another: Str) -> Bool {
  answer = Pages(one).shares_a_page_with(Pages(another))
  expect Pages(another).shares_a_page_with(Pages(one)) == answer
  answer
}

test "a number is a whole page, and not part of another's digits" {
  expect share_a_page("31", each("31", " 31", "031", "00031", "31-31", "\u{a0}31\u{2009}"))
  expect not share_a_page("31", each("3", "310", "32", "+31", "-31", "31-", "3 1", "31a", "p. 31"))
}

test "a range covers its ends and every page between" {
  expect share_a_page("88–90", each("88", "89", " 90 ", "90-95", "80 – 88", "1-99999"))
  expect not share_a_page(
    "88–90",
    each("87", "91", "91–95", "90–88", "88—90", "88-89-90", "88, 90"),
  )
  expect share_a_page("9–10", "10") and not share_a_page("9–10", "91")
}

test "a number has up to five digits" {
  expect share_a_page("0-99999", each("0", "99999"))
  expect not share_a_page("0-99999", each("100000", "000007", "7-100000", "99999999999999999999"))
}

test "any other page matches only the same text, apart from capitals and spaces at its ends" {
  expect share_a_page("xiv", each("xiv", "XIV", " Xiv "))
  expect not share_a_page("xiv", each("14", "xi", "x iv", "xiii–xv"))
  expect share_a_page("118–19", " 118–19")
  expect not share_a_page("118–19", each("118", "119", "19", "118-19", "118 – 19", "1-99999"))
  expect share_a_page("Épilogue", "éPILOGUE") and share_a_page("100000", "100000 ")
}

// These are few, and lie around a new digit, so that ranges often touch.
type Number = Int where 7 <= it <= 12

data Sketch { first: Number, last: Number?, has_en_dash: Bool, has_spaces: Bool }

fn Sketch.typed(self) -> Text {
  (dash, gap) = (if @has_en_dash { "–" } else { "-" }, if @has_spaces { " " } else { "" })
  if @last is some(last) { "{gap}{@first}{gap}{dash}{gap}{last}" } else { "{gap}{@first}{gap}" }
}

fn Sketch.covers(self, page: Int) -> Bool { @first <= page <= (@last else @first) }

test "two pages match as a plain count of their pages says" (one: Sketch, another: Sketch) {
  expected = [7, 8, 9, 10, 11, 12].any(page => one.covers(page) and another.covers(page))
    or one.typed().trim() == another.typed().trim()
  expect share_a_page(one.typed(), another.typed()) == expected
}

import test_tabs { css, open_tab }
import ./page_helpers { drawn_street, go_to, numbers_in }

with test_tabs

const sample_street = "1 3 2 4 5 6 9 7 8 11 14 13 10 15 16"

test "a first visit draws the sample's street" {
  expect drawn_street(open_tab("/")) == sample_street
}

test "a reload keeps the rulings, the ticks and the step" {
  tab = open_tab("/")
  tab.click("Accept Narrenschiff")
  go_to(tab, "Runners")
  tab.click("Move 1 is done")
  tab.reload()
  expect tab.texts(css(".slip .plate")) == ["3", "10", "13"] and tab.is_checked("Move 1 is done")
}

test "clearing the street by mistake can be undone" {
  tab = open_tab("/")
  expect tab.is_disabled("Undo")
  go_to(tab, "Lineup")
  tab.click("Clear the street")
  tab.click("Undo")
  expect drawn_street(tab) == sample_street
  tab.click("Redo")
  expect drawn_street(tab) == ""
  tab.press("ctrl+z")
  expect drawn_street(tab) == sample_street
}

test "two tabs share one parade, and neither can undo the other's work" {
  (one, other) = (open_tab("/"), open_tab("/"))
  one.click("Accept Pänz vum Veedel")
  other.click("Accept Narrenschiff")
  expect one.count(css(".difference.accepted")) == 2 and one.is_disabled("Undo")
}

test "a saved street with a stranger or a double in it is refused" {
  tab = open_tab("/")
  tab.click("Accept Narrenschiff")
  saved = tab.stored(:unsent, "parade") else ""
  tab.store(:unsent, "parade", saved.replace("[1,3,2,", each("[99,3,2,", "[3,3,2,")))
  tab.reload()
  expect tab.is_visible("The saved parade couldn't be read, so this is the sample.")
}

test "the picture marks who has to move" {
  tab = open_tab("/")
  tab.click("Accept Pänz vum Veedel")
  expect numbers_in(tab, ".stand.open") == "7 8 10 13" and numbers_in(tab, ".stand.accepted") == "3"
}

test "every step fits a phone" {
  tab = open_tab("/")
  tab.resize(360, 740)
  tab.click("Accept Heinzelmännche")
  for step in Step.all {
    go_to(tab, step.title)
    expect not tab.overflows_horizontally(css("html"))
    expect not tab.overflows_horizontally(css(".steps"))
  }
}

test "a printed sheet has the parade's name and the flags, and no controls" {
  tab = open_tab("/")
  tab.click("Accept Heinzelmännche")
  go_to(tab, each("Runners", "Announcer"))
  expect tab.is_visible("Print")
  tab.set_printing(true)
  expect tab.is_visible(css(".masthead p"))
  expect tab.is_visible(
    "Two bands play back to back: No. 11 Samba am Rhing and No. 14 Fanfarenzug."
  )
  expect not tab.is_visible("Print") and not tab.is_visible(css(".steps"))
}

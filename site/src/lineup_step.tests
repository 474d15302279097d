import test_tabs { css }
import ./page_helpers { drawn_street, go_to, open_with_street }

with test_tabs

test "groups are listed and drawn in the order that they're tapped, once each" {
  tab = open_with_street([3, 1, 3, 9])
  expect tab.texts(css(".street .name")) == ["Pänz vum Veedel", "Standartenträger", "Narrenschiff"]
  expect tab.texts(css(".street-count")) == ["On the street: 3 of 16"]
  expect drawn_street(tab) == "3 1 9"
}

test "a wrong tap is taken off, and the rest are added as printed" {
  tab = open_with_street([5, 9, 2])
  tab.click("Take Narrenschiff off the street")
  tab.click("Add the rest as printed")
  expect drawn_street(tab) == "5 2 1 3 4 6 7 8 9 10 11 12 13 14 15 16"
  expect tab.is_disabled("Add the rest as printed")
}

test "a group that was tapped out of turn is put right by its handle" {
  tab = open_with_street([1, 2, 3])
  tab.press_in(css(".street > li:first-child > button"), "space")
  tab.press("down")
  tab.press("space")
  expect drawn_street(tab) == "2 1 3"
}

test "a late entry needs a name, and joins at the tail with no number" {
  tab = open_with_street([1])
  tab.click("Add a late entry…")
  tab.type("Name", "  ")
  expect tab.is_disabled("Save")
  tab.type("Name", " Dudelsäck ")
  tab.type("Kind", "Band")
  tab.click("Save")
  expect drawn_street(tab) == "1 +"
  expect tab.texts(css(".street .kind")) == ["Walking group", "Band"]
}

test "a handle goes by where the groups stand after the moves that were made" {
  tab = open_with_street([4, 1, 2, 3])
  go_to(tab, "Runners")
  tab.click("Move 1 is done")
  go_to(tab, "Lineup")
  tab.press_in(css(".street > li:first-child > button"), "space")
  tab.press("down")
  tab.press("space")
  expect drawn_street(tab) == "2 1 3 4"
}

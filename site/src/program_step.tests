import test_tabs { BrowserTab, css, open_tab }
import ./page_helpers { drawn_street, go_to }

with test_tabs

fn open_program() -> BrowserTab {
  tab = open_tab("/")
  go_to(tab, "Program")
  tab
}

test "a new escort has to have a float" {
  tab = open_program()
  tab.click("Add a group…")
  tab.type("Name", "Ehrengarde")
  tab.type("Kind", "Escort")
  expect tab.is_disabled("Save")
  tab.type("Its float", "Prinzenwagen")
  tab.click("Save")
  expect tab.texts(css(".program .kind"))[16] == "Escort of No. 16 Prinzenwagen"
}

test "a canceled edit is forgotten, and a saved one keeps the rest of the group" {
  tab = open_program()
  tab.click("Edit Narrenschiff")
  tab.type("Kind", "Band")
  tab.click("Cancel")
  tab.click("Edit Narrenschiff")
  tab.type("Name", "Bötche")
  tab.click("Save")
  expect tab.texts(css(".program .kind"))[8..10]
    == ["Float that can't move", "Escort of No. 9 Bötche"]
  expect tab.is_visible("Twelve meters of ship, and a ton of Kamelle.")
}

test "a deleted float leaves the street, and its escort just walks" {
  tab = open_program()
  tab.click("Edit Prinzenwagen")
  tab.click("Delete")
  expect drawn_street(tab) == "1 3 2 4 5 6 9 7 8 11 14 13 10 15"
  expect tab.texts(css(".program .kind"))[14..] == ["Walking group"]
}

test "reordering the program renumbers the groups where they stand" {
  tab = open_program()
  tab.press_in(css(".program > li:nth-child(3) > button"), "space")
  tab.press("up")
  tab.press("space")
  expect drawn_street(tab).starts_with("1 2 3 4 5 6 9 ")
}

test "the parade can be renamed" {
  tab = open_program()
  tab.type("Name of the parade", "Schullzoch")
  go_to(tab, "Decide")
  expect tab.texts(css(".masthead p")) == ["Schullzoch"]
}

import test_tabs { BrowserTab, css, open_tab }
import ./page_helpers { copy_program, drawn_street, go_to, take_sample }

with test_tabs

fn open_program() -> BrowserTab {
  tab = open_tab("/")
  go_to(tab, "Program")
  tab
}

test "a new escort has to have a float" {
  tab = open_program()
  tab.click("Add a group…")
  tab.type("Name", "Ehrengarde")
  tab.type("Kind", "Escort")
  expect tab.is_disabled("Save")
  tab.type("Its float", "Prinzenwagen")
  tab.click("Save")
  expect tab.texts(css(".program .kind"))[16] == "Escort of No. 16 Prinzenwagen"
}

test "a canceled edit is forgotten, and a saved one keeps the rest of the group" {
  tab = open_program()
  tab.click("Edit Narrenschiff")
  tab.type("Kind", "Band")
  tab.click("Cancel")
  tab.click("Edit Narrenschiff")
  tab.type("Name", "Bötche")
  tab.click("Save")
  expect tab.texts(css(".program .kind"))[8..10]
    == ["Float that can't move", "Escort of No. 9 Bötche"]
  expect tab.is_visible("Twelve meters of ship, and a ton of Kamelle.")
}

test "a deleted float leaves the street, and its escort just walks" {
  tab = open_program()
  tab.click("Edit Prinzenwagen")
  tab.click("Delete")
  expect drawn_street(tab) == "1 3 2 4 5 6 9 7 8 11 14 13 10 15"
  expect tab.texts(css(".program .kind"))[14..] == ["Walking group"]
}

test "a float that changes its kind loses its escort, and only Undo restores that" {
  tab = open_program()
  for kind in ["Band", "Float"] {
    tab.click("Edit Narrenschiff")
    tab.type("Kind", kind)
    tab.click("Save")
    expect tab.texts(css(".program .kind"))[8].starts_with(kind)
    expect tab.texts(css(".program .kind"))[9] == "Walking group"
  }

  for _ in 0..2 { tab.click("Undo") }
  expect tab.texts(css(".program .kind"))[8..10]
    == ["Float that can't move", "Escort of No. 9 Narrenschiff"]
}

test "reordering the program renumbers the groups where they stand" {
  tab = open_program()
  tab.press_in(css(".program > li:nth-child(3) > button"), "space")
  tab.press("up")
  tab.press("space")
  expect drawn_street(tab).starts_with("1 2 3 4 5 6 9 ")
}

test "the parade can be renamed" {
  tab = open_program()
  tab.type("Name of the parade", "Schullzoch")
  go_to(tab, "Decide")
  expect tab.texts(css(".masthead p")) == ["Schullzoch"]
}

test "a pasted program replaces the sample only once it can be read" {
  tab = open_tab("/")
  tab.click("Start your own…")
  tab.type("Its groups", "Garde; escort\nTuba; bnad")
  tab.click("Start")
  expect tab.is_visible("Garde: there's no float to escort.") and drawn_street(tab) != ""
  tab.type("Its groups", "Garde; escort\nBötche; immovable float")
  tab.click("Start")
  expect tab.texts(css(".program .kind")) == ["Escort of No. 2 Bötche", "Float that can't move"]
  expect drawn_street(tab) == ""
  expect copy_program(tab) == "Garde;escort of 2;\nBötche;immovable float;\n"
}

test "the page reads a spreadsheet's rows with typed lines under them" {
  tab = open_tab("/")
  tab.click("Start your own…")
  tab.type("Its groups", "Tuba; band; \"Alaaf\nBötche; float; 40\"")
  tab.click("Start")
  expect tab.is_visible("Check the quotation marks on line 1.")
  tab.type("Its groups", "\"Jeck\" e.V.\tband\t\"Sing\nalong\"\n\t\nBötche; immovable float;;\t")
  tab.click("Start")
  expect copy_program(tab) == "\"\"\"Jeck\"\" e.V.\";band;Sing along\nBötche;immovable float;\n"
}

test "every step copes with a parade that has no groups, and the sample can be had back" {
  tab = open_program()
  tab.click("New parade…")
  tab.click("Start")
  for step in ["Decide", "Runners", "Announcer"] {
    go_to(tab, step)
    expect tab.is_visible("Nobody is on the street yet.")
  }

  go_to(tab, "Lineup")
  expect tab.is_visible("Enter the program first.")
  take_sample(tab)
  expect tab.count(css(".program .name")) == 16
}

// The group that closes the parade, as the marshal meets it on the page.
import test_tabs { BrowserTab, css, open_tab }
import ./page_helpers { add_late_entry, drawn_street, go_to, numbers_in, toggle_mark }

with test_tabs

// The numbers of the groups that the Program tab shows as closing the parade.
fn marked(tab: BrowserTab) -> Text {
  go_to(tab, "Program")
  numbers_in(tab, ".group:has(.closes)")
}

test "one group at most has the mark, which can be undone" {
  set_time_limit(2m)
  tab = open_tab("/")
  expect marked(tab) == ""
  toggle_mark(tab, "Prinzenwagen")
  expect marked(tab) == "16" and tab.is_visible("Closes the parade")
  toggle_mark(tab, "Fanfarenzug")
  expect marked(tab) == "14"
  toggle_mark(tab, "Fanfarenzug")
  expect marked(tab) == ""
  tab.click("Undo")
  tab.click("Undo")
  expect marked(tab) == "16"
}

test "a new printed group can be marked in the same step, and its mark goes with it" {
  set_time_limit(2m)
  tab = open_tab("/")
  toggle_mark(tab, "Prinzenwagen")
  tab.click("Add a group…")
  tab.type("Name", "Kehrforce")
  tab.click("It closes the parade")
  tab.click("Save")
  expect marked(tab) == "17"
  tab.click("Undo")
  expect marked(tab) == "16" and tab.count(css(".program .name")) == 16
  tab.click("Edit Prinzenwagen")
  tab.click("Delete")
  expect page_helpers.saved_in(tab).printed.closer is none
}

test "a late entry's form has no such checkbox" {
  set_time_limit(2m)
  tab = open_tab("/")
  go_to(tab, "Lineup")
  tab.click("Add a late entry…")
  expect not tab.is_visible("It closes the parade")
  tab.click("Cancel")
  add_late_entry(tab, "A")
  go_to(tab, "Program")
  for name in ["A", "Leibgarde"] {
    tab.click("Edit {name}")
    expect tab.is_visible("It closes the parade") == (name != "A")
    tab.click("Cancel")
  }
}

test "mending the closing group's name keeps its mark and the ticks" {
  set_time_limit(2m)
  tab = open_tab("/")
  toggle_mark(tab, "Prinzenwagen")
  go_to(tab, "Runners")
  tab.click("Move 1 is done")
  go_to(tab, "Program")
  tab.click("Edit Prinzenwagen")
  tab.type("Name", "Dreigestirn")
  tab.click("Save")
  expect marked(tab) == "16"
  go_to(tab, "Runners")
  expect tab.texts(css(".done .stub")) == ["Move 1"]
}

test "a form that was left open doesn't undo another tab's marking" {
  set_time_limit(2m)
  (tab, other) = (open_tab("/"), open_tab("/"))
  toggle_mark(tab, "Prinzenwagen")
  tab.click("Edit Prinzenwagen")
  toggle_mark(other, "Fanfarenzug")
  if each(true, false) { tab.click("It closes the parade") }
  tab.click("Save")
  expect marked(tab) == "14" and marked(other) == "14"
}

test "a pasted list has no mark, even if it was copied from a parade that had one" {
  set_time_limit(2m)
  tab = open_tab("/")
  toggle_mark(tab, "Prinzenwagen")
  tab.click("Copy the list")
  tab.click("New parade…")
  tab.type("Its groups", tab.copied() else panic("nothing was copied"))
  tab.click("Start")
  expect marked(tab) == "" and tab.count(css(".program .name")) == 16
}

test "case 5: the mark outlasts a reload and clearing, and asks nothing until its group is there" {
  set_time_limit(2m)
  tab = open_tab("/")
  toggle_mark(tab, "Prinzenwagen")
  tab.reload()
  go_to(tab, "Lineup")
  tab.click("Clear the street")
  expect marked(tab) == "16"
  go_to(tab, "Lineup")
  tab.click("Tap in No. 1 Standartenträger")
  tab.click("Tap in No. 2 Spillmannszoch")
  add_late_entry(tab, "A")
  tab.click("Add the rest as printed")
  go_to(tab, "Decide")
  expect tab.texts(css(".difference .name")) == ["A"] and tab.texts(css(".verdict")) == ["Accepted"]
  expect numbers_in(tab, ".settled") == "1 2 + 3 4 5 6 7 8 9 10 11 12 13 14 15 16"
  expect numbers_in(tab, ".settled") == drawn_street(tab) and tab.count(css(".flag")) == 0
  expect tab.is_visible("0 moves to make, 0 undecided.")
}

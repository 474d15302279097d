// The group that closes the parade, as the marshal meets it on the page.
import test_tabs { BrowserTab, css, open_tab }
import ./helpers { parade_of }
import ./page_helpers {
  add_late_entry, copy_for, copy_program, drawn_street, go_to, numbers_in, open_with, saved_in,
  start_new_parade, toggle_mark,
}

with test_tabs

const behind_prince = "behind No. 16 Prinzenwagen, which closes the parade."

fn flags(tab: BrowserTab) -> List<Text> {
  go_to(tab, "Decide")
  tab.texts(css(".flag p"))
}

// The settled lineup, with a late entry's name in place of a number.
fn lineup(tab: BrowserTab) -> Text {
  go_to(tab, "Decide")
  (plates, names) = (tab.texts(css(".settled .plate")), tab.texts(css(".settled .name")))
  List
    .filled_by(plates.size, at => if plates[at] == "+" { names[at] } else { plates[at] })
    .join(" ")
}

// Each move as its number, its group and what the runner is to do.
fn slips(tab: BrowserTab) -> List<Text> {
  go_to(tab, "Runners")
  (stubs, names, errands) =
    (tab.texts(css(".stub")), tab.texts(css(".slip .name")), tab.texts(css(".go")))
  List.filled_by(stubs.size, at => "{stubs[at]}, {names[at]}: {errands[at]}")
}

// The numbers of the groups that the Program tab shows as closing the parade.
fn marked(tab: BrowserTab) -> Text {
  go_to(tab, "Program")
  numbers_in(tab, ".group:has(.closes)")
}

test "one group at most has the mark, which can be undone" {
  set_time_limit(2m)
  tab = open_tab("/")
  expect marked(tab) == ""
  toggle_mark(tab, "Prinzenwagen")
  expect marked(tab) == "16" and tab.is_visible("Closes the parade")
  toggle_mark(tab, "Fanfarenzug")
  expect marked(tab) == "14"
  toggle_mark(tab, "Fanfarenzug")
  expect marked(tab) == ""
  tab.click("Undo")
  tab.click("Undo")
  expect marked(tab) == "16"
}

test "a new printed group can be marked in the same step, and its mark goes with it" {
  set_time_limit(2m)
  tab = open_tab("/")
  toggle_mark(tab, "Prinzenwagen")
  tab.click("Add a group…")
  tab.type("Name", "Kehrforce")
  tab.click("It closes the parade")
  tab.click("Save")
  expect marked(tab) == "17"
  tab.click("Undo")
  expect marked(tab) == "16" and tab.count(css(".program .name")) == 16
  tab.click("Edit Prinzenwagen")
  tab.click("Delete")
  expect saved_in(tab).printed.closer is none
}

test "a late entry's form has no such checkbox" {
  set_time_limit(2m)
  tab = open_tab("/")
  go_to(tab, "Lineup")
  tab.click("Add a late entry…")
  expect not tab.is_visible("It closes the parade")
  tab.click("Cancel")
  add_late_entry(tab, "A")
  go_to(tab, "Program")
  for name in ["A", "Leibgarde"] {
    tab.click("Edit {name}")
    expect tab.is_visible("It closes the parade") == (name != "A")
    tab.click("Cancel")
  }
}

test "mending the closing group's name keeps its mark and the ticks" {
  set_time_limit(2m)
  tab = open_tab("/")
  toggle_mark(tab, "Prinzenwagen")
  go_to(tab, "Runners")
  tab.click("Move 1 is done")
  go_to(tab, "Program")
  tab.click("Edit Prinzenwagen")
  tab.type("Name", "Dreigestirn")
  tab.click("Save")
  expect marked(tab) == "16"
  go_to(tab, "Runners")
  expect tab.texts(css(".done .stub")) == ["Move 1"]
}

test "a form that was left open doesn't undo another tab's marking" {
  set_time_limit(2m)
  (tab, other) = (open_tab("/"), open_tab("/"))
  toggle_mark(tab, "Prinzenwagen")
  tab.click("Edit Prinzenwagen")
  toggle_mark(other, "Fanfarenzug")
  if each(true, false) { tab.click("It closes the parade") }
  tab.click("Save")
  expect marked(tab) == "14" and marked(other) == "14"
}

test "a pasted list has no mark, even if it was copied from a parade that had one" {
  set_time_limit(2m)
  tab = open_tab("/")
  toggle_mark(tab, "Prinzenwagen")
  start_new_parade(tab, copy_program(tab))
  expect marked(tab) == "" and tab.count(css(".program .name")) == 16
}

test "the mark outlasts a reload and clearing, and asks nothing until its group is there" {
  set_time_limit(2m)
  tab = open_tab("/")
  toggle_mark(tab, "Prinzenwagen")
  tab.reload()
  go_to(tab, "Lineup")
  tab.click("Clear the street")
  expect marked(tab) == "16"
  go_to(tab, "Lineup")
  tab.click("Tap in No. 1 Standartenträger")
  tab.click("Tap in No. 2 Spillmannszoch")
  add_late_entry(tab, "A")
  tab.click("Add the rest as printed")
  go_to(tab, "Decide")
  expect tab.texts(css(".difference .name")) == ["A"] and tab.texts(css(".verdict")) == ["Accepted"]
  expect numbers_in(tab, ".settled") == "1 2 + 3 4 5 6 7 8 9 10 11 12 13 14 15 16"
  expect numbers_in(tab, ".settled") == drawn_street(tab) and tab.count(css(".flag")) == 0
  expect tab.is_visible("0 moves to make, 0 undecided.")
}

test "a group can be sent behind the closing one, and is flagged until it's reopened" {
  tab = open_tab("/")
  toggle_mark(tab, "Prinzenwagen")
  go_to(tab, "Decide")
  tab.click("Send a group elsewhere…")
  tab.type("Group", "No. 6 Tanzmariechen")
  tab.type("Goes", "behind No. 16 Prinzenwagen")
  tab.click("Send it")
  expect lineup(tab).ends_with(" 14 15 16 6")
  expect flags(tab) == ["No. 6 Tanzmariechen marches {behind_prince}"]
  expect numbers_in(tab, ".flagged") == "16 6"
  tab.click("Reopen Tanzmariechen")
  expect flags(tab).is_empty()
}

test "a closing group that isn't printed last keeps its place, and is flagged" {
  set_time_limit(2m)
  tab = open_with(parade_of("WWWWWW", [1, 2, 3, 4, 5, 6]))
  toggle_mark(tab, "Walking group 2")
  counted = "4 groups march behind No. 2 Walking group 2, which closes the parade."
  expect slips(tab).is_empty() and flags(tab) == [counted]
  toggle_mark(tab, "Walking group 5")
  expect marked(tab) == "5"
  expect flags(tab)
    == ["No. 6 Walking group 6 marches behind No. 5 Walking group 5, which closes the parade."]
  tab.click("Undo")
  expect marked(tab) == "2" and flags(tab) == [counted]
  go_to(tab, "Lineup")
  tab.click("Take Walking group 2 off the street")
  expect flags(tab).is_empty()
}

test "a forecast warns of another group behind the closing one, and not of fewer or the same" {
  // Nos. 5 and 6 are printed behind it.
  var morning = parade_of("WWWXWW", each([1, 2, 3, 4, 6, 5], [1, 2, 3, 5, 4, 6]))
  morning.mark(4, true)
  tab = open_with(morning)
  expect flags(tab).size == 1 and tab.texts(css(".open .forecast")) == ["Harmless to accept."]

  morning = parade_of("WWWXWW", [1, 2, 4, 3, 5, 6])
  morning.mark(4, true)
  expect open_with(morning).texts(css(".open .forecast")) == [
    "If you accept: No. 3 Walking group 3, No. 5 Walking group 5 and No. 6 Walking group 6 march behind No. 4 Float 4, which closes the parade.",
  ]
}

test "a late entry that was accepted before the marking stays so, and is flagged" {
  set_time_limit(2m)
  tab = open_tab("/")
  add_late_entry(tab, "A")
  expect lineup(tab).ends_with(" 14 15 16 A") and flags(tab).is_empty()
  before = slips(tab)
  toggle_mark(tab, "Prinzenwagen")
  expect before.size == 5 and slips(tab) == before
  expect flags(tab) == ["A marches {behind_prince}"]
    and tab.texts(css(".difference.accepted .name")) == ["A"]
  tab.click("Order move of A")
  expect flags(tab).is_empty() and lineup(tab).ends_with(" 14 A 15 16")
}

test "a late entry behind the closing group is an open question, with a new move" {
  set_time_limit(2m)
  tab = open_tab("/")
  toggle_mark(tab, "Prinzenwagen")
  before = slips(tab)
  copy_for(tab, "Runner 1")
  add_late_entry(tab, "A")
  expect slips(tab)
    == before
      + ["Move 6, A: Take them forward past 2 groups, to directly behind No. 14 Fanfarenzug."]
  expect tab.texts(css(".find")).last() == "Find them at the tail of the parade."
  expect tab.texts(css(".outdated .part")) == ["Runner 1: New: Move 6."]
  expect flags(tab).is_empty() and tab.texts(css(".difference.open .name")).last() == "A"
  expect tab.texts(css(".forecast")).last() == "If you accept: A marches {behind_prince}"
  tab.click("Accept A")
  expect slips(tab) == before and flags(tab) == ["A marches {behind_prince}"]
}

test "late entries stay where they got to when the mark is removed" {
  set_time_limit(2m)
  tab = open_tab("/")
  toggle_mark(tab, "Prinzenwagen")
  add_late_entry(tab, "A")
  add_late_entry(tab, "B")
  expect lineup(tab).ends_with(" 14 A B 15 16") and slips(tab).size == 7
  for number in 1..=7 { tab.click("Move {number} is done") }
  toggle_mark(tab, "Prinzenwagen")
  expect slips(tab).is_empty() and lineup(tab).ends_with(" 14 A B 15 16")
  expect tab.texts(css(".now .name")) == tab.texts(css(".settled .name"))
  expect tab.texts(css(".difference.accepted .name")) == ["A", "B"]
}

fn open_marked(letters: Str, closer: Int) -> BrowserTab {
  var morning = parade_of(letters, [1, 2, 3, 4])
  morning.mark(closer, true)
  open_with(morning)
}

test "the closing group's escort may march behind it" {
  set_time_limit(2m)
  tab = open_marked("WWF3", 3)
  expect flags(tab).is_empty()
  add_late_entry(tab, "A")
  expect slips(tab)
    == ["Move 1, A: Take them forward past 2 groups, to directly behind No. 2 Walking group 2."]
  expect lineup(tab) == "1 2 A 3 4"
}

test "the closing group goes back itself if that takes fewer moves" {
  set_time_limit(2m)
  tab = open_marked("WWWF", 4)
  add_late_entry(tab, "A")
  expect slips(tab)
    == ["Move 1, A: Take them forward past 1 group, to directly behind No. 3 Walking group 3."]
  add_late_entry(tab, "B")
  expect slips(tab) == ["Move 1, Float 4: Take them back past 2 groups, to directly behind B."]
  expect lineup(tab) == "1 2 3 A B 4"
}

test "accepting a closing group that would go back gives the moves to the late entries" {
  var morning = parade_of("WF", [1, 2])
  morning.mark(2, true)
  tab = open_with(morning)
  for name in ["A", "B"] { add_late_entry(tab, name) }
  expect slips(tab) == ["Move 1, Float 2: Take them back past 2 groups, to directly behind B."]
  go_to(tab, "Decide")
  expect tab.texts(css(".forecast")) == ["Harmless to accept. Others would have to move instead."]
  tab.click("Accept Float 2")
  expect slips(tab) == [
    "Move 1, A: Take them forward past 1 group, to directly behind No. 1 Walking group 1.",
    "Move 2, B: Take them forward past 1 group, to directly behind A.",
  ]
  expect flags(tab).is_empty()
}

// Each parade counts its ids from 1, so a form that outlived its own would change a stranger.
import test_tabs { BrowserTab, css, open_tab }
import ./page_helpers { accept, go_to, saved_in }

with test_tabs

fn start_new_parade(tab: BrowserTab) {
  go_to(tab, "Program")
  tab.click("New parade…")
  tab.type("Its groups", "A\nB\nC\nD\nE; band\nF")
  tab.click("Start")
}

test "a group's form closes unsaved when another tab starts a new parade" {
  (one, other) = (open_tab("/"), open_tab("/"))
  go_to(one, "Program")
  one.click("Edit Et Dömche")
  start_new_parade(other)
  expect not one.is_visible("Edit the group")
  for tab in [one, other] {
    expect tab.texts(css(".program .name")) == ["A", "B", "C", "D", "E", "F"]
    expect tab.texts(css(".program .kind"))[4] == "Band"
    expect saved_in(tab).printed.groups.all(group => group.note.is_empty())
  }
}

test "a group's form stays open through another tab's work on the same parade" {
  (one, other) = (open_tab("/"), open_tab("/"))
  go_to(one, "Program")
  one.click("Edit Et Dömche")
  accept(other, "Pänz vum Veedel")
  expect one.is_visible("Edit the group")
  one.type("What the announcer says", "Now with both spires.")
  one.click("Save")
  expect saved_in(other).printed.group(5).note == "Now with both spires."
  expect saved_in(other).verdict(3) is some(:accepted)
}

test "the form for a new parade keeps its lines, since it belongs to none" {
  (one, other) = (open_tab("/"), open_tab("/"))
  go_to(one, "Program")
  one.click("New parade…")
  one.type("Its groups", "Dudelsäck")
  start_new_parade(other)
  expect one.value("Its groups") == "Dudelsäck"
}

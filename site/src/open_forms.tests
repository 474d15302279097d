// Each parade counts its ids from 1, so a form that outlived its own would change a stranger.
import json
import test_tabs { BrowserTab, css, open_tab }
import ./desk { Step }
import ./page_helpers { accept, add_runner, go_to, saved_in, start_new_parade, take_sample }
import ./parade { Parade }

with test_tabs

const six_groups = "A\nB\nC\nD\nE; band\nF"

test "a group's form closes unsaved when another tab starts a new parade" {
  (one, other) = (open_tab("/"), open_tab("/"))
  go_to(one, "Program")
  one.click("Edit Et Dömche")
  start_new_parade(other, six_groups)
  expect not one.is_visible("Edit the group")
  for tab in [one, other] {
    expect tab.texts(css(".program .name")) == ["A", "B", "C", "D", "E", "F"]
    expect tab.texts(css(".program .kind"))[4] == "Band"
    expect saved_in(tab).printed.groups.all(group => group.note.is_empty())
  }
}

test "a group's form stays open through another tab's work on the same parade" {
  (one, other) = (open_tab("/"), open_tab("/"))
  go_to(one, "Program")
  one.click("Edit Et Dömche")
  accept(other, "Pänz vum Veedel")
  expect one.is_visible("Edit the group")
  one.type("What the announcer says", "Now with both spires.")
  one.click("Save")
  expect saved_in(other).printed.group(5).note == "Now with both spires."
  expect saved_in(other).verdict(3) is some(:accepted)
}

test "the form for a new parade keeps its lines, since it belongs to none" {
  (one, other) = (open_tab("/"), open_tab("/"))
  go_to(one, "Program")
  one.click("New parade…")
  one.type("Its groups", "Dudelsäck")
  start_new_parade(other, six_groups)
  expect one.value("Its groups") == "Dudelsäck"
}

test "the focus goes back to the button that started a new parade" {
  tab = open_tab("/")
  start_new_parade(tab, six_groups)
  expect tab.is_focused("New parade…")
}

table Form   | step: Step | opener: Str               | field: Str | entry: Str        | button: Str {
  new_group  | :program   | "Add a group…"            | "Name"     | "Stray"           | "Save"
  group      | :program   | "Edit Et Dömche"          | "Name"     | "Stray"           | "Save"
  deletion   | :program   | "Edit Et Dömche"          | "Name"     | "Stray"           | "Delete"
  late_entry | :lineup    | "Add a late entry…"       | "Name"     | "Stray"           | "Save"
  sending    | :decide    | "Send a group elsewhere…" | "Group"    | "No. 5 Et Dömche" | "Send it"
  new_runner | :runners   | "Add a runner…"           | "Name"     | "Stray"           | "Save"
  runner     | :runners   | "Edit Ben"                | "Name"     | "Stray"           | "Save"
  removal    | :runners   | "Edit Ben"                | "Name"     | "Stray"           | "Remove"
}

fn fill_in(tab: BrowserTab, form: Form) {
  go_to(tab, form.step.title)
  tab.click(form.opener)
  tab.type(form.field, form.entry)
}

// The two parades look alike, so that nothing else could close the form.
test "every form closes for good, however another parade replaces its own" {
  set_time_limit(2m)
  (one, other) = (open_tab("/"), open_tab("/"))
  add_runner(other, "Ben")
  take_sample(other)
  way = each("New parade…", "Bring it back", "Undo")
  add_runner(other, "Ben")
  go_to(other, "Program")
  if way == "Undo" { other.click("Bring it back") }
  fill_in(one, each(Form.all))
  expect one.count(css("dialog")) == 1
  if way == "New parade…" { take_sample(other) } else { other.click(way) }
  expect one.count(css("dialog")) == 0
  other.click("Undo")
  expect one.count(css("dialog")) == 0
}

// A parade like the one that's shown takes its place, and the tab doesn't hear of it.
fn replace_unheard(tab: BrowserTab) -> Parade {
  var twin = saved_in(tab)
  twin.serial += 1
  tab.store(:unsent, "parade", json.encode(twin), is_heard: false)
  twin
}

test "no form changes a parade that its tab hasn't heard of yet" {
  tab = open_tab("/")
  add_runner(tab, "Ben")
  form = each(Form.all)
  fill_in(tab, form)
  twin = replace_unheard(tab)
  tab.click(form.button)
  expect saved_in(tab) == twin and tab.count(css("dialog")) == 0 and tab.is_disabled("Undo")
}

test "giving a job doesn't change a parade that its tab hasn't heard of yet" {
  tab = open_tab("/")
  add_runner(tab, "Ben")
  tab.click("Give the job of No. 7 Decke Trumm to…")
  twin = replace_unheard(tab)
  tab.click(css("[role=menuitem]", text: "Runner 1"))
  expect saved_in(tab) == twin
}

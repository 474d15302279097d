import test_tabs { BrowserTab, css, open_tab }
import ./page_helpers {
  add_runner, go_to, remove_runner, rename_runner, take_sample, with_anna_and_ben,
}

with test_tabs

fn runners_in(tab: BrowserTab) -> Text {
  go_to(tab, "Runners")
  tab.texts(css(".runner h3")).join(", ")
}

test "a second Ben is refused, and so is a blank name" {
  tab = with_anna_and_ben(open_tab("/"))
  (name, objection) =
    each(("Ben", "Another runner has that name."), (" ", "A runner needs a name."))
  if each(true, false) { add_runner(tab, name) } else { rename_runner(tab, "Anna", name) }
  expect tab.is_visible(objection)
  tab.click("Cancel")
  expect runners_in(tab) == "Anna, Ben"
}

test "the last runner can't be removed, and a thirteenth can't be added" {
  tab = open_tab("/")
  expect runners_in(tab) == "Runner 1"
  tab.click("Edit Runner 1")
  expect not tab.is_visible("Remove")
  tab.click("Cancel")
  for number in 2..=12 { add_runner(tab, "Runner {number}") }
  expect tab.is_disabled("Add a runner…")
  remove_runner(tab, "Runner 5")
  expect not tab.is_disabled("Add a runner…")
}

test "runners outlast a reload, clearing the street and bringing it back" {
  tab = with_anna_and_ben(open_tab("/"))
  go_to(tab, "Lineup")
  tab.click("Clear the street")
  tab.reload()
  expect runners_in(tab) == "Anna, Ben"
  add_runner(tab, "Cleo")
  tab.click("Bring it back")
  expect runners_in(tab) == "Anna, Ben, Cleo"
}

test "a new parade has one runner, and the old one comes back with its own" {
  tab = with_anna_and_ben(open_tab("/"))
  take_sample(tab)
  expect runners_in(tab) == "Runner 1"
  go_to(tab, "Program")
  tab.click("Bring it back")
  expect runners_in(tab) == "Anna, Ben"
}

test "removing a runner can be undone" {
  tab = with_anna_and_ben(open_tab("/"))
  remove_runner(tab, "Anna")
  expect runners_in(tab) == "Ben"
  tab.click("Undo")
  expect runners_in(tab) == "Anna, Ben"
}

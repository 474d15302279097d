// A tap that replaces the parade mustn't lose the morning, even if the page is reloaded.
import json
import test_tabs { BrowserTab, css, open_tab }
import ./mornings { eventful_morning }
import ./page_checks { check_sheets }
import ./page_helpers { copy_for, drawn_street, go_to, lots_in, open_with, saved_in, toggle_mark }
import ./parade { Parade }
import ./sample

with test_tabs

type Mishap = cleared | started_empty | started_from_list | took_sample

fn suffer(tab: BrowserTab, mishap: Mishap) {
  if mishap is :cleared {
    go_to(tab, "Lineup")
    tab.click("Clear the street")
    return
  }

  go_to(tab, "Program")
  tab.click("New parade…")
  if mishap is :started_from_list { tab.type("Its groups", "Dudelsäck; band") }
  tab.click(if mishap is :took_sample { "Use the sample" } else { "Start" })
}

// It comes back as it was, except that it won't give out the ids of the one that it replaces.
fn expect_brought_back(tab: BrowserTab, morning: Parade) {
  var expected = copy morning
  expected.retire_ids_of(saved_in(tab))
  tab.click("Bring it back")
  expect saved_in(tab) == expected
}

test "a street that was cleared can be brought back after a reload" {
  tab = open_tab("/")
  street = drawn_street(tab)
  suffer(tab, :cleared)
  tab.reload()
  tab.click("Bring it back")
  expect drawn_street(tab) == street and not tab.is_visible("Bring it back")
}

test "any morning comes back whole, however it was replaced" {
  set_time_limit(2m)
  seed = each(0..12)
  morning = eventful_morning(seed)
  tab = open_with(morning)
  suffer(tab, Mishap.all[seed % Mishap.all.size])
  expect saved_in(tab) != morning
  tab.reload()
  expect_brought_back(tab, morning)
  check_sheets(tab, morning)
}

test "only the latest parade is kept, and an empty street can't be cleared over it" {
  tab = open_tab("/")
  expect not tab.is_visible("Bring it back")
  suffer(tab, :cleared)
  expect tab.is_disabled("Clear the street")
  tab.click("Tap in No. 3 Pänz vum Veedel")
  suffer(tab, :cleared)
  go_to(tab, "Decide")
  expect tab.has_text(css(".kept"), "with 1 group on the street")
  tab.click("Bring it back")
  expect drawn_street(tab) == "3"
}

test "bringing a street back drops the mark and the ticks that were made since it was cleared" {
  tab = open_tab("/")
  copy_for(tab, "Runner 1")
  suffer(tab, :cleared)
  morning = sample.morning()
  for id in morning.start { tab.click("Tap in {morning.printed.label(id)}") }
  toggle_mark(tab, "Prinzenwagen")
  expect tab.count(css(".closes")) == 1
  go_to(tab, "Runners")
  for number in 1..=2 { tab.click("Move {number} is done") }
  expect tab.count(css(".slip.done")) == 2
  go_to(tab, "Program")
  tab.click("Bring it back")
  expect tab.count(css(".closes")) == 0 and lots_in(tab) == ["Runner 1 1:3 | 2:7 3:8 4:10 5:13"]
  expect tab.count(css(".slip.done")) == 0 and tab.count(css(".outdated")) == 0
}

test "bringing a parade back keeps the one that it replaces" {
  tab = open_tab("/")
  suffer(tab, :started_from_list)
  tab.click("Bring it back")
  tab.reload()
  tab.click("Bring it back")
  expect tab.texts(css(".program .name")) == ["Dudelsäck"]
}

test "Undo and Redo also put back the parade that was kept" {
  tab = open_with(eventful_morning(0))
  suffer(tab, :took_sample)
  suffer(tab, :cleared)
  tab.click("Undo")
  expect tab.has_text(css(".kept"), "Test parade")
  tab.click("Redo")
  tab.reload()
  expect tab.has_text(css(".kept"), sample.title)
}

test "a tab that has missed another's work keeps that work when it clears the street" {
  tab = open_tab("/")
  go_to(tab, "Lineup")
  morning = eventful_morning(0)
  tab.store(:unsent, "parade", json.encode(morning), is_heard: false)
  tab.click("Clear the street")
  expect_brought_back(tab, morning)
}

test "a tab that has missed another's clearing doesn't replace what was kept" {
  tab = open_tab("/")
  go_to(tab, "Lineup")
  morning = eventful_morning(0)
  tab.store(:unsent, "replaced", json.encode(morning), is_heard: false)
  tab.store(:unsent, "parade", json.encode(morning.cleared([])), is_heard: false)
  tab.click("Clear the street")
  expect_brought_back(tab, morning)
}

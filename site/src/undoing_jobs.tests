// Undo and Redo can't call a sheet back, so they leave each job with the runner who was sent it.
import test_tabs { BrowserTab, css, open_tab }
import ./helpers { walkers }
import ./page_helpers {
  accept, add_runner, copy_for, give_job, go_to, lots_in, notice, open_with, remove_runner,
}

with test_tabs

const all_with_first = "Runner 1 1:3 | 2:7 3:8 4:10 5:13"

fn open_with_ben() -> BrowserTab {
  tab = open_tab("/")
  add_runner(tab, "Ben")
  tab
}

test "undoing a giving leaves the job with the runner who has its sheet, whatever is ticked off" {
  tab = open_with_ben()
  ticks = each(0..=4)
  for number in 2..2 + ticks { tab.click("Move {number} is done") }
  give_job(tab, "No. 7 Decke Trumm", "Runner 1")
  copy_for(tab, "Runner 1")
  tab.click("Undo")
  expect lots_in(tab) == [all_with_first, "Ben"] and notice(tab).is_empty()
  expect tab.count(css(".slip.done")) == ticks
}

test "so does undoing a runner's removal" {
  tab = open_with_ben()
  copy_for(tab, "Runner 1")
  tab.click("Move 2 is done")
  remove_runner(tab, "Ben")
  copy_for(tab, "Runner 1")
  tab.click("Undo")
  expect lots_in(tab) == [all_with_first, "Ben"] and notice(tab).is_empty()
  expect tab.texts(css(".done .stub")) == ["Move 2"]
}

test "so does redoing a giving" {
  tab = open_with_ben()
  tab.click("Move 2 is done")
  give_job(tab, "No. 7 Decke Trumm", "Runner 1")
  tab.click("Undo")
  for name in ["Runner 1", "Ben"] { copy_for(tab, name) }
  tab.click("Redo")
  expect lots_in(tab) == ["Runner 1 1:3", "Ben 2:7 3:8 4:10 5:13"] and notice(tab).is_empty()
  expect tab.texts(css(".done .stub")) == ["Move 2"]
}

test "so does going back to a plan that still has the job's ticked move" {
  tab = open_with_ben()
  for name in ["Runner 1", "Ben"] { copy_for(tab, name) }
  tab.click("Move 2 is done")
  accept(tab, "Pänz vum Veedel")
  give_job(tab, "No. 8 Lappeclowns", "Runner 1")
  for name in ["Runner 1", "Ben"] { copy_for(tab, name) }
  for _ in 0..2 { tab.click("Undo") }
  expect lots_in(tab) == ["Runner 1 9:3 | 2:7 6:8 7:10 8:13", "Ben"]
  expect notice(tab) == ["Runner 1: New: Move 9."]
  tab.click("Undo")
  expect lots_in(tab) == ["Runner 1 9:3 | 10:7 11:8 12:10 13:13", "Ben"]
}

test "a sheet that only had part of a job doesn't take it from the runner who had it all" {
  tab = open_with(walkers([2, 1, 4, 5, 6, 8, 7]))
  add_runner(tab, "Ben")
  go_to(tab, "Lineup")
  tab.click("Tap in No. 3 Walking group 3")
  copy_for(tab, "Runner 1")
  tab.click("Undo")
  give_job(tab, "No. 7 Walking group 7", "Ben")
  go_to(tab, "Lineup")
  tab.click("Tap in No. 3 Walking group 3")
  tab.click("Undo")
  copy_for(tab, "Ben")
  tab.click("Redo")
  expect lots_in(tab) == ["Runner 1 1:1 2:3 3:7", "Ben"]
}

test "a job that another runner has finished is on no sheet, so Undo gives it back" {
  tab = open_with_ben()
  for name in ["Runner 1", "Ben"] { copy_for(tab, name) }
  tab.click("Move 1 is done")
  give_job(tab, "No. 3 Pänz vum Veedel", "Ben")
  copy_for(tab, "Ben")
  for _ in 0..2 { tab.click("Undo") }
  expect lots_in(tab) == ["Runner 1 1:3", "Ben 2:7 3:8 4:10 5:13"] and notice(tab).is_empty()
}

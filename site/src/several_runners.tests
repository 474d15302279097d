// Several runners at work at once, each with a sheet of his own.
import test_tabs { BrowserTab, css, open_tab }
import ./helpers { walkers }
import ./page_helpers {
  add_runner, copy_for, drawn_street, give_job, go_to, lots_in, notice, one_void, open_with, print,
  remove_runner, rename_runner, with_anna_and_ben,
}

with test_tabs

fn tap_in(tab: BrowserTab, number: Int) {
  go_to(tab, "Lineup")
  tab.click("Tap in No. {number} Walking group {number}")
}

fn moves_on(message: Str) -> List<Text> {
  message.lines().filter(line => line.starts_with("Move ")).map(line => Text(line.cut(':').0))
}

// The sample, with Anna's and Ben's sheets out.
fn open_with_both_sheets_out() -> BrowserTab {
  tab = with_anna_and_ben(open_tab("/"))
  for name in ["Ben", "Anna"] { copy_for(tab, name) }
  tab
}

test "each runner's sheet is copied by itself, and the notice names whoever lacks his" {
  tab = with_anna_and_ben(open_tab("/"))
  expect lots_in(tab) == ["Anna 1:3", "Ben 2:7 3:8 4:10 5:13"] and notice(tab).is_empty()
  expect tab.texts(css(".runner .left")) == ["1 move left", "4 moves left"]
  message = copy_for(tab, "Ben")
  expect message.contains("moves for Ben\nJobs may be done in any order.")
  expect moves_on(message) == ["Move 2", "Move 3", "Move 4", "Move 5"]
  expect notice(tab) == ["Anna: New: Move 1."]
  expect moves_on(copy_for(tab, "Anna")) == ["Move 1"] and tab.count(css(".outdated")) == 0
  tab.click("Move 2 is done")
  rename_runner(tab, "Ben", "Benno")
  expect tab.texts(css(".runner .left")) == ["1 move left", "3 moves left"]
  expect tab.count(css(".outdated")) == 0
}

test "a new plan for one runner's job leaves the other's sheet good" {
  tab = open_with_both_sheets_out()
  go_to(tab, "Decide")
  tab.click("Accept Narrenschiff")
  expect notice(tab) == [
    "Ben: Void, and not to be made: Move 2 (No. 7 Decke Trumm), Move 3 (No. 8 Lappeclowns), Move 4 (No. 10 Rheinmatrosen), Move 5 (No. 13 Heinzelmännche). New: Move 6, Move 7.",
  ]
  expect lots_in(tab) == ["Anna 1:3", "Ben 6:10 7:13"]
  go_to(tab, "Decide")
  tab.click("Reopen Narrenschiff")
  expect tab.count(css(".outdated")) == 0
}

test "a job that's given away is void for one runner and new for the other" {
  tab = open_with_both_sheets_out()
  give_job(tab, "No. 3 Pänz vum Veedel", "Ben")
  if each(false, true) { tab.reload() }
  expect notice(tab) == ["Anna: {one_void}", "Ben: New: Move 6."]
  expect lots_in(tab) == ["Anna", "Ben 6:3 | 2:7 3:8 4:10 5:13"]
  copy_for(tab, "Ben")
  expect notice(tab) == ["Anna: {one_void}"]
  last = copy_for(tab, "Anna")
  expect last.starts_with(one_void) and moves_on(last).is_empty() and notice(tab).is_empty()
}

test "a giving fixes the sharing, and can be undone until the job is on a sheet" {
  tab = with_anna_and_ben(open_tab("/"))
  give_job(tab, "No. 3 Pänz vum Veedel", "Ben")
  tab.click("Undo")
  expect lots_in(tab) == ["Anna 1:3", "Ben 2:7 3:8 4:10 5:13"]
  give_job(tab, "No. 7 Decke Trumm", "Anna")
  add_runner(tab, "Cleo")
  expect lots_in(tab) == ["Anna 1:3 | 2:7 3:8 4:10 5:13", "Ben", "Cleo"]
  copy_for(tab, "Anna")
  for _ in 0..2 { tab.click("Undo") }
  expect lots_in(tab) == ["Anna 1:3 | 2:7 3:8 4:10 5:13", "Ben"] and notice(tab).is_empty()
}

test "a move that one runner has made isn't printed for another who gets its job" {
  tab = open_with_both_sheets_out()
  for number in 1..=2 { tab.click("Move {number} is done") }
  give_job(tab, "No. 7 Decke Trumm", "Anna")
  expect lots_in(tab) == ["Anna 1:3 | 2:7 6:8 7:10 8:13", "Ben"]
  tab.set_printing(true)
  expect ["Pänz vum Veedel", "Decke Trumm"].filter(
    name => tab.is_visible(css(".slip .name", text: name))
  ) == ["Pänz vum Veedel"]
}

test "a job that's all another runner's work leaves no trace on paper" {
  tab = open_with_both_sheets_out()
  tab.click("Move 1 is done")
  give_job(tab, "No. 3 Pänz vum Veedel", "Ben")
  expect tab.is_visible("A job of 1 move") and notice(tab).is_empty()
  tab.set_printing(true)
  expect tab.is_visible("A job of 4 moves") and not tab.is_visible("A job of 1 move")
}

test "a removed runner's slips are void until he has had a last sheet that says so" {
  tab = open_with_both_sheets_out()
  remove_runner(tab, "Anna")
  if each(false, true) { tab.reload() }
  expect notice(tab) == ["Ben: New: Move 6.", "Anna (removed): {one_void}"]
  expect lots_in(tab) == ["Ben 6:3 | 2:7 3:8 4:10 5:13", "Anna (removed)"]
  message = copy_for(tab, "Ben")
  expect message.lines().filter(line => line.starts_with("—"))
    == ["——— A job of 1 move ———", "——— A job of 4 moves ———"]
  expect notice(tab) == ["Anna (removed): {one_void}"]
  last = copy_for(tab, "Anna (removed)")
  expect last.starts_with(one_void) and last.ends_with("no moves are left for Anna")
  expect notice(tab).is_empty()
  expect lots_in(tab) == ["Ben 6:3 | 2:7 3:8 4:10 5:13", "Anna (removed)"]
  go_to(tab, "Decide")
  expect lots_in(tab) == ["Ben 6:3 | 2:7 3:8 4:10 5:13"]
}

test "a runner who's removed goes by his latest name, and Undo makes his sheet good again" {
  tab = open_with_both_sheets_out()
  rename_runner(tab, "Anna", "Anne")
  remove_runner(tab, "Anne")
  expect notice(tab)[1] == "Anne (removed): {one_void}"
  tab.click("Undo")
  expect tab.count(css(".outdated")) == 0
}

test "a runner who's added after another was undone doesn't pass for him" {
  tab = open_with_both_sheets_out()
  tab.click("Undo")
  add_runner(tab, "Cleo")
  expect lots_in(tab) == ["Anna 1:3 | 6:7 7:8 8:10 9:13", "Cleo", "Ben (removed)"]
}

test "a latecomer who passes over whole jobs voids nothing" {
  tab = with_anna_and_ben(open_with(walkers([1, 3, 4, 6, 5, 7, 8, 10, 9, 11, 12])))
  expect lots_in(tab) == ["Anna 1:5", "Ben 2:9"]
  print(tab)
  tap_in(tab, 2)
  expect notice(tab) == ["Anna: New: Move 3."] and lots_in(tab) == ["Anna 3:2 | 1:5", "Ben 2:9"]
  expect tab.texts(css(".go"))[0].starts_with("Take them forward past 10 groups")
  for number in [2, 3, 1] { tab.click("Move {number} is done") }
  expect drawn_street(tab) == "1 2 3 4 5 6 7 8 9 10 11 12"
}

test "a latecomer who joins two jobs takes one from its runner, until that's undone" {
  tab = with_anna_and_ben(open_with(walkers([2, 1, 4, 5, 6, 8, 7])))
  expect lots_in(tab) == ["Anna 1:1", "Ben 2:7"]
  print(tab)
  tap_in(tab, 3)
  expect lots_in(tab) == ["Anna 1:1 3:3 4:7", "Ben"]
  expect notice(tab) == [
    "Anna: New: Move 3, Move 4.",
    "Ben: Void, and not to be made: Move 2 (No. 7 Walking group 7).",
  ]
  tab.click("Undo")
  expect lots_in(tab) == ["Anna 1:1", "Ben 2:7"] and tab.count(css(".outdated")) == 0
}

test "the jobs are dealt again for each new runner, and one who has none gets no page" {
  tab = open_with(walkers([2, 1, 3, 5, 4, 6, 10, 11, 12, 13, 7, 8, 9, 14, 16, 15, 17, 20, 19, 18]))
  add_runner(tab, "Ben")
  expect lots_in(tab) == ["Runner 1 1:1 | 2:4 | 3:7 4:8 5:9", "Ben 6:15 | 7:18 8:19"]
  add_runner(tab, "Cleo")
  three = lots_in(tab)
  expect three == ["Runner 1 1:1 | 2:4", "Ben 3:7 4:8 5:9", "Cleo 6:15 | 7:18 8:19"]
  add_runner(tab, "Dirk")
  expect lots_in(tab) == three + ["Dirk"]
  tab.set_printing(true)
  expect ["Runner 1", "Ben", "Cleo", "Dirk"].filter(name => tab.is_visible(css("h3", text: name)))
    == ["Runner 1", "Ben", "Cleo"]
  tab.set_printing(false)
  expect notice(tab).is_empty()
  remove_runner(tab, "Runner 1")
  expect notice(tab).size == 2 and lots_in(tab)[0] == "Ben 9:1 | 10:4 | 3:7 4:8 5:9"
}

test "moves that cross are one runner's, and are ticked off in order" {
  tab = with_anna_and_ben(open_with(walkers([2, 6, 3, 1, 4, 5, 7])))
  expect lots_in(tab) == ["Anna 1:1 2:6", "Ben"]
  expect tab.is_disabled("Move 2 is done") and not tab.is_disabled("Move 1 is done")
}

test "a removed runner gets a printed page too, though printing has ended his notice" {
  tab = open_with_both_sheets_out()
  remove_runner(tab, "Anna")
  print(tab)
  expect notice(tab).is_empty() and tab.is_visible("Copy as a message to Anna (removed)")
  tab.set_printing(true)
  page = tab.texts(css(".page"))[1]
  expect page.contains(one_void) and page.contains("Anna (removed)")
}

test "twelve runners with long names fit a phone" {
  set_time_limit(2m)
  tab = open_with_both_sheets_out()
  tab.resize(360, 740)
  rename_runner(tab, "Ben", "Rosenmontagszugleitungsassistentin".repeat(2))
  for number in 3..=12 { add_runner(tab, "Runner {number}") }
  remove_runner(tab, "Anna")
  expect notice(tab).size == 2 and not tab.overflows_horizontally(css("html"))
  tab.click("Give the job of No. 7 Decke Trumm to…")
  expect not tab.overflows_horizontally(css("html"))
    and tab.bounding_box(css("[role=menu]")).width <= 360.0
}

test "two tabs can tick off different runners' jobs and send their sheets" {
  one = with_anna_and_ben(open_tab("/"))
  other = open_tab("/")
  copy_for(one, "Ben")
  copy_for(other, "Anna")
  one.click("Move 2 is done")
  other.click("Move 1 is done")
  one.click("Move 3 is done")
  for tab in [one, other] {
    expect drawn_street(tab) == "1 2 3 4 5 6 7 8 9 11 14 13 10 15 16" and notice(tab).is_empty()
  }
}

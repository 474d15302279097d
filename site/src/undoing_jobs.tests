// Undo and Redo can't call a sheet back, so they leave each job with the runner who was sent it.
import random { Rng }
import test_tabs { BrowserTab, css, open_tab }
import ./helpers { walkers }
import ./mornings { shuffled_walkers }
import ./moves { Id, places_in }
import ./page_helpers {
  accept, add_runner, click_if_offered, copy_for, copy_if_offered, give_job, go_to, has_job,
  lots_in, notice, open_with, remove_runner, saved_in, toggle_move,
}
import ./parade { Parade }

with test_tabs

const all_with_first = "Runner 1 1:3 | 2:7 3:8 4:10 5:13"

fn open_with_ben() -> BrowserTab {
  tab = open_tab("/")
  add_runner(tab, "Ben")
  tab
}

test "undoing a giving leaves the job with the runner who has its sheet, whatever is ticked off" {
  tab = open_with_ben()
  ticks = each(0..=4)
  for number in 2..2 + ticks { tab.click("Move {number} is done") }
  give_job(tab, "No. 7 Decke Trumm", "Runner 1")
  copy_for(tab, "Runner 1")
  tab.click("Undo")
  expect lots_in(tab) == [all_with_first, "Ben"] and notice(tab).is_empty()
  expect tab.count(css(".slip.done")) == ticks
}

test "Ctrl+Z ends the notice that a giving raised, and Ctrl+Shift+Z brings it back" {
  tab = open_tab("/")
  copy_for(tab, "Runner 1")
  add_runner(tab, "Ben")
  give_job(tab, "No. 3 Pänz vum Veedel", "Ben")
  raised: List<Text> = [
    "The runners' sheets are out of date. Runner 1: Void, and not to be made: Move 1 (No. 3 Pänz vum Veedel). Ben: New: Move 6.",
  ]
  expect tab.texts(css(".outdated")) == raised
  tab.press("ctrl+z")
  expect tab.count(css(".outdated")) == 0 and lots_in(tab) == [all_with_first, "Ben"]
  tab.press("ctrl+shift+z")
  expect tab.texts(css(".outdated")) == raised
}

test "undoing another runner's removal leaves the job with the runner who has its sheet" {
  tab = open_with_ben()
  copy_for(tab, "Runner 1")
  tab.click("Move 2 is done")
  remove_runner(tab, "Ben")
  copy_for(tab, "Runner 1")
  tab.click("Undo")
  expect lots_in(tab) == [all_with_first, "Ben"] and notice(tab).is_empty()
  expect tab.texts(css(".done .stub")) == ["Move 2"]
}

test "redoing a giving leaves the job with the runner who has its sheet" {
  tab = open_with_ben()
  tab.click("Move 2 is done")
  give_job(tab, "No. 7 Decke Trumm", "Runner 1")
  tab.click("Undo")
  for name in ["Runner 1", "Ben"] { copy_for(tab, name) }
  tab.click("Redo")
  expect lots_in(tab) == ["Runner 1 1:3", "Ben 2:7 3:8 4:10 5:13"] and notice(tab).is_empty()
  expect tab.texts(css(".done .stub")) == ["Move 2"]
}

test "a runner keeps his job when Undo brings back a plan that still has its ticked move" {
  tab = open_with_ben()
  for name in ["Runner 1", "Ben"] { copy_for(tab, name) }
  tab.click("Move 2 is done")
  accept(tab, "Pänz vum Veedel")
  give_job(tab, "No. 8 Lappeclowns", "Runner 1")
  for name in ["Runner 1", "Ben"] { copy_for(tab, name) }
  for _ in 0..2 { tab.click("Undo") }
  expect lots_in(tab) == ["Runner 1 9:3 | 2:7 6:8 7:10 8:13", "Ben"]
  expect notice(tab) == ["Runner 1: New: Move 9."]
  tab.click("Undo")
  expect lots_in(tab) == ["Runner 1 9:3 | 10:7 11:8 12:10 13:13", "Ben"]
}

test "a sheet that only had part of a job doesn't take it from the runner who had it all" {
  tab = open_with(walkers([2, 1, 4, 5, 6, 8, 7]))
  add_runner(tab, "Ben")
  go_to(tab, "Lineup")
  tab.click("Tap in No. 3 Walking group 3")
  copy_for(tab, "Runner 1")
  tab.click("Undo")
  give_job(tab, "No. 7 Walking group 7", "Ben")
  go_to(tab, "Lineup")
  tab.click("Tap in No. 3 Walking group 3")
  tab.click("Undo")
  copy_for(tab, "Ben")
  tab.click("Redo")
  expect lots_in(tab) == ["Runner 1 1:1 2:3 3:7", "Ben"]
}

test "a job that another runner has finished is on no sheet, so Undo gives it back" {
  tab = open_with_ben()
  for name in ["Runner 1", "Ben"] { copy_for(tab, name) }
  tab.click("Move 1 is done")
  give_job(tab, "No. 3 Pänz vum Veedel", "Ben")
  copy_for(tab, "Ben")
  for _ in 0..2 { tab.click("Undo") }
  expect lots_in(tab) == ["Runner 1 1:3", "Ben 2:7 3:8 4:10 5:13"] and notice(tab).is_empty()
}

// The groups that each runner was told to move, and those that had been moved by then.
data Sent { groups: Map<Text, List<Id>>, moved: List<Id> }

fn moved_in(morning: Parade) -> List<Id> {
  (morning.made_earlier + morning.made.values()).filter_map(tick => tick.slip?.move.group)
}

fn send_all(tab: BrowserTab) -> Sent {
  morning = saved_in(tab)
  var groups = Map<Text, List<Id>>()
  for runner in morning.crew.runners {
    message = copy_if_offered(tab, runner.name) else continue
    headings = message.lines().filter(line => line.starts_with("Move "))
    groups[runner.name] =
      morning.start.filter(id => headings.any(it => it.ends_with(morning.printed.label(id))))
  }

  Sent { groups, moved: moved_in(morning) }
}

// A job is the one that a runner was sent if it differs only in what's ticked off, then or now. He
// does lose it if Redo removes him.
fn expect_jobs_kept(tab: BrowserTab, sent: Sent) {
  morning = saved_in(tab)
  for runner in morning.crew.runners {
    his = sent.groups.get(runner.name) else continue
    for job in morning.movers(morning.settlement()) {
      left = job.filter(id => not moved_in(morning).has(id))
      if left.any(id => his.has(id)) and left.all(id => his.has(id) or sent.moved.has(id)) {
        expect has_job(tab, morning, runner.name, job[0])
      }
    }
  }
}

// Most changes are to the longest job, so that several of them meet there.
fn change_something(tab: BrowserTab, edit rng: Rng) {
  morning = saved_in(tab)
  settled = morning.settlement()
  jobs = morning.jobs(settled)
  next = places_in(jobs).filter(at => morning.can_tick(jobs, at))
  at = next.max_by(it => jobs.count(job => job == jobs[it])) else return
  runner = rng.sample(morning.crew.runners, 1)[0]
  go_to(tab, "Runners")
  match rng.below(9) {
    0..=2 => toggle_move(tab, morning, at)
    3 | 4 => accept(tab, morning.printed.group(settled.moves[rng.sample(next, 1)[0]].group).name)
    5 if morning.crew.runners.size > 1 => remove_runner(tab, runner.name)
    else => {
      first = morning.movers(settled)[jobs[at]][0]
      if not has_job(tab, morning, runner.name, first) {
        give_job(tab, morning.printed.label(first), runner.name)
      }
    }
  }
}

test "no Undo or Redo takes a job from a runner who was sent it since" {
  set_time_limit(5m)
  var rng = random.new(each(0..16))
  var start = shuffled_walkers(edit rng)
  while not start.movers(start.settlement()).any(job => job.size > 3) {
    start = shuffled_walkers(edit rng)
  }

  for name in ["Ben", "Cleo"] { start.crew.add(name) }
  tab = open_with(start)
  if rng.chance(0.7) { _ = send_all(tab) }
  for _ in 0..6 { change_something(tab, edit rng) }
  for button in ["Undo", "Redo"] {
    sent = send_all(tab)
    while click_if_offered(tab, "Runners", button) { expect_jobs_kept(tab, sent) }
  }
}

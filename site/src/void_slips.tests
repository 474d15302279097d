// A print may be canceled, and a copy overwritten, so a runner's next sheet has to tell him again.
import random { Rng }
import test_tabs { BrowserTab, css, open_tab }
import ./mornings { shuffled_walkers }
import ./page_helpers {
  accept, add_runner, click_if_offered, copy_for, give_any_job, give_job, go_to, lots_in, notice,
  one_void, open_with, print, remove_runner, rename_runner, saved_in, take_sample, toggle_move,
}

with test_tabs

const all_void = "Void, and not to be made: Move 1 (No. 3 Pänz vum Veedel), Move 2 (No. 7 Decke Trumm), Move 3 (No. 8 Lappeclowns), Move 4 (No. 10 Rheinmatrosen), Move 5 (No. 13 Heinzelmännche)."

// The sample, where Runner 1 holds a slip for No. 3, which has been accepted since.
fn open_with_one_void() -> BrowserTab {
  tab = open_tab("/")
  copy_for(tab, "Runner 1")
  add_runner(tab, "Ben")
  accept(tab, "Pänz vum Veedel")
  tab
}

fn copied_void(tab: BrowserTab, name: Str) -> List<Text> {
  copy_for(tab, name).lines().filter(line => line.starts_with("Void")).map(line => Text(line))
}

test "printing again names the earlier void slips with the newer ones" {
  tab = open_with_one_void()
  print(tab)
  give_job(tab, "No. 7 Decke Trumm", "Ben")
  print(tab)
  expect tab.count(css(".outdated")) == 0 and lots_in(tab) == ["Runner 1", "Ben 6:7 7:8 8:10 9:13"]
  tab.set_printing(true)
  expect tab.texts(css(".page .void")) == [all_void]
  expect tab.texts(css(".page h3")) == ["Runner 1", "Ben"]
  tab.set_printing(false)
  expect copy_for(tab, "Runner 1").starts_with(all_void)
}

test "each copy and print names a void slip, until the marshal leaves the tab or reloads" {
  tab = open_tab("/")
  copy_for(tab, "Runner 1")
  accept(tab, "Pänz vum Veedel")
  for _ in 0..2 {
    expect copied_void(tab, "Runner 1") == [one_void] and notice(tab).is_empty()
  }

  tab.set_printing(true)
  expect tab.texts(css(".page .void")) == [one_void]
  tab.set_printing(false)
  if each(true, false) { go_to(tab, "Decide") } else { tab.reload() }
  expect copied_void(tab, "Runner 1").is_empty()
}

test "a sheet names its void slips in order of number, and not as they were listed" {
  tab = open_with_one_void()
  copy_for(tab, "Runner 1")
  go_to(tab, "Decide")
  tab.click("Reopen Pänz vum Veedel")
  copy_for(tab, "Runner 1")
  expect lots_in(tab) == ["Runner 1 6:3 | 2:7 3:8 4:10 5:13", "Ben"]
  remove_runner(tab, "Runner 1")
  expect copied_void(tab, "Runner 1 (removed)") == [
    "Void, and not to be made: Move 2 (No. 7 Decke Trumm), Move 3 (No. 8 Lappeclowns), Move 4 (No. 10 Rheinmatrosen), Move 5 (No. 13 Heinzelmännche), Move 6 (No. 3 Pänz vum Veedel).",
  ]
}

test "a removed runner's last sheet can be copied again, under his latest name" {
  tab = open_with_one_void()
  give_job(tab, "No. 7 Decke Trumm", "Ben")
  copy_for(tab, "Runner 1")
  rename_runner(tab, "Runner 1", "Anna")
  remove_runner(tab, "Anna")
  for _ in 0..2 { expect copied_void(tab, "Anna (removed)") == [all_void] }
  go_to(tab, "Decide")
  expect lots_in(tab) == ["Ben 6:7 7:8 8:10 9:13"]
}

test "void slips stay with their own parade, if another comes and goes during the visit" {
  tab = open_with_one_void()
  copy_for(tab, "Runner 1")
  other = open_tab("/")
  take_sample(other)
  expect copied_void(tab, "Runner 1").is_empty()
  other.click("Bring it back")
  expect copied_void(tab, "Runner 1") == [one_void]
}

// The numbers of the slips that this text calls void, as it gives them.
fn void_in(text: Str) -> List<Int> {
  named = (text.cut_text("Void, and not to be made: ").1 else return []).cut_text(").").0
  named.split_text("Move ").list().filter_map(it => it.cut(' ').0.to_int())
}

// What the sheets of this visit have called void, by the name of their runner.
type Told = Map<Text, List<Int>>

// Each runner's next sheet has to name what his earlier ones did, and what the notice adds.
fn void_due(tab: BrowserTab, told: Told) -> Told {
  var due = told
  for part in notice(tab) {
    name = Text(part.cut(':').0.replace(" (removed)", ""))
    due[name] = Set.of((told.get(name) else []) + void_in(part)).keys().sorted()
  }

  due.retain((_, numbers) => not numbers.is_empty())
  due
}

fn print_all(tab: BrowserTab, edit told: Told) {
  told = void_due(tab, told)
  tab.set_printing(true)
  (names, pages) = (tab.texts(css(".page h3")), tab.texts(css(".page")))
  var printed: Told = Map()
  for at, name in names { printed[name.replace(" (removed)", "")] = void_in(pages[at]) }
  printed.retain((_, numbers) => not numbers.is_empty())
  expect printed == told
  tab.set_printing(false)
}

fn copy_any(tab: BrowserTab, edit told: Told, edit rng: Rng) {
  due = void_due(tab, told)
  labels = tab.texts(css(".runner h3"))
  for name, _ in due { expect labels.has(name) or labels.has("{name} (removed)") }
  label = rng.sample(labels, 1)[0]
  name = label.replace(" (removed)", "")
  numbers = due.get(name) else []
  if numbers.is_empty() and not tab.is_visible("Copy as a message to {label}") { return }
  expect void_in(copy_for(tab, label)) == numbers
  told[name] = numbers
}

test "in one visit, each sheet names just the earlier ones' void slips and the newer ones" {
  set_time_limit(5m)
  var rng = random.new(each(0..4)), told: Told = Map()
  var start = shuffled_walkers(edit rng)
  for name in ["Ben", "Cleo"] { start.crew.add(name) }
  tab = open_with(start)
  go_to(tab, "Runners")
  print_all(tab, edit told)
  for turn in 0..30 {
    morning = saved_in(tab)
    match rng.below(20) {
      0..=4 => copy_any(tab, edit told, edit rng)
      5..=7 => print_all(tab, edit told)
      8..=12 => give_any_job(tab, morning, edit rng)
      13 | 14 => click_if_offered(tab, "Runners", "Undo")
      15 => click_if_offered(tab, "Runners", "Redo")
      16 => add_runner(tab, "Helper {turn}")
      17 => if morning.crew.runners.size > 1 {
        remove_runner(tab, rng.sample(morning.crew.runners, 1)[0].name)
      }
      18 => toggle_move(tab, morning, 0)
      else => {
        for step in ["Decide", "Runners"] { go_to(tab, step) }
        told.clear()
      }
    }
  }

  print_all(tab, edit told)
}

// A print may be canceled, and a copy overwritten, so a runner's next sheet has to tell him again.
import test_tabs { BrowserTab, css, open_tab }
import ./page_helpers {
  accept, add_runner, copy_for, give_job, go_to, lots_in, notice, print, remove_runner,
  rename_runner,
}

with test_tabs

const one_void = "Void, and not to be made: Move 1 (No. 3 Pänz vum Veedel)."
const all_void = "Void, and not to be made: Move 1 (No. 3 Pänz vum Veedel), Move 2 (No. 7 Decke Trumm), Move 3 (No. 8 Lappeclowns), Move 4 (No. 10 Rheinmatrosen), Move 5 (No. 13 Heinzelmännche)."

// The sample, where Runner 1 holds a slip for No. 3, which has been accepted since.
fn open_with_one_void() -> BrowserTab {
  tab = open_tab("/")
  copy_for(tab, "Runner 1")
  add_runner(tab, "Ben")
  accept(tab, "Pänz vum Veedel")
  tab
}

fn copied_void(tab: BrowserTab, name: Str) -> List<Text> {
  copy_for(tab, name).lines().filter(line => line.starts_with("Void")).map(line => Text(line))
}

test "printing again names the earlier void slips with the newer ones" {
  tab = open_with_one_void()
  print(tab)
  give_job(tab, "No. 7 Decke Trumm", "Ben")
  print(tab)
  expect tab.count(css(".outdated")) == 0 and lots_in(tab) == ["Runner 1", "Ben 6:7 7:8 8:10 9:13"]
  tab.set_printing(true)
  expect tab.texts(css(".page .void")) == [all_void]
  expect tab.texts(css(".page h3")) == ["Runner 1", "Ben"]
  tab.set_printing(false)
  expect copy_for(tab, "Runner 1").starts_with(all_void)
}

test "each copy and print names a void slip, until the marshal leaves the tab or reloads" {
  tab = open_tab("/")
  copy_for(tab, "Runner 1")
  accept(tab, "Pänz vum Veedel")
  for _ in 0..2 {
    expect copied_void(tab, "Runner 1") == [one_void] and notice(tab).is_empty()
  }

  tab.set_printing(true)
  expect tab.texts(css(".page .void")) == [one_void]
  tab.set_printing(false)
  if each(true, false) { go_to(tab, "Decide") } else { tab.reload() }
  expect copied_void(tab, "Runner 1").is_empty()
}

test "a sheet names its void slips in order of number, and not as they were listed" {
  tab = open_with_one_void()
  copy_for(tab, "Runner 1")
  go_to(tab, "Decide")
  tab.click("Reopen Pänz vum Veedel")
  copy_for(tab, "Runner 1")
  expect lots_in(tab) == ["Runner 1 6:3 | 2:7 3:8 4:10 5:13", "Ben"]
  remove_runner(tab, "Runner 1")
  expect copied_void(tab, "Runner 1 (removed)") == [
    "Void, and not to be made: Move 2 (No. 7 Decke Trumm), Move 3 (No. 8 Lappeclowns), Move 4 (No. 10 Rheinmatrosen), Move 5 (No. 13 Heinzelmännche), Move 6 (No. 3 Pänz vum Veedel).",
  ]
}

test "a removed runner's last sheet can be copied again, under his latest name" {
  tab = open_with_one_void()
  give_job(tab, "No. 7 Decke Trumm", "Ben")
  copy_for(tab, "Runner 1")
  rename_runner(tab, "Runner 1", "Anna")
  remove_runner(tab, "Anna")
  for _ in 0..2 { expect copied_void(tab, "Anna (removed)") == [all_void] }
  go_to(tab, "Decide")
  expect lots_in(tab) == ["Ben 6:7 7:8 8:10 9:13"]
}

test "void slips stay with their own parade, if another comes and goes during the visit" {
  tab = open_with_one_void()
  copy_for(tab, "Runner 1")
  other = open_tab("/")
  go_to(other, "Program")
  other.click("New parade…")
  other.click("Use the sample")
  expect copied_void(tab, "Runner 1").is_empty()
  other.click("Bring it back")
  expect copied_void(tab, "Runner 1") == [one_void]
}

// What the page does once its sheets are in other people's hands.
import json
import test_tabs { BrowserTab, css, open_tab }
import ./desk { Step }
import ./helpers { parade_of }
import ./ledger { Ledger }
import ./page_helpers {
  accept, add_late_entry, copy_for, copy_list, copy_program, go_to, has_list_notice, lots_in,
  open_with, print, take_sample,
}
import ./sample

with test_tabs

fn tick(tab: BrowserTab, number: Int) {
  go_to(tab, "Runners")
  tab.click("Move {number} is done")
}

// What every tab says of the runners' sheet, after the heading. It's empty if there's no notice.
fn notice_everywhere(tab: BrowserTab) -> Text {
  notices = Step.all.map(step => {
    go_to(tab, step.title)
    tab.texts(css(".outdated.runners")).join("")
  })

  expect notices.all(notice => notice == notices[0])
  notices[0].replace("The runners' sheet is out of date. Runner 1: ", "")
}

fn has_list_notice_everywhere(tab: BrowserTab) -> Bool {
  shown = Step.all.map(step => {
    go_to(tab, step.title)
    has_list_notice(tab)
  })

  expect shown.all(it => it == shown[0])
  shown[0]
}

fn open_handed_out() -> BrowserTab {
  tab = open_tab("/")
  copy_for(tab, "Runner 1")
  copy_list(tab)
  tab
}

fn open_with_ship_accepted() -> BrowserTab {
  tab = open_handed_out()
  tick(tab, 1)
  accept(tab, "Narrenschiff")
  tab
}

const two_to_five_void = "Void, and not to be made: Move 2 (No. 7 Decke Trumm), Move 3 (No. 8 Lappeclowns), Move 4 (No. 10 Rheinmatrosen), Move 5 (No. 13 Heinzelmännche)."

test "a new plan doesn't give a number that's on the runners' sheet to another group" {
  tab = open_with_ship_accepted()
  if each(false, true) { tab.reload() }
  expect notice_everywhere(tab) == "{two_to_five_void} New: Move 6, Move 7."
  expect has_list_notice_everywhere(tab) and lots_in(tab) == ["Runner 1 6:10 7:13"]
  expect tab.texts(css(".go")) == [
    "Take them forward past 5 groups, to directly behind No. 9 Narrenschiff.",
    "Take them forward past 1 group, to directly behind No. 11 Samba am Rhing.",
  ]
}

test "the next sheet begins with the void slips, and Undo doesn't take it back" {
  tab = open_with_ship_accepted()
  message = copy_for(tab, "Runner 1")
  expect message.starts_with("{two_to_five_void}\n\nDRAFT, with 2 moves")
  expect message.lines().filter(line => line.starts_with("Move "))
    == ["Move 6: No. 10 Rheinmatrosen", "Move 7: No. 13 Heinzelmännche"]
  expect notice_everywhere(tab) == "" and has_list_notice_everywhere(tab)
  tab.click("Undo")
  expect notice_everywhere(tab)
    == "Void, and not to be made: Move 6 (No. 10 Rheinmatrosen), Move 7 (No. 13 Heinzelmännche). New: Move 8, Move 9, Move 10, Move 11."
  expect not has_list_notice_everywhere(tab)
    and lots_in(tab) == ["Runner 1 1:3 | 8:7 9:8 10:10 11:13"]
}

test "the notices end when the plan returns to what was handed out" {
  tab = open_handed_out()
  accept(tab, "Pänz vum Veedel")
  expect notice_everywhere(tab) == "Void, and not to be made: Move 1 (No. 3 Pänz vum Veedel)."
  expect has_list_notice_everywhere(tab) and lots_in(tab) == ["Runner 1 2:7 3:8 4:10 5:13"]
  go_to(tab, "Decide")
  tab.click("Reopen Pänz vum Veedel")
  expect tab.count(css(".outdated")) == 0 and lots_in(tab) == ["Runner 1 1:3 | 2:7 3:8 4:10 5:13"]
}

test "a latecomer leaves the moves before its own as they were" {
  tab = open_handed_out()
  tick(tab, 1)
  go_to(tab, "Lineup")
  tab.click("Tap in No. 12 Kegelclub Alle Nüng")
  expect notice_everywhere(tab)
    == "Void, and not to be made: Move 5 (No. 13 Heinzelmännche). New: Move 6, Move 7."
  expect has_list_notice_everywhere(tab) and lots_in(tab) == ["Runner 1 2:7 3:8 4:10 6:12 7:13"]
  expect tab.texts(css(".go"))[3].ends_with("behind No. 11 Samba am Rhing.")
  expect tab.texts(css(".go"))[4].ends_with("behind No. 12 Kegelclub Alle Nüng.")
}

test "ordering, ticking and mending raise no notice, and nor does bringing the street back" {
  tab = open_handed_out()
  tab.click("Order all undecided moves")
  for number in 1..=2 { tick(tab, number) }

  go_to(tab, "Program")
  tab.click("Edit Lappeclowns")
  tab.type("Name", "Lappenclowns")
  tab.type("What the announcer says", "Patches!")
  tab.click("Save")
  expect tab.count(css(".outdated")) == 0
  go_to(tab, "Lineup")
  tab.click("Clear the street")
  tab.reload()
  expect notice_everywhere(tab)
    .starts_with("Void, and not to be made: Move 3 (No. 8 Lappeclowns), ")
  tab.click("Bring it back")
  expect tab.count(css(".outdated")) == 0 and lots_in(tab) == ["Runner 1 1:3 | 2:7 3:8 4:10 5:13"]
  expect tab.texts(css(".done .stub")) == ["Move 1", "Move 2"]
  go_to(tab, "Decide")
  expect tab.texts(css(".ordered .verdict")).size == 3
}

test "a message that names the void slips can be copied when no move is left" {
  tab = open_with(parade_of("WBWW", [1, 3, 2, 4]))
  copy_for(tab, "Runner 1")
  accept(tab, "Walking group 3")
  void = "Void, and not to be made: Move 1 (No. 3 Walking group 3)."
  expect notice_everywhere(tab) == void and tab.count(css(".outdated")) == 1
  expect copy_for(tab, "Runner 1") == "{void}\n\nTest parade: no moves are left for Runner 1"
  expect notice_everywhere(tab) == ""
}

test "a sheet that's handed out after the street is cleared still counts once it's brought back" {
  tab = open_handed_out()
  go_to(tab, "Lineup")
  tab.click("Clear the street")
  expect copy_for(tab, "Runner 1").starts_with("Void, and not to be made: Move 1 (No. 3 ")
  tab.click("Bring it back")
  expect notice_everywhere(tab) == "New: Move 6, Move 7, Move 8, Move 9, Move 10."
}

test "a new parade starts afresh, and the old one comes back with what was handed out" {
  tab = open_with_ship_accepted()
  take_sample(tab)
  expect tab.count(css(".outdated")) == 0 and lots_in(tab) == ["Runner 1 1:3 | 2:7 3:8 4:10 5:13"]
  copy_for(tab, "Runner 1")
  if each(false, true) {
    tab.click("Undo")
  } else {
    // The first parade is two back by now, and Undo makes it the one that's kept again.
    tab.reload()
    take_sample(tab)
    tab.click("Undo")
    tab.click("Bring it back")
  }

  expect notice_everywhere(tab) == "{two_to_five_void} New: Move 6, Move 7."
  expect has_list_notice_everywhere(tab)
}

test "a void slip is still named once its group has been deleted" {
  tab = open_handed_out()
  go_to(tab, "Program")
  tab.click("Edit Pänz vum Veedel")
  tab.click("Delete")
  expect notice_everywhere(tab)
    == "Void, and not to be made: Move 1 (No. 3 Pänz vum Veedel). Groups were renumbered."
}

test "two tabs that both hand out sheets share one run of numbers" {
  (one, other) = (open_with_ship_accepted(), open_tab("/"))
  copy_for(other, "Runner 1")
  expect notice_everywhere(one) == ""
  one.click("Undo")
  expect copy_for(other, "Runner 1").lines()[0] == two_to_five_void.replace(
    ").",
    "), Move 6 (No. 10 Rheinmatrosen), Move 7 (No. 13 Heinzelmännche).",
  )
  expect lots_in(one) == ["Runner 1 1:3 | 8:7 9:8 10:10 11:13"] and notice_everywhere(one) == ""
}

test "handing out the announcer's list again ends its notice, and not the runners'" {
  tab = open_with_ship_accepted()
  copy_list(tab)
  expect not has_list_notice_everywhere(tab) and notice_everywhere(tab) != ""
}

test "copying the program hands nothing out" {
  tab = open_tab("/")
  copy_program(tab)
  accept(tab, "Narrenschiff")
  expect tab.count(css(".outdated")) == 0 and lots_in(tab) == ["Runner 1 1:3 | 2:10 3:13"]
}

test "printing hands a sheet out, from the button or from the browser's menu" {
  tab = open_tab("/")
  uses_button = each(true, false)
  for step in ["Runners", "Announcer"] {
    go_to(tab, step)
    if uses_button {
      tab.click("Print")
    } else {
      tab.set_printing(true)
      tab.set_printing(false)
    }
  }

  accept(tab, "Pänz vum Veedel")
  expect tab.count(css(".outdated")) == 2
}

test "a printed sheet begins with the void slips, though printing has ended the notice" {
  tab = open_with_ship_accepted()
  go_to(tab, "Runners")
  if each(true, false) { tab.click("Print") }
  expect not tab.is_visible(css(".void"))
  tab.set_printing(true)
  expect tab.texts(css("main"))[0].starts_with(two_to_five_void)
  expect not tab.is_visible(css(".outdated"))
  tab.set_printing(false)
  expect notice_everywhere(tab) == "" and has_list_notice_everywhere(tab)
}

test "the void slips can be printed when nobody is on the street" {
  tab = open_handed_out()
  go_to(tab, "Lineup")
  tab.click("Clear the street")
  print(tab)
  tab.set_printing(true)
  expect tab.texts(css("main"))[0].starts_with("Void, and not to be made: Move 1 (No. 3 ")
}

test "printing another tab hands nothing out" {
  tab = open_with_ship_accepted()
  tab.set_printing(true)
  tab.set_printing(false)
  expect tab.count(css(".outdated")) == 2
}

test "a group that's added in another's place doesn't pass for it on the sheets" {
  tab = open_with(parade_of("WBF", [2, 3, 1]))
  add_late_entry(tab, "Dudelsäck")
  copy_for(tab, "Runner 1")
  copy_list(tab)
  if each("undone", "deleted") == "undone" {
    tab.click("Undo")
  } else {
    go_to(tab, "Program")
    tab.click("Edit Dudelsäck")
    tab.click("Delete")
  }

  tab.reload()
  add_late_entry(tab, "Pfeifer")
  expect has_list_notice_everywhere(tab) and lots_in(tab) == ["Runner 1 2:1"]
  expect tab.texts(css(".find")) == ["Find them between No. 3 Float 3 and Pfeifer."]
}

test "a hundred void slips are all named, and leave room for the page on a phone" {
  set_time_limit(2m)
  street = List.filled_by(200, at => (Int(at) ^ 1) + 1)
  tab = open_with(parade_of("BWWFWWWXWW".repeat(20), street))
  tab.resize(360, 740)
  copy_for(tab, "Runner 1")
  copy_list(tab)
  go_to(tab, "Lineup")
  tab.click("Clear the street")
  expect tab.texts(css(".outdated.runners"))[0].split_text(" (No. ").list().size == 101
  expect tab.bounding_box(css(".outdated.runners")).height < 200.0
  expect not tab.overflows_horizontally(css("html"))
}

test "a tab that has missed another's sheet doesn't copy its numbers again" {
  tab = open_tab("/")
  accept(tab, "Narrenschiff")
  go_to(tab, "Runners")
  var ledger = Ledger()
  ledger.hand_out_sheet(sample.morning(), sample.morning().settlement(), 1)
  tab.store(:unsent, "ledgers", json.encode(Map.of([ledger], it => (0, it))), is_heard: false)
  expect copy_for(tab, "Runner 1").contains("Move 6: No. 10 Rheinmatrosen")
}

test "a record of sheets that's cut short is dropped without a warning, and the ticks are kept" {
  tab = open_tab("/")
  copy_for(tab, "Runner 1")
  tick(tab, 1)
  record = tab.stored(:unsent, "ledgers") else panic("a sheet was handed out")
  tab.store(:unsent, "ledgers", record.first_bytes(record.size / 2), is_heard: false)
  tab.reload()
  expect lots_in(tab) == ["Runner 1 1:3 | 2:7 3:8 4:10 5:13"]
    and tab.texts(css(".done .stub")) == ["Move 1"]
  expect tab.count(css(".alert")) == 0 and tab.count(css(".outdated")) == 0
}

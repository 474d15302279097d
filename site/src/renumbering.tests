// People go by the numbers on their sheets, so a change of the program can put those out of date.
import test_tabs { css, open_tab }
import ./helpers { parade_of }
import ./page_helpers {
  add_runner, copy_for, copy_list, go_to, has_list_notice, lots_in, notice, open_with, print,
  renumber,
}

with test_tabs

const renumbered = "Groups were renumbered."

test "renumbering dates the list, and the sheet of each runner whose slips it touches" {
  tab = open_tab("/")
  add_runner(tab, "Ben")
  for name in ["Runner 1", "Ben"] { copy_for(tab, name) }
  copy_list(tab)
  renumber(tab, 12, 13)
  expect has_list_notice(tab) and notice(tab) == ["Ben: {renumbered}"]
  expect lots_in(tab) == ["Runner 1 1:3", "Ben 2:7 3:8 4:10 5:12"]
  tab.click("Undo")
  expect tab.count(css(".outdated")) == 0
  tab.click("Redo")
  tab.reload()
  expect has_list_notice(tab) and notice(tab) == ["Ben: {renumbered}"]
  message = copy_for(tab, "Ben")
  expect message.contains("Move 5: No. 12 Heinzelmännche") and not message.contains("Void")
  expect has_list_notice(tab) and notice(tab).is_empty()
  copy_list(tab)
  expect tab.count(css(".outdated")) == 0
}

test "a runner's notice ends once the slips that have an old number are ticked off" {
  tab = open_tab("/")
  copy_for(tab, "Runner 1")
  go_to(tab, "Program")
  tab.click("Edit Heinzelmännche")
  tab.type("Name", "Wichtel")
  tab.click("Save")
  expect tab.count(css(".outdated")) == 0
  tab.click("Edit Kegelclub Alle Nüng")
  tab.click("Delete")
  go_to(tab, "Runners")
  for number in 2..=5 {
    expect notice(tab) == ["Runner 1: {renumbered}"]
    tab.click("Move {number} is done")
  }

  expect tab.count(css(".outdated")) == 0 and tab.texts(css(".runner .left")) == ["1 move left"]
}

test "deleting a slip's neighbor voids the slip, and doesn't count as renumbering" {
  tab = open_with(parade_of("WWWW", [1, 3, 2, 4]))
  expect copy_for(tab, "Runner 1").contains(
    "Move 1: No. 2 Walking group 2\nFind them between No. 3 Walking group 3 and No. 4 Walking group 4."
  )
  go_to(tab, "Program")
  tab.click("Edit Walking group 4")
  tab.click("Delete")
  expect notice(tab)
    == ["Runner 1: Void, and not to be made: Move 1 (No. 2 Walking group 2). New: Move 2."]
  expect lots_in(tab) == ["Runner 1 2:2"]
  expect tab.texts(css(".find")) == ["Find them at the tail of the parade."]
}

// Each group has an absent one printed behind it, so that it can be renumbered by itself.
test "a slip is out of date for just the numbers that it gives" {
  set_time_limit(2m)
  (street, given): (List<Int>, List<Int>) = each(
    ([1, 5, 7, 9, 3, 11, 13], [3, 9, 11, 1]),
    ([1, 5, 7, 9, 11, 13, 3], [3, 1]),
    ([13, 1, 3, 5, 7, 9, 11], [13, 11]),
  )
  tab = open_with(parade_of("W".repeat(14), street))
  copy_for(tab, "Runner 1")
  for number in street {
    renumber(tab, number, number + 1)
    expect notice(tab) == if given.has(number) { ["Runner 1: {renumbered}"] } else { [] }
    tab.click("Undo")
  }
}

test "an escort's slip gives its float's number too, on paper" {
  tab = open_with(parade_of("FWWW1WW", [1, 3, 4, 6, 7, 5]))
  is_printed = each(true, false)
  if is_printed { print(tab) } else { copy_for(tab, "Runner 1") }
  expect tab.texts(css(".slip .kind")) == ["Escort of No. 1 Float 1"]
  renumber(tab, 1, 2)
  expect notice(tab) == if is_printed { ["Runner 1: {renumbered}"] } else { [] }
}

test "the list is out of date if only absent groups are renumbered" {
  tab = open_with(parade_of("WWWW", [1, 2]))
  copy_list(tab)
  renumber(tab, 3, 4)
  expect has_list_notice(tab)
}

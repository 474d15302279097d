import test_tabs { css, open_tab }
import ./page_helpers { copy_for, drawn_street, go_to, numbers_in, open_with_street }

with test_tabs

test "each slip describes the street as the earlier moves leave it" {
  tab = open_tab("/")
  go_to(tab, "Runners")
  expect tab.texts(css(".slip .plate")) == ["3", "7", "8", "10", "13"]
  expect tab.texts(css(".find")) == [
    "Find them between No. 1 Standartenträger and No. 2 Spillmannszoch.",
    "Find them between No. 9 Narrenschiff and No. 8 Lappeclowns.",
    "Find them between No. 9 Narrenschiff and No. 11 Samba am Rhing.",
    "Find them between No. 13 Heinzelmännche and No. 15 Leibgarde.",
    "Find them between No. 14 Fanfarenzug and No. 15 Leibgarde.",
  ]
  expect tab.texts(css(".go")) == [
    "Take them back past 1 group, to directly behind No. 2 Spillmannszoch.",
    "Take them forward past 1 group, to directly behind No. 6 Tanzmariechen.",
    "Take them forward past 1 group, to directly behind No. 7 Decke Trumm.",
    "Take them forward past 3 groups, to directly behind No. 9 Narrenschiff.",
    "Take them forward past 1 group, to directly behind No. 11 Samba am Rhing.",
  ]
}

test "a job's moves are ticked off in order, until the street is the settled lineup" {
  tab = open_tab("/")
  go_to(tab, "Runners")
  expect tab.is_disabled("Move 3 is done")
  for number in 1..=5 { tab.click("Move {number} is done") }
  expect drawn_street(tab) == "1 2 3 4 5 6 7 8 9 10 11 13 14 15 16"
  expect tab.is_visible("D'r Zoch kütt!") and tab.is_disabled("Move 4 is done")
  tab.click("Move 5 is done")
  expect drawn_street(tab) == "1 2 3 4 5 6 7 8 9 10 11 14 13 15 16"
  expect not tab.is_visible("D'r Zoch kütt!")
}

test "any job's next move can be ticked off, and the street and a new plan follow the ticks" {
  tab = open_tab("/")
  go_to(tab, "Runners")
  expect tab.texts(css(".job h4")) == ["A job of 1 move", "A job of 4 moves"]
  copy_for(tab, "Runner 1")
  tab.click("Move 2 is done")
  if each(false, true) { tab.reload() }
  street = "1 3 2 4 5 6 7 9 8 11 14 13 10 15 16"
  expect drawn_street(tab) == street and tab.texts(css(".next .stub")) == ["Move 1", "Move 3"]
  expect [1, 2, 3, 4, 5].filter(number => tab.is_disabled("Move {number} is done")) == [4, 5]
  go_to(tab, "Decide")
  expect numbers_in(tab, ".difference.moved") == "7"
  tab.click("Accept Pänz vum Veedel")
  go_to(tab, "Runners")
  expect drawn_street(tab) == street and tab.texts(css(".stub")) == ["Move 3", "Move 4", "Move 5"]
  expect tab.texts(css(".outdated"))[0]
    .ends_with("Void, and not to be made: Move 1 (No. 3 Pänz vum Veedel).")
}

test "each job's last tick can be taken back, whichever came later" {
  tab = open_tab("/")
  go_to(tab, "Runners")
  for number in [1, 2, 3] { tab.click("Move {number} is done") }
  expect tab.is_disabled("Move 2 is done")
  tab.click("Move 1 is done")
  expect drawn_street(tab) == "1 3 2 4 5 6 7 8 9 11 14 13 10 15 16"
  expect tab.texts(css(".done .stub")) == ["Move 2", "Move 3"]
}

test "a change of mind partway through keeps the moves that were made" {
  tab = open_tab("/")
  go_to(tab, "Runners")
  for number in 1..=2 { tab.click("Move {number} is done") }
  go_to(tab, "Decide")
  tab.click("Accept Heinzelmännche")
  go_to(tab, "Runners")
  expect drawn_street(tab) == "1 2 3 4 5 6 7 9 8 11 14 13 10 15 16"
  expect tab.texts(css(".stub")) == ["Move 3", "Move 4"]
  expect tab.texts(css(".slip .plate")) == ["8", "10"]
  expect tab.texts(css(".steps .badge")) == ["1", "2"] and tab.count(css(".flag")) == 1
  expect tab.texts(css(".summary"))[0].starts_with("2 done, 2 to go.")
}

test "the sheet says so while it has moves that weren't ordered" {
  tab = open_tab("/")
  tab.click("Order move of Lappeclowns")
  go_to(tab, "Runners")
  expect tab.is_visible("This sheet counts on 4 proposed moves that you haven't ordered yet.")
  tab.click("Order all undecided moves")
  expect tab.count(css(".undecided")) == 0
}

test "the message has only the moves that are left, and is a draft until they're ordered" {
  tab = open_with_street([3, 2, 7, 1])
  go_to(tab, "Runners")
  expect tab.texts(css(".find"))[0] == "Find them at the tail of the parade."
  expect tab.texts(css(".go"))[0] == "Take them forward past 3 groups, to the very front."
  tab.click("Move 1 is done")
  expect copy_for(tab, "Runner 1").starts_with("DRAFT, with 1 move not yet ordered. Veedelszoch")
  tab.click("Order all undecided moves")
  expect copy_for(tab, "Runner 1") == """
    Veedelszoch der KG Löstige Dürpel: moves for Runner 1
    Jobs may be done in any order. Within a job, keep to the order.

    ——— A job of 1 move ———

    Move 2: No. 3 Pänz vum Veedel
    Find them between No. 1 Standartenträger and No. 2 Spillmannszoch.
    Take them back past 1 group, to directly behind No. 2 Spillmannszoch.
    """
}

test "the differences take account of the moves that have been made" {
  tab = open_tab("/")
  go_to(tab, "Runners")
  tab.click("Move 1 is done")
  go_to(tab, "Decide")
  expect tab.texts(css("h2")) == ["11 of 15 groups can stay put"]
  expect numbers_in(tab, ".now") == "1 2 3 4 5 6 9 7 8 11 14 13 10 15 16"
  expect tab.texts(css(".verdict"))[0] == "Moved"
  expect tab.texts(css(".forecast"))[0] == "Harmless to accept. It saves 2 moves."
}

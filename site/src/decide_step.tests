import test_tabs { BrowserTab, css, open_tab }
import ./helpers { parade_of }
import ./page_helpers { go_to, numbers_in, open_with, open_with_street }

with test_tabs

const bands = "Two bands play back to back: No. 11 Samba am Rhing and No. 14 Fanfarenzug."
const escort = "No. 9 Narrenschiff is separated from its escort, No. 10 Rheinmatrosen."

test "each difference says where the group goes, and what accepting it would do" {
  tab = open_tab("/")
  expect tab.texts(css("h2")) == ["10 of 15 groups can stay put"]
  expect tab.is_visible("5 moves to make, 5 undecided. Absent: No. 12 Kegelclub Alle Nüng.")
  expect tab.texts(css(".situation")) == [
    "Stands behind No. 1 Standartenträger. Goes behind No. 2 Spillmannszoch.",
    "It's out of place and can't move, so others have to go round it.",
    "Stands behind No. 9 Narrenschiff. Goes behind No. 6 Tanzmariechen.",
    "Stands behind No. 7 Decke Trumm, and follows it to its new place.",
    "Stands behind No. 14 Fanfarenzug. Goes behind No. 11 Samba am Rhing.",
    "Stands behind No. 13 Heinzelmännche. Goes behind No. 9 Narrenschiff.",
  ]
  expect tab.texts(css(".forecast")) == [
    "Harmless to accept.",
    "Harmless to accept. It saves 2 moves.",
    "If you accept: Two bands play back to back: No. 7 Decke Trumm and No. 11 Samba am Rhing.",
    "Harmless to accept.",
    "If you accept: {bands}",
    "If you accept: {escort}",
  ]
}

test "an accepted order is flagged until the move is ordered or reopened" {
  tab = open_tab("/")
  tab.click("Accept Heinzelmännche")
  tab.click("Accept Rheinmatrosen")
  expect tab.texts(css(".flag p")) == [bands, escort]
  tab.click("Order move of Heinzelmännche")
  expect tab.texts(css(".flag p")) == [escort]
  tab.click("Reopen Rheinmatrosen")
  expect tab.count(css(".flag")) == 0
}

test "ordering the rest leaves what was accepted alone" {
  tab = open_tab("/")
  tab.click("Accept Narrenschiff")
  tab.click("Accept Pänz vum Veedel")
  tab.click("Order all undecided moves")
  expect tab.texts(css(".verdict")) == ["Accepted", "Accepted", "Move ordered", "Move ordered"]
  expect tab.texts(css("h2")) == ["13 of 15 groups can stay put"]
}

test "a float that breaks down loses its order, and the others go round it" {
  tab = open_with_street([5, 1, 2, 4])
  go_to(tab, "Decide")
  tab.click("Order move of Et Dömche")
  go_to(tab, "Lineup")
  tab.click("Et Dömche can't move")
  go_to(tab, "Decide")
  expect tab.texts(css(".verdict")) == ["In the way", "To decide", "To decide", "To decide"]
  expect not tab.is_visible("Order move of Et Dömche")
}

test "two immovable floats the wrong way round can't be fixed" {
  tab = open_with_street([15, 16, 1, 9, 10])
  go_to(tab, "Decide")
  expect tab.texts(css(".difference .name")) == ["Prinzenwagen"]
  expect tab.texts(css(".verdict")) == ["Can't be fixed"]
  expect tab.is_visible("0 moves to make, 0 undecided. 11 groups are absent.")
}

test "an empty street leads back to the lineup" {
  tab = open_with_street([])
  go_to(tab, "Decide")
  tab.click("Tap in the lineup")
  expect tab.is_visible("Who is standing where?")
}

test "a flag's button clears it" {
  tab = open_tab("/")
  tab.click("Accept Heinzelmännche")
  tab.click("Move No. 13 Heinzelmännche after all")
  expect tab.count(css(".flag")) == 0
  go_to(tab, "Lineup")
  tab.click("Take Heinzelmännche off the street")
  go_to(tab, "Decide")
  expect tab.texts(css(".flag p")) == [bands]
  tab.click("Send No. 8 Lappeclowns behind No. 11 Samba am Rhing")
  expect numbers_in(tab, ".settled") == "1 2 3 4 5 6 7 9 10 11 8 14 15 16"
  expect tab.count(css(".flag")) == 0
}

test "a float that's sent elsewhere takes its escort, and can't be sent behind itself" {
  tab = open_tab("/")
  tab.click("Send a group elsewhere…")
  tab.type("Group", "No. 5 Et Dömche")
  tab.type("Goes", "behind No. 5 Et Dömche")
  expect tab.is_disabled("Send it")
  tab.type("Goes", "behind No. 13 Heinzelmännche")
  tab.click("Send it")
  expect numbers_in(tab, ".settled") == "1 2 3 6 7 8 9 10 11 13 4 5 14 15 16"
}

test "a group can't be sent behind one that has left while the form was open" {
  (one, other) = (open_tab("/"), open_tab("/"))
  one.click("Send a group elsewhere…")
  one.type("Group", "No. 3 Pänz vum Veedel")
  one.type("Goes", "behind No. 13 Heinzelmännche")
  expect not one.is_disabled("Send it")
  go_to(other, "Lineup")
  other.click("Take {each("Heinzelmännche", "Pänz vum Veedel")} off the street")
  expect one.is_disabled("Send it")
}

test "a float that's in its place isn't called out of place, though accepting it saves a move" {
  tab = open_with(parade_of("XW1", [1, 3, 2]))
  expect not tab.has_text(css(".difference.in_place"), each("out of place", "In the way"))
  expect tab.texts(css(".in_place .situation")) == [
    "The plan parts it from its escort, No. 3 Escort 3. Accepting it keeps them together, and No. 2 Walking group 2 needn't move.",
  ]
  tab.click("Accept Float 1")
  expect tab.is_visible("0 moves to make, 0 undecided.")
}

test "a late entry isn't on the wrong side of a float, since it's printed on neither" {
  var morning = parade_of("X", [])
  morning.add_group("Latecomer", :walkers, "", true)
  morning.arrive(1)
  morning.rule(2, none)
  tab = open_with(morning)
  expect tab.texts(css(".verdict")) == ["To decide", "Stays put"]
  expect tab.texts(css(".in_place .situation")) == [
    "Accepting it plans the others again without regard to its place in the program, and Latecomer needn't move.",
  ]
}

// Nos. 1 and 2 are walking groups, and 3 is Z, a late band that's accepted where it stands.
fn open_with_late_band(street: [Int]) -> BrowserTab {
  var morning = parade_of("WW", [])
  for id in street {
    if id == 3 { morning.add_group("Z", :band, "", true) } else { morning.arrive(id) }
  }

  open_with(morning)
}

test "a card doesn't offer to order a move that its group wouldn't have" {
  tab = open_with_late_band(each([1, 3, 2], [1, 2, 3]))
  expect tab.is_visible("Reopen Z") and not tab.is_visible("Order move of Z")
}

test "reopening a late entry may give another group the move" {
  tab = open_with_late_band([1, 3, 2])
  tab.click("Reopen Z")
  expect tab.texts(css(".difference .name")) == ["Walking group 2"]
  expect tab.is_visible("1 move to make, 1 undecided.")
}

test "an accepted group that would have a move can be ordered to make it" {
  tab = open_with_late_band([3, 1, 2])
  tab.click("Order move of Z")
  go_to(tab, "Runners")
  expect tab.texts(css(".slip .name")) == ["Z"]
  expect tab.texts(css(".go"))
    == ["Take them back past 2 groups, to directly behind No. 2 Walking group 2."]
}

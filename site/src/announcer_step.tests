import test_tabs { css, open_tab }
import ./helpers { parade_of }
import ./page_helpers { add_late_entry, copy_list, go_to, numbers_in, open_with }

with test_tabs

test "the list is the settled lineup, with accepted changes and absences marked" {
  tab = open_tab("/")
  tab.click("Accept Pänz vum Veedel")
  tab.click("Accept Rheinmatrosen")
  go_to(tab, "Announcer")
  expect numbers_in(tab, ".calls") == "1 3 2 4 5 6 7 8 9 11 13 14 10 15 16"
  expect numbers_in(tab, ".changed") == "3 10"
  expect tab.texts(css(".cue")) == ["Earlier than printed", "Later than printed"]
  expect numbers_in(tab, ".absent") == "12" and tab.count(css(".flag")) == 1
  expect tab.texts(css(".summary"))[0].starts_with("15 groups in order of march, with 2 changes")

  copied = copy_list(tab)
  lines = copied.lines()
  expect lines.size == 19 and lines[18] == "Not with us today: No. 12 Kegelclub Alle Nüng"
  expect lines[3]
    == "No. 3 Pänz vum Veedel [Earlier than printed]: Our schoolchildren, in costumes they made."
}

test "a late entry is announced as one, and isn't missed if it leaves" {
  tab = open_tab("/")
  add_late_entry(tab, "Dudelsäck")
  go_to(tab, "Announcer")
  expect tab.texts(css(".cue")) == ["Not in the printed program"]
  go_to(tab, "Lineup")
  tab.click("Take Dudelsäck off the street")
  go_to(tab, "Announcer")
  expect numbers_in(tab, ".absent") == "12"
}

// The announcer's rows for walking groups that stand like this, with all but the first accepted.
fn cues_for(street: [Int]) -> List<Text> {
  var morning = parade_of("W".repeat(street.size), street)
  for id in street[1..] { morning.rule(id, :accepted) }
  tab = open_with(morning)
  go_to(tab, "Announcer")
  (numbers, cues) = (tab.texts(css(".changed .plate")), tab.texts(css(".cue")))
  List.filled_by(cues.size, at => "{numbers[at]}: {cues[at]}")
}

test "a cue compares a group's place in the march with its place in the program" {
  expect cues_for([4, 3, 2, 1])
    == ["3: Earlier than printed", "2: Later than printed", "1: Later than printed"]
  expect cues_for([3, 2, 1]) == ["2: Out of printed order", "1: Later than printed"]
}

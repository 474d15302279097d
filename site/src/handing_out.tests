// What the page does once its sheets are in other people's hands.
import test_tabs { BrowserTab, css, open_tab }
import ./page_helpers { go_to }

with test_tabs

fn copy_sheet(tab: BrowserTab, step: Str) -> ignorable Text {
  go_to(tab, step)
  tab.click("Copy as a message")
  tab.copied() else panic("nothing was copied")
}

fn accept(tab: BrowserTab, name: Str) {
  go_to(tab, "Decide")
  tab.click("Accept {name}")
}

fn tick(tab: BrowserTab, number: Int) {
  go_to(tab, "Runners")
  tab.click("Move {number} is done")
}

// Each slip on the page as its move's number and its group's, such as "2:7".
fn slips_in(tab: BrowserTab) -> Text {
  go_to(tab, "Runners")
  (stubs, plates) = (tab.texts(css(".stub")), tab.texts(css(".slip .plate")))
  List.filled_by(stubs.size, at => "{stubs[at].replace("Move ", "")}:{plates[at]}").join(" ")
}

test "a new plan doesn't give a number that's on the runners' sheet to another group" {
  tab = open_tab("/")
  copy_sheet(tab, "Runners")
  tick(tab, 1)
  accept(tab, "Narrenschiff")
  expect slips_in(tab) == "6:10 7:13"
}

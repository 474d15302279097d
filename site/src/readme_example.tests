// The example in README.md, as a newcomer would follow it. Change the two together.
import test_tabs { css, open_tab }
import ./page_helpers { copy_for, copy_list, go_to, start_new_parade }

with test_tabs

test "README.md's example runs as shown, from a pasted program to the announcer's list" {
  tab = open_tab("/")
  start_new_parade(tab, "Tuba; band\nClowns\nDrums; band\nShip; immovable float")
  expect tab.texts(css(".masthead p")) == ["Our parade"]

  go_to(tab, "Lineup")
  for label in ["No. 1 Tuba", "No. 3 Drums", "No. 4 Ship", "No. 2 Clowns"] {
    tab.click("Tap in {label}")
  }

  tab.click("See the differences")
  expect tab.texts(css("h2")) == ["3 of 4 groups can stay put"]
  expect tab.texts(css(".difference .name")) == ["Clowns"]
  expect tab.texts(css(".forecast"))
    == ["If you accept: Two bands play back to back: No. 1 Tuba and No. 3 Drums."]
  tab.click("Order all undecided moves")

  tab.click("On to the runners")
  expect copy_for(tab, "Runner 1") == """
    Our parade: moves for Runner 1
    Jobs may be done in any order. Within a job, keep to the order.

    ——— A job of 1 move ———

    Move 1: No. 2 Clowns
    Find them at the tail of the parade.
    Take them forward past 2 groups, to directly behind No. 1 Tuba.
    """
  tab.click("Move 1 is done")

  tab.click("On to the announcer")
  expect copy_list(tab) == """
    Our parade: order of march

    No. 1 Tuba
    No. 2 Clowns
    No. 3 Drums
    No. 4 Ship
    """
}

import test_tabs { css, open_tab }
import ./page_helpers { drawn_street, go_to }

with test_tabs

test "a street that was cleared can be brought back after a reload" {
  tab = open_tab("/")
  street = drawn_street(tab)
  go_to(tab, "Lineup")
  tab.click("Clear the street")
  tab.reload()
  tab.click("Bring it back")
  expect drawn_street(tab) == street and not tab.is_visible("Bring it back")
}

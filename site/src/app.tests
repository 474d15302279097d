import test_tabs { open_tab }
import ./page_helpers { drawn_street }

with test_tabs

test "a first visit draws the sample's street" {
  expect drawn_street(open_tab("/")) == "1 3 2 4 5 6 9 7 8 11 14 13 10 15 16"
}

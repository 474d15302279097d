import test_tabs { css, open_tab }
import ./page_helpers { numbers_in }

with test_tabs

test "the two columns follow the marshal's rulings" {
  tab = open_tab("/")
  expect numbers_in(tab, ".now") == "1 3 2 4 5 6 9 7 8 11 14 13 10 15 16"
  expect numbers_in(tab, ".settled") == "1 2 3 4 5 6 7 8 9 10 11 13 14 15 16"
  tab.click("Accept Narrenschiff")
  tab.click("Accept Heinzelmännche")
  expect numbers_in(tab, ".settled") == "1 2 3 4 5 6 9 10 7 8 11 14 13 15 16"
  expect numbers_in(tab, ".settled .accepted") == "9 13"
  expect numbers_in(tab, ".settled .open") == "3 10"
  expect numbers_in(tab, ".flagged") == "11 14"
}

test "a streamer runs from a group's row on the street to its settled row" {
  tab = open_tab("/")
  expect tab.attribute(css("[data-group='10']"), "d") == "M0 125C55 125 45 95 100 95"
  drawing = tab.bounding_box(css(".streamers svg"))
  row = tab.bounding_box(css(".now li", showing: "Rheinmatrosen"))
  expect (drawing.y + drawing.height * 125.0 / 150.0 - (row.y + row.height / 2.0)).abs() < 1.0
}

// A tap that replaces the parade mustn't lose the morning, even if the page is reloaded.
import test_tabs { BrowserTab, css, open_tab }
import ./eventful_page { check_sheets }
import ./mornings { eventful_morning }
import ./page_helpers { drawn_street, go_to, open_with, saved_in }

with test_tabs

type Mishap = cleared | started_empty | started_from_list | took_sample

fn suffer(tab: BrowserTab, mishap: Mishap) {
  if mishap is :cleared {
    go_to(tab, "Lineup")
    tab.click("Clear the street")
    return
  }

  go_to(tab, "Program")
  tab.click("New parade…")
  if mishap is :started_from_list { tab.type("Its groups", "Dudelsäck; band") }
  tab.click(if mishap is :took_sample { "Use the sample" } else { "Start" })
}

test "a street that was cleared can be brought back after a reload" {
  tab = open_tab("/")
  street = drawn_street(tab)
  suffer(tab, :cleared)
  tab.reload()
  tab.click("Bring it back")
  expect drawn_street(tab) == street and not tab.is_visible("Bring it back")
}

test "any morning comes back whole, however it was replaced" {
  set_time_limit(2m)
  seed = each(0..12)
  morning = eventful_morning(seed)
  tab = open_with(morning)
  suffer(tab, Mishap.all[seed % Mishap.all.size])
  expect saved_in(tab) != morning
  tab.reload()
  tab.click("Bring it back")
  expect saved_in(tab) == morning
  check_sheets(tab, morning)
}

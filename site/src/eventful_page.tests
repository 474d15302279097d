// Takes eventful mornings to the page, and checks all that it shows of them.
import test_tabs
import ./helpers { parade_of }
import ./mornings { eventful_morning }
import ./page_checks { check_sheets }
import ./page_helpers { open_with }

with test_tabs

test "the sheets are right on a saved morning, whatever has happened on it" {
  set_time_limit(2m)
  morning = eventful_morning(each(0..100))
  check_sheets(open_with(morning), morning)
}

test "the sheets are right once every group has left the street" {
  var morning = parade_of("WB", [2])
  morning.leave(2)
  check_sheets(open_with(morning), morning)
}

// Plays random mornings with the page's own controls, so that its JavaScript makes every change.
import random
import test_tabs
import ./mornings { Event, apply, entries_due, random_event, random_start }
import ./page_checks { check_sheets }
import ./page_events { is_offered, play }
import ./page_helpers { open_with, saved_in }
import ./parade { Parade }

const morning_count = 23

fn script_for(seed: Int) -> (Parade, List<Event>) {
  var rng = random.new(seed), events = List<Event>()
  start = random_start(edit rng)
  var morning = copy start
  while events.size < 20 {
    event = random_event(morning, edit rng)
    if not is_offered(morning, event) { continue }
    apply(edit morning, event)
    events.push(event)
  }

  (start, events)
}

test "the page and the rules agree after every event of a morning" with test_tabs {
  set_time_limit(5m)
  (start, events) = script_for(each(0..morning_count))
  tab = open_with(start)
  var morning = start
  for at, event in events {
    play(tab, morning, event)
    apply(edit morning, event)
    expect saved_in(tab) == morning
    if at % 10 == 9 {
      check_sheets(tab, morning)
      tab.reload()
    }
  }
}

test "the mornings that are played have each kind of surprise after a move has been ticked off" {
  var late = List<Event>(), has_tick_with_entry_due = false
  for seed in 0..morning_count {
    (start, events) = script_for(seed)
    var morning = start
    for event in events {
      if morning.made.size > 0 { late.push(event) }
      if event is :ticked(_) and not entries_due(morning).is_empty() {
        has_tick_with_entry_due = true
      }

      apply(edit morning, event)
    }
  }

  expect late.any(event => event is :ruled(_, some(:accepted)))
  expect late.any(event => event is :ruled(_, some(:corrected)))
  expect late.any(event => event is :ruled(_, some(:sent(_))))
  expect late.any(event => event is :ruled(_, none))
  expect late.any(event => event is :added(_, _, true))
  expect late.any(event => event is :breaks_down(_))
  expect late.any(event => event is :leaves(_))
  expect late.any(event => event is :unticked(_))
  expect late.any(event => event is :marked(_, _)) and has_tick_with_entry_due
}

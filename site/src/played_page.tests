// Plays random mornings with the page's own controls, so that its JavaScript makes every change.
import random
import test_tabs { BrowserTab, css }
import ./differences { differences_in }
import ./eventful_page { check_sheets }
import ./mornings { Event, apply, entries_due, random_event, random_start }
import ./moves { place_of }
import ./page_helpers { go_to, open_with, saved_in, shift_row, toggle_mark, toggle_move }
import ./parade { Parade }
import ./program { Program, Role }

const morning_count = 23

// Accepting, ordering and reopening need a card that has the button.
pub fn is_offered(morning: Parade, event: Event) -> Bool {
  :ruled(id, verdict) = event else return true
  status = differences_in(morning, morning.settlement()).first_where(it => it.id == id)?.status
  match verdict {
    some(:sent(_)) => true
    some(:accepted) => status is some(:open | :ordered | :in_place)
    some(:corrected) => status is some(:open)
    none => status is some(:ordered | :accepted)
  }
}

fn script_for(seed: Int) -> (Parade, List<Event>) {
  var rng = random.new(seed), events = List<Event>()
  start = random_start(edit rng)
  var morning = copy start
  while events.size < 20 {
    event = random_event(morning, edit rng)
    if not is_offered(morning, event) { continue }
    apply(edit morning, event)
    events.push(event)
  }

  (start, events)
}

table step_for(event: Event) -> Str {
  :ruled(_, _)                       => "Decide"
  :ticked(_) or :unticked(_)         => "Runners"
  :added(_, _, false) or :deleted(_) => "Program"
  :edited(_, _) or :renamed(_, _) or :reprinted(_, _) => "Program"
  :marked(_, _)                      => "Program"
  else                               => "Lineup"
}

pub fn play(tab: BrowserTab, morning: Parade, event: Event) {
  printed = morning.printed
  go_to(tab, step_for(event))
  match event {
    :arrives(id) => tab.click("Tap in {printed.label(id)}")
    :rest_arrive => tab.click("Add the rest as printed")
    :leaves(id) => tab.click("Take {printed.group(id).name} off the street")
    :found_at(id, place) => shift_row(tab, ".street", place_of(morning.street(), id), place)
    :reprinted(id, place) => shift_row(tab, ".program", printed.place(id), place)
    :breaks_down(id) => tab.click("{printed.group(id).name} can't move")
    :ticked(at) | :unticked(at) => toggle_move(tab, morning, at)
    :ruled(id, none) => tab.click("Reopen {printed.group(id).name}")
    :ruled(id, some(:accepted)) => tab.click("Accept {printed.group(id).name}")
    :ruled(id, some(:corrected)) => tab.click("Order move of {printed.group(id).name}")
    :ruled(id, some(:sent(leader))) => {
      tab.click("Send a group elsewhere…")
      tab.type("Group", printed.label(id))
      tab.type("Goes", printed.behind(leader))
      tab.click("Send it")
    }
    :added(name, role, is_late_entry) => {
      tab.click(if is_late_entry { "Add a late entry…" } else { "Add a group…" })
      tab.type("Name", name)
      save_as(tab, printed, role)
    }
    :edited(id, role) => {
      tab.click("Edit {printed.group(id).name}")
      save_as(tab, printed, role)
    }
    :renamed(id, name) => {
      tab.click("Edit {printed.group(id).name}")
      tab.type("Name", name)
      tab.click("Save")
    }
    :marked(id, _) => toggle_mark(tab, printed.group(id).name)
    :deleted(id) => {
      tab.click("Edit {printed.group(id).name}")
      tab.click("Delete")
    }
  }
}

fn save_as(tab: BrowserTab, printed: Program, role: Role) {
  tab.type("Kind", role.kind().label())
  if role is :escort(float) { tab.type("Its float", printed.group(float).name) }
  if role is :float(is_immovable) and is_immovable != tab.is_checked("It can't move out of line") {
    tab.click("It can't move out of line")
  }

  tab.click("Save")
}

test "the page and the rules agree after every event of a morning" with test_tabs {
  set_time_limit(5m)
  (start, events) = script_for(each(0..morning_count))
  tab = open_with(start)
  var morning = start
  for at, event in events {
    play(tab, morning, event)
    apply(edit morning, event)
    expect saved_in(tab) == morning
    if at % 10 == 9 {
      check_sheets(tab, morning)
      tab.reload()
    }
  }
}

test "those mornings have each kind of surprise after a move has been ticked off" {
  var late = List<Event>(), has_tick_with_entry_due = false
  for seed in 0..morning_count {
    (start, events) = script_for(seed)
    var morning = start
    for event in events {
      if morning.made.size > 0 { late.push(event) }
      if event is :ticked(_) and not entries_due(morning).is_empty() {
        has_tick_with_entry_due = true
      }

      apply(edit morning, event)
    }
  }

  expect late.any(event => event is :ruled(_, some(:accepted)))
  expect late.any(event => event is :ruled(_, some(:corrected)))
  expect late.any(event => event is :ruled(_, some(:sent(_))))
  expect late.any(event => event is :ruled(_, none))
  expect late.any(event => event is :added(_, _, true))
  expect late.any(event => event is :breaks_down(_))
  expect late.any(event => event is :leaves(_))
  expect late.any(event => event is :unticked(_))
  expect late.any(event => event is :marked(_, _)) and has_tick_with_entry_due
}

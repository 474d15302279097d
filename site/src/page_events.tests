// Makes the events of a random morning happen, with the page's own controls.
import test_tabs { BrowserTab }
import ./differences { differences_in }
import ./mornings { Event }
import ./moves { place_of }
import ./page_helpers { go_to, shift_row, toggle_mark, toggle_move }
import ./parade { Parade }
import ./program { Program, Role }

// Accepting, ordering and reopening need a card that has the button.
pub fn is_offered(morning: Parade, event: Event) -> Bool {
  :ruled(id, verdict) = event else return true
  status = differences_in(morning, morning.settlement()).first_where(it => it.id == id)?.status
  match verdict {
    some(:sent(_)) => true
    some(:accepted) => status is some(:open | :ordered | :in_place)
    some(:corrected) => status is some(:open)
    none => status is some(:ordered | :accepted)
  }
}

table step_for(event: Event) -> Str {
  :ruled(_, _)                       => "Decide"
  :ticked(_) or :unticked(_)         => "Runners"
  :added(_, _, false) or :deleted(_) => "Program"
  :edited(_, _) or :renamed(_, _) or :reprinted(_, _) => "Program"
  :marked(_, _)                      => "Program"
  else                               => "Lineup"
}

pub fn play(tab: BrowserTab, morning: Parade, event: Event) {
  printed = morning.printed
  go_to(tab, step_for(event))
  match event {
    :arrives(id) => tab.click("Tap in {printed.label(id)}")
    :rest_arrive => tab.click("Add the rest as printed")
    :leaves(id) => tab.click("Take {printed.group(id).name} off the street")
    :found_at(id, place) => shift_row(tab, ".street", place_of(morning.street(), id), place)
    :reprinted(id, place) => shift_row(tab, ".program", printed.place(id), place)
    :breaks_down(id) => tab.click("{printed.group(id).name} can't move")
    :ticked(at) | :unticked(at) => toggle_move(tab, morning, at)
    :ruled(id, none) => tab.click("Reopen {printed.group(id).name}")
    :ruled(id, some(:accepted)) => tab.click("Accept {printed.group(id).name}")
    :ruled(id, some(:corrected)) => tab.click("Order move of {printed.group(id).name}")
    :ruled(id, some(:sent(leader))) => {
      tab.click("Send a group elsewhere…")
      tab.type("Group", printed.label(id))
      tab.type("Goes", printed.behind(leader))
      tab.click("Send it")
    }
    :added(name, role, is_late_entry) => {
      tab.click(if is_late_entry { "Add a late entry…" } else { "Add a group…" })
      tab.type("Name", name)
      save_as(tab, printed, role)
    }
    :edited(id, role) => {
      tab.click("Edit {printed.group(id).name}")
      save_as(tab, printed, role)
    }
    :renamed(id, name) => {
      tab.click("Edit {printed.group(id).name}")
      tab.type("Name", name)
      tab.click("Save")
    }
    :marked(id, _) => toggle_mark(tab, printed.group(id).name)
    :deleted(id) => {
      tab.click("Edit {printed.group(id).name}")
      tab.click("Delete")
    }
  }
}

fn save_as(tab: BrowserTab, printed: Program, role: Role) {
  tab.type("Kind", role.kind().label())
  if role is :escort(float) { tab.type("Its float", printed.group(float).name) }
  if role is :float(is_immovable) and is_immovable != tab.is_checked("It can't move out of line") {
    tab.click("It can't move out of line")
  }

  tab.click("Save")
}

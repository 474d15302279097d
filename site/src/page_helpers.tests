import json
import test_tabs { BrowserTab, css, open_tab }
import ./parade { Parade }
import ./sample

// The numbers in the picture of the street, from left to right.
pub fn drawn_street(tab: BrowserTab) -> Text {
  var numbers = List<Text>()
  for place in 0..tab.count(css(".stand")) {
    numbers += tab.texts(css(".stand[data-place='{place}'] .plate"))
  }

  numbers.join(" ")
}

pub fn go_to(tab: BrowserTab, step: Str) { tab.click(css("[role=tab]", showing: step)) }

pub fn open_with(morning: Parade) -> BrowserTab {
  tab = open_tab("/")
  tab.store(:unsent, "parade", json.encode(morning))
  tab
}

pub fn saved_in(tab: BrowserTab) -> Parade {
  json.decode<Parade>(tab.stored(:unsent, "parade") else panic("nothing is saved"))
}

// Opens the sample's program, and taps in the groups that have these numbers.
pub fn open_with_street(street: [Int]) -> BrowserTab {
  tab = open_tab("/")
  go_to(tab, "Lineup")
  tab.click("Clear the street")
  printed = sample.morning().printed
  for id in street { tab.click("Tap in {printed.label(id)}") }
  tab
}

// Ticks off the plan's move that's in this place, or takes its tick back.
pub fn toggle_move(tab: BrowserTab, morning: Parade, at: Size) {
  id = morning.settlement().moves[at].group
  row = tab.texts(css(".slip .name")).find(morning.printed.group(id).name) else panic("no slip")
  stub = tab.texts(css(".stub"))[row]
  tab.click(
    "{if stub.is_empty() { "The move of {morning.printed.label(id)}" } else { stub }} is done"
  )
}

pub fn numbers_in(tab: BrowserTab, selector: Str) -> Text {
  tab.texts(css("{selector} .plate")).join(" ")
}

pub fn add_runner(tab: BrowserTab, name: Str) {
  go_to(tab, "Runners")
  tab.click("Add a runner…")
  tab.type("Name", name)
  tab.click("Save")
}

pub fn rename_runner(tab: BrowserTab, name: Str, new_name: Str) {
  go_to(tab, "Runners")
  tab.click("Edit {name}")
  tab.type("Name", new_name)
  tab.click("Save")
}

pub fn remove_runner(tab: BrowserTab, name: Str) {
  go_to(tab, "Runners")
  tab.click("Edit {name}")
  tab.click("Remove")
}

pub fn with_anna_and_ben(take tab: BrowserTab) -> BrowserTab {
  rename_runner(tab, "Runner 1", "Anna")
  add_runner(tab, "Ben")
  tab
}

// Gives away the job whose first move is for this group.
pub fn give_job(tab: BrowserTab, label: Str, name: Str) {
  go_to(tab, "Runners")
  tab.click("Give the job of {label} to…")
  tab.click(css("[role=menuitem]", text: name))
}

// Ticks or unticks the checkbox on this group's form.
pub fn toggle_mark(tab: BrowserTab, name: Str) {
  go_to(tab, "Program")
  tab.click("Edit {name}")
  tab.click("It closes the parade")
  tab.click("Save")
}

pub fn add_late_entry(tab: BrowserTab, name: Str) {
  go_to(tab, "Lineup")
  tab.click("Add a late entry…")
  tab.type("Name", name)
  tab.click("Save")
}

// Each runner's jobs, with each slip as its move's number and its group's: "Anna 1:3 | 2:7 3:8".
pub fn lots_in(tab: BrowserTab) -> List<Text> {
  go_to(tab, "Runners")
  names = tab.texts(css(".runner h3"))
  List.filled_by(names.size, place => {
    section = ".runner:nth-of-type({place + 1})"
    jobs = List.filled_by(tab.count(css("{section} .job")), job => {
      slips_in(tab, "{section} .job:nth-of-type({job + 1})")
    })

    Text("{names[place]} {jobs.join(" | ")}".trim())
  })
}

fn slips_in(tab: BrowserTab, job: Str) -> Text {
  (stubs, plates) = (tab.texts(css("{job} .stub")), tab.texts(css("{job} .plate")))
  List.filled_by(stubs.size, at => "{stubs[at].replace("Move ", "")}:{plates[at]}").join(" ")
}

pub fn notice(tab: BrowserTab) -> List<Text> { tab.texts(css(".outdated.runners .part")) }

pub fn copy_for(tab: BrowserTab, name: Str) -> ignorable Text {
  go_to(tab, "Runners")
  tab.click("Copy as a message to {name}")
  tab.copied() else panic("nothing was copied")
}

pub fn print(tab: BrowserTab) {
  go_to(tab, "Runners")
  tab.click("Print")
}

pub fn accept(tab: BrowserTab, name: Str) {
  go_to(tab, "Decide")
  tab.click("Accept {name}")
}

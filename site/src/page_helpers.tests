// The steps and readings that the page's tests share.
import json
import random { Rng }
import test_tabs { BrowserTab, css, open_tab, wait }
import ./moves { Id }
import ./parade { Parade }
import ./sample

// What a runner is told once the sample's Move 1 is void.
pub const one_void = "Void, and not to be made: Move 1 (No. 3 Pänz vum Veedel)."

// The numbers in the picture of the street, from left to right.
pub fn drawn_street(tab: BrowserTab) -> Text {
  var numbers = List<Text>()
  for place in 0..tab.count(css(".stand")) {
    numbers += tab.texts(css(".stand[data-place='{place}'] .plate"))
  }

  numbers.join(" ")
}

pub fn go_to(tab: BrowserTab, step: Str) { tab.click(css("[role=tab]", showing: step)) }

pub fn click_if_offered(tab: BrowserTab, step: Str, button: Str) -> ignorable Bool {
  go_to(tab, step)
  if not tab.is_visible(button) or tab.is_disabled(button) { return false }
  tab.click(button)
  true
}

pub fn open_with(morning: Parade) -> BrowserTab {
  tab = open_tab("/")
  tab.store(:unsent, "parade", json.encode(morning))
  tab
}

pub fn saved_in(tab: BrowserTab) -> Parade {
  json.decode<Parade>(tab.stored(:unsent, "parade") else panic("nothing is saved"))
}

// Opens the sample's program, and taps in the groups that have these numbers.
pub fn open_with_street(street: [Int]) -> BrowserTab {
  tab = open_tab("/")
  go_to(tab, "Lineup")
  tab.click("Clear the street")
  printed = sample.morning().printed
  for id in street { tab.click("Tap in {printed.label(id)}") }
  tab
}

pub fn take_sample(tab: BrowserTab) {
  go_to(tab, "Program")
  tab.click("New parade…")
  tab.click("Use the sample")
}

pub fn start_new_parade(tab: BrowserTab, lines: Str) {
  go_to(tab, "Program")
  tab.click("New parade…")
  tab.type("Its groups", lines)
  tab.click("Start")
}

// Moves a row of a sortable list with the keys. The places count from 0.
pub fn shift_row(tab: BrowserTab, list: Str, from: Int, to: Int) {
  tab.press_in(css("{list} > li:nth-child({from + 1}) > button"), "space")
  for _ in 0..(to - from).abs() {
    tab.press(if to < from { "up" } else { "down" })
  }

  tab.press("space")
}

// Moves a group to another printed number.
pub fn renumber(tab: BrowserTab, from: Int, to: Int) {
  go_to(tab, "Program")
  shift_row(tab, ".program", from - 1, to - 1)
}

// Ticks off the plan's move that's in this place, or takes its tick back.
pub fn toggle_move(tab: BrowserTab, morning: Parade, at: Size) {
  id = morning.settlement().moves[at].group
  row = tab.texts(css(".slip .name")).find(morning.printed.group(id).name) else panic("no slip")
  stub = tab.texts(css(".stub"))[row]
  tab.click(
    "{if stub.is_empty() { "The move of {morning.printed.label(id)}" } else { stub }} is done"
  )
}

pub fn numbers_in(tab: BrowserTab, selector: Str) -> Text {
  tab.texts(css("{selector} .plate")).join(" ")
}

pub fn add_runner(tab: BrowserTab, name: Str) {
  go_to(tab, "Runners")
  tab.click("Add a runner…")
  tab.type("Name", name)
  tab.click("Save")
}

pub fn rename_runner(tab: BrowserTab, name: Str, new_name: Str) {
  go_to(tab, "Runners")
  tab.click("Edit {name}")
  tab.type("Name", new_name)
  tab.click("Save")
}

pub fn remove_runner(tab: BrowserTab, name: Str) {
  go_to(tab, "Runners")
  tab.click("Edit {name}")
  tab.click("Remove")
}

pub fn with_anna_and_ben(take tab: BrowserTab) -> BrowserTab {
  rename_runner(tab, "Runner 1", "Anna")
  add_runner(tab, "Ben")
  tab
}

// Gives away the job whose first move is for this group.
pub fn give_job(tab: BrowserTab, label: Str, name: Str) {
  go_to(tab, "Runners")
  tab.click("Give the job of {label} to…")
  tab.click(css("[role=menuitem]", text: name))
}

pub fn has_job(tab: BrowserTab, morning: Parade, name: Str, group: Id) -> Bool {
  tab.texts(css(".runner[aria-label='{name}'] .slip .name")).has(morning.printed.group(group).name)
}

pub fn give_any_job(tab: BrowserTab, morning: Parade, edit rng: Rng) {
  job = rng.choice(morning.movers(morning.settlement())) else return
  runner = rng.sample(morning.crew.runners, 1)[0]
  go_to(tab, "Runners")
  if not has_job(tab, morning, runner.name, job[0]) {
    give_job(tab, morning.printed.label(job[0]), runner.name)
  }
}

// Ticks or unticks the checkbox on this group's form.
pub fn toggle_mark(tab: BrowserTab, name: Str) {
  go_to(tab, "Program")
  tab.click("Edit {name}")
  tab.click("It closes the parade")
  tab.click("Save")
}

pub fn add_late_entry(tab: BrowserTab, name: Str) {
  go_to(tab, "Lineup")
  tab.click("Add a late entry…")
  tab.type("Name", name)
  tab.click("Save")
}

// Each runner's jobs, with each slip as its move's number and its group's: "Anna 1:3 | 2:7 3:8".
pub fn lots_in(tab: BrowserTab) -> List<Text> {
  go_to(tab, "Runners")
  names = tab.texts(css(".runner h3"))
  List.filled_by(names.size, place => {
    section = ".runner:nth-of-type({place + 1})"
    jobs = List.filled_by(tab.count(css("{section} .job")), job => {
      slips_in(tab, "{section} .job:nth-of-type({job + 1})")
    })

    Text("{names[place]} {jobs.join(" | ")}".trim())
  })
}

fn slips_in(tab: BrowserTab, job: Str) -> Text {
  (stubs, plates) = (tab.texts(css("{job} .stub")), tab.texts(css("{job} .plate")))
  List.filled_by(stubs.size, at => "{stubs[at].replace("Move ", "")}:{plates[at]}").join(" ")
}

pub fn notice(tab: BrowserTab) -> List<Text> { tab.texts(css(".outdated.runners .part")) }

pub fn has_list_notice(tab: BrowserTab) -> Bool {
  tab.is_visible("The announcer's list is out of date.")
}

// Gives what the button copied.
fn copy_by(tab: BrowserTab, step: Str, button: Str) -> Text {
  go_to(tab, step)
  tab.click(button)
  copied = tab.copied() else panic("nothing was copied")

  // The "Copied." toast may cover the next control until it goes.
  wait(10s)
  copied
}

pub fn copy_for(tab: BrowserTab, name: Str) -> ignorable Text {
  copy_by(tab, "Runners", "Copy as a message to {name}")
}

// Gives none if the runner has no sheet to copy.
pub fn copy_if_offered(tab: BrowserTab, name: Str) -> Text? {
  go_to(tab, "Runners")
  if tab.is_visible("Copy as a message to {name}") { copy_for(tab, name) } else { none }
}

// Copies the announcer's list.
pub fn copy_list(tab: BrowserTab) -> ignorable Text {
  copy_by(tab, "Announcer", "Copy as a message")
}

pub fn copy_program(tab: BrowserTab) -> ignorable Text { copy_by(tab, "Program", "Copy the list") }

pub fn print(tab: BrowserTab) {
  go_to(tab, "Runners")
  tab.click("Print")
}

pub fn accept(tab: BrowserTab, name: Str) {
  go_to(tab, "Decide")
  tab.click("Accept {name}")
}

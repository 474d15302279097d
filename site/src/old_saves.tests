// What older pages saved, from the oldest to the newest. The text is written out as they wrote it.
import json
import test_tabs { BrowserTab, css, open_tab }
import ./crew { Crew }
import ./helpers { parade_of }
import ./page_helpers {
  add_runner, copy_for, drawn_street, go_to, has_list_notice, lots_in, notice, open_with,
  remove_runner, renumber,
}
import ./sharing { Sharing }

with test_tabs

test "a parade that was saved before sheets were remembered opens with its ticks and numbers" {
  tab = open_tab("/")
  groups = [1, 2, 3, 4].map(id => json.fill(`{"id":?,"name":"Old","role":"walkers"}`, id)).join(",")
  plan = `"start":[2,1,4,3],"rulings":[],"done":1,"done_earlier":2`
  tab.store(:unsent, "parade", `{"printed":{"title":"Old","groups":[` + groups + `]},` + plan + `}`)
  numbered = lots_in(tab)
  copy_for(tab, "Runner 1")
  expect tab.texts(css(".stub")) == ["Move 3", "Move 4"] and lots_in(tab) == numbered
  expect tab.is_checked("Move 3 is done") and tab.count(css(".outdated")) == 0
}

const one = `{"move":{"group":1},"ahead":2,"behind":4,"distance":-1}`
const three = `{"move":{"group":3,"behind":2},"ahead":4,"behind":6,"distance":-1}`
const five = `{"move":{"group":5,"behind":4},"ahead":6,"behind":8,"distance":-1}`
const seven = `{"move":{"group":7,"behind":6},"ahead":8,"distance":-1}`

fn numbered(number: Int, slip: Str) -> Text { "\{\"number\":{number},\"slip\":{slip}\}" }

// The sheet had Moves 1 to 4. Move 1 was made under an earlier plan, and Move 2 under this one.
fn open_from_before_runners() -> BrowserTab {
  groups = List.filled_by(8, at => json.fill(`{"id":?,"name":"Old","role":"walkers"}`, at + 1))
  printed = `"serial":3,"printed":{"title":"Old","groups":[` + groups.join(",") + `]}`
  plan = `"start":[1,2,4,3,6,5,8,7],"rulings":[],"done":1,"done_earlier":1`
  ticks = "\"ticks\":[[0,{numbered(1, one)}],[1,{numbered(2, three)}]]"
  meanings = "[[1,{one}],[2,{three}],[3,{five}],[4,{seven}]]"
  slips = [one, three, five, seven]
  sheet = List.filled_by(4, at => {
    "\{\"numbered\":{numbered(at + 1, slips[at])},\"label\":\"No. {2 * at + 1} Old\"\}"
  })

  tab = open_tab("/")
  tab.store(:unsent, "parade", "\{{printed},{plan},{ticks},\"crossed_out\":[],\"retired_id\":0\}")
  tab.store(:unsent, "ledgers", "[[3,\{\"meanings\":{meanings},\"sheet\":[{sheet.join(",")}]\}]]")
  go_to(tab, "Runners")
  tab
}

test "a parade from before there were runners opens with its ticks and its sheet" {
  tab = open_from_before_runners()
  expect drawn_street(tab) == "1 2 3 4 6 5 8 7" and tab.count(css(".outdated")) == 0
  expect tab.texts(css(".stub")) == ["Move 2", "Move 3", "Move 4"]
  expect tab.texts(css(".done .stub")) == ["Move 2"]
  expect tab.texts(css(".summary"))[0].starts_with("2 done, 2 to go.")
  tab.click("Move 2 is done")
  tab.reload()
  expect drawn_street(tab) == "1 2 4 3 6 5 8 7" and tab.count(css(".outdated")) == 0
}

test "Runner 1 holds an old parade's sheet, and keeps its jobs" {
  tab = open_from_before_runners()
  add_runner(tab, "Ben")
  expect tab.texts(css(".runner .left")) == ["2 moves left", "0 moves left"]
  remove_runner(tab, "Runner 1")
  expect tab.texts(css(".outdated .part")) == [
    "Ben: New: Move 5, Move 6.",
    "Runner 1 (removed): Void, and not to be made: Move 3 (No. 5 Old), Move 4 (No. 7 Old).",
  ]
}

test "an old parade that was kept comes back with its ticks" {
  tab = open_from_before_runners()
  old_text = tab.stored(:unsent, "parade") else panic("it was stored")
  go_to(tab, "Lineup")
  tab.click("Clear the street")
  tab.store(:unsent, "replaced", old_text)
  tab.click("Bring it back")
  expect drawn_street(tab) == "1 2 3 4 6 5 8 7" and tab.count(css(".outdated")) == 0
}

test "no group closes an old parade" {
  tab = open_from_before_runners()
  go_to(tab, "Program")
  expect tab.count(css(".program .name")) == 8 and tab.count(css(".closes")) == 0
}

// Walking groups stand 1 3 2 4, and Nos. 5 and 6 are absent. The sheet and the list are out, and
// were saved by a page that didn't record their numbers.
fn open_from_before_renumbering(label: Str) -> BrowserTab {
  slip = `{"move":{"group":2,"behind":1},"ahead":3,"behind":4,"distance":-1}`
  issued = `{"numbered":{"number":1,"slip":` + slip + `},"label":"` + label + `"}`
  meanings = `"meanings":[[1,{"slip":` + slip + `,"runner":1}]]`
  sheets = `"sheets":[[1,{"name":"Runner 1","slips":[` + issued + `]}]]`
  sharing = `"sharing":{"held":[[2,{"runner":1,"turn":1}]],"turn":1}`
  list = `"list":{"calls":[{"id":1},{"id":2},{"id":3},{"id":4}],"absent":[5,6]}`
  tab = open_with(parade_of("WWWWWW", [1, 3, 2, 4]))
  fields = [meanings, sheets, sharing, list].join(",")
  tab.store(:unsent, "ledgers", `[[0,{"stet_version":2,` + fields + `}]]`)
  tab
}

test "an older page's sheets are taken to have the numbers that its program had" {
  tab = open_from_before_renumbering("No. 2 Walking group 2")
  expect tab.count(css(".outdated")) == 0
  renumber(tab, 5, 6)
  expect has_list_notice(tab) and notice(tab).is_empty()
  renumber(tab, 4, 5)
  tab.reload()
  expect notice(tab) == ["Runner 1: Groups were renumbered."]
}

test "an older page's slip is out of date if its own group was renumbered already" {
  expect notice(open_from_before_renumbering("No. 3 Walking group 2"))
    == ["Runner 1: Groups were renumbered."]
}

// Both jobs were on the second sheet, Ben's. Group 1 was given to Runner 1 before that, and group 4
// after it.
test "givings and the sharing are still read and saved as 'held' and 'turn'" {
  saved_sharing = `{"held":[[1,{"runner":2,"turn":2}],[4,{"runner":2,"turn":2}]],"turn":2}`
  runners = `"runners":[{"id":1,"name":"Runner 1"},{"id":2,"name":"Ben"}],"removed":[]`
  saved_crew = `{` + runners + `,"given":[[1,{"runner":1,"turn":1}],[4,{"runner":1,"turn":2}]]}`
  (shared, team) = (json.decode<Sharing>(saved_sharing), json.decode<Crew>(saved_crew))
  expect shared.runners_for(team, [[1], [4]]) == [2, 1]
  expect json.encode(shared) == saved_sharing and json.encode(team) == saved_crew
}

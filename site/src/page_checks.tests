// Checks all that the page shows of a morning. Its JavaScript isn't what was proved, so that's done
// twice: against the brief, from the page's own words alone, and against the rules run natively.
import test_tabs { BrowserTab, css }
import ./announcements { calls_for }
import ./differences { differences_in }
import ./jobs { model_jobs }
import ./moves { Id }
import ./page_helpers { go_to }
import ./parade { Parade }
import ./remedies { remedy_for }
import ./slips { slips_for }

// A group as a sheet shows it.
data Listed { label: Text, name: Text, kind: Text }

fn listed_in(tab: BrowserTab, selector: Str) -> List<Listed> {
  plates = tab.texts(css("{selector} .plate"))
  (names, kinds) = (tab.texts(css("{selector} .name")), tab.texts(css("{selector} .kind")))
  List.filled_by(names.size, at => Listed {
    label: if plates[at] == "+" { names[at] } else { "No. {plates[at]} {names[at]}" },
    name: names[at],
    kind: kinds.get(at) else "",
  })
}

// Plays the runners, who have only the words on the slips that aren't ticked off yet.
fn run_slips(tab: BrowserTab, edit street: List<Text>) {
  left = ".slip:not(.done)"
  (finds, errands) = (tab.texts(css("{left} .find")), tab.texts(css("{left} .go")))
  for at, group in listed_in(tab, left) {
    expect group.kind != "Float that can't move"
    from = street.find(group.label) else panic("the group isn't on the street")
    expect finds[at]
      == if from == 0 {
        "Find them at the head of the parade."
      } else if from == street.size - 1 {
        "Find them at the tail of the parade."
      } else {
        "Find them between {street[from - 1]} and {street[from + 1]}."
      }

    words = errands[at].words().list()
    passed = words[4].to_int() else panic("the slip gives no count")
    to = if words[2] == "forward" { from - passed } else { from + passed }
    street.insert(to, street.remove(from))
    goal = if to == 0 { "the very front." } else { "directly behind {street[to - 1]}." }
    expect passed > 0 and errands[at].ends_with(goal)
  }
}

// The flags that the brief asks for, worked out from the announcer's list.
fn flags_due(calls: [Listed], absent: [Listed]) -> List<Text> {
  var due = List<Text>()
  for at, group in calls {
    if at > 0 and group.kind == "Band" and calls[at - 1].kind == "Band" {
      due.push("Two bands play back to back: {calls[at - 1].label} and {group.label}.")
    }

    escorting = "Escort of {group.label}"
    for place, escort in calls {
      if escort.kind != escorting { continue }
      if calls[min(at, place) + 1..max(at, place)].any(between => between.kind != escorting) {
        due.push("{group.label} is separated from its escort, {escort.label}.")
      }
    }

    for escort in absent.filter(it => it.kind == escorting) {
      due.push("{group.label} is without its escort, {escort.label}, which isn't on the street.")
    }
  }

  due
}

// The flag for those that are called after the closing group, if any are.
fn closing_flag_due(calls: [Listed], closer: Str) -> Text? {
  after = calls[(try calls.find_where(group => group.label == closer)) + 1..]
  labels = after.filter(group => group.kind != "Escort of {closer}").map(group => group.label)
  who = match labels.size {
    0 => return none
    1 => "{labels[0]} marches"
    2 | 3 => "{labels[..labels.size - 1].join(", ")} and {labels[labels.size - 1]} march"
    else => "{labels.size} groups march"
  }

  "{who} behind {closer}, which closes the parade."
}

fn names_of(morning: Parade, ids: [Id]) -> List<Text> {
  ids.map(id => morning.printed.group(id).name)
}

// A late entry that has left again is on no sheet, though its float is flagged as being without it.
fn late_leavers(morning: Parade) -> List<Listed> {
  gone = morning.printed.groups.filter(it => it.is_late_entry and not morning.start.has(it.id))
  gone.map(it => Listed { label: it.name, name: it.name, kind: morning.printed.description(it.id) })
}

fn check_decisions(tab: BrowserTab, morning: Parade) {
  settled = morning.settlement()
  found = differences_in(morning, settled)
  expect tab.texts(css(".now .name")) == names_of(morning, morning.street())
  expect tab.texts(css(".settled .name")) == names_of(morning, settled.lineup)
  for status in differences.Status.all {
    expect tab.texts(css(".difference.{status.name} .name"))
      == names_of(morning, found.filter(it => it.status == status).map(it => it.id))
  }

  for card in found.filter(it => it.status is :open | :accepted) {
    var ordered = copy morning
    ordered.rule(card.id, :corrected)
    expect tab.is_visible("Order move of {morning.printed.group(card.id).name}")
      == ordered.moves_left(ordered.settlement().moves).any(move => move.group == card.id)
  }

  expect tab.texts(css(".forecast")).map(text => text.starts_with("Harmless"))
    == found.filter_map(it => it.if_accepted).map(outlook => outlook.new_flags.is_empty())
  expect tab.count(css(".flag button"))
    == settled.flags.count(flag => remedy_for(morning, settled, flag) is not none)
}

pub fn check_sheets(tab: BrowserTab, morning: Parade) {
  go_to(tab, "Decide")
  expect tab.is_visible("Nobody is on the street yet.") == morning.start.is_empty()
  check_decisions(tab, morning)
  var street = listed_in(tab, ".now").map(group => group.label)
  flagged = tab.texts(css(".flag p"))
  settled = morning.settlement()

  go_to(tab, "Runners")
  expect tab.texts(css(".flag p")) == flagged and tab.count(css(".slip.done")) == morning.made.size
  all = slips_for(morning.start, settled.moves)
  listed = model_jobs(morning).flat_map(job => all.filter(slip => job.has(slip.move)))
  expect tab.texts(css(".go")) == listed.map(slip => slip.where_to_go(morning.printed))
  run_slips(tab, edit street)

  go_to(tab, "Announcer")
  (calls, absent) = (listed_in(tab, ".calls"), listed_in(tab, ".absent"))
  expect calls.map(group => group.label) == street
  expect calls.map(group => group.name) == names_of(morning, settled.lineup)

  // With nobody on the street there's no sheet, and so no list of absences.
  missed = if morning.start.is_empty() { List<Id>() } else { morning.absent() }
  expect absent.map(group => group.name) == names_of(morning, missed)
  expect tab.texts(css(".flag p")) == flagged
  var due = flags_due(calls, absent + late_leavers(morning))
  if morning.printed.closer is some(closer)
      and closing_flag_due(calls, morning.printed.label(closer)) is some(flag) {
    due.push(flag)
  }

  expect flagged.sorted() == due.sorted()
  expect tab.texts(css(".cue"))
    == calls_for(morning, settled).filter_map(call => call.change).map(change => Text(change.cue))
}

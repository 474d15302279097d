// Checks the brief's rules against what the page really shows, on mornings made at random.
import test_tabs { BrowserTab, css, open_tab }
import ./helpers { muddled_parade, parade_of, tick_first }
import ./page_helpers { drawn_street, go_to, numbers_in, open_with }

with test_tabs

// Does as the slips' own words say, counting the groups that are passed as a runner would.
fn walk_the_slips(tab: BrowserTab) -> List<Text> {
  var street = drawn_street(tab).words().list().map(word => Text(word))
  errands = tab.texts(css(".go"))
  for at, number in tab.texts(css(".slip .plate")) {
    words = errands[at].words().list()
    passed = words[4].to_int() else panic("the slip gives no count")
    from = street.find(number) else panic("the group isn't on the street")
    to = if words[2] == "forward" { from - passed } else { from + passed }
    street.insert(to, street.remove(from))
    expect errands[at].contains(
      if to == 0 { "the very front" } else { "behind No. {street[to - 1]} " }
    )
  }

  street
}

test "runners who follow their slips make the parade that the announcer calls" {
  morning = muddled_parade(u32(each(0..25)))
  tab = open_with(morning)
  settled = numbers_in(tab, ".settled")
  expect settled == morning.settlement().lineup.map(id => "{id}").join(" ")
  expect tab.texts(css(".flag p"))
    == morning.settlement().flags.map(it => it.sentence(morning.printed))
  go_to(tab, "Runners")
  expect walk_the_slips(tab).join(" ") == settled
  expect not tab.texts(css(".slip .plate")).any(number => number == "4" or number == "13")
  go_to(tab, "Announcer")
  expect numbers_in(tab, ".calls") == settled
}

// On this morning, planning again after the first move would settle on another lineup.
test "mending a note leaves the slips that the runners hold, and their ticks" {
  var morning = parade_of("WBWX4WWW4", [4, 6, 5, 7, 8, 1, 3, 2, 9])
  morning.rule(9, :accepted)
  morning.rule(4, :accepted)
  tick_first(edit morning, 1)
  tab = open_with(morning)
  go_to(tab, "Runners")
  handed_out = tab.texts(css(".go"))
  go_to(tab, "Program")
  tab.click("Edit Band 2")
  tab.type("What the announcer says", "Sing along!")
  tab.click("Save")
  expect tab.is_visible("Sing along!")
  go_to(tab, "Runners")
  expect tab.texts(css(".go")) == handed_out and tab.is_checked("Move 1 is done")
}

test "random taps never break the page" {
  set_time_limit(3m)
  tab = open_tab("/")
  go_to(tab, each("Program", "Lineup", "Decide", "Runners", "Announcer"))
  tab.run_random_steps(50)
}

test "a parade of 200 groups can be settled" {
  set_time_limit(2m)
  street = List.filled_by(200, at => (Int(at) ^ 1) + 1)
  tab = open_with(parade_of("BWWFWWWXWW".repeat(20), street))
  expect tab.texts(css("h2")) == ["100 of 200 groups can stay put"]
  tab.click("Accept Walking group 2")
  expect tab.texts(css("h2")) == ["101 of 200 groups can stay put"]
}

test "a parade of 200 groups can be settled with 20 late entries ahead of its closing group" {
  set_time_limit(2m)
  street = List.filled_by(180, at => (Int(at) ^ 1) + 1)
  var morning = parade_of("BWWFWWWXWW".repeat(18), street)
  morning.mark(179, true)
  for at in 0..20 {
    morning.add_group("Late {at + 1}", if at % 5 == 0 { :float(true) } else { :walkers }, "", true)
  }

  tab = open_with(morning)
  expect tab.texts(css(".settled .name"))[177..]
    == ["Float 178"]
      + List.filled_by(20, at => "Late {at + 1}")
      + ["Walking group 179", "Walking group 180"]
  expect tab.texts(css(".flag p")) == [
    "No. 180 Walking group 180 marches behind No. 179 Walking group 179, which closes the parade.",
  ]
}

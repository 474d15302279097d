// Plays random mornings on the page, with runners who hold on to every sheet that they're sent.
import random { Rng }
import test_tabs { BrowserTab, css }
import ./mornings { random_event, random_start, shuffled_walkers }
import ./moves { after_move }
import ./page_events { is_offered, play }
import ./page_helpers {
  add_runner, click_if_offered, copy_if_offered, give_any_job, go_to, open_with, remove_runner,
  saved_in,
}
import ./parade { Parade }
import ./slips { Slip, slips_for }

data Runners {
  // What each number has meant on any sheet, and who got it.
  meanings: Map<Int, (Slip, Text)> = Map(),
  // The numbers on each runner's last sheet.
  last_sheets: Map<Text, List<Int>> = Map(),
  reported: Set<Int> = Set(),
}

fn slips_of(morning: Parade) -> List<Slip> { slips_for(morning.start, morning.settlement().moves) }

fn number_in(heading: Str) -> Int? { (try heading.strip_prefix("Move ")).cut(':').0.to_int() }

fn Runners.receive(edit self, name: Str, message: Str, morning: Parade) {
  var numbers = List<Int>()
  for line in message.lines() {
    number = number_in(line) else continue
    slip = slips_of(morning)
        .first_where(it => line.ends_with(": {morning.printed.label(it.move.group)}"))
      else panic("the group has no move")
    expect @meanings.get_or_insert(number, (slip, name)) == (slip, name)
    numbers.push(number)
  }

  @last_sheets[name] = numbers
}

// Gives true if there was no notice.
fn Runners.check(edit self, tab: BrowserTab, morning: Parade, edit rng: Rng) -> Bool {
  (stubs, names) = (tab.texts(css(".stub")), tab.texts(css(".slip .name")))
  expect stubs.size == slips_of(morning).size
  var left = List<Int>()
  for at, slip in slips_of(morning) {
    row = names.find(morning.printed.group(slip.move.group).name) else panic("it has no slip")
    number = number_in(stubs[row]) else continue
    expect (@meanings.get(number)?.0 else slip) == slip
    if morning.made.has(at) { @reported.add(number) } else { left.push(number) }
  }

  // Undo can take a tick back, so a slip that was reported done may be on the page to make again.
  if tab.is_visible(css(".outdated.runners")) { return false }
  var sheets =
    @last_sheets.values().map(sheet => sheet.filter(it => left.has(it) or not @reported.has(it)))
  var street = morning.street()
  loop {
    sheets.retain(sheet => not sheet.is_empty())
    if sheets.is_empty() { break }
    slip = @meanings[sheets[rng.below(sheets.size)].remove(0)].0
    expect slips_for(street, [slip.move]) == [slip]
    street = after_move(street, slip.move)
  }

  expect street == morning.settlement().lineup
  true
}

// Each runner gets his by this chance.
fn send_sheets(tab: BrowserTab, edit runners: Runners, chance: F64, edit rng: Rng) {
  go_to(tab, "Runners")
  for label in tab.texts(css(".runner h3")) {
    if rng.chance(chance) and copy_if_offered(tab, label) is some(message) {
      runners.receive(label.replace(" (removed)", ""), message, saved_in(tab))
    }
  }
}

fn take_turn(tab: BrowserTab, edit runners: Runners, edit rng: Rng) {
  morning = saved_in(tab)
  match rng.below(24) {
    0..=3 => send_sheets(tab, edit runners, 0.8, edit rng)
    4..=6 => click_if_offered(tab, "Runners", "Undo")
    7 => click_if_offered(tab, "Runners", "Redo")
    8 => click_if_offered(tab, "Lineup", "Clear the street")
    9 => {
      tab.reload()
      click_if_offered(tab, "Lineup", "Bring it back")
    }
    10 | 11 => give_any_job(tab, morning, edit rng)
    12 => add_runner(tab, "Helper {rng.below(1_000_000)}")
    13 => if morning.crew.runners.size > 1 {
      remove_runner(tab, rng.sample(morning.crew.runners, 1)[0].name)
    }
    else => {
      event = random_event(morning, edit rng)
      if is_offered(morning, event) { play(tab, morning, event) }
    }
  }
}

test "a number keeps its move and runner, and sheets with no notice give the lineup"
    with test_tabs {
  set_time_limit(5m)
  seed = each(0..6)
  var rng = random.new(seed), runners = Runners {}
  var start = if seed % 2 == 0 { random_start(edit rng) } else { shuffled_walkers(edit rng) }
  while start.settlement().moves.size < 4 { start = random_start(edit rng) }
  for number in 0..seed % 3 { start.crew.add("Early {number}") }

  tab = open_with(start)
  send_sheets(tab, edit runners, 1.0, edit rng)
  expect runners.check(tab, start, edit rng)
  for _ in 0..30 {
    take_turn(tab, edit runners, edit rng)
    go_to(tab, "Runners")
    _ = runners.check(tab, saved_in(tab), edit rng)
  }

  send_sheets(tab, edit runners, 1.0, edit rng)
  expect runners.check(tab, saved_in(tab), edit rng)
}

// Plays random mornings on the page, with runners who hold on to every sheet that they're sent.
import random { Rng }
import test_tabs { BrowserTab, css }
import ./jobs { model_jobs }
import ./mornings { random_event, random_start }
import ./moves { after_moves }
import ./page_helpers { go_to, open_with, saved_in }
import ./parade { Parade }
import ./played_page { is_offered, play }
import ./slips { Slip, slips_for }

data Runners {
  // What each number has meant on any sheet.
  meanings: Map<Int, Slip> = Map(),
  last_sheet: List<Int>? = none,
  reported: Set<Int> = Set(),
}

fn listed_slips(morning: Parade) -> List<Slip> {
  all = slips_for(morning.start, morning.settlement().moves)
  model_jobs(morning).flat_map(job => all.filter(slip => job.has(slip.move)))
}

fn is_made(morning: Parade, slip: Slip) -> Bool {
  morning.moves_made(morning.settlement().moves).has(slip.move)
}

fn number_in(heading: Str) -> Int? { (try heading.strip_prefix("Move ")).cut(':').0.to_int() }

fn Runners.receive(edit self, message: Str, morning: Parade) {
  numbers = message.lines().filter_map(line => number_in(line))
  left = listed_slips(morning).filter(slip => not is_made(morning, slip))
  expect numbers.size == left.size
  for at, number in numbers { expect @meanings.get_or_insert(number, left[at]) == left[at] }

  @last_sheet = numbers
}

fn Runners.check(edit self, tab: BrowserTab, morning: Parade) {
  numbers = tab.texts(css(".stub")).map(stub => number_in(stub))
  var left = List<Int>()
  for at, slip in listed_slips(morning) {
    number = numbers[at] else continue
    expect (@meanings.get(number) else slip) == slip
    if is_made(morning, slip) { @reported.add(number) } else { left.push(number) }
  }

  // Undo can take a tick back, so a slip that was reported done may be on the page to make again.
  if tab.is_visible(css(".outdated.runners")) { return }
  sheet = @last_sheet else return
  unticked = sheet.filter(it => left.has(it) or not @reported.has(it))
  expect after_moves(morning.street(), unticked.map(number => @meanings[number].move))
    == morning.settlement().lineup
}

fn click_if_offered(tab: BrowserTab, step: Str, button: Str) -> ignorable Bool {
  go_to(tab, step)
  if not tab.is_visible(button) or tab.is_disabled(button) { return false }
  tab.click(button)
  true
}

fn send_sheet(tab: BrowserTab, edit runners: Runners) {
  if click_if_offered(tab, "Runners", "Copy as a message to Runner 1") {
    runners.receive(tab.copied() else "", saved_in(tab))
  }
}

fn take_turn(tab: BrowserTab, edit runners: Runners, edit rng: Rng) {
  morning = saved_in(tab)
  match rng.below(20) {
    0..=3 => send_sheet(tab, edit runners)
    4..=6 => click_if_offered(tab, "Runners", "Undo")
    7 => click_if_offered(tab, "Runners", "Redo")
    8 => click_if_offered(tab, "Lineup", "Clear the street")
    9 => {
      tab.reload()
      click_if_offered(tab, "Lineup", "Bring it back")
    }
    else => match random_event(morning, edit rng) {
      event => if is_offered(morning, event) { play(tab, morning, event) }
    }
  }
}

test "a number keeps its meaning, and a sheet that has no notice gives the lineup" with test_tabs {
  set_time_limit(5m)
  var rng = random.new(each(0..6)), runners = Runners {}
  var start = random_start(edit rng)
  while start.settlement().moves.size < 4 { start = random_start(edit rng) }

  tab = open_with(start)
  send_sheet(tab, edit runners)
  for _ in 0..30 {
    take_turn(tab, edit runners, edit rng)
    go_to(tab, "Runners")
    runners.check(tab, saved_in(tab))
  }
}

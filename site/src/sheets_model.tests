// A slow model of the rules for sharing, numbers, void slips and notices, as README.md words them.
// It's compared with the ledger on random mornings.
import json
import random { Rng }
import ./announcements { Call, calls_for }
import ./crew { RunnerId }
import ./jobs { model_jobs }
import ./ledger { Ledger }
import ./lots { lots_for }
import ./messages { announcers_message }
import ./mornings { apply, random_event, random_start, shuffled_walkers }
import ./moves { Id, after_move }
import ./numbering { Card }
import ./outdated { is_list_outdated, outdated_lots }
import ./parade { Parade }
import ./program { Program }
import ./sharing { best_deal }
import ./slips { Numbered, Slip, slips_for }

data Had { group: Id, runner: RunnerId, time: Int }

// A state that Undo can go back to, with the ticks and givings that led to it.
data State { morning: Parade, ticked: List<Numbered> = [], given: List<Had> = [] }

data Past { state: State, time: Int, sheet_count: Int }

// The slips that are left of a job.
data Job { runner: RunnerId, left: List<Numbered> }

data HeldList { calls: List<Call>, absent: List<Id>, printed: Program }

// All that can't be undone.
data Model {
  is_fixed: Bool = false,
  had: List<Had> = [],
  // Each runner's last sheet, with its jobs set apart.
  sheets: Map<RunnerId, List<List<Numbered>>> = Map(),
  ever: List<(Numbered, RunnerId)> = [],
  // The program that each runner's last sheet was worded from, and whether it's on paper.
  programs: Map<RunnerId, (Program, Bool)> = Map(),
  list: HeldList? = none,
}

fn groups_of(morning: Parade) -> List<List<Id>> {
  model_jobs(morning).map(job => job.map(move => move.group))
}

fn latest(all: [Had], group: Id) -> Had? {
  all.filter(it => it.group == group).max_by(it => it.time)
}

fn Model.own_runner(self, state: State, job: [Id]) -> RunnerId? {
  for group in job {
    last = latest(@had + state.given, group) else continue
    if state.morning.crew.has(last.runner) { return last.runner }
  }

  none
}

fn Model.runners(self, state: State) -> List<RunnerId> {
  (jobs, crew) = (groups_of(state.morning), state.morning.crew.runners)
  if not @is_fixed {
    return best_deal(jobs.map(it => it.size), crew.size).map(at => crew[at].id)
  }

  var runners = List<RunnerId>(), before = crew[0].id
  for job in jobs {
    before = @own_runner(state, job) else before
    runners.push(before)
  }

  runners
}

fn Model.unticked(self, state: State, runner: RunnerId) -> List<Numbered> {
  (@sheets.get(runner) else return []).flat_map(job => job.filter(it => not state.ticked.has(it)))
}

fn Model.jobs(self, state: State) -> List<Job> {
  (morning, runners) = (state.morning, @runners(state))
  planned = morning.settlement().moves
  to_make = slips_for(morning.start, planned).filter(it => morning.moves_left(planned).has(it.move))
  used = (@ever.map(it => it.0) + state.ticked).map(it => it.number)
  var jobs = List<Job>(), number = 0
  for place, job in model_jobs(morning) {
    var rest = @unticked(state, runners[place]), left = List<Numbered>()
    for slip in to_make.filter(it => job.has(it.move)) {
      if rest.find_where(it => it.slip == slip) is some(at) {
        left.push(rest[at])
        rest.remove_range(0, at + 1)
        continue
      }

      rest.clear()
      number += 1
      while used.has(number) { number += 1 }
      left.push(Numbered { number, slip })
    }

    jobs.push(Job { runner: runners[place], left })
  }

  jobs
}

fn Model.fix(edit self, state: State) {
  if @is_fixed { return }
  for at, runner in @runners(state) {
    @had += groups_of(state.morning)[at].map(group => Had { group, runner, time: -1 })
  }

  @is_fixed = true
}

// Whether these words give a number for a group that has another one now.
fn gives_old_number(words: Str, then: Program, now: Program) -> Bool {
  then.ids().any(id => {
    then.number(id) is some(number)
      and words.contains("No. {number} ")
      and now.has(id)
      and now.number(id) != number
  })
}

fn Model.has_old_number(self, state: State, runner: RunnerId) -> Bool {
  (then, is_on_paper) = @programs.get(runner) else return false
  words = @unticked(state, runner).map(it => wording(it.slip, then, is_on_paper))
  gives_old_number(words.join(" "), then, state.morning.printed)
}

fn wording(slip: Slip, printed: Program, is_on_paper: Bool) -> Text {
  kind = if is_on_paper { printed.description(slip.move.group) } else { "" }
  "{printed.label(slip.move.group)} {kind} {slip.where_to_find(printed)} {slip.where_to_go(printed)}"
}

fn list_of(morning: Parade) -> HeldList {
  calls = calls_for(morning, morning.settlement())
  HeldList { calls, absent: morning.absent().sorted(), printed: morning.printed }
}

fn Model.is_list_outdated(self, morning: Parade) -> Bool {
  (held, now) = (@list else return false, list_of(morning))
  words = announcers_message(held.printed, held.calls, held.absent, 0)
  held.calls != now.calls
    or held.absent != now.absent
    or gives_old_number(words, held.printed, now.printed)
}

fn numbered(card: Card) -> Numbered? { Numbered { number: try card.number(), slip: card.slip } }

fn hand_out(edit model: Model, edit ledger: Ledger, state: State, time: Int, edit rng: Rng) {
  before = model.jobs(state)
  all = lots_for(ledger, state.morning, state.morning.settlement())
  is_on_paper = rng.chance(0.5)
  for lot in if is_on_paper { all } else { rng.sample(all, 1) } {
    runner = lot.runner.id
    jobs = before.filter(job => job.runner == runner).map(job => job.left)
    model.fix(state)
    model.sheets[runner] = jobs
    model.programs[runner] = (state.morning.printed, is_on_paper)
    for job in lot.jobs().filter(cards => cards.any(it => not ledger.is_anothers(it))) {
      model.had += job.map(it => Had { group: it.slip.move.group, runner, time })
    }

    model.ever += lot.cards
      .filter(it => not ledger.is_anothers(it))
      .filter_map(numbered)
      .map(it => (it, runner))
    ledger.hand_out_sheet(
      state.morning,
      state.morning.settlement(),
      runner,
      is_on_paper: is_on_paper,
    )
  }

  expect model.jobs(state) == before
  model.list = list_of(state.morning)
  ledger.hand_out_list(state.morning, state.morning.settlement())
}

fn give(edit model: Model, edit ledger: Ledger, edit state: State, time: Int, edit rng: Rng) {
  jobs = groups_of(state.morning)
  if jobs.is_empty() { return }
  at = rng.below(jobs.size)
  runner = rng.sample(state.morning.crew.runners, 1)[0].id
  model.fix(state)
  var expected = model.runners(state)
  if jobs.get(at + 1) is some(next) and model.own_runner(state, next) is none {
    state.given += next.map(group => Had { group, runner: expected[at + 1], time })
  }

  state.given += jobs[at].map(group => Had { group, runner, time })
  movers = state.morning.movers(state.morning.settlement())
  ledger.sharing.give(edit state.morning.crew, movers, rng.sample(jobs[at], 1)[0], runner)
  expected[at] = runner
  expect model.runners(state) == expected
}

// A job stays with the runner who has all that's left of it, if his sheet has had some of that
// since the state was left.
fn go_back(model: Model, ledger: Ledger, edit state: State, past: Past, time: Int) {
  var next = copy past.state
  to_move = next.morning.moves_left(next.morning.settlement().moves).map(move => move.group)
  for job in groups_of(past.state.morning) {
    left = job.filter(group => to_move.has(group))
    sent = left.filter_map(group => latest(model.had, group)).first_where(it => it.time > past.time)
      else continue
    is_his = left.all(group => latest(model.had + state.given, group)?.runner == sent.runner)
    if is_his and next.morning.crew.has(sent.runner) {
      next.given += job.map(group => Had { group, runner: sent.runner, time })
    }
  }

  ledger.sharing.keep_sent_jobs(edit next.morning, state.morning.crew, past.sheet_count)
  state = next
}

fn meet_event(model: Model, edit state: State, edit rng: Rng) {
  planned = state.morning.settlement().moves
  match random_event(state.morning, edit rng) {
    :ticked(at) => {
      left = model.jobs(state).flat_map(job => job.left)
      reported = left.first_where(it => it.slip.move == planned[at]) else panic("no slip")
      state.ticked.push(reported)
      state.morning.tick_off(reported)
    }
    :unticked(at) => {
      last = state.ticked.find_last_where(it => it.slip.move == planned[at]) else panic("no tick")
      _ = state.ticked.remove(last)
      state.morning.untick(planned[at])
    }
    event => apply(edit state.morning, event)
  }
}

// The runners have only their sheets, and take up their jobs in any order.
fn run_sheets(model: Model, state: State, edit rng: Rng) {
  var jobs =
    model.sheets.values().flat_map(it => it).map(job => job.filter(it => not state.ticked.has(it)))
  var street = state.morning.street()
  loop {
    jobs.retain(job => not job.is_empty())
    if jobs.is_empty() { break }
    slip = jobs[rng.below(jobs.size)].remove(0).slip
    expect slips_for(street, [slip.move]) == [slip]
    street = after_move(street, slip.move)
  }

  expect street == state.morning.settlement().lineup
}

// Gives true if the sheets of several runners were good, and were run.
fn check_against(model: Model, ledger: Ledger, state: State, edit rng: Rng) -> Bool {
  (all, jobs) = (lots_for(ledger, state.morning, state.morning.settlement()), model.jobs(state))
  var named = Set<RunnerId>()
  for runner in state.morning.crew.runners.map(it => it.id) + model.sheets.keys() {
    his = jobs.filter(job => job.runner == runner)
    (left, unticked) = (his.flat_map(job => job.left), model.unticked(state, runner))
    if not model.sheets.is_empty() and Set.of(left) != Set.of(unticked) { named.add(runner) }
    if model.has_old_number(state, runner) { named.add(runner) }
    lot = all.first_where(it => it.runner.id == runner) else {
      expect unticked.is_empty() and not state.morning.crew.has(runner)
      continue
    }

    for job in lot.jobs() {
      expect job == job.sorted_by(card => card.standing is not :made(_))
    }

    expect lot.jobs().map(job => job.filter_map(it => it.to_make())) == his.map(job => job.left)
    expect lot.void.map(it => it.numbered) == unticked.filter(it => not left.has(it))
  }

  expect Set.of(outdated_lots(ledger, all).map(lot => lot.runner.id)) == named
  expect is_list_outdated(ledger, state.morning, state.morning.settlement())
    == model.is_list_outdated(state.morning)

  // No number has two moves, on the page or on any sheet, or has gone to two runners.
  shown = all.flat_map(lot => lot.cards.filter_map(numbered))
  expect Set.of(shown.map(it => it.number)).size == shown.size
  for (it, runner) in model.ever {
    expect shown.all(other => other.number != it.number or other == it)
    expect model.ever.all(other => other.0.number != it.number or other == (it, runner))
  }

  if model.sheets.is_empty() or not named.is_empty() { return false }
  run_sheets(model, state, edit rng)
  all.count(lot => lot.needs_sheet()) > 1
}

test "the sheets follow the rules, through any events, runners, clearing and going back" {
  set_time_limit(3m)
  var shared_runs = 0
  for seed in 0..600 {
    var rng = random.new(seed), ledger = Ledger(), model = Model {}
    start = if seed % 2 == 0 { random_start(edit rng) } else { shuffled_walkers(edit rng) }
    var state = State { morning: start }
    for number in 0..rng.below(4) { state.morning.crew.add("Early {number}") }
    var past: List<Past> = [Past { state, time: -1, sheet_count: 0 }]
    for time in 0..50 {
      match rng.below(25) {
        0..=4 => hand_out(edit model, edit ledger, state, time, edit rng)
        5..=7 => go_back(model, ledger, edit state, past[rng.below(past.size)], time)
        8 => {
          held = model.sheets.keys().flat_map(runner => model.sheets[runner].flat_map(it => it))
          state.morning = state.morning.cleared(ledger.issued_slips())
          state.ticked.retain(it => held.has(it))
        }
        9 | 10 => give(edit model, edit ledger, edit state, time, edit rng)
        11 => state.morning.crew.add("Late {time}", above: ledger.highest_runner())
        12 => state.morning.crew.remove(rng.sample(state.morning.crew.runners, 1)[0].id)
        else => meet_event(model, edit state, edit rng)
      }

      past.push(Past { state, time, sheet_count: ledger.sharing.sheet_count })
      if check_against(model, ledger, state, edit rng) { shared_runs += 1 }
    }

    expect json.decode<Ledger>(json.encode(ledger)) == ledger
    expect json.decode<Parade>(json.encode(state.morning)) == state.morning
  }

  expect shared_runs > 300
}

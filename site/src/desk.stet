// The marshal's desk: the page's state, and the one way to change it.
import json { Json }
import storage
import extra/undo
import ./crew { RunnerId }
import ./differences
import ./drawer { drawer }
import ./ledger { Issued }
import ./lots { Lot, lots_for }
import ./moves { Id }
import ./outdated { outdated_lots }
import ./parade { Parade }
import ./rulings { Verdict }
import ./sample

pub table Step | title: Str {
  program      | "Program"
  lineup       | "Lineup"
  decide       | "Decide"
  runners      | "Runners"
  announcer    | "Announcer"
}

Step is Json

// All that Undo can take back.
data Snapshot { morning: Parade, replaced: Parade? }

// A snapshot, and how many sheets of its parade had been handed out when the marshal left it.
data Past { state: Snapshot, sheet_count: Int }

var history = undo.History<Past>.new(max_steps: 200)

// The void slips that sheets have named in this visit to the Runners tab, by serial and runner.
// Handing a sheet out ends the notice, but its print may be canceled or its copy overwritten.
var named_void = Map<(Int, RunnerId), List<Issued>>()

live saved_step = storage.slot("step", Step.decide, area: :session)

// Undo mustn't erase what was done in another tab.
live saved = drawer(on.outside_change: @history.clear())

pub live step = @saved_step.value
pub live morning = @saved.morning
pub live replaced = @saved.replaced
pub live is_unreadable = @saved.is_unreadable
pub live can_undo = @history.can_undo()
pub live can_redo = @history.can_redo()
pub live printed = @saved.printed
pub live crew = @morning.crew
pub live is_sample = @printed.title == sample.title
pub live street = @morning.street()
pub live settled = @morning.settlement()
pub live moves_left = @morning.moves_left(@settled.moves).size
pub live undecided = differences.undecided(@morning, @settled)
pub live handed_out = @saved.ledger
live all_lots = lots_for(@handed_out, @morning, @settled)
pub live outdated_sheets = outdated_lots(@handed_out, @all_lots)
pub live is_list_outdated = outdated.is_list_outdated(@handed_out, @morning, @settled)

// What each runner would be handed now. One who was removed only gets his void slips.
pub live sheets = @all_lots
  .map(lot => with_named_void(@morning, lot))
  .filter(lot => @crew.has(lot.runner.id) or lot.needs_sheet())

fn with_named_void(shown: Parade, lot: Lot) -> Lot {
  lot.repeating(@named_void.get((shown.serial, lot.runner.id)) else [])
}

fn snapshot() -> Past {
  Past {
    state: Snapshot { morning: @morning, replaced: @replaced },
    sheet_count: @handed_out.sharing.sheet_count,
  }
}

fn restore(state: Snapshot) {
  var next = copy state.morning
  next.retire_ids_of(@morning)
  @saved.replace_parade(next, state.replaced)
}

pub fn change(make_change: pure fn(edit Parade)) { take_step(@morning.serial, make_change) }

// Changes the parade that has this serial, as one step for Undo. Gives false if it's been replaced.
fn take_step(serial: Int, make_change: pure fn(edit Parade)) -> ignorable Bool {
  before = snapshot()
  if not @saved.change_parade(serial, make_change) { return false }
  if @morning != before.state.morning { @history.record(before) }
  true
}

pub fn read_again() { @saved.read_again() }

fn replace_with(next_for: fn(Snapshot) -> Snapshot?) {
  read_again()
  before = snapshot()
  restore(next_for(before.state) else return)
  @history.record(before)
}

pub fn clear_street() {
  replace_with(now => {
    if now.morning.start.is_empty() { return none }
    Snapshot { morning: now.morning.cleared(@handed_out.issued_slips()), replaced: now.morning }
  })
}

pub fn start_afresh(fresh: Parade) {
  replace_with(now => {
    var next = copy fresh
    next.serial = @saved.open_ledger(@can_undo)
    Snapshot { morning: next, replaced: now.morning }
  })
}

// This is one tap too, so it keeps what it replaces, unless that's just the street that was
// cleared.
pub fn bring_back() {
  replace_with(now => {
    var kept = try now.replaced

    // The runners outlast the clearing of the street, and so its undoing too.
    if kept.serial == now.morning.serial { kept.crew = now.morning.crew }
    is_just_cleared = now.morning.start.is_empty() and now.morning.printed == kept.printed
    Snapshot { morning: kept, replaced: if is_just_cleared { none } else { now.morning } }
  })
}

pub fn undo_last() {
  var current = snapshot()
  if @history.undo(edit current) { go_back_to(current) }
}

pub fn redo_last() {
  var current = snapshot()
  if @history.redo(edit current) { go_back_to(current) }
}

fn go_back_to(past: Past) {
  var state = copy past.state
  if state.morning.serial == @morning.serial {
    @handed_out.sharing.keep_sent_jobs(edit state.morning, @crew, past.sheet_count)
  }

  restore(state)
}

// `shown` is the parade that the sheets were made from.
pub fn hand_out_sheets(shown: Parade, handed: [Lot], is_on_paper: Bool) {
  plan = shown.settlement()
  @saved.change_ledger(shown.serial, ledger => {
    for lot in handed {
      ledger.hand_out_sheet(shown, plan, lot.runner.id, is_on_paper: is_on_paper)
    }
  })

  // The marshal may have left while a copy was being made.
  if @step != :runners { return }
  for lot in handed {
    @named_void[(shown.serial, lot.runner.id)] = with_named_void(shown, lot).void
  }
}

pub fn hand_out_list(shown: Parade) {
  @saved.change_ledger(shown.serial, ledger => ledger.hand_out_list(shown, shown.settlement()))
}

pub fn go_to(next: Step) {
  if next != :runners { @named_void.clear() }
  @saved_step.set(next)
  Window.scroll_to("masthead")
}

pub fn rule(id: Id, verdict: Verdict?) { change(it => it.rule(id, verdict)) }

pub fn add_runner(name: Str) {
  above = @handed_out.highest_runner()
  change(it => it.crew.add(name, above: above))
}

pub fn rename_runner(id: RunnerId, name: Str) { change(it => it.crew.rename(id, name)) }

pub fn remove_runner(id: RunnerId) { change(it => it.crew.remove(id)) }

// Gives a runner the job that moves this group.
pub fn give(group: Id, runner: RunnerId) {
  serial = @morning.serial
  read_again()
  var next_sharing = @handed_out.sharing, next_crew = @crew
  next_sharing.give(edit next_crew, @morning.movers(@settled), group, runner)

  // Undo takes back the giving, which is in the crew, but leaves the sharing fixed.
  if take_step(serial, it => it.crew = next_crew) {
    @saved.change_ledger(serial, ledger => ledger.sharing = next_sharing)
  }
}

pub fn order_the_rest() {
  ids = copy @undecided
  change(it => for id in ids { it.rule(id, :corrected) })
}

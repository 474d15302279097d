// The marshal's desk: the page's state, and the one way to change it.
import json { Json }
import storage
import extra/undo
import ./crew { RunnerId }
import ./differences
import ./ledger { Issued, Ledger }
import ./lots { Lot, lots_for }
import ./moves { Id }
import ./outdated { outdated_lots }
import ./parade { Parade }
import ./rulings { Verdict }
import ./sample

pub table Step | title: Str {
  program      | "Program"
  lineup       | "Lineup"
  decide       | "Decide"
  runners      | "Runners"
  announcer    | "Announcer"
}

Step is Json

// All that Undo can take back.
data Snapshot { morning: Parade, replaced: Parade? }

// A snapshot, and how many sheets of its parade had been handed out when the marshal left it.
data Past { state: Snapshot, sheet_count: Int }

var history = undo.History<Past>.new(max_steps: 200)

// The void slips that sheets have named in this visit to the Runners tab, by serial and runner.
// Handing a sheet out ends the notice, but its print may be canceled or its copy overwritten.
var named_void = Map<(Int, RunnerId), List<Issued>>()

live saved_step = storage.slot("step", Step.decide, area: :session)

// Undo mustn't erase what was done in another tab.
live saved =
  storage.slot("parade", sample.morning(), area: :unsent, on.outside_change: @history.clear())

// The parade as it was before the street was last cleared, or another took its place.
live saved_replaced =
  storage.slot<Parade?>("replaced", none, area: :unsent, on.outside_change: @history.clear())

// Each parade's, by its serial. Whichever way a parade comes back, it finds all that was handed
// out.
live saved_ledgers = storage.slot("ledgers", Map<Int, Ledger>(), area: :unsent)

pub live step = @saved_step.value
pub live morning = @saved.value
pub live replaced = @saved_replaced.value
pub live is_unreadable = @saved.is_unreadable
pub live can_undo = @history.can_undo()
pub live can_redo = @history.can_redo()
pub live printed = @morning.printed
pub live crew = @morning.crew
pub live is_sample = @printed.title == sample.title
pub live street = @morning.street()
pub live settled = @morning.settlement()
pub live moves_left = @morning.moves_left(@settled.moves).size
pub live undecided = differences.undecided(@morning, @settled)
live saved_ledger = @saved_ledgers.value.get(@morning.serial) else Ledger()
pub live handed_out = @saved_ledger.with_assumed_numbers(@printed)
live all_lots = lots_for(@handed_out, @morning, @settled)
pub live outdated_sheets = outdated_lots(@handed_out, @all_lots)
pub live is_list_outdated = outdated.is_list_outdated(@handed_out, @morning, @settled)

// What each runner would be handed now. One who was removed only gets his void slips.
pub live sheets = @all_lots
  .map(lot => with_named_void(@morning, lot))
  .filter(lot => @crew.has(lot.runner.id) or lot.needs_sheet())

fn with_named_void(shown: Parade, lot: Lot) -> Lot {
  lot.repeating(@named_void.get((shown.serial, lot.runner.id)) else [])
}

fn snapshot() -> Past {
  Past {
    state: Snapshot { morning: @morning, replaced: @replaced },
    sheet_count: @handed_out.sharing.sheet_count,
  }
}

// The numbers that an older page's sheets are taken to have must be saved before they can change.
fn save_group_numbers() {
  if @handed_out == @saved_ledger { return }
  shown = copy @morning
  @saved_ledgers.change(it => {
    if it.get(shown.serial) is some(ledger) {
      it[shown.serial] = ledger.with_assumed_numbers(shown.printed)
    }
  })
}

// The parade that's replaced is saved first, so that a crash in between can't lose it.
fn restore(state: Snapshot) {
  save_group_numbers()
  if state.replaced != @replaced { @saved_replaced.set(state.replaced) }
  var next = copy state.morning
  next.retire_ids_of(@morning)
  @saved.set(next)
}

pub fn change(make_change: pure fn(edit Parade)) { change_parade(@morning.serial, make_change) }

// The change is meant for the parade that has this serial. Another tab may have replaced that one
// unheard, and then this changes nothing and gives false.
fn change_parade(serial: Int, make_change: pure fn(edit Parade)) -> ignorable Bool {
  save_group_numbers()
  before = snapshot()
  @saved.change(it => if it.serial == serial { make_change(edit it) })
  if @morning.serial != serial { return false }
  if @morning != before.state.morning { @history.record(before) }
  true
}

// This tab may have slept through another's work.
pub fn read_again() {
  @saved.read_again()
  @saved_replaced.read_again()
  @saved_ledgers.read_again()
}

fn replace_with(next_for: fn(Snapshot) -> Snapshot?) {
  read_again()
  before = snapshot()
  restore(next_for(before.state) else return)
  @history.record(before)
}

pub fn clear_street() {
  replace_with(now => {
    if now.morning.start.is_empty() { return none }
    Snapshot { morning: now.morning.cleared(@handed_out.issued_slips()), replaced: now.morning }
  })
}

pub fn start_afresh(fresh: Parade) {
  replace_with(now => {
    var next = copy fresh
    next.serial = open_ledger(now)
    Snapshot { morning: next, replaced: now.morning }
  })
}

// Gives a new parade's serial, and drops the ledgers of those that can't come back any more.
fn open_ledger(now: Snapshot) -> Int {
  (present, kept) = (now.morning.serial, now.replaced?.serial)
  may_undo = @can_undo
  @saved_ledgers.change(it => {
    serial = max(it.keys().max() else 0, present) + 1
    if not may_undo { it.retain((other, _) => other == present or other == kept) }
    it[serial] = Ledger()
    serial
  })
}

// This is one tap too, so it keeps what it replaces, unless that's just the street that was
// cleared.
pub fn bring_back() {
  replace_with(now => {
    var kept = try now.replaced

    // The runners outlast the clearing of the street, and so its undoing too.
    if kept.serial == now.morning.serial { kept.crew = now.morning.crew }
    is_just_cleared = now.morning.start.is_empty() and now.morning.printed == kept.printed
    Snapshot { morning: kept, replaced: if is_just_cleared { none } else { now.morning } }
  })
}

pub fn undo_last() {
  var current = snapshot()
  if @history.undo(edit current) { go_back_to(current) }
}

pub fn redo_last() {
  var current = snapshot()
  if @history.redo(edit current) { go_back_to(current) }
}

fn go_back_to(past: Past) {
  var state = copy past.state
  if state.morning.serial == @morning.serial {
    @handed_out.sharing.keep_sent_jobs(edit state.morning, @crew, past.sheet_count)
  }

  restore(state)
}

// `shown` is the parade that the sheets were made from.
pub fn hand_out_sheets(shown: Parade, handed: [Lot], is_on_paper: Bool) {
  plan = shown.settlement()
  @saved_ledgers.change(it => {
    edit ledger = it.get_or_insert(shown.serial, Ledger())
    for lot in handed {
      ledger.hand_out_sheet(shown, plan, lot.runner.id, is_on_paper: is_on_paper)
    }
  })

  // The marshal may have left while a copy was being made.
  if @step != :runners { return }
  for lot in handed {
    @named_void[(shown.serial, lot.runner.id)] = with_named_void(shown, lot).void
  }
}

pub fn hand_out_list(shown: Parade) {
  @saved_ledgers.change(it => {
    it.get_or_insert(shown.serial, Ledger()).hand_out_list(shown, shown.settlement())
  })
}

pub fn go_to(next: Step) {
  if next != :runners { @named_void.clear() }
  @saved_step.set(next)
  Window.scroll_to("masthead")
}

pub fn rule(id: Id, verdict: Verdict?) { change(it => it.rule(id, verdict)) }

pub fn add_runner(name: Str) {
  above = @handed_out.highest_runner()
  change(it => it.crew.add(name, above: above))
}

pub fn rename_runner(id: RunnerId, name: Str) { change(it => it.crew.rename(id, name)) }

pub fn remove_runner(id: RunnerId) { change(it => it.crew.remove(id)) }

// Gives a runner the job that moves this group.
pub fn give(group: Id, runner: RunnerId) {
  serial = @morning.serial
  read_again()
  var given_sharing = @handed_out.sharing, given_crew = @crew
  given_sharing.give(edit given_crew, @morning.movers(@settled), group, runner)
  if change_parade(serial, it => it.crew = given_crew) {
    @saved_ledgers.change(it => it.get_or_insert(serial, Ledger()).sharing = given_sharing)
  }
}

pub fn order_the_rest() {
  ids = copy @undecided
  change(it => for id in ids { it.rule(id, :corrected) })
}

// The marshal's desk: the page's state, and the one way to change it.
import json { Json }
import storage
import extra/undo
import ./differences
import ./moves { Id }
import ./parade { Parade }
import ./rulings { Verdict }
import ./sample

pub table Step | title: Str {
  program      | "Program"
  lineup       | "Lineup"
  decide       | "Decide"
  runners      | "Runners"
  announcer    | "Announcer"
}

Step is Json

var history = undo.History<Parade>.new(max_steps: 200)

live saved_step = storage.slot("step", Step.decide, area: :session)

// Undo mustn't erase what was done in another tab.
live saved =
  storage.slot("parade", sample.morning(), area: :unsent, on.outside_change: @history.clear())

pub live step = @saved_step.value
pub live morning = @saved.value
pub live is_unreadable = @saved.is_unreadable
pub live can_undo = @history.can_undo()
pub live can_redo = @history.can_redo()
pub live printed = @morning.printed
pub live is_sample = @printed.title == sample.title
pub live street = @morning.street()
pub live settled = @morning.settlement()
pub live moves_left = max(Int(@settled.moves.size) - @morning.done, 0)
pub live undecided = differences.undecided(@morning, @settled)

pub fn change(make_change: pure fn(edit Parade)) {
  before = copy @saved.value
  @saved.change(it => make_change(edit it))
  if @saved.value != before { @history.record(before) }
}

pub fn undo_last() {
  var current = copy @morning
  if @history.undo(edit current) { @saved.set(current) }
}

pub fn redo_last() {
  var current = copy @morning
  if @history.redo(edit current) { @saved.set(current) }
}

pub fn go_to(next: Step) {
  @saved_step.set(next)
  Window.scroll_to("masthead")
}

pub fn rule(id: Id, verdict: Verdict?) { change(it => it.rule(id, verdict)) }

pub fn order_the_rest() {
  ids = copy @undecided
  change(it => for id in ids { it.rule(id, :corrected) })
}

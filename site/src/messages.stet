// The words of the messages that are copied for the runners and the announcer. `undecided` is how
// many of the plan's moves haven't been ordered yet.
import ./announcements { Call }
import ./lots { Lot }
import ./moves { Id }
import ./program { Program }

pub const any_order = "Jobs may be done in any order. Within a job, keep to the order."

pub fn runners_message(printed: Program, lot: Lot, undecided: Size) -> Text {
  void = if lot.void_warning() is some(warning) { "{warning}\n\n" } else { "" }
  "{void}{draft_warning(undecided)}{printed.title}: {jobs_left(printed, lot)}"
}

fn jobs_left(printed: Program, lot: Lot) -> Text {
  if lot.left().is_empty() { return "no moves are left for {lot.runner.name}" }
  var text = "moves for {lot.runner.name}\n{any_order}"
  for job in lot.jobs() {
    left = job.filter_map(card => card.to_make())
    if left.is_empty() { continue }
    text += "\n\n——— A job of {left.size.with_noun("move", "moves")} ———"
    for it in left {
      text += "\n\nMove {it.number}: {printed.label(it.slip.move.group)}"
      text += "\n{it.slip.where_to_find(printed)}\n{it.slip.where_to_go(printed)}"
    }
  }

  text
}

pub fn announcers_message(printed: Program, calls: [Call], absent: [Id], undecided: Size) -> Text {
  var text = "{draft_warning(undecided)}{printed.title}: order of march\n"
  for call in calls {
    text += "\n{printed.label(call.id)}"
    if call.change is some(change) { text += " [{change.cue}]" }
    note = printed.group(call.id).note
    if not note.is_empty() { text += ": {note}" }
  }

  if not absent.is_empty() {
    text += "\n\nNot with us today: {absent.map(id => printed.label(id)).join(", ")}"
  }

  text
}

// Whoever gets the message can't see the page's own notice.
fn draft_warning(undecided: Size) -> Text {
  if undecided == 0 { return "" }
  "DRAFT, with {undecided.with_noun("move", "moves")} not yet ordered. "
}

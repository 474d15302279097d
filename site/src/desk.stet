// The marshal's desk: the page's state, and the one way to change it.
import ./differences
import ./moves { Id }
import ./parade { Parade }
import ./rulings { Verdict }
import ./sample

pub table Step | title: Str {
  lineup       | "Lineup"
  decide       | "Decide"
  runners      | "Runners"
  announcer    | "Announcer"
}

pub var step = Step.decide
pub var morning = sample.morning()

pub live printed = @morning.printed
pub live street = @morning.street()
pub live settled = @morning.settlement()
pub live moves_left = max(Int(@settled.moves.size) - @morning.done, 0)
pub live undecided = differences.undecided(@morning, @settled)

pub fn change(make_change: pure fn(edit Parade)) { make_change(edit @morning) }

pub fn go_to(next: Step) { @step = next }

pub fn rule(id: Id, verdict: Verdict?) { change(it => it.rule(id, verdict)) }

pub fn order_the_rest() {
  ids = copy @undecided
  change(it => for id in ids { it.rule(id, :corrected) })
}

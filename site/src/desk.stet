// The marshal's desk: the page's state, and the one way to change it.
import ./parade { Parade }
import ./sample

pub table Step | title: Str {
  lineup       | "Lineup"
}

pub var step = Step.lineup
pub var morning = sample.morning()

pub live printed = @morning.printed
pub live street = @morning.street()
pub live settled = @morning.settlement()

pub fn change(make_change: pure fn(edit Parade)) { make_change(edit @morning) }

pub fn go_to(next: Step) { @step = next }

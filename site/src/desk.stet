// The marshal's desk: the page's state, and the one way to change it.
import ./parade { Parade }
import ./sample

pub var morning = sample.morning()

pub live printed = @morning.printed
pub live street = @morning.street()
pub live settled = @morning.settlement()

pub fn change(make_change: pure fn(edit Parade)) { make_change(edit @morning) }

import ./helpers { parade_of }

fn remedy(morning: Parade) -> Ruling? {
  settled = morning.settlement()
  remedy_for(morning, settled, settled.flags[0])
}

test "if an absence puts bands together, the nearest walkers go between them" {
  expect remedy(parade_of("WFBWBW", [1, 2, 3, 5, 6])) == Ruling { group: 6, verdict: :sent(3) }
}

test "no escort is taken from its float to part two bands" {
  expect remedy(parade_of("BB4F", [1, 2, 3, 4])) is none
}

test "an escort that's printed far from its float is sent to it" {
  expect remedy(parade_of("FW1", [1, 2, 3])) == Ruling { group: 3, verdict: :sent(1) }
}

test "walkers who already part two bands are left there" {
  expect remedy(parade_of("BWBBFW", [1, 2, 3, 4, 5, 6])) == Ruling { group: 6, verdict: :sent(3) }
}

test "a remedy may take a group from behind the closing one, and puts none there" {
  var morning = parade_of("BBFWW", [1, 2, 3, 4, 5])
  morning.mark(3, true)
  expect remedy(morning) == Ruling { group: 4, verdict: :sent(1) }

  morning = parade_of("WFBB", [1, 2, 3, 4])
  morning.mark(2, true)
  expect remedy(morning) is none
}

import ./mornings { eventful_morning }

test "a cue agrees with the two lists laid side by side, less late entries and absent groups" {
  var seen = Set<Change>()
  for seed in 0..500 {
    morning = eventful_morning(seed)
    calls = calls_for(morning, morning.settlement())
    march = calls.filter(call => not morning.printed.group(call.id).is_late_entry)
    listed = morning.printed.ids().filter(id => march.any(call => call.id == id))
    for at, call in march {
      change = call.change else continue
      seen.add(change)
      expect (change is :earlier) == listed[at + 1..].has(call.id)
      expect (change is :later) == listed[..at].has(call.id)

      // A group that has the same groups ahead of it as in the program needs no cue.
      expect march[..at].map(it => it.id).sorted() != listed[..at].sorted() or listed[at] != call.id
    }
  }

  expect seen.size == 3
}

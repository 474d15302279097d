import random
import ./helpers { program_of }
import ./mornings { crowded_morning, entries_due }
import ./program { Role }
import ./settle { Settlement, settle }

// Plans a street on which the groups in `late` are late entries, with ids after the printed ones.
fn plan(letters: Str, closer: Id, late: [Role], street: [Id], given: [Ruling] = []) -> Settlement {
  var printed = program_of(letters)
  printed.closer = closer
  for role in late { printed.add("Latecomer", role, is_late_entry: true) }
  settle(printed, street, given)
}

fn accept(group: Id) -> Ruling { Ruling { group, verdict: :accepted } }

fn send(group: Id, behind: Id?) -> Ruling { Ruling { group, verdict: :sent(behind) } }

const two_walkers: List<Role> = [:walkers, :walkers]

test "loose entries go ahead of the escorts that lead the closing group, in the program's order" {
  street = each([1, 2, 3, 4, 6, 5], [6, 1, 2, 5, 3, 4], [4, 3, 6, 2, 1, 5])
  expect plan("W3X3", 3, two_walkers, street).lineup == [1, 5, 6, 2, 3, 4]
}

test "an escort that's elsewhere doesn't lead the closing group" {
  expect plan("3WX", 3, [:walkers], [1, 2, 3, 4]).lineup == [1, 2, 4, 3]
  expect plan("W3X", 3, [:walkers], [2, 1, 3, 4], [accept(2)]).lineup == [2, 1, 4, 3]
}

test "loose entries go directly ahead of the closing group wherever it marches" {
  street = [1, 2, 3, 4, 5]
  expect plan("WFWW", 2, [:walkers], street).lineup == [1, 5, 2, 3, 4]
  expect plan("WW4F", 4, [:walkers], street, [send(4, 1)]).lineup == [1, 5, 3, 4, 2]
  expect plan("WW4F", 4, [:walkers], [4, 1, 2, 3, 5], [accept(4)]).lineup == [5, 3, 4, 1, 2]
  expect plan("WWWX", 4, [:walkers], street, [send(1, 3)]).lineup == [2, 3, 1, 5, 4]
  expect plan("WWWX", 4, [:walkers], [2, 3, 1, 4, 5], [accept(1)]).lineup == [2, 3, 1, 5, 4]
}

test "without the closing group, a loose entry has its place in the program" {
  expect plan("WWX", 3, [:walkers], [4, 1, 2]).lineup == [1, 2, 4]
}

test "a group that was sent behind a loose entry follows it" {
  given = [send(1, 2), send(2, 6)]
  expect plan("WWW5X", 5, two_walkers, [1, 2, 3, 4, 5, 6, 7], given).lineup == [3, 6, 2, 1, 7, 4, 5]
}

test "a closing group that was sent behind one loose entry has the others ahead of it too" {
  expect plan("W3F", 3, two_walkers, [1, 2, 3, 4, 5], [send(3, 4)]).lineup == [1, 4, 5, 2, 3]
}

test "a closing group is sent behind a loose entry past an accepted escort, and then stays there" {
  street = each([1, 2, 3, 4], [1, 2, 4, 3])
  expect plan("W3F", 3, [:walkers], street, [accept(2), send(3, 4)]).lineup == [1, 2, 4, 3]
}

test "a loose escort goes ahead of the closing group, and not along with its float" {
  settled = plan("FWX", 3, [:escort(1)], [1, 2, 3, 4], [send(1, none)])
  expect settled.lineup == [1, 2, 4, 3] and settled.flags == [:separated(1, 4)]
}

test "the closing group and its escort go round late floats that can't move" {
  settled = plan("W3F", 3, [:float(true), :walkers, :float(true)], [1, 2, 3, 4, 5, 6])
  expect settled.lineup == [1, 4, 5, 6, 2, 3] and settled.moves.map(it => it.group) == [2, 3]
  expect plan("WF", 2, [:float(true), :float(true)], [3, 4, 1, 2]).lineup == [1, 3, 4, 2]
}

test "late floats that can't pass the closing one are flagged, and hold nobody else back" {
  settled = plan("WX2", 2, [:float(true), :float(true), :walkers], [3, 1, 2, 4, 5, 6])
  expect settled.lineup == [1, 6, 2, 3, 4, 5] and settled.blocked.is_empty()
  expect settled.flags == [:behind_closer(2, [4, 5])]
}

// A slow model: plan for the others, and then put the entries in.
test "loose entries fall in directly ahead of the closing group, and change no other's place" {
  var checked_count = 0
  for seed in 0..1500 {
    morning = crowded_morning(seed)
    (printed, entries) = (morning.printed, entries_due(morning))
    if morning.rulings.any(it => it.verdict is :sent(some(leader)) and entries.has(leader)) {
      continue
    }

    if entries.any(id => printed.is_immovable(id)) { continue }

    others = morning.start.filter(id => not entries.has(id))
    rest = settle(printed, others, morning.rulings).lineup
    var at = rest.find_where(id => printed.closer == id) else panic("it's on the street")
    while at > 0 and printed.float_of(rest[at - 1]) == printed.closer { at -= 1 }
    expect morning.settlement().lineup == rest[..at] + entries + rest[at..]
    if entries.size > 1 { checked_count += 1 }
  }

  expect checked_count > 100
}

test "an immovable entry gets ahead of the closing group unless a pinned group is in the way" {
  var checked_count = 0
  for seed in 0..1500 {
    morning = crowded_morning(seed)
    (printed, settled) = (morning.printed, morning.settlement())
    [float] = entries_due(morning).filter(id => printed.is_immovable(id)) else continue
    var front = settled.lineup.find_where(id => printed.closer == id) else panic("it's there")
    place = place_of(settled.lineup, float)
    if place < front {
      checked_count += 1
      continue
    }

    while front > 0 and printed.float_of(settled.lineup[front - 1]) == printed.closer { front -= 1 }
    expect settled.lineup[front..place].any(id => settled.pinned.has(id))
  }

  expect checked_count > 20
}

test "no loose entry comes between a sent group and its leader, unless it's of the closing party" {
  var followed_count = 0
  for seed in 0..1500 {
    var morning = crowded_morning(seed), rng = random.new(seed)
    (printed, street) = (copy morning.printed, morning.street())
    (id, leader) = (street[rng.below(street.size)], street[rng.below(street.size)])
    if id == leader or printed.group(id).role is :float(_) { continue }
    if printed.closer == id or printed.closer == printed.float_of(id) { continue }
    morning.rule(id, :sent(leader))
    expect moves.ahead_of(morning.settlement().lineup, id) == leader
    if entries_due(morning).has(leader) { followed_count += 1 }
  }

  expect followed_count > 50
}

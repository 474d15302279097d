import random
import ./helpers { program_of }
import ./mornings { entries_due, eventful_morning }

fn accept(group: Id) -> Ruling { Ruling { group, verdict: :accepted } }

fn send(group: Id, behind: Id?) -> Ruling { Ruling { group, verdict: :sent(behind) } }

expect settle(program_of("BW"), [], []).lineup.is_empty()

test "with no rulings, those who came are put in the printed order" {
  settled = settle(program_of("WWWWW"), [5, 1, 2, 4], [])
  expect settled.lineup == [1, 2, 4, 5] and settled.moves == [Move { group: 5, behind: 4 }]
}

test "walkers go round a float, and not the float round them" {
  expect settle(program_of("FW"), [2, 1], []).moves == [Move { group: 2, behind: 1 }]
  expect settle(program_of("WF"), [2, 1], []).moves == [Move { group: 1, behind: none }]
}

test "everyone passes an immovable float, unless its place is accepted" {
  printed = program_of("WWWX")
  expect settle(printed, [4, 1, 2, 3], []).moves.map(move => move.group) == [1, 2, 3]
  expect settle(printed, [4, 1, 2, 3], [accept(4)]).moves.is_empty()
}

test "of two immovable floats the wrong way round, the one that strayed gives up its place" {
  settled = settle(program_of("WXWWX5"), [5, 1, 2, 3, 4, 6], [])
  expect settled.blocked == [5] and settled.lineup == [5, 6, 1, 2, 3, 4]
}

test "the float that gives up its place is the one that lets the most groups stay put" {
  settled = settle(program_of("WXWBWXWW"), [7, 8, 6, 1, 2, 3, 4, 5], [])
  expect settled.blocked == [6] and settled.moves.map(move => move.group) == [7, 8]
}

test "escorts are brought to a float whose place was accepted" {
  settled = settle(program_of("2F2WWW"), [1, 3, 4, 5, 6, 2], [accept(2)])
  expect settled.lineup == [4, 5, 6, 1, 2, 3] and settled.flags.is_empty()
}

test "accepting a stray escort or band is flagged" {
  expect settle(program_of("F1W"), [1, 3, 2], [accept(2)]).flags == [:separated(1, 2)]
  expect settle(program_of("BWB"), [1, 3, 2], [accept(3)]).flags == [:bands_together(1, 3)]
}

test "a mover picks the side of an accepted group that does no harm" {
  expect settle(program_of("W3FWWW"), [1, 6, 3, 4, 5, 2], [accept(6)]).lineup == [1, 6, 2, 3, 4, 5]
  expect settle(program_of("WWBWWB"), [1, 6, 3, 4, 5, 2], [accept(6)]).lineup == [1, 6, 2, 3, 4, 5]
  expect settle(program_of("F1WWWW"), [1, 6, 3, 4, 5, 2], [accept(6)]).lineup == [1, 2, 6, 3, 4, 5]
}

test "a group goes where it's sent, and a float takes its escorts" {
  expect settle(program_of("BBW"), [1, 2, 3], [send(3, 1)]).moves == [Move { group: 3, behind: 1 }]
  expect settle(program_of("W3F3"), [1, 2, 3, 4], [send(3, none)]).lineup == [2, 3, 4, 1]
}

test "a group follows the one that it was sent behind" {
  settled = settle(program_of("WWWW"), [1, 2, 3, 4], [send(1, 2), send(2, 4)])
  expect settled.lineup == [3, 4, 2, 1]
}

test "a group still follows its leader when another is sent to the leader's place" {
  settled = settle(program_of("WWWW"), [1, 2, 3, 4], [send(3, 2), send(4, 1), send(2, 1)])
  expect settled.lineup == [1, 2, 3, 4]
}

test "in a circle of sendings the oldest gives way, and once the moves are made that's the end" {
  circle = [send(2, 3), send(3, 1), send(1, 2)]
  expect settle(program_of("WWWW"), [1, 3, 2, 4], circle).lineup == [2, 1, 3, 4]
  expect settle(program_of("WWWW"), [2, 1, 3, 4], circle).moves.is_empty()
}

test "two groups that are sent behind each other swap where the first was sent" {
  settled = settle(program_of("WWWW"), [1, 2, 3, 4], [send(1, 4), send(4, 1)])
  expect settled.lineup == [2, 3, 1, 4]
}

// Whether the sendings after this one lead from its leader back round to its group.
fn is_oldest_of_circle(sendings: [Move], at: Int) -> Bool {
  var leader = sendings[at].behind
  for _ in sendings {
    leader = (sendings[at + 1..].first_where(it => it.group == leader) else return false).behind
    if leader == sendings[at].group { return true }
  }

  false
}

test "every sending is obeyed, unless later ones contradict it" {
  for seed in 0..2000 {
    var rng = random.new(seed)
    street = rng.sample([1, 2, 3, 4, 5, 6, 7], 7)
    var sendings = List<Move>()
    for id in rng.sample([1, 2, 3, 4, 5, 6], 1 + rng.below(6)) {
      sendings.push(moves.move_to(street, id, rng.below(7)))
    }

    given = sendings.map(it => send(it.group, it.behind))
    lineup = settle(program_of("WBFWBWX"), street, given).lineup
    for at, sending in sendings {
      is_displaced = sendings[at + 1..].any(later => later.behind == sending.behind)
      if is_displaced or is_oldest_of_circle(sendings, at) { continue }
      expect moves.ahead_of(lineup, sending.group) == sending.behind
    }
  }
}

test "an escort that was sent somewhere itself isn't taken along by its float" {
  settled = settle(program_of("WF2WW"), [1, 2, 3, 4, 5], [send(3, none), send(2, 5)])
  expect settled.lineup == [3, 1, 4, 5, 2]
}

test "an escort whose move was ordered is still taken along by its float" {
  given = [Ruling { group: 3, verdict: :corrected }, send(2, 5)]
  expect settle(program_of("WF2WW"), [3, 1, 2, 4, 5], given).lineup == [1, 4, 5, 2, 3]
}

test "of two swapped neighbors, walkers move before a band, and a band before a float" {
  (letters, mover) = each(("WB", 1), ("BW", 2), ("BF", 1), ("FB", 2))
  expect settle(program_of(letters), [2, 1], []).moves.map(move => move.group) == [mover]
}

// Tries every set of these groups that's in the printed order, from the place `from` on. The best
// has the most immovable floats, and then the most others.
fn most_in_order(printed: Program, line: [Id], from: Int) -> (Int, Int) {
  first = line.first() else return (0, 0)
  without = most_in_order(printed, line[1..], from)
  if printed.place(first) < from { return without }
  (floats, others) = most_in_order(printed, line[1..], printed.place(first))
  with_it = if printed.is_immovable(first) { (floats + 1, others) } else { (floats, others + 1) }
  if with_it > without { with_it } else { without }
}

test "blocking other floats, and no more of them, wouldn't let more groups stay put" {
  var blocked_count = 0
  for seed in 0..3000 {
    morning = eventful_morning(seed)
    (printed, street, settled) = (morning.printed, morning.start, morning.settlement())
    if settled.blocked.is_empty() { continue }

    // The rival has no way to take the others round a late float that's due ahead of the closer.
    due = entries_due(morning)
    if due.any(id => printed.is_immovable(id)) { continue }

    // It moves each group that was sent or is due, and each escort whose float may be out of order.
    ruled = street.filter(id => morning.verdict(id) is some(:accepted | :sent(_)))
    line = street.filter(id => {
      may_follow =
        printed.float_of(id) is some(float) and (ruled.has(float) or settled.pinned.has(float))
      not ruled.has(id) and not due.has(id) and not may_follow
    })

    (_, staying) = most_in_order(printed, line, 0)
    expect street.size - settled.moves.size >= settled.pinned.size + staying
    blocked_count += 1
  }

  expect blocked_count > 100
}

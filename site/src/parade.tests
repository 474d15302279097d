import random
import ./helpers { muddled_parade, parade_of, tick_first }
import ./mornings {
  Event, apply, crowded_morning, entries_due, eventful_morning, random_event, random_start,
  shuffled_walkers,
}

test "a group that's tapped twice, or isn't in the program, is ignored" {
  morning = parade_of("WWW", [3, 1, 3, 9])
  expect morning.street() == [3, 1] and morning.absent() == [2]
}

test "ticking off moves changes the street and not the plan" {
  var morning = parade_of("WWX", [3, 1, 2])
  planned = morning.settlement()
  tick_first(edit morning, 1)
  morning.rule(2, :corrected)
  expect morning.street() == [1, 3, 2] and morning.settlement() == planned
}

test "a latecomer is planned from where the groups stand by then" {
  var morning = parade_of("WWWX", [4, 1, 3])
  tick_first(edit morning, 1)
  morning.arrive(2)
  expect morning.street() == [1, 4, 3, 2] and morning.made_earlier.size == 1
  expect morning.settlement().moves == [Move { group: 2, behind: 1 }, Move { group: 3, behind: 2 }]
}

test "a ruling goes when the place that it was about does" {
  var morning = parade_of("WWWW", [4, 1, 2, 3])
  morning.rule(4, :accepted)
  morning.rule(1, :sent(3))
  morning.found_at(Move { group: 4, behind: 1 })
  morning.leave(3)
  expect morning.rulings.is_empty()
}

test "an immovable float can't be sent anywhere" {
  var morning = parade_of("WX", [1, 2])
  morning.rule(2, :sent(none))
  expect morning.rulings.is_empty()
}

test "planning again partway through leaves the same moves to make" {
  for seed in 0..400 {
    fresh = muddled_parade(u32(seed))
    planned = fresh.settlement()
    for count in 0..=planned.moves.size {
      var morning = copy fresh
      tick_first(edit morning, count)
      morning.catch_up()
      expect morning.settlement().lineup == planned.lineup
      expect morning.settlement().moves == planned.moves[count..]
    }
  }
}

test "groups that have no excuse end up in the printed order" (seed: u32) {
  morning = muddled_parade(seed)
  settled = morning.settlement()
  excused = settled.blocked + morning.rulings.map(ruling => ruling.group)
  regulars = settled.lineup.filter(id => {
    not excused.has(id) and not excused.has(morning.printed.float_of(id) else id)
  })

  expect regulars == regulars.sorted()
  expect settled.blocked.size <= 1
}

test "accepting every proposed move leaves the street as it is" (seed: u32) {
  var morning = muddled_parade(seed)
  while morning.settlement().moves.first() is some(move) { morning.rule(move.group, :accepted) }
  expect morning.settlement().lineup == morning.street()
}

test "a float that breaks down after its move stays where it got to" {
  var morning = parade_of("WWFWWW", [3, 1, 2, 6, 4, 5])
  tick_first(edit morning, 1)
  morning.update_group(Group { id: 3, name: "Broken", role: :float(true) })
  expect morning.street() == [1, 2, 3, 6, 4, 5]
  expect morning.settlement().moves == [Move { group: 6, behind: 5 }]
}

test "a group ends up where it was last sent, and stays there once the moves are made" {
  for seed in 0..600 {
    var morning = muddled_parade(u32(seed)), rng = random.new(u32(seed))
    street = morning.street()
    for _ in 0..3 {
      (id, leader) = (street[rng.below(street.size)], street[rng.below(street.size)])
      if id == leader or morning.printed.is_immovable(id) { continue }
      morning.rule(id, :sent(leader))
      expect moves.ahead_of(without_escorts_of(morning, id, leader), id) == leader
    }

    tick_first(edit morning, street.size)
    morning.catch_up()
    expect morning.settlement().moves.is_empty()
  }
}

// The settled lineup, leaving out the escorts that may walk between a float and its leader.
fn without_escorts_of(morning: Parade, float: Id, leader: Id) -> List<Id> {
  morning.settlement().lineup.filter(id => id == leader or morning.printed.float_of(id) != float)
}

test "an order is used up once it has been carried out" {
  var morning = parade_of("WWWW", [3, 1, 2])
  morning.rule(3, :corrected)
  tick_first(edit morning, 1)
  morning.arrive(4)
  expect morning.verdict(3) is none
}

test "only a tick, or news of the street, changes where anyone stands" {
  for seed in 0..300 {
    var rng = random.new(seed)
    var morning = random_start(edit rng)
    var street = morning.street()
    for _ in 0..20 {
      event = random_event(morning, edit rng)
      before = copy morning
      apply(edit morning, event)
      match event {
        :arrives(id) => street.push(id)
        :rest_arrive => street += before.absent()
        :added(_, _, true) =>
          street += morning.printed.ids().filter(id => not before.printed.has(id))
        :leaves(id) | :deleted(id) => street.retain(other => other != id)
        :found_at(id, place) => {
          street.retain(other => other != id)
          street.insert(place, id)
        }
        :ticked(at) => street = after_move(street, before.settlement().moves[at])
        :unticked(at) => {
          expect after_move(morning.street(), before.settlement().moves[at]) == street
          street = morning.street()
        }
        else => {}
      }

      expect morning.street() == street
    }
  }
}

// Whether this event is a reason to drop the ruling.
fn overtakes(event: Event, ruling: Ruling) -> Bool {
  match event {
    :ruled(id, _) | :found_at(id, _) => id == ruling.group
    :leaves(id) | :deleted(id) => id == ruling.group or ruling.verdict == :sent(id)
    :breaks_down(id) | :edited(id, :float(true)) =>
      id == ruling.group and ruling.verdict is :sent(_)
    else => false
  }
}

test "an acceptance or a sending stands until something overtakes it" {
  for seed in 0..300 {
    var rng = random.new(seed)
    var morning = random_start(edit rng)
    for _ in 0..20 {
      event = random_event(morning, edit rng)
      standing = morning.rulings.filter(it => it.verdict != :corrected and not overtakes(event, it))
      apply(edit morning, event)
      expect standing.all(ruling => morning.verdict(ruling.group) == ruling.verdict)
      for ruling in morning.rulings {
        expect morning.start.has(ruling.group)
        expect morning.rulings.count(other => other.group == ruling.group) == 1
      }
    }
  }
}

test "a morning that's saved reads back the same" (seed: u32) {
  morning = eventful_morning(seed)
  expect json.decode<Parade>(json.encode(morning)) == morning
}

// A late float has been sent behind No. 1, and has got there.
fn with_late_float() -> Parade {
  var morning = parade_of("WWW", [1, 2, 3])
  morning.add_group("Latecomer", :float(false), "", true)
  morning.rule(4, :sent(1))
  tick_first(edit morning, 1)
  morning
}

test "a late entry isn't sent back to the tail because the group ahead of it leaves" {
  var morning = with_late_float()
  morning.leave(1)
  expect morning.settlement().lineup == [4, 2, 3]
}

test "nobody is sent round a late float that breaks down" {
  var morning = with_late_float()
  apply(edit morning, :breaks_down(4))
  expect morning.settlement().lineup == [1, 4, 2, 3]
}

// Whether the group would march behind the closing one if it were accepted, and isn't its escort.
fn would_trail(morning: Parade, id: Id) -> Bool {
  lineup = morning.supposing(id, :accepted).lineup
  at = lineup.find_where(other => morning.printed.closer == other) else return false
  lineup[at..].has(id) and morning.printed.group(id).role != :escort(lineup[at])
}

test "only the marshal, or the closing group, makes a late entry's place an open question" {
  for seed in 0..300 {
    var rng = random.new(seed)
    var morning = random_start(edit rng), reopened = List<Id>()
    for _ in 0..20 {
      event = random_event(morning, edit rng)
      before = copy morning
      apply(edit morning, event)
      if event is :ruled(id, none | some(:corrected)) { reopened.push(id) }
      late = morning.start.filter(id => morning.printed.group(id).is_late_entry)
      for id in late {
        if before.start.has(id) and not (event is :found_at(dragged, _) and dragged == id) {
          continue
        }

        expect (morning.verdict(id) is none) == would_trail(morning, id)
        if morning.verdict(id) is none { reopened.push(id) }
      }

      if before.printed.closer is some(closer)
          and (morning.printed.closer != closer or event == :leaves(closer)) {
        expect late.all(id => morning.verdict(id) is some(:accepted | :sent(_)))
        reopened.clear()
      }

      expect late.all(id => reopened.has(id) or morning.verdict(id) is not none)
    }
  }
}

test "however groups are sent, planning again after the last move finds no more to make" {
  for seed in 0..600 {
    var morning = eventful_morning(seed), rng = random.new(seed)
    for id in rng.sample(morning.street(), min(morning.start.size, 5)) {
      leader = moves.move_to(morning.start, id, rng.below(morning.start.size)).behind
      morning.rule(id, :sent(leader))
    }

    tick_first(edit morning, morning.start.size)
    morning.catch_up()
    expect morning.settlement().moves.is_empty()
  }
}

test "escorts go with a float that gives up its place, unless they have places of their own" {
  var followed_count = 0
  for seed in 0..1000 {
    morning = eventful_morning(seed)
    settled = morning.settlement()
    for escort in morning.start {
      float = morning.printed.float_of(escort) else continue
      gave_up = morning.verdict(float) is some(:accepted | :sent(_)) or settled.blocked.has(float)
      if not gave_up or morning.verdict(escort) is some(:accepted) { continue }

      // A late escort has a place of its own ahead of the closing group, and if the closing group
      // is an escort, then late entries may fall in between it and its float.
      due = entries_due(morning)
      if due.has(escort) { continue }
      if not due.is_empty()
          and morning.printed.closer is some(closer)
          and morning.printed.float_of(closer) == float {
        continue
      }

      // Another sending may put a group between them.
      if morning.rulings.any(it => it.verdict is :sent(_) and it.group != float) { continue }
      expect not settled.flags.has(:separated(float, escort))
      followed_count += 1
    }
  }

  expect followed_count > 50
}

test "however late a decision comes in, no ruling names a group that isn't on the street" {
  for seed in 0..300 {
    var rng = random.new(seed), decisions = List<Event>()
    var morning = random_start(edit rng)
    for _ in 0..20 {
      event = random_event(morning, edit rng)
      if event is :ruled(_, _) { decisions.push(event) } else { apply(edit morning, event) }
      if rng.choice(decisions) is some(decision) { apply(edit morning, decision) }
      for ruling in morning.rulings {
        expect morning.start.has(ruling.group)
        if ruling.verdict is :sent(some(leader)) { expect morning.start.has(leader) }
      }
    }
  }
}

test "a tick outlasts its plan, until it's taken back" {
  var morning = parade_of("WWWX", [4, 1, 3])
  [one, other] = slips_for(morning.start, morning.settlement().moves) else panic("two moves")
  (first, second) = (Numbered { number: 7, slip: one }, Numbered { number: 8, slip: other })
  morning.tick_off(first)
  morning.tick_off(second)
  morning.untick(other.move)
  morning.arrive(2)
  expect morning.has_ticked(first) and not morning.has_ticked(second)
}

test "a tick for a slip that's no longer the next is ignored" {
  var morning = parade_of("WWWX", [4, 1, 3])
  stale = Numbered { number: 1, slip: slips_for(morning.start, morning.settlement().moves)[0] }
  morning.rule(1, :accepted)
  morning.tick_off(stale)
  expect morning.made.size == 0 and morning.settlement().moves.size == 1
}

test "no two groups ever have the same id, through deleting and going back" {
  for seed in 0..300 {
    var rng = random.new(seed)
    var morning = random_start(edit rng)
    var past: List<Parade> = [morning], used = morning.printed.ids()
    for _ in 0..30 {
      before = copy morning
      if rng.chance(0.2) {
        morning = past[rng.below(past.size)]
        morning.retire_ids_of(before)
        continue
      }

      apply(edit morning, random_event(morning, edit rng))
      added = morning.printed.ids().filter(id => not before.printed.has(id))
      expect not added.any(id => used.has(id))
      used += added
      past.push(morning)
    }
  }
}

test "a tick is ignored out of its job's turn, and so is taking back any but the job's last" {
  var morning = parade_of("WWWX", [4, 1, 2, 3])
  all = slips_for(morning.start, morning.settlement().moves)
  morning.tick_off(Numbered { number: 2, slip: all[1] })
  expect morning.made.is_empty()
  tick_first(edit morning, 2)
  morning.untick(all[0].move)
  expect morning.street() == [1, 2, 4, 3]
}

test "planning again after ticks in any jobs leaves the same moves to make" {
  for seed in 0..400 {
    var rng = random.new(seed)
    var morning = if seed % 2 == 0 { muddled_parade(u32(seed)) } else { shuffled_walkers(edit rng) }
    planned = morning.settlement()
    for slip in slips_for(morning.start, planned.moves) {
      if rng.chance(0.6) {
        morning.tick_off(Numbered { number: morning.made.size + 1, slip })
      }
    }

    left = morning.moves_left(planned.moves)
    morning.catch_up()
    expect morning.settlement().lineup == planned.lineup and morning.settlement().moves == left
  }
}

// No. 3 closes the parade, and has a late entry of this kind added behind it as group 4.
fn with_late_entry(role: Role) -> Parade {
  var morning = parade_of("WWX", [1, 2, 3])
  morning.mark(3, true)
  morning.add_group("Latecomer", role, "", true)
  morning
}

test "a late entry is accepted ahead of the closing group, and behind it only as its escort" {
  expect is_accepted(with_late_entry(:escort(3)).rulings, 4)
  var morning = with_late_entry(:band)
  expect morning.verdict(4) is none
  morning.found_at(Move { group: 4, behind: 1 })
  expect morning.verdict(4) is some(:accepted)
  morning.found_at(Move { group: 4, behind: 3 })
  expect morning.verdict(4) is none
  morning.leave(4)
  morning.arrive(4)
  expect morning.verdict(4) is none and morning.settlement().lineup == [1, 2, 4, 3]
}

test "what counts is where a late entry would march, and not where the closing group stands" {
  var morning = parade_of("WWF", [3, 1, 2])
  morning.mark(3, true)
  morning.add_group("Latecomer", :walkers, "", true)
  expect morning.verdict(4) is some(:accepted) and morning.settlement().lineup == [1, 2, 4, 3]
  morning.rule(3, :sent(none))
  morning.found_at(Move { group: 4, behind: none })
  expect morning.verdict(4) is none and morning.settlement().lineup == [4, 3, 1, 2]
}

test "a loose entry is accepted where it stands once the closing group leaves or loses the mark" {
  var morning = with_late_entry(:walkers)
  if each(true, false) { morning.rule(4, :corrected) }
  tick_first(edit morning, each(0, 1))
  street = morning.street()
  match each(0..4) {
    0 => morning.leave(3)
    1 => morning.remove_group(3)
    2 => morning.mark(3, false)
    else => morning.mark(1, true)
  }

  expect morning.verdict(4) is some(:accepted)
  expect morning.settlement().lineup == street.filter(id => morning.start.has(id))
}

test "a late entry can't be marked, and nor can a group that was deleted" {
  var morning = with_late_entry(:walkers)
  morning.remove_group(2)
  before = copy morning
  morning.mark(each(2, 4), true)
  expect morning == before
}

test "planning again on the way to the closing group gives the same lineup, and no more moves" {
  for seed in 0..1500 {
    var morning = crowded_morning(seed), rng = random.new(seed)
    morning.catch_up()
    planned = morning.settlement()

    // Partway through a sending, or the way round an immovable entry, a new plan may differ.
    is_finished = seed % 2 == 0
      or morning.rulings.any(it => it.verdict is :sent(_))
      or entries_due(morning).any(id => morning.printed.is_immovable(id))
    share = if is_finished { 1.0 } else { 0.6 }
    for slip in slips_for(morning.start, planned.moves) {
      if rng.chance(share) {
        morning.tick_off(Numbered { number: morning.made.size + 1, slip })
      }
    }

    left = morning.moves_left(planned.moves)
    morning.catch_up()
    expect morning.settlement().lineup == planned.lineup
    expect morning.settlement().moves.size == left.size
  }
}

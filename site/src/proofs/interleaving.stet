// Whatever order the moves came in, the street depends only on which groups have moved. Each gap
// has the groups that have entered it, in the settled order, then those that have yet to leave it,
// and then the group that stays put behind it. A move that doesn't meet another never changes that
// one's gaps, and passes either both of them or neither.
part of interleaving

spec fn is_sound(start: [Id], lineup: [Id], movers: [Id]) -> Bool {
  has_no_repeats(start)
    and has_no_repeats(lineup)
    and is_permutation(lineup, start)
    and (every id in start {
      movers.has(id) or gap_of(start, movers, id) == gap_of(lineup, movers, id)
    })
    and gaps_rise(start, movers)
    and gaps_rise(lineup, movers)
}

spec fn gaps_rise(xs: [Id], movers: [Id]) -> Bool {
  every j in 0..xs.size {
    every i in 0..j {
      gap_of(xs, movers, xs[i]) + Int(not movers.has(xs[i])) <= gap_of(xs, movers, xs[j])
    }
  }
}

spec fn gap_now(start: [Id], lineup: [Id], movers: [Id], moved: [Id], id: Id) -> Int {
  if moved.has(id) { gap_of(lineup, movers, id) } else { gap_of(start, movers, id) }
}

spec fn is_ahead(start: [Id], lineup: [Id], movers: [Id], moved: [Id], a: Id, b: Id) -> Bool {
  (gap_a, gap_b) =
    (gap_now(start, lineup, movers, moved, a), gap_now(start, lineup, movers, moved, b))
  if gap_a != gap_b { return gap_a < gap_b }
  if moved.has(a) != moved.has(b) { return moved.has(a) }
  if moved.has(a) {
    place_of(lineup, a) < place_of(lineup, b)
  } else {
    place_of(start, a) < place_of(start, b)
  }
}

spec fn is_arranged(start: [Id], lineup: [Id], movers: [Id], street: [Id], moved: [Id]) -> Bool {
  is_permutation(street, start)
    and (every id in moved { movers.has(id) })
    and every j in 0..street.size {
      every i in 0..j { is_ahead(start, lineup, movers, moved, street[i], street[j]) }
    }
}

// Of the moves that meet this one, just those that come before it in the plan have been made.
spec fn is_due(start: [Id], lineup: [Id], movers: [Id], moved: [Id], move: Move) -> Bool {
  movers.has(move.group)
    and lineup.has(move.group)
    and not moved.has(move.group)
    and move.behind == ahead_of(lineup, move.group)
    and every id in movers {
      if meet(start, lineup, movers, id, move.group) {
        moved.has(id) == (place_of(lineup, id) < place_of(lineup, move.group))
      }
    }
}

spec fn is_turn_of(start: [Id], lineup: [Id], movers: [Id], order: [Move], turn: Int) -> Bool {
  0 <= turn < order.size and is_due(start, lineup, movers, groups_of(order[..turn]), order[turn])
}

proof fn gap_is_counted(xs: [Id], movers: [Id], at: Int) {
  require has_no_repeats(xs) and 0 <= at < xs.size
  claim gap_of(xs, movers, xs[at]) == xs[..at].count(id => not movers.has(id))
  claim gap_of(xs, movers, xs[at]) == xs.count(id => not movers.has(id) and place_of(xs, id) < at)

  count_join(xs[..at], xs[at..], id => not movers.has(id) and place_of(xs, id) < at)
  prove xs[..at] + xs[at..] == xs
}

proof fn gaps_do_rise(xs: [Id], movers: [Id]) {
  require has_no_repeats(xs)
  claim gaps_rise(xs, movers)

  prove every j in 0..xs.size {
    every i in 0..j {
      gap_of(xs, movers, xs[i]) + Int(not movers.has(xs[i])) <= gap_of(xs, movers, xs[j])
    }
  }
}

proof fn stayer_keeps_gap(start: [Id], lineup: [Id], planned: [Move], id: Id) {
  require is_head_first(start, lineup, planned) and start.has(id) and not groups_of(planned).has(id)
  claim gap_of(start, groups_of(planned), id) == gap_of(lineup, groups_of(planned), id)

  movers = groups_of(planned)
  gap_is_counted(start, movers, place_of(start, id))
  gap_is_counted(lineup, movers, place_of(lineup, id))
  count_same(
    start,
    it => not movers.has(it) and place_of(start, it) < place_of(start, id),
    it => not movers.has(it) and place_of(lineup, it) < place_of(lineup, id),
  )
  permutation_filter(
    lineup,
    start,
    it => not movers.has(it) and place_of(lineup, it) < place_of(lineup, id),
  )
}

proof fn plan_is_sound(start: [Id], lineup: [Id], planned: [Move]) {
  require is_head_first(start, lineup, planned)
  claim is_sound(start, lineup, groups_of(planned))

  movers = groups_of(planned)
  gaps_do_rise(start, movers)
  prove every id in start {
    if not movers.has(id) { gap_of(start, movers, id) == gap_of(lineup, movers, id) }
  } by {
    stayer_keeps_gap(start, lineup, planned, id)
  }
}

proof fn plan_is_fair(start: [Id], lineup: [Id], planned: [Move], turn: Int) {
  require is_head_first(start, lineup, planned) and 0 <= turn < planned.size
  claim is_turn_of(start, lineup, groups_of(planned), planned, turn)

  prove every i in 0..planned.size {
    groups_of(planned[..turn]).has(planned[i].group) == (i < turn)
  }
}

proof fn job_order_is_fair(
  start: [Id],
  lineup: [Id],
  planned: [Move],
  jobs: [Size],
  order: [Move],
  turn: Int,
) {
  require is_head_first(start, lineup, planned) and are_joined(start, lineup, planned, jobs)
  require keeps_job_order(planned, jobs, order) and 0 <= turn < order.size
  claim is_turn_of(start, lineup, groups_of(planned), order, turn)

  movers = groups_of(planned)
  at = planned.find(order[turn]) else 0
  prove planned[at] == order[turn]
  prove every i in 0..planned.size {
    groups_of(order[..turn]).has(planned[i].group) == order[..turn].has(planned[i])
  }

  prove every i in 0..planned.size {
    if meet(start, lineup, movers, planned[i].group, planned[at].group) { jobs[i] == jobs[at] }
  }

  prove every i in 0..planned.size {
    if jobs[i] == jobs[at] { order[..turn].has(planned[i]) == (i < at) }
  }
}

// The gap behind a group is its own if it moves, and the next if it stays put.
proof fn next_gap(xs: [Id], movers: [Id], at: Int) {
  require has_no_repeats(xs) and 0 <= at < xs.size
  claim gap_of(xs, movers, xs[at])
    == if at == 0 {
      0
    } else {
      gap_of(xs, movers, xs[at - 1]) + Int(not movers.has(xs[at - 1]))
    }
}

// A group that has just moved is behind its leader and all that are ahead of that, and no others.
proof fn falls_in_behind(start: [Id], lineup: [Id], movers: [Id], moved: [Id], move: Move, id: Id) {
  require is_sound(start, lineup, movers) and is_due(start, lineup, movers, moved, move)
  require every it in moved { movers.has(it) }
  require start.has(id) and id != move.group
  claim is_ahead(start, lineup, movers, moved + [move.group], id, move.group)
    == (move.behind is some(leader)
      and (id == leader or is_ahead(start, lineup, movers, moved, id, leader)))
  claim is_ahead(start, lineup, movers, moved + [move.group], id, move.group)
    != is_ahead(start, lineup, movers, moved + [move.group], move.group, id)

  at = place_of(lineup, move.group)
  next_gap(lineup, movers, at)
  if at > 0 {
    leader = lineup[at - 1]
    prove move.behind == leader and place_of(lineup, leader) == at - 1
    prove start[place_of(start, leader)] == leader
  }
}

proof fn move_keeps_arrangement(
  start: [Id],
  lineup: [Id],
  movers: [Id],
  street: [Id],
  moved: [Id],
  move: Move,
) {
  require is_sound(start, lineup, movers) and is_arranged(start, lineup, movers, street, moved)
  require is_due(start, lineup, movers, moved, move)
  claim is_arranged(start, lineup, movers, obeyed(street, move), moved + [move.group])

  now = moved + [move.group]
  others = street.without(place_of(street, move.group))
  prove has_no_repeats(street) and street.has(move.group)
  prove every id in others { start.has(id) and id != move.group }
  prove every j in 0..others.size {
    every i in 0..j { is_ahead(start, lineup, movers, moved, others[i], others[j]) }
  }

  prove every j in 0..others.size {
    every i in 0..j { is_ahead(start, lineup, movers, now, others[i], others[j]) }
  }

  cut = if move.behind is some(leader) { place_of(others, leader) + 1 } else { 0 }
  prove obeyed(street, move) == others[..cut] + [move.group] + others[cut..]
  prove every i in 0..others.size {
    if i < cut {
      is_ahead(start, lineup, movers, now, others[i], move.group)
    } else {
      is_ahead(start, lineup, movers, now, move.group, others[i])
    }
  } by {
    falls_in_behind(start, lineup, movers, moved, move, others[i])
  }
}

proof fn fair_order_arranges(start: [Id], lineup: [Id], movers: [Id], order: [Move], count: Int) {
  require is_sound(start, lineup, movers) and 0 <= count <= order.size
  require every turn in 0..order.size { is_turn_of(start, lineup, movers, order, turn) }
  claim is_arranged(
    start,
    lineup,
    movers,
    followed(start, order[..count]),
    groups_of(order[..count]),
  )

  if count > 0 {
    before = order[..count - 1]
    fair_order_arranges(start, lineup, movers, order, count - 1)
    move_keeps_arrangement(
      start,
      lineup,
      movers,
      followed(start, before),
      groups_of(before),
      order[count - 1],
    )
  }
}

proof fn all_moved_is_lineup(start: [Id], lineup: [Id], movers: [Id], street: [Id], moved: [Id]) {
  require is_sound(start, lineup, movers) and is_arranged(start, lineup, movers, street, moved)
  require every id in movers { moved.has(id) }
  claim street == lineup

  prove every id in street {
    lineup[place_of(lineup, id)] == id and start[place_of(start, id)] == id
  }

  permutation_sorted(street, lineup, (a, b) => place_of(lineup, a) < place_of(lineup, b))
}

// The place of the group that stays put behind this gap.
spec fn end_of_gap(xs: [Id], movers: [Id], gap: Int, end: Int) -> Int {
  decreases end
  claim if 0 <= end <= xs.size and 0 <= gap < xs[..end].count(id => not movers.has(id)) {
    0 <= result < end
      and not movers.has(xs[result])
      and xs[..result].count(id => not movers.has(id)) == gap
  }

  if end <= 0 or end > xs.size { return 0 }
  if xs[..end - 1].count(id => not movers.has(id)) <= gap {
    end - 1
  } else {
    end_of_gap(xs, movers, gap, end - 1)
  }
}

// Only a group that stays put ends a gap.
proof fn neighbors_share_gap(
  start: [Id],
  lineup: [Id],
  movers: [Id],
  street: [Id],
  moved: [Id],
  at: Int,
) {
  require is_sound(start, lineup, movers) and is_arranged(start, lineup, movers, street, moved)
  require 0 < at < street.size and movers.has(street[at - 1])
  claim gap_now(start, lineup, movers, moved, street[at - 1])
    == gap_now(start, lineup, movers, moved, street[at])

  (first, second) = (street[at - 1], street[at])
  gap = gap_now(start, lineup, movers, moved, first)
  if gap < gap_now(start, lineup, movers, moved, second) {
    prove gap_now(start, lineup, movers, moved, second) <= start.count(id => not movers.has(id))
    end = end_of_gap(start, movers, gap, start.size)
    gap_is_counted(start, movers, end)

    // That group would stand between the two.
    prove is_ahead(start, lineup, movers, moved, first, start[end])
    prove is_ahead(start, lineup, movers, moved, start[end], second)
    prove street[place_of(street, start[end])] == start[end]
  }
}

proof fn place_is_counted(
  start: [Id],
  lineup: [Id],
  movers: [Id],
  street: [Id],
  moved: [Id],
  group: Id,
) {
  require is_arranged(start, lineup, movers, street, moved) and start.has(group)
  claim place_of(street, group)
    == start.count(id => is_ahead(start, lineup, movers, moved, id, group))

  at = place_of(street, group)
  prove street[at] == group
  prove every i in 0..street.size {
    is_ahead(start, lineup, movers, moved, street[i], group) == (i < at)
  }

  prove every end in 0..=street.size {
    street[..end].count(id => is_ahead(start, lineup, movers, moved, id, group)) == min(end, at)
  }

  permutation_filter(street, start, id => is_ahead(start, lineup, movers, moved, id, group))
}

proof fn counts_balance(
  xs: [Id],
  a: fn(Id) -> Bool,
  b: fn(Id) -> Bool,
  c: fn(Id) -> Bool,
  d: fn(Id) -> Bool,
) {
  require every x in xs { Int(a(x)) - Int(b(x)) == Int(c(x)) - Int(d(x)) }
  claim xs.count(a) - xs.count(b) == xs.count(c) - xs.count(d)

  if xs.size > 0 { counts_balance(xs[..xs.size - 1], a, b, c, d) }
}

// The two streets differ only by moves that don't meet this group's.
spec fn differ_elsewhere(
  start: [Id],
  lineup: [Id],
  movers: [Id],
  one: [Id],
  other: [Id],
  group: Id,
) -> Bool {
  movers.has(group)
    and start.has(group)
    and not one.has(group)
    and not other.has(group)
    and every id in start {
      one.has(id) == other.has(id)
        or (movers.has(id) and not meet(start, lineup, movers, id, group))
    }
}

proof fn place_gives_order(
  start: [Id],
  lineup: [Id],
  movers: [Id],
  street: [Id],
  moved: [Id],
  one: Id,
  other: Id,
) {
  require is_arranged(start, lineup, movers, street, moved) and start.has(one) and start.has(other)
  claim (place_of(street, one) < place_of(street, other))
    == is_ahead(start, lineup, movers, moved, one, other)
}

proof fn neighbors_agree(
  start: [Id],
  lineup: [Id],
  movers: [Id],
  street: [Id],
  moved: [Id],
  other_street: [Id],
  other_moved: [Id],
  group: Id,
) {
  require is_sound(start, lineup, movers) and is_arranged(start, lineup, movers, street, moved)
  require is_arranged(start, lineup, movers, other_street, other_moved)
  require differ_elsewhere(start, lineup, movers, moved, other_moved, group)
  claim ahead_of(street, group) == ahead_of(other_street, group)
  claim next_after(street, group) == next_after(other_street, group)

  neighbors_are_alike(start, lineup, movers, street, moved, other_street, other_moved, group)
  neighbors_are_alike(start, lineup, movers, other_street, other_moved, street, moved, group)
  prove every one in start {
    every other in start {
      if moved.has(one) == other_moved.has(one) and moved.has(other) == other_moved.has(other) {
        (place_of(street, one) < place_of(street, other))
          == (place_of(other_street, one) < place_of(other_street, other))
      }
    }
  } by {
    place_gives_order(start, lineup, movers, street, moved, one, other)
    place_gives_order(start, lineup, movers, other_street, other_moved, one, other)
  }

  prove every i, id in street { start.has(id) and place_of(street, id) == i }
  prove every i, id in other_street { start.has(id) and place_of(other_street, id) == i }
}

// A group's neighbors on one street have moved on the other just if they have on that one.
proof fn neighbors_are_alike(
  start: [Id],
  lineup: [Id],
  movers: [Id],
  street: [Id],
  moved: [Id],
  other_street: [Id],
  other_moved: [Id],
  group: Id,
) {
  require is_sound(start, lineup, movers) and is_arranged(start, lineup, movers, street, moved)
  require is_arranged(start, lineup, movers, other_street, other_moved)
  require differ_elsewhere(start, lineup, movers, moved, other_moved, group)
  claim every i in 0..street.size {
    if i + 1 == place_of(street, group) or i == place_of(street, group) + 1 {
      moved.has(street[i]) == other_moved.has(street[i])
        and other_street[place_of(other_street, street[i])] == street[i]
    }
  }

  at = place_of(street, group)
  if at > 0 and movers.has(street[at - 1]) {
    neighbors_share_gap(start, lineup, movers, street, moved, at)
  }

  if at + 1 < street.size {
    neighbors_share_gap(start, lineup, movers, street, moved, at + 1)
  }
}

proof fn slips_agree(
  start: [Id],
  lineup: [Id],
  movers: [Id],
  street: [Id],
  moved: [Id],
  other_street: [Id],
  other_moved: [Id],
  slip: Slip,
) {
  require is_sound(start, lineup, movers) and is_arranged(start, lineup, movers, street, moved)
  require is_arranged(start, lineup, movers, other_street, other_moved)
  require is_due(start, lineup, movers, moved, slip.move)
    and is_due(start, lineup, movers, other_moved, slip.move)
  require is_true(slip, street)
  claim is_true(slip, other_street)

  group = slip.move.group
  neighbors_agree(start, lineup, movers, street, moved, other_street, other_moved, group)
  move_keeps_arrangement(start, lineup, movers, street, moved, slip.move)
  move_keeps_arrangement(start, lineup, movers, other_street, other_moved, slip.move)
  place_is_counted(start, lineup, movers, street, moved, group)
  place_is_counted(start, lineup, movers, other_street, other_moved, group)
  place_is_counted(start, lineup, movers, obeyed(street, slip.move), moved + [group], group)
  place_is_counted(
    start,
    lineup,
    movers,
    obeyed(other_street, slip.move),
    other_moved + [group],
    group,
  )
  passes_as_many(start, lineup, movers, moved, other_moved, group)
}

proof fn passes_as_many(
  start: [Id],
  lineup: [Id],
  movers: [Id],
  one: [Id],
  other: [Id],
  group: Id,
) {
  require differ_elsewhere(start, lineup, movers, one, other, group)
  claim start.count(id => is_ahead(start, lineup, movers, one + [group], id, group))
      - start.count(id => is_ahead(start, lineup, movers, one, id, group))
    == start.count(id => is_ahead(start, lineup, movers, other + [group], id, group))
      - start.count(id => is_ahead(start, lineup, movers, other, id, group))

  counts_balance(
    start,
    id => is_ahead(start, lineup, movers, one + [group], id, group),
    id => is_ahead(start, lineup, movers, one, id, group),
    id => is_ahead(start, lineup, movers, other + [group], id, group),
    id => is_ahead(start, lineup, movers, other, id, group),
  )
}

// Proposes where the groups that are out of place should fall in.
import ./moves { Id, has_no_repeats, place_of }
import ./program { Program }
import ./staying { Spot, can_stay, who_stays }

part proofs/placing

// A place on the street, and how far ahead of it (below 0) or behind it (above 0) to fall in.
pub type Berth = (Int, Int)

// Each two of the chosen groups in this lineup stand the way round that they were printed.
pub spec fn is_as_printed(printed: Program, lineup: [Id], is_chosen: fn(Id) -> Bool) -> Bool {
  every j in 0..lineup.size {
    every i in 0..j {
      if is_chosen(lineup[i]) and is_chosen(lineup[j]) {
        printed.place(lineup[i]) < printed.place(lineup[j])
      }
    }
  }
}

// Without the blocked ones, these floats are in the printed order, and no fewer would do.
pub spec fn are_fewest_blocked(printed: Program, floats: [Id], blocked: [Id]) -> Bool {
  (every id in blocked { floats.has(id) })
    and is_as_printed(printed, floats, id => not blocked.has(id))
    and every other: List<Id> {
      if is_as_printed(printed, floats, id => not other.has(id)) {
        blocked.size <= floats.count(id => other.has(id))
      }
    }
}

// Two immovable floats can't pass each other, so if they're the wrong way round, one has to give up
// its printed place. This picks as few as it can, and of those the furthest from where they belong.
pub fn blocked_floats(printed: Program, street: [Id], accepted: [Id]) -> List<Id> {
  proved require has_no_repeats(street)

  spec stuck = street.filter(id => printed.is_immovable(id) and not accepted.has(id))
  claim are_fewest_blocked(printed, stuck, result)

  wanted = street.sorted_by(id => printed.place(id))
  floats = street.filter(id => printed.is_immovable(id) and not accepted.has(id))
  prove has_no_repeats(floats)
  kept = largest_in_order(floats, id => {
    Spot {
      rank: printed.place(id),
      bulk: -(Int(place_of(street, id)) - place_of(wanted, id)).abs(),
    }
  })

  blocked = floats.filter(id => not kept.has(id))
  prove blocked.size == floats.count(id => not kept.has(id))
  prove are_fewest_blocked(printed, floats, blocked)
  prove floats == stuck
  blocked
}

pub spec fn ranks_rise(lineup: [Id], spot: fn(Id) -> Spot, is_chosen: fn(Id) -> Bool) -> Bool {
  every j in 0..lineup.size {
    every i in 0..j {
      if is_chosen(lineup[i]) and is_chosen(lineup[j]) {
        spot(lineup[i]).rank < spot(lineup[j]).rank
      }
    }
  }
}

pub fn largest_in_order(lineup: [Id], spot: fn(Id) -> Spot) -> List<Id> {
  claim every id in result { lineup.has(id) }
  claim every id in lineup {
    if spot(id).is_pinned { result.has(id) }
  }

  claim if has_no_repeats(lineup) and ranks_rise(lineup, spot, id => spot(id).is_pinned) {
    ranks_rise(lineup, spot, id => result.has(id))
  }

  claim every other: List<Id> {
    if has_no_repeats(lineup)
        and ranks_rise(lineup, spot, id => not other.has(id))
        and every id in lineup { not spot(id).is_pinned } {
      lineup.count(id => not result.has(id)) <= lineup.count(id => other.has(id))
    }
  }

  spots = lineup.map(id => spot(id))
  stays = who_stays(spots)
  kept = lineup.filter(id => stays[place_of(lineup, id)])
  prove every other: List<Id> {
    if has_no_repeats(lineup)
        and ranks_rise(lineup, spot, id => not other.has(id))
        and every id in lineup { not spot(id).is_pinned } {
      lineup.count(id => not kept.has(id)) <= lineup.count(id => other.has(id))
    }
  } by {
    prove can_stay(spots, lineup.map(id => not other.has(id)))
    leavers_are_counted(lineup, stays, id => not kept.has(id))
    leavers_are_counted(lineup, lineup.map(id => not other.has(id)), id => other.has(id))
  }

  kept
}

// The `excused` groups have given up their printed places, and their escorts go with them. The
// `sent` ones are left for the caller to place, and all the others are put in the printed order. A
// group that gets no berth is right where it is.
pub fn berths(printed: Program, street: [Id], excused: [Id], sent: [Id]) -> Map<Id, Berth> {
  var found = Map<Id, Berth>(), regulars = List<Id>()
  for id in street {
    if excused.has(id) or sent.has(id) { continue }
    if printed.float_of(id) is some(float) and excused.has(float) {
      found[id] = (place_of(street, float), Int(printed.place(id)) - printed.place(float))
    } else {
      regulars.push(id)
    }
  }

  for gap in gaps(printed, regulars) { fill(printed, street, excused, gap, edit found) }
  found
}

// A stretch between two groups that stay, or an end of the parade, and who belongs in it.
data Gap { ahead: Id? = none, movers: List<Id> = [], behind: Id? = none }

fn gaps(printed: Program, regulars: [Id]) -> List<Gap> {
  staying = largest_in_order(regulars, id => {
    Spot { rank: printed.place(id), is_pinned: printed.is_immovable(id), bulk: printed.bulk(id) }
  })

  var found = List<Gap>(), gap = Gap {}
  for id in regulars.sorted_by(id => printed.place(id)) {
    if staying.has(id) {
      found.push(Gap { ..gap, behind: id })
      gap = Gap { ahead: id }
    } else {
      gap.movers.push(id)
    }
  }

  found.push(gap)
  found.filter(it => not it.movers.is_empty())
}

fn fill(printed: Program, street: [Id], excused: [Id], gap: Gap, edit found: Map<Id, Berth>) {
  start = if gap.ahead is some(id) { Int(place_of(street, id)) } else { -1 }
  end = if gap.behind is some(id) { place_of(street, id) } else { street.size }
  guests = street[start + 1..end].filter(id => excused.has(id))
  in_front = count_ahead_of_guests(printed, gap, guests)
  for at, id in gap.movers {
    found[id] = if at < in_front { (start, at + 1) } else { (end, Int(at) - gap.movers.size) }
  }
}

// Excused groups may be standing in the gap. The movers part around them where it does least harm.
fn count_ahead_of_guests(printed: Program, gap: Gap, guests: [Id]) -> Int {
  if guests.is_empty() { return 0 }
  line: List<Id?> = [gap.ahead] + gap.movers.map(id => some(id)) + [gap.behind]
  cuts = List.filled_by(line.size - 1, at => Int(at))
  least = cuts.min_by(at => {
    friction(printed, line[at], guests.first())
      + friction(printed, guests.last(), line[at + 1])
      - friction(printed, line[at], line[at + 1])
  })

  least else panic("a gap has two ends")
}

// Two bands push each other apart, while a float and its escorts hold together. That counts for
// more, since an unguarded float is worse than a din.
fn friction(printed: Program, ahead: Id?, behind: Id?) -> Int {
  (some(one), some(other)) = (ahead, behind) else return 0
  if printed.is_band(one) and printed.is_band(other) { return 1 }
  if (printed.float_of(one) else one) == (printed.float_of(other) else other) { -2 } else { 0 }
}

// Proposes where the groups that are out of place should fall in.
import ./blocking { floats_to_keep }
import ./moves { Id, has_no_repeats, place_of }
import ./printed_order { are_fewest_blocked, is_as_printed }
import ./program { Program }
import ./staying { Spot, can_stay, who_stays }

part proofs/placing

// A place on the street, and how far ahead of it (below 0) or behind it (above 0) to fall in.
pub type Berth = (Int, Int)

// Two immovable floats can't pass each other, so if they're the wrong way round, one has to give up
// its printed place. This picks as few as it can, and of those the ones that let most others stay.
pub fn blocked_floats(printed: Program, street: [Id], accepted: [Id], sent: [Id]) -> List<Id> {
  proved require has_no_repeats(street)

  spec stuck = street.filter(id => printed.is_immovable(id) and not accepted.has(id))
  claim are_fewest_blocked(printed, stuck, result)

  floats = street.filter(id => printed.is_immovable(id) and not accepted.has(id))
  prove has_no_repeats(floats)
  favored = floats_to_keep(printed, street, accepted, sent)
  kept = largest_in_order(floats, id => {
    Spot { rank: printed.place(id), bulk: if favored.has(id) { 1 } else { 0 } }
  })

  blocked = floats.filter(id => not kept.has(id))
  prove blocked.size == floats.count(id => not kept.has(id))
  blocked
}

pub spec fn ranks_rise(lineup: [Id], spot: fn(Id) -> Spot, is_chosen: fn(Id) -> Bool) -> Bool {
  every j in 0..lineup.size {
    every i in 0..j {
      if is_chosen(lineup[i]) and is_chosen(lineup[j]) {
        spot(lineup[i]).rank < spot(lineup[j]).rank
      }
    }
  }
}

pub fn largest_in_order(lineup: [Id], spot: fn(Id) -> Spot) -> List<Id> {
  claim every id in result { lineup.has(id) }
  claim every id in lineup {
    if spot(id).is_pinned { result.has(id) }
  }

  claim if has_no_repeats(lineup) and ranks_rise(lineup, spot, id => spot(id).is_pinned) {
    ranks_rise(lineup, spot, id => result.has(id))
  }

  claim every other: List<Id> {
    if has_no_repeats(lineup)
        and ranks_rise(lineup, spot, id => not other.has(id))
        and every id in lineup { not (spot(id).is_pinned and other.has(id)) } {
      lineup.count(id => not result.has(id)) <= lineup.count(id => other.has(id))
    }
  }

  spots = lineup.map(id => spot(id))
  stays = who_stays(spots)
  kept = lineup.filter(id => stays[place_of(lineup, id)])
  prove every other: List<Id> {
    if has_no_repeats(lineup)
        and ranks_rise(lineup, spot, id => not other.has(id))
        and every id in lineup { not (spot(id).is_pinned and other.has(id)) } {
      lineup.count(id => not kept.has(id)) <= lineup.count(id => other.has(id))
    }
  } by {
    prove can_stay(spots, lineup.map(id => not other.has(id)))
    leavers_are_counted(lineup, stays, id => not kept.has(id))
    leavers_are_counted(lineup, lineup.map(id => not other.has(id)), id => other.has(id))
  }

  kept
}

// This group has no reason to be anywhere but in its printed place.
pub spec fn is_regular(printed: Program, excused: [Id], placed_later: [Id], id: Id) -> Bool {
  not excused.has(id)
    and not placed_later.has(id)
    and not (printed.float_of(id) is some(float) and excused.has(float))
}

// The `excused` groups have given up their printed places, and their escorts go with them. The
// caller places those that were sent or are due ahead of the closing group, which are
// `placed_later`. All the others are put in the printed order.
pub fn berths(printed: Program, street: [Id], excused: [Id], placed_later: [Id]) -> Map<Id, Berth> {
  proved require has_no_repeats(street)
  proved require is_as_printed(
    printed,
    street,
    id => printed.is_immovable(id) and not excused.has(id) and not placed_later.has(id),
  )
  spec regular = street.filter(id => is_regular(printed, excused, placed_later, id))
  claim restores_order(printed, street, regular, result)
  claim moves_fewest(printed, street, regular, result)

  var found = Map<Id, Berth>(), regulars = List<Id>()
  for at, id in street {
    invariant regulars == street[..at].filter(it => is_regular(printed, excused, placed_later, it))

    if excused.has(id) or placed_later.has(id) { continue }
    if printed.float_of(id) is some(float) and excused.has(float) {
      found[id] = (place_of(street, float), Int(printed.place(id)) - printed.place(float))
    } else {
      regulars.push(id)
    }
  }

  put_in_order(printed, street, excused, regulars, edit found)
  found
}

fn put_in_order(
  printed: Program,
  street: [Id],
  excused: [Id],
  regulars: [Id],
  edit found: Map<Id, Berth>,
) {
  proved require is_part_of(street, regulars)
  proved require is_as_printed(printed, regulars, id => printed.is_immovable(id))
  claim restores_order(printed, street, regulars, found)
  claim moves_fewest(printed, street, regulars, found)

  staying = largest_in_order(regulars, id => {
    Spot { rank: printed.place(id), is_pinned: printed.is_immovable(id), bulk: printed.bulk(id) }
  })

  prove has_no_repeats(regulars) and is_as_printed(printed, regulars, id => staying.has(id))
  wanted = regulars.sorted_by(id => printed.place(id))
  prove has_no_repeats(wanted)
  in_order = berths_in_order(printed, street, excused, wanted, staying)
  for at, id in wanted {
    invariant every i in 0..at { found.get(wanted[i]) == in_order[i] }

    found[id] = in_order[at]
  }

  prove every id in staying { keeps_berth(street, found, id) }
  prove regulars.count(id => not keeps_berth(street, found, id))
    <= regulars.count(id => not staying.has(id))
}

// The berths put these groups in the printed order, and leave the immovable floats where they are.
pub spec fn restores_order(
  printed: Program,
  street: [Id],
  groups: [Id],
  found: Map<Id, Berth>,
) -> Bool {
  every id in groups {
    found.has(id)
      and (not printed.is_immovable(id) or keeps_berth(street, found, id))
      and every other in groups {
        if printed.place(id) < printed.place(other) {
          found.has(other) and found[id] < found[other]
        }
      }
  }
}

// No other way to put these groups in the printed order would move fewer of them.
pub spec fn moves_fewest(
  printed: Program,
  street: [Id],
  groups: [Id],
  found: Map<Id, Berth>,
) -> Bool {
  every movers: List<Id> {
    if is_as_printed(printed, groups, id => not movers.has(id))
        and every id in movers { not printed.is_immovable(id) } {
      groups.count(id => not keeps_berth(street, found, id)) <= groups.count(id => movers.has(id))
    }
  }
}

pub spec fn is_standing_at(street: [Id], id: Id, berth: Berth) -> Bool {
  berth.0 == place_of(street, id) and berth.1 == 0
}

pub spec fn keeps_berth(street: [Id], found: Map<Id, Berth>, id: Id) -> Bool {
  found.has(id) and is_standing_at(street, id, found[id])
}

// A stretch between two groups that stay, or an end of the parade, and who belongs in it.
data Gap { ahead: Id? = none, movers: List<Id> = [], behind: Id? = none }

fn Gap.start(self, street: [Id]) -> Int {
  if @ahead is some(id) { place_of(street, id) } else { -1 }
}

fn Gap.end(self, street: [Id]) -> Int {
  if @behind is some(id) { place_of(street, id) } else { street.size }
}

// A berth for each of the `wanted` groups, which puts them in that order around those that stay.
fn berths_in_order(
  printed: Program,
  street: [Id],
  excused: [Id],
  wanted: [Id],
  staying: [Id],
) -> List<Berth> {
  proved require every id in staying { street.has(id) }
  proved require every j in 0..wanted.size {
    every i in 0..j {
      if staying.has(wanted[i]) and staying.has(wanted[j]) {
        place_of(street, wanted[i]) < place_of(street, wanted[j])
      }
    }
  }

  claim result.size == wanted.size and are_rising(result)
  claim every at, id in wanted {
    if staying.has(id) { is_standing_at(street, id, result[at]) }
  }

  var found = List<Berth>(), gap = Gap {}
  for at, id in wanted {
    invariant found.size + gap.movers.size == at and are_rising(found)
    invariant every i in 0..at {
      if staying.has(wanted[i]) {
        i < found.size and is_standing_at(street, wanted[i], found[i])
      }
    }

    invariant if gap.ahead is some(ahead) {
      found.size > 0 and wanted[found.size - 1] == ahead and staying.has(ahead)
    } else {
      found.is_empty()
    }

    if staying.has(id) {
      found += fill(printed, street, excused, Gap { ..gap, behind: id })
      found.push((place_of(street, id), 0))
      gap = Gap { ahead: id }
    } else {
      gap.movers.push(id)
    }
  }

  found + fill(printed, street, excused, gap)
}

// A berth for each of the gap's movers.
fn fill(printed: Program, street: [Id], excused: [Id], gap: Gap) -> List<Berth> {
  proved require gap.start(street) < gap.end(street)
  claim result.size == gap.movers.size and are_rising(result)
  claim every berth in result { (gap.start(street), 0) < berth < (gap.end(street), 0) }

  if gap.movers.is_empty() { return [] }
  (start, end) = (gap.start(street), gap.end(street))
  guests = street[start + 1..end].filter(id => excused.has(id) or printed.is_immovable(id))
  in_front = count_ahead_of_guests(printed, gap, guests)
  List.filled_by(gap.movers.size, at => {
    if at < in_front { (start, Int(at) + 1) } else { (end, Int(at) - gap.movers.size) }
  })
}

// Excused groups, or a late float that can't move, may be standing in the gap. The movers part
// around them where it does least harm.
fn count_ahead_of_guests(printed: Program, gap: Gap, guests: [Id]) -> Int {
  if guests.is_empty() { return 0 }
  line: List<Id?> = [gap.ahead] + gap.movers.map(id => some(id)) + [gap.behind]
  cuts = List.filled_by(line.size - 1, at => Int(at))
  least = cuts.min_by(at => {
    friction(printed, line[at], guests.first())
      + friction(printed, guests.last(), line[at + 1])
      - friction(printed, line[at], line[at + 1])
  })

  least else panic("a gap has two ends")
}

// Two bands push each other apart, while a float and its escorts hold together. That counts for
// more, since an unguarded float is worse than a din.
fn friction(printed: Program, ahead: Id?, behind: Id?) -> Int {
  (some(one), some(other)) = (ahead, behind) else return 0
  if printed.is_band(one) and printed.is_band(other) { return 1 }
  if (printed.float_of(one) else one) == (printed.float_of(other) else other) { -2 } else { 0 }
}

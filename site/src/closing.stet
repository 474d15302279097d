// Brings late entries ahead of the group that closes the parade.
import ./late_entries { is_due, is_loose }
import ./moves { Id, Move, has_no_repeats, place_of }
import ./placing { Berth }
import ./plan { keeps_order }
import ./program { Program }
import ./rulings { Ruling, verdict_on }

// The late entries on the street that are neither accepted nor sent.
pub fn loose_entries(printed: Program, street: [Id], rulings: [Ruling]) -> List<Id> {
  claim every id: Id { result.has(id) == is_loose(printed, street, rulings, id) }

  printed.groups
    .filter(group => group.is_late_entry and street.has(group.id))
    .map(group => group.id)
    .filter(id => rulings.all(ruling => ruling.group != id or ruling.verdict is :corrected))
}

// The loose entries that go ahead of the closing group, which none does unless that's there.
pub fn due_ahead(printed: Program, street: [Id], rulings: [Ruling]) -> List<Id> {
  claim every id: Id { result.has(id) == is_due(printed, street, rulings, id) }

  closer = printed.closer else return []
  if not street.has(closer) { return [] }
  loose_entries(printed, street, rulings).filter(id => id != closer)
}

// Puts the `due` entries directly ahead of the closing group and the escorts that lead it, wherever
// those have ended up. `errands` are the sendings that made this lineup, with leaders first.
pub fn bring_ahead(
  printed: Program,
  rulings: [Ruling],
  lineup: [Id],
  pinned: [Id],
  errands: [Move],
  due: [Id],
) -> List<Id> {
  proved require has_no_repeats(lineup)
  proved require every id in due { lineup.has(id) and printed.has(id) and printed.closer != id }
  claim is_permutation(result, lineup) and keeps_order(lineup, result, pinned)
  claim keeps_others(lineup, result, pinned, errands, due)
  claim every id in due {
    if not pinned.has(id) and printed.closer is some(closer) and lineup.has(closer) {
      is_queued(printed, result, pinned, errands, due, id, closer)
    }
  }

  if due.is_empty() { return lineup }
  closer = printed.closer else panic("entries are only due ahead of a closing group")
  heads = heads_of_trains(printed, rulings, closer, pinned, errands, due)
  front = front_of_party(printed, rulings, lineup, closer, heads)
  var queue = Queue { front, entries: due.filter(id => not pinned.has(id)), heads }
  queue.admit(printed, lineup, pinned, due.filter(id => pinned.has(id)))
  prove queue.berth(printed, lineup, closer) == (place_of(lineup, closer), 0)
  prove every id in due {
    if not pinned.has(id) {
      queue.berth(printed, lineup, id).0 == front and queue.berth(printed, lineup, id).1 < 0
    }
  }

  prove every id in lineup {
    if is_left_alone(pinned, errands, due, id) {
      not queue.heads.has(id) and queue.berth(printed, lineup, id) == (place_of(lineup, id), 0)
    }
  }

  queue.fall_in(printed, lineup)
}

// Where the closing group and the escorts that lead it begin. The trains don't count, since they're
// about to leave their places, unless the closing group was sent behind one.
fn front_of_party(
  printed: Program,
  rulings: [Ruling],
  lineup: [Id],
  closer: Id,
  heads: Map<Id, Id>,
) -> Int {
  claim 0 <= result <= place_of(lineup, closer)
  claim every at in result..place_of(lineup, closer) {
    heads.has(lineup[at]) or printed.float_of(lineup[at]) == closer
  }

  last_other = lineup[..place_of(lineup, closer)].find_last_where(id => {
    if heads.has(id) {
      rulings.has(Ruling { group: closer, verdict: :sent(id) })
    } else {
      printed.float_of(id) != closer
    }
  })

  if last_other is some(at) { at + 1 } else { 0 }
}

// It isn't due, and hasn't been moved by an errand.
pub spec fn is_left_alone(pinned: [Id], errands: [Move], due: [Id], id: Id) -> Bool {
  not due.has(id) and (pinned.has(id) or every errand in errands { errand.group != id })
}

pub spec fn keeps_others(
  before: [Id],
  after: [Id],
  pinned: [Id],
  errands: [Move],
  due: [Id],
) -> Bool {
  every one in before {
    every other in before {
      if is_left_alone(pinned, errands, due, one)
          and is_left_alone(pinned, errands, due, other)
          and place_of(before, one) < place_of(before, other) {
        place_of(after, one) < place_of(after, other)
      }
    }
  }
}

// This entry is ahead of the closing group and of the later entries that can move. Of the groups
// that were left alone, only the closing group's escorts are between the two.
pub spec fn is_queued(
  printed: Program,
  lineup: [Id],
  pinned: [Id],
  errands: [Move],
  due: [Id],
  id: Id,
  closer: Id,
) -> Bool {
  place_of(lineup, id) < place_of(lineup, closer)
    and (every other in due {
      if not pinned.has(other) and printed.place(id) < printed.place(other) {
        place_of(lineup, id) < place_of(lineup, other)
      }
    })
    and every other in lineup {
      if is_left_alone(pinned, errands, due, other) and printed.float_of(other) != closer {
        place_of(lineup, other) < place_of(lineup, id)
          or place_of(lineup, closer) <= place_of(lineup, other)
      }
    }
}

// A train is an entry and the groups that were sent behind it, or behind those. This gives each
// one's entry. The closing group can't follow one, and nor can the escorts that it takes along.
fn heads_of_trains(
  printed: Program,
  rulings: [Ruling],
  closer: Id,
  pinned: [Id],
  errands: [Move],
  due: [Id],
) -> Map<Id, Id> {
  claim every id in due { result.get(id) == id }
  claim every id, head in result {
    due.has(head)
      and (due.has(id)
        or (id != closer and not pinned.has(id) and any errand in errands { errand.group == id }))
  }

  var heads = Map.of(due, id => (id, id))
  for errand in errands {
    id = errand.group
    if id == closer or pinned.has(id) or heads.has(id) { continue }
    if printed.float_of(id) == closer and verdict_on(rulings, id) is not some(:sent(_)) { continue }
    if errand.behind is some(leader) and heads.get(leader) is some(head) { heads[id] = head }
  }

  heads
}

// These entries fall in with their trains, directly ahead of the place `front` in the lineup.
data Queue { front: Int, entries: List<Id>, heads: Map<Id, Id> }

// A train's groups share a berth, so sorting keeps them together and in their order.
fn Queue.berth(self, printed: Program, lineup: [Id], id: Id) -> Berth {
  if @heads.get(id) is some(head) and @entries.has(head) {
    // The offset has to be below 0 to be ahead of `front`, and rise with the entry's place in the
    // program. No place is larger than the number of groups, so taking off one more does both.
    return (@front, Int(printed.place(head)) - printed.groups.size - 1)
  }

  (place_of(lineup, id), 0)
}

fn Queue.fall_in(self, printed: Program, lineup: [Id]) -> List<Id> {
  claim is_permutation(result, lineup)
  claim every one in lineup {
    every other in lineup {
      if @berth(printed, lineup, one) < @berth(printed, lineup, other) {
        place_of(result, one) < place_of(result, other)
      }
    }
  }

  lineup.sorted_by(id => @berth(printed, lineup, id))
}

// The others go round an immovable entry, unless they're pinned too. The nearest is tried first,
// since it would be in the way of the rest.
fn Queue.admit(edit self, printed: Program, lineup: [Id], pinned: [Id], floats: [Id]) {
  proved require @keeps_pins(printed, lineup, pinned)
  proved require every id in pinned { not @heads.has(id) or @heads.get(id) == id }
  claim @keeps_pins(printed, lineup, pinned)
  claim @front == old @front and identical(@heads, old @heads)
  claim every id in old @entries { @entries.has(id) }

  for float in floats.sorted_by(id => (@front - place_of(lineup, id)).abs()) {
    invariant @keeps_pins(printed, lineup, pinned)

    spec before = self
    var joined = copy self
    joined.entries.push(float)
    prove every id in pinned {
      id == float or joined.berth(printed, lineup, id) == before.berth(printed, lineup, id)
    }

    if joined.passes_none(printed, lineup, pinned, float) { self = joined }
  }
}

spec fn Queue.keeps_pins(self, printed: Program, lineup: [Id], pinned: [Id]) -> Bool {
  every one in pinned {
    every other in pinned {
      if place_of(lineup, one) < place_of(lineup, other) {
        @berth(printed, lineup, one) < @berth(printed, lineup, other)
      }
    }
  }
}

// Whether this float's berth leaves it on the same side of each other pinned group.
fn Queue.passes_none(self, printed: Program, lineup: [Id], pinned: [Id], float: Id) -> Bool {
  (place, berth) = (place_of(lineup, float), @berth(printed, lineup, float))
  pinned.all(other => {
    other == float
      or if place_of(lineup, other) < place {
        @berth(printed, lineup, other) < berth
      } else {
        berth < @berth(printed, lineup, other)
      }
  })
}

// Brings late entries ahead of the group that closes the parade.
import ./moves { Id, Move, place_of }
import ./placing { Berth }
import ./program { Program }
import ./rulings { Ruling, verdict_on }

// The late entries on the street that are neither accepted nor sent.
pub fn loose_entries(printed: Program, street: [Id], rulings: [Ruling]) -> List<Id> {
  printed.groups
    .filter(group => group.is_late_entry and street.has(group.id))
    .map(group => group.id)
    .filter(id => rulings.all(ruling => ruling.group != id or ruling.verdict is :corrected))
}

// The loose entries that go ahead of the closing group, which none does unless that's there.
pub fn due_ahead(printed: Program, street: [Id], rulings: [Ruling]) -> List<Id> {
  closer = printed.closer else return []
  if not street.has(closer) { return [] }
  loose_entries(printed, street, rulings).filter(id => id != closer)
}

// Puts the `due` entries directly ahead of the closing group and the escorts that lead it, wherever
// those have ended up. `errands` are the sendings that made this lineup, with leaders first.
pub fn bring_ahead(
  printed: Program,
  rulings: [Ruling],
  lineup: [Id],
  pinned: [Id],
  errands: [Move],
  due: [Id],
) -> List<Id> {
  if due.is_empty() { return lineup }
  closer = printed.closer else panic("entries are only due ahead of a closing group")
  heads = heads_of_trains(printed, rulings, closer, pinned, errands, due)

  // The trains are about to leave their places, unless the closing group was sent behind one.
  last_other = lineup[..place_of(lineup, closer)].find_last_where(id => {
    if heads.has(id) {
      rulings.has(Ruling { group: closer, verdict: :sent(id) })
    } else {
      printed.float_of(id) != closer
    }
  })

  var queue = Queue {
    front: if last_other is some(at) { at + 1 } else { 0 },
    entries: due.filter(id => not pinned.has(id)),
    heads,
  }

  // The others go round an immovable entry, unless they're pinned too. The nearest is tried first,
  // since it would be in the way of the rest.
  for float in due
      .filter(id => pinned.has(id))
      .sorted_by(id => (queue.front - place_of(lineup, id)).abs()) {
    joined = Queue { ..queue, entries: queue.entries + [float] }
    if joined.passes_none(printed, lineup, pinned, float) { queue = joined }
  }

  lineup.sorted_by(id => queue.berth(printed, lineup, id))
}

// A train is an entry and the groups that were sent behind it, or behind those. This gives each
// one's entry. The closing group can't follow one, and nor can the escorts that it takes along.
fn heads_of_trains(
  printed: Program,
  rulings: [Ruling],
  closer: Id,
  pinned: [Id],
  errands: [Move],
  due: [Id],
) -> Map<Id, Id> {
  var heads = Map.of(due, id => (id, id))
  for errand in errands {
    id = errand.group
    if id == closer or pinned.has(id) or heads.has(id) { continue }
    if printed.float_of(id) == closer and verdict_on(rulings, id) is not some(:sent(_)) { continue }
    if errand.behind is some(leader) and heads.get(leader) is some(head) { heads[id] = head }
  }

  heads
}

// These entries fall in with their trains, directly ahead of the place `front` in the lineup.
data Queue { front: Int, entries: List<Id>, heads: Map<Id, Id> }

fn Queue.berth(self, printed: Program, lineup: [Id], id: Id) -> Berth {
  if @heads.get(id) is some(head) and @entries.has(head) {
    return (@front, Int(printed.place(head)) - printed.groups.size - 1)
  }

  (place_of(lineup, id), 0)
}

// Whether this float's berth leaves it on the same side of each other pinned group.
fn Queue.passes_none(self, printed: Program, lineup: [Id], pinned: [Id], float: Id) -> Bool {
  (place, berth) = (place_of(lineup, float), @berth(printed, lineup, float))
  pinned.all(other => {
    other == float
      or if place_of(lineup, other) < place {
        @berth(printed, lineup, other) < berth
      } else {
        berth < @berth(printed, lineup, other)
      }
  })
}

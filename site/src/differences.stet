// The differences between the street and the program, as questions for the marshal.
import ./flags { Flag }
import ./moves { Id }
import ./parade { Parade }
import ./settle { Settlement }

pub table Status | label: Str       | is_to_move: Bool {
  in_place       | "Stays put"      | false
  open           | "To decide"      | true
  ordered        | "Move ordered"   | true
  moved          | "Moved"          | false
  accepted       | "Accepted"       | false
  blocked        | "Can't be fixed" | false
}

pub fn status_of(morning: Parade, settled: Settlement, id: Id) -> Status {
  verdict = morning.verdict(id)
  if settled.moves.find_where(move => move.group == id) is some(at) {
    return if at < morning.done { :moved } else if verdict is none { :open } else { :ordered }
  }

  if verdict is some(:accepted | :sent(_)) { return :accepted }
  if settled.blocked.has(id) { :blocked } else { :in_place }
}

// What would come of accepting a group where it stands.
pub data Outlook { moves_saved: Int, new_flags: List<Flag> }

pub data Difference { key id: Id, status: Status, if_accepted: Outlook? = none }

// They're in the order of the street, so that deciding one doesn't shuffle the others.
pub fn differences_in(morning: Parade, settled: Settlement) -> List<Difference> {
  morning.start.filter_map(id => difference(morning, settled, id))
}

fn difference(morning: Parade, settled: Settlement, id: Id) -> Difference? {
  status = status_of(morning, settled, id)
  if status.is_to_move {
    return Difference { id, status, if_accepted: outlook(morning, settled, id) }
  }

  if status != :in_place { return Difference { id, status } }

  // An immovable float never has a move of its own, though it may be the cause of many.
  if not morning.printed.is_immovable(id) { return none }
  if_accepted = outlook(morning, settled, id)
  if if_accepted.moves_saved > 0 { Difference { id, status, if_accepted } } else { none }
}

fn outlook(morning: Parade, settled: Settlement, id: Id) -> Outlook {
  // The forecast has just the flags that accepting would add, so "harmless" means that there are
  // none.
  claim if morning.supposing(id, :accepted) returns after {
    every flag: Flag {
      result.new_flags.has(flag) == (after.flags.has(flag) and not settled.flags.has(flag))
    }
  }

  supposed = morning.supposing(id, :accepted)
  Outlook {
    moves_saved: Int(settled.moves.size) - morning.done - supposed.moves.size,
    new_flags: supposed.flags.filter(flag => not settled.flags.has(flag)),
  }
}

pub fn undecided(morning: Parade, settled: Settlement) -> List<Id> {
  // The sheets are drafts for as long as a move that's still to be made has no ruling.
  claim every id in morning.start {
    result.has(id)
      == (morning.verdict(id) is none
        and settled.moves.map(move => move.group).find(id) is some(at)
        and at >= morning.done)
  }

  morning.start.filter(id => status_of(morning, settled, id) == :open)
}

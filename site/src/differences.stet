// The differences between the street and the program, as questions for the marshal.
import ./flags { Flag }
import ./moves { Id }
import ./parade { Parade }
import ./program { Program }
import ./settle { Settlement }

pub table Status | label: Str {
  in_place       | "Stays put"
  open           | "To decide"
  ordered        | "Move ordered"
  moved          | "Moved"
  accepted       | "Accepted"
  blocked        | "Can't be fixed"
}

pub fn status_of(morning: Parade, settled: Settlement, id: Id) -> Status {
  verdict = morning.verdict(id)
  if settled.moves.find_where(move => move.group == id) is some(at) {
    return if morning.made.has(at) { :moved } else if verdict is none { :open } else { :ordered }
  }

  if verdict is some(:accepted | :sent(_)) { return :accepted }
  if settled.blocked.has(id) { :blocked } else { :in_place }
}

// What would come of accepting a group where it stands.
pub data Outlook { moves_saved: Int, new_flags: List<Flag> }

// Why accepting an immovable float saves a move. The `spared` groups would then lose their moves.
pub type Cause =
  | out_of_place
  | parted(escort: Id, spared: List<Id>)  // The plan parts it from an escort that would rejoin it.
  | replanned(spared: List<Id>)  // The others would fall in differently, as a late entry may.

pub data Difference {
  key id: Id,
  status: Status,
  // Whether its card offers "Order move".
  can_order: Bool = false,
  if_accepted: Outlook? = none,
  // Only a float that stays put has this.
  cause: Cause? = none,
}

// They're in the order of the street, so that deciding one doesn't shuffle the others.
pub fn differences_in(morning: Parade, settled: Settlement) -> List<Difference> {
  morning.start.filter_map(id => difference(morning, settled, id))
}

fn difference(morning: Parade, settled: Settlement, id: Id) -> Difference? {
  // A card offers to order a move just if its group would then have one of its own. Once that's
  // ordered, the button only says so.
  claim if morning.settlement() returns plan and plan == settled and result is some(card) {
    if card.status is :open | :accepted and morning.supposing(id, :corrected) returns after {
      card.can_order == any move in after.moves { move.group == id }
    }
  }

  claim if result is some(card) and card.status is not :open | :accepted {
    card.can_order == (card.status is :ordered)
  }

  status = status_of(morning, settled, id)
  match status {
    :open | :ordered => Difference {
      id,
      status,
      can_order: true,
      if_accepted: outlook(morning, settled, id),
    }
    :accepted => Difference { id, status, can_order: would_move_if_ordered(morning, id) }
    :moved | :blocked => Difference { id, status }
    :in_place if morning.printed.is_immovable(id) => float_card(morning, settled, id)
    :in_place => none
  }
}

fn would_move_if_ordered(morning: Parade, id: Id) -> Bool {
  not morning.printed.is_immovable(id)
    and morning.supposing(id, :corrected).moves.any(move => move.group == id)
}

// An immovable float never has a move of its own, though it may be the cause of many. It has a card
// if accepting it saves any.
fn float_card(morning: Parade, settled: Settlement, id: Id) -> Difference? {
  if_accepted = outlook(morning, settled, id)
  if if_accepted.moves_saved <= 0 { return none }
  Difference { id, status: :in_place, if_accepted, cause: cause_of_saving(morning, settled, id) }
}

fn cause_of_saving(morning: Parade, settled: Settlement, float: Id) -> Cause {
  if is_out_of_place(morning.printed, morning.street(), float) { return :out_of_place }
  supposed = morning.supposing(float, :accepted)
  spared = morning.moves_left(settled.moves)
    .map(move => move.group)
    .filter(id => not supposed.moves.any(move => move.group == id))
  rejoining = morning.start.first_where(id => {
    settled.flags.has(:separated(float, id)) and not supposed.flags.has(:separated(float, id))
  })

  if rejoining is some(escort) { :parted(escort, spared) } else { :replanned(spared) }
}

// Some group stands on the other side of it than printed. A late entry is printed on neither.
fn is_out_of_place(printed: Program, street: [Id], id: Id) -> Bool {
  numbered = street.filter(other => not printed.group(other).is_late_entry)
  at = numbered.find(id) else return false
  numbered[..at].any(ahead => printed.place(ahead) > printed.place(id))
    or numbered[at..].any(behind => printed.place(behind) < printed.place(id))
}

fn outlook(morning: Parade, settled: Settlement, id: Id) -> Outlook {
  // The forecast has just the flags that accepting would add, so "harmless" means that there are
  // none.
  claim if morning.supposing(id, :accepted) returns after {
    every flag: Flag {
      result.new_flags.has(flag) == (after.flags.has(flag) and flag.adds_to(settled.flags))
    }
  }

  supposed = morning.supposing(id, :accepted)
  Outlook {
    moves_saved: Int(morning.moves_left(settled.moves).size) - supposed.moves.size,
    new_flags: supposed.flags.filter(flag => flag.adds_to(settled.flags)),
  }
}

pub fn undecided(morning: Parade, settled: Settlement) -> List<Id> {
  // The sheets are drafts for as long as a move that's still to be made has no ruling.
  claim every id in morning.start {
    result.has(id)
      == (morning.verdict(id) is none
        and settled.moves.map(move => move.group).find(id) is some(at)
        and not morning.made.has(at))
  }

  morning.start.filter(id => status_of(morning, settled, id) == :open)
}

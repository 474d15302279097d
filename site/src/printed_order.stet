// What it means for a lineup to keep to the printed order. Only claims use these, and no code does.
import ./late_entries { is_due }
import ./moves { Id }
import ./program { Program }
import ./rulings { Ruling, is_accepted, is_pinned, was_sent }

// Each two of the chosen groups in this lineup stand the way round that they were printed.
pub spec fn is_as_printed(printed: Program, lineup: [Id], is_chosen: fn(Id) -> Bool) -> Bool {
  every j in 0..lineup.size {
    every i in 0..j {
      if is_chosen(lineup[i]) and is_chosen(lineup[j]) {
        printed.place(lineup[i]) < printed.place(lineup[j])
      }
    }
  }
}

// Without the blocked ones, these floats are in the printed order, and no fewer would do.
pub spec fn are_fewest_blocked(printed: Program, floats: [Id], blocked: [Id]) -> Bool {
  (every id in blocked { floats.has(id) })
    and is_as_printed(printed, floats, id => not blocked.has(id))
    and every other: List<Id> {
      if is_as_printed(printed, floats, id => not other.has(id)) {
        blocked.size <= floats.count(id => other.has(id))
      }
    }
}

// The only reasons for a group to march out of its printed order: it was accepted, sent elsewhere
// or blocked, or the float that it escorts was, or it's due ahead of the closing group.
pub spec fn has_excuse(
  printed: Program,
  street: [Id],
  rulings: [Ruling],
  blocked: [Id],
  id: Id,
) -> Bool {
  gave_up_place(rulings, blocked, id)
    or (printed.float_of(id) is some(float) and gave_up_place(rulings, blocked, float))
    or is_due(printed, street, rulings, id)
}

pub spec fn gave_up_place(rulings: [Ruling], blocked: [Id], id: Id) -> Bool {
  is_accepted(rulings, id) or was_sent(rulings, id) or blocked.has(id)
}

// Some plan could restore the printed order by moving just these groups. None of them is pinned,
// and they include all that have to go to a new place. The rest are as printed already, apart from
// those that were accepted or blocked.
pub spec fn would_do(
  printed: Program,
  street: [Id],
  rulings: [Ruling],
  blocked: [Id],
  movers: [Id],
) -> Bool {
  are_free = every id in movers { not is_pinned(printed, rulings, id) }
  are_enough = every id in street {
    movers.has(id)
      or is_pinned(printed, rulings, id)
      or not has_excuse(printed, street, rulings, blocked, id)
  }

  leave_order = is_as_printed(printed, street, id => {
    not movers.has(id) and not is_accepted(rulings, id) and not blocked.has(id)
  })

  are_free and are_enough and leave_order
}

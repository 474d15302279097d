// What it means for a lineup to keep to the printed order. Only claims use these, and no code does.
import ./moves { Id, place_of }
import ./program { Program }
import ./rulings { Ruling, is_accepted, was_sent }

// Each two of the chosen groups in this lineup stand the way round that they were printed.
pub spec fn is_as_printed(printed: Program, lineup: [Id], is_chosen: fn(Id) -> Bool) -> Bool {
  every j in 0..lineup.size {
    every i in 0..j {
      if is_chosen(lineup[i]) and is_chosen(lineup[j]) {
        printed.place(lineup[i]) < printed.place(lineup[j])
      }
    }
  }
}

// Without the blocked ones, these floats are in the printed order, and no fewer would do.
pub spec fn are_fewest_blocked(printed: Program, floats: [Id], blocked: [Id]) -> Bool {
  (every id in blocked { floats.has(id) })
    and is_as_printed(printed, floats, id => not blocked.has(id))
    and every other: List<Id> {
      if is_as_printed(printed, floats, id => not other.has(id)) {
        blocked.size <= floats.count(id => other.has(id))
      }
    }
}

// The only reasons for a group to march out of its printed order: it was accepted, sent elsewhere
// or blocked, or the float that it escorts was, or it's due ahead of the closing group.
pub spec fn has_excuse(
  printed: Program,
  street: [Id],
  rulings: [Ruling],
  blocked: [Id],
  id: Id,
) -> Bool {
  gave_up_place(rulings, blocked, id)
    or (printed.float_of(id) is some(float) and gave_up_place(rulings, blocked, float))
    or is_due(printed, street, rulings, id)
}

// It's a late entry on the street that's neither accepted nor sent.
pub spec fn is_loose(printed: Program, street: [Id], rulings: [Ruling], id: Id) -> Bool {
  street.has(id)
    and (any group in printed.groups { group.id == id and group.is_late_entry })
    and every ruling in rulings { ruling.group != id or ruling.verdict is :corrected }
}

// It's loose, and the closing group is on the street, so it belongs ahead of that.
pub spec fn is_due(printed: Program, street: [Id], rulings: [Ruling], id: Id) -> Bool {
  printed.closer is some(closer)
    and street.has(closer)
    and id != closer
    and is_loose(printed, street, rulings, id)
}

// This entry marches ahead of the closing group, and of the later entries that are due and can
// move. Between it and the closing group are only those that are due, that group's escorts, and
// groups that were sent there or taken along.
pub spec fn is_brought_ahead(
  printed: Program,
  street: [Id],
  rulings: [Ruling],
  lineup: [Id],
  id: Id,
) -> Bool {
  printed.closer is some(closer)
    and place_of(lineup, id) < place_of(lineup, closer)
    and every other in street {
      if is_due(printed, street, rulings, other) {
        if not printed.is_immovable(other) and printed.place(id) < printed.place(other) {
          place_of(lineup, id) < place_of(lineup, other)
        }
      } else if place_of(lineup, id) < place_of(lineup, other) < place_of(lineup, closer) {
        printed.float_of(other) == closer or goes_by_sending(printed, rulings, other)
      }
    }
}

pub spec fn goes_by_sending(printed: Program, rulings: [Ruling], id: Id) -> Bool {
  was_sent(rulings, id) or (printed.float_of(id) is some(float) and was_sent(rulings, float))
}

pub spec fn is_stuck_entry_due(printed: Program, street: [Id], rulings: [Ruling]) -> Bool {
  any id in street {
    is_due(printed, street, rulings, id) and printed.is_immovable(id)
  }
}

pub spec fn gave_up_place(rulings: [Ruling], blocked: [Id], id: Id) -> Bool {
  is_accepted(rulings, id) or was_sent(rulings, id) or blocked.has(id)
}

// Some plan could restore the printed order by moving just these groups. None of them is pinned,
// and they include all that have to go to a new place. The rest are as printed already, apart from
// those that were accepted or blocked.
pub spec fn would_do(
  printed: Program,
  street: [Id],
  rulings: [Ruling],
  blocked: [Id],
  movers: [Id],
) -> Bool {
  are_free = every id in movers { not is_pinned(printed, rulings, id) }
  are_enough = every id in street {
    movers.has(id)
      or is_pinned(printed, rulings, id)
      or not has_excuse(printed, street, rulings, blocked, id)
  }

  leave_order = is_as_printed(printed, street, id => {
    not movers.has(id) and not is_accepted(rulings, id) and not blocked.has(id)
  })

  are_free and are_enough and leave_order
}

pub spec fn is_pinned(printed: Program, rulings: [Ruling], id: Id) -> Bool {
  printed.is_immovable(id) or is_accepted(rulings, id)
}

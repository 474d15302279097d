// Which late entries belong ahead of the closing group, and what it means for one to get there.
// Only claims use these, and closing.stet has the code that they check.
import ./moves { Id, place_of }
import ./program { Program }
import ./rulings { Ruling, goes_by_sending }

// It's a late entry on the street that's neither accepted nor sent.
pub spec fn is_loose(printed: Program, street: [Id], rulings: [Ruling], id: Id) -> Bool {
  street.has(id)
    and (any group in printed.groups { group.id == id and group.is_late_entry })
    and every ruling in rulings { ruling.group != id or ruling.verdict is :corrected }
}

// It's loose, and the closing group is on the street, so it belongs ahead of that.
pub spec fn is_due(printed: Program, street: [Id], rulings: [Ruling], id: Id) -> Bool {
  printed.closer is some(closer)
    and street.has(closer)
    and id != closer
    and is_loose(printed, street, rulings, id)
}

// This entry marches ahead of the closing group, and of the later entries that are due and can
// move. Between it and the closing group are only those that are due, that group's escorts, and
// groups that were sent there or taken along.
pub spec fn is_brought_ahead(
  printed: Program,
  street: [Id],
  rulings: [Ruling],
  lineup: [Id],
  id: Id,
) -> Bool {
  printed.closer is some(closer)
    and place_of(lineup, id) < place_of(lineup, closer)
    and every other in street {
      if is_due(printed, street, rulings, other) {
        if not printed.is_immovable(other) and printed.place(id) < printed.place(other) {
          place_of(lineup, id) < place_of(lineup, other)
        }
      } else if place_of(lineup, id) < place_of(lineup, other) < place_of(lineup, closer) {
        printed.float_of(other) == closer or goes_by_sending(printed, rulings, other)
      }
    }
}

// Some due entry is a float that can't move.
pub spec fn is_stuck_entry_due(printed: Program, street: [Id], rulings: [Ruling]) -> Bool {
  any id in street {
    is_due(printed, street, rulings, id) and printed.is_immovable(id)
  }
}

// Why the settled lineup is the printed one. The regulars are the groups that placing.stet puts in
// the printed order. Sorting by berth leaves them so, and no errand moves them or the pinned
// groups. Bringing late entries ahead of the closing group leaves them in the same order.
part of settle

// The groups that have no errand are in the same order as before.
spec fn only_moves(before: [Id], after: [Id], pinned: [Id], errands: [Move]) -> Bool {
  every j in 0..after.size {
    every i in 0..j {
      if not has_errand(pinned, errands, after[i]) and not has_errand(pinned, errands, after[j]) {
        place_of(before, after[i]) < place_of(before, after[j])
      }
    }
  }
}

spec fn has_errand(pinned: [Id], errands: [Move], id: Id) -> Bool {
  not pinned.has(id) and any errand in errands { errand.group == id }
}

// The pinned and the regular groups are in the order of their berths.
spec fn is_berthed(
  street: [Id],
  lineup: [Id],
  pinned: [Id],
  regulars: [Id],
  proposed: Map<Id, Berth>,
) -> Bool {
  every j in 0..lineup.size {
    every i in 0..j {
      if (pinned.has(lineup[i]) or regulars.has(lineup[i]))
          and (pinned.has(lineup[j]) or regulars.has(lineup[j])) {
        berth_of(street, pinned, proposed, lineup[i])
          <= berth_of(street, pinned, proposed, lineup[j])
      }
    }
  }
}

proof fn regulars_are_as_printed(
  printed: Program,
  street: [Id],
  lineup: [Id],
  pinned: [Id],
  regulars: [Id],
  proposed: Map<Id, Berth>,
) {
  require has_no_repeats(lineup) and is_berthed(street, lineup, pinned, regulars, proposed)
  require restores_order(printed, street, regulars, proposed)
  require every id in regulars { printed.is_immovable(id) or not pinned.has(id) }
  claim is_as_printed(printed, lineup, id => printed.has(id) and regulars.has(id))
}

proof fn regulars_stay_as_printed(
  printed: Program,
  before: [Id],
  after: [Id],
  pinned: [Id],
  errands: [Move],
  due: [Id],
  regulars: [Id],
) {
  require has_no_repeats(before) and is_permutation(after, before)
  require keeps_others(before, after, pinned, errands, due)
  require every id in regulars { is_left_alone(pinned, errands, due, id) }
  require is_as_printed(printed, before, id => printed.has(id) and regulars.has(id))
  claim is_as_printed(printed, after, id => printed.has(id) and regulars.has(id))

  prove has_no_repeats(after)
}

proof fn berths_are_kept(
  street: [Id],
  before: [Id],
  after: [Id],
  pinned: [Id],
  errands: [Move],
  due: [Id],
  regulars: [Id],
  proposed: Map<Id, Berth>,
) {
  require has_no_repeats(before) and is_permutation(after, before)
  require keeps_others(before, after, pinned, errands, due)
  require every id in regulars { is_left_alone(pinned, errands, due, id) }
  require every id in pinned { not due.has(id) }
  require is_berthed(street, before, pinned, regulars, proposed)
  claim is_berthed(street, after, pinned, regulars, proposed)

  prove has_no_repeats(after)
}

proof fn entries_are_brought_ahead(
  printed: Program,
  street: [Id],
  rulings: [Ruling],
  lineup: [Id],
  pinned: [Id],
  errands: [Move],
  due: [Id],
) {
  require is_permutation(lineup, street)
  require every id: Id { due.has(id) == is_due(printed, street, rulings, id) }
  require every id in due { pinned.has(id) == printed.is_immovable(id) }
  require every errand in errands { goes_by_sending(printed, rulings, errand.group) }
  require every id in due {
    if not pinned.has(id) and printed.closer is some(closer) and lineup.has(closer) {
      is_queued(printed, lineup, pinned, errands, due, id, closer)
    }
  }

  claim every id in street {
    if is_due(printed, street, rulings, id) and not printed.is_immovable(id) {
      is_brought_ahead(printed, street, rulings, lineup, id)
    }
  }
}

spec fn stays_in_berth(
  street: [Id],
  pinned: [Id],
  regulars: [Id],
  proposed: Map<Id, Berth>,
  id: Id,
) -> Bool {
  pinned.has(id) or (regulars.has(id) and keeps_berth(street, proposed, id))
}

// The groups whose berths are where they stand could all stay put, so there are no more moves than
// there are other groups.
proof fn only_new_berths_cost_moves(
  street: [Id],
  lineup: [Id],
  pinned: [Id],
  regulars: [Id],
  proposed: Map<Id, Berth>,
  move_count: Int,
) {
  require has_no_repeats(street) and is_permutation(lineup, street)
  require is_berthed(street, lineup, pinned, regulars, proposed)
  require every stays: List<Bool> {
    if could_stay(street, lineup, pinned, stays) {
      move_count <= street.size - stays.count_of(true)
    }
  }

  claim move_count <= street.count(id => not stays_in_berth(street, pinned, regulars, proposed, id))

  spec stays = street.map(id => stays_in_berth(street, pinned, regulars, proposed, id))
  prove every at, id in street {
    if stays[at] { berth_of(street, pinned, proposed, id).0 == at }
  }

  prove could_stay(street, lineup, pinned, stays)
  leavers_are_counted(
    street,
    stays,
    id => not stays_in_berth(street, pinned, regulars, proposed, id),
  )
}

// Another plan has to move all that are neither pinned nor regular, and at least as many regulars.
proof fn this_plan_moves_no_fewer(
  printed: Program,
  street: [Id],
  rulings: [Ruling],
  blocked: [Id],
  pinned: [Id],
  regulars: [Id],
  proposed: Map<Id, Berth>,
  movers: List<Id>,
) {
  require are_sorted_out(printed, street, rulings, blocked, pinned, regulars)
  require moves_fewest(printed, street, regulars, proposed)
  require would_do(printed, street, rulings, blocked, movers)
  claim street.count(id => not stays_in_berth(street, pinned, regulars, proposed, id))
    <= street.count(id => movers.has(id))

  prove is_as_printed(printed, regulars, id => not movers.has(id))
  prove regulars.count(id => not keeps_berth(street, proposed, id))
    <= regulars.count(id => movers.has(id))
  prove street.count(id => regulars.has(id) and not keeps_berth(street, proposed, id))
    <= street.count(id => regulars.has(id) and movers.has(id))
  prove every end in 0..=street.size {
    street[..end].count(id => not stays_in_berth(street, pinned, regulars, proposed, id))
        + street[..end].count(id => regulars.has(id) and movers.has(id))
      <= street[..end].count(id => movers.has(id))
        + street[..end].count(id => regulars.has(id) and not keeps_berth(street, proposed, id))
  }
}

proof fn no_plan_moves_fewer(
  printed: Program,
  street: [Id],
  rulings: [Ruling],
  blocked: [Id],
  pinned: [Id],
  regulars: [Id],
  proposed: Map<Id, Berth>,
) {
  require are_sorted_out(printed, street, rulings, blocked, pinned, regulars)
  require moves_fewest(printed, street, regulars, proposed)

  spec moved = street.count(id => not stays_in_berth(street, pinned, regulars, proposed, id))
  claim every movers: List<Id> {
    if would_do(printed, street, rulings, blocked, movers) {
      moved <= street.count(id => movers.has(id))
    }
  } by {
    this_plan_moves_no_fewer(printed, street, rulings, blocked, pinned, regulars, proposed, movers)
  }
}

// How `settle` has divided the street.
spec fn are_sorted_out(
  printed: Program,
  street: [Id],
  rulings: [Ruling],
  blocked: [Id],
  pinned: [Id],
  regulars: [Id],
) -> Bool {
  regulars == street.filter(id => regulars.has(id)) and every id in street {
    pinned.has(id) == is_pinned(printed, rulings, id)
      and if regulars.has(id) {
        not is_accepted(rulings, id) and not blocked.has(id)
      } else {
        has_excuse(printed, street, rulings, blocked, id)
      }
  }
}

proof fn none_is_blocked(printed: Program, floats: [Id], blocked: [Id], nobody: List<Id>) {
  require are_fewest_blocked(printed, floats, blocked) and nobody.is_empty()
  require is_as_printed(printed, floats, id => not nobody.has(id))
  claim blocked.is_empty()
}

proof fn printed_order_is_unique(printed: Program, street: [Id], lineup: [Id], ids: [Id]) {
  require is_permutation(lineup, street) and ids == printed.groups.map(group => group.id)
  require is_as_printed(printed, lineup, _ => true) and every id in street { printed.has(id) }

  spec present = ids.filter(id => street.has(id))
  claim lineup == present

  same_members_sorted(lineup, present, (a, b) => printed.place(a) < printed.place(b))
}

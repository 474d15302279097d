// Brings the program, the street and the marshal's rulings together into one plan.
import ./closing { bring_ahead, due_ahead, is_left_alone, is_queued, keeps_others }
import ./flags { Flag, flags_for, is_warranted, misses_nothing }
import ./late_entries { is_brought_ahead, is_due, is_stuck_entry_due }
import ./moves { Id, Move, after_move, followed, has_no_repeats, place_of }
import ./placing {
  Berth, berths, blocked_floats, is_regular, keeps_berth, leavers_are_counted, moves_fewest,
  restores_order,
}
import ./plan { could_stay, has_leader, is_head_first, keeps_order, plan_moves }
import ./printed_order { are_fewest_blocked, has_excuse, is_as_printed, would_do }
import ./program { Program }
import ./rulings { Ruling, goes_by_sending, is_accepted, is_pinned, verdict_on, was_sent }

part proofs/settle

pub data Settlement {
  lineup: List<Id>,
  moves: List<Move>,
  flags: List<Flag>,
  // The groups that may not be told to move.
  pinned: List<Id>,
  // The immovable floats that another one keeps from their printed places.
  blocked: List<Id>,
}

// A difference that has no ruling yet is planned as a correction.
pub fn settle(printed: Program, street: [Id], rulings: [Ruling]) -> Settlement {
  proved require has_no_repeats(street)

  // Following the moves in order gives exactly the settled lineup.
  claim followed(street, result.moves) == result.lineup
  claim is_head_first(street, result.lineup, result.moves)

  // Every group that's present marches once, and no other does.
  claim is_permutation(result.lineup, street) and has_no_repeats(result.lineup)

  // An immovable float is never told to move, and nor is a group whose place was accepted.
  claim every move in result.moves {
    not printed.is_immovable(move.group) and not is_accepted(rulings, move.group)
  }

  // No runner is sent to look for a group that isn't there.
  claim every move in result.moves { street.has(move.group) and has_leader(street, move) }

  // Only those groups are pinned, and no larger set that includes them could stay put.
  claim every id in result.pinned { printed.is_immovable(id) or is_accepted(rulings, id) }

  claim every stays: List<Bool> {
    if could_stay(street, result.lineup, result.pinned, stays) {
      result.moves.size <= street.size - stays.count_of(true)
    }
  }

  // The groups that have no excuse march in the printed order.
  claim is_as_printed(printed, result.lineup, id => {
    printed.has(id) and not has_excuse(printed, street, rulings, result.blocked, id)
  })

  // The printed order couldn't be restored by moving fewer groups, unless some have to go round a
  // late float to let it ahead of the closing group.
  claim every movers: List<Id> {
    if would_do(printed, street, rulings, result.blocked, movers)
        and not is_stuck_entry_due(printed, street, rulings) {
      result.moves.size <= street.count(id => movers.has(id))
    }
  }

  // A loose late entry that can move goes directly ahead of the closing group.
  claim every id in street {
    if is_due(printed, street, rulings, id) and not printed.is_immovable(id) {
      is_brought_ahead(printed, street, rulings, result.lineup, id)
    }
  }

  // A float is only blocked if immovable floats are the wrong way round, and no fewer would do.
  spec in_program = street.filter(id => not is_due(printed, street, rulings, id))
  spec stuck = in_program.filter(id => printed.is_immovable(id) and not is_accepted(rulings, id))
  claim are_fewest_blocked(printed, stuck, result.blocked)

  // Bands together, separated escorts, absent escorts and groups behind the closing one are always
  // flagged, and no flag is false.
  claim misses_nothing(printed, result.lineup, result.flags)
  claim every flag in result.flags { is_warranted(printed, result.lineup, flag) }
  claim result.flags.count(flag => flag is :behind_closer(_, _)) <= 1

  // First find the groups that needn't go back to their printed places.
  accepted = street.filter(id => is_accepted(rulings, id))
  pinned = street.filter(id => printed.is_immovable(id) or accepted.has(id))
  due = due_ahead(printed, street, rulings)
  others = street.filter(id => not due.has(id))
  errands = all_errands(printed, others, rulings)
  sent = errands.map(errand => errand.group)
  blocked = blocked_floats(printed, others, accepted, sent)

  // Put the rest in the printed order, around those that were accepted or blocked.
  excused = copy accepted + blocked
  placed_later = sent + due
  proposed = berths(printed, street, excused, placed_later)
  arranged = arrange(street, pinned, proposed)

  // Take each group that was sent to its leader, and then the due entries to the closing group.
  after_errands = run_errands(street, arranged, pinned, errands)
  lineup = bring_ahead(printed, rulings, after_errands, pinned, errands, due)

  // Find the fewest moves to that lineup. If it's all the same, a group that was sent is the one to
  // move.
  bulks = street.map(id => if sent.has(id) { 0 } else { printed.bulk(id) })
  moves = plan_moves(street, lineup, pinned, bulks)

  // The plan is made, and the rest is its proof. The floats that may be blocked are the stuck ones.
  prove every id in due { street.has(id) and not is_accepted(rulings, id) }
  prove others == in_program and has_no_repeats(others)
  prove stuck == others.filter(id => printed.is_immovable(id) and not accepted.has(id))

  // Each group either has an excuse or is a regular, which only `berths` places.
  spec regulars = street.filter(id => is_regular(printed, excused, placed_later, id))
  prove regulars == street.filter(id => regulars.has(id))
  prove every id in regulars { not is_accepted(rulings, id) and not blocked.has(id) }
  prove every id in placed_later { has_excuse(printed, street, rulings, blocked, id) }
  prove every id in regulars { is_left_alone(pinned, errands, due, id) }
  prove every id in street {
    regulars.has(id) or has_excuse(printed, street, rulings, blocked, id)
  }

  // The regulars march as printed, and the due entries ahead of the closing group.
  prove is_berthed(street, after_errands, pinned, regulars, proposed)
  proof regulars_are_as_printed(printed, street, after_errands, pinned, regulars, proposed)
  proof regulars_stay_as_printed(printed, after_errands, lineup, pinned, errands, due, regulars)
  proof entries_are_brought_ahead(printed, street, rulings, lineup, pinned, errands, due)

  // Only a group whose berth is new has to move, and no other plan has fewer of those.
  proof if not is_stuck_entry_due(printed, street, rulings) {
    berths_are_kept(street, after_errands, lineup, pinned, errands, due, regulars, proposed)
    only_new_berths_cost_moves(street, lineup, pinned, regulars, proposed, moves.size)
  }

  proof no_plan_moves_fewer(printed, street, rulings, blocked, pinned, regulars, proposed)

  Settlement { moves, flags: flags_for(printed, lineup), lineup, pinned, blocked }
}

// If the marshal lets nothing pass, and the immovable floats are the right way round, the crowd
// sees the parade just as it was printed, less those that didn't come. That leaves aside late
// entries that are due ahead of the closing group.
pub proof fn is_put_right(printed: Program, street: [Id], rulings: [Ruling]) {
  require has_no_repeats(street) and every id in street { printed.has(id) }
  require every ruling in rulings { ruling.verdict is :corrected }
  require is_as_printed(printed, street, id => printed.is_immovable(id))
  require every id in street { not is_due(printed, street, rulings, id) }

  spec ids = printed.groups.map(group => group.id)
  claim if settle(printed, street, rulings) returns settled {
    settled.lineup == ids.filter(id => street.has(id))
  }

  if settle(printed, street, rulings) returns settled {
    none_is_blocked(
      printed,
      street
        .filter(id => not is_due(printed, street, rulings, id))
        .filter(id => printed.is_immovable(id) and not is_accepted(rulings, id)),
      settled.blocked,
      [],
    )
    prove every id in street {
      not has_excuse(printed, street, rulings, settled.blocked, id)
    }

    printed_order_is_unique(printed, street, settled.lineup, ids)
  }
}

fn arrange(street: [Id], pinned: [Id], proposed: Map<Id, Berth>) -> List<Id> {
  proved require has_no_repeats(street)
  claim is_permutation(result, street) and keeps_order(street, result, pinned)
  claim every j in 0..result.size {
    every i in 0..j {
      berth_of(street, pinned, proposed, result[i]) <= berth_of(street, pinned, proposed, result[j])
    }
  }

  street.sorted_by(id => berth_of(street, pinned, proposed, id))
}

fn berth_of(street: [Id], pinned: [Id], proposed: Map<Id, Berth>, id: Id) -> Berth {
  if not pinned.has(id) and proposed.get(id) is some(berth) { return berth }
  (place_of(street, id), 0)
}

// The moves that carry out the marshal's sendings, in the order that they have to be made.
fn all_errands(printed: Program, street: [Id], rulings: [Ruling]) -> List<Move> {
  claim every errand in result { goes_by_sending(printed, rulings, errand.group) }

  leaders_first(rulings.flat_map(ruling => errands_for(printed, street, rulings, ruling)))
}

// Where a ruling sends its group. A float takes along the escorts that have no place of their own.
fn errands_for(printed: Program, street: [Id], rulings: [Ruling], ruling: Ruling) -> List<Move> {
  claim every errand in result {
    ruling.verdict is :sent(_)
      and (errand.group == ruling.group or printed.float_of(errand.group) == ruling.group)
  }

  :sent(leader) = ruling.verdict else return []
  var errands = List<Move>(), behind = leader
  for id in printed.ids() {
    is_taken_along = printed.float_of(id) == ruling.group
      and street.has(id)
      and leader != id
      and verdict_on(rulings, id) is none | some(:corrected)
    if id == ruling.group or is_taken_along {
      errands.push(Move { group: id, behind })
      behind = id
    }
  }

  errands
}

// A group may have been sent behind one that was itself sent on, which then has to go first. Of two
// that were sent to the same place, the later goes last, and so gets it.
fn leaders_first(errands: [Move]) -> List<Move> {
  claim every errand in result { errands.has(errand) }

  turns = List.filled_by(errands.size, at => (count_leaders(errands, at), at))
  turns.sorted().map(turn => errands[turn.1])
}

// How many errands this one has to wait for. If they go round in a circle, its oldest waits for
// none.
fn count_leaders(errands: [Move], first: Size) -> Size {
  var chain: List<Size> = [first], at = first
  while errands.find_where(errand => errands[at].behind == errand.group) is some(next) {
    if chain.find(next) is some(start) {
      return chain.find_where(it => it == chain[start..].min()) else panic("a circle has an oldest")
    }

    chain.push(next)
    at = next
  }

  chain.size - 1
}

fn run_errands(street: [Id], arranged: [Id], pinned: [Id], errands: [Move]) -> List<Id> {
  proved require has_no_repeats(street)
  proved require is_permutation(arranged, street) and keeps_order(street, arranged, pinned)
  claim is_permutation(result, street) and keeps_order(street, result, pinned)
  claim only_moves(arranged, result, pinned, errands)

  var lineup: List<Id> = arranged
  for errand in errands {
    // An errand loses no group, and changes the place of none but its own.
    invariant is_permutation(lineup, street) and keeps_order(street, lineup, pinned)
    invariant only_moves(arranged, lineup, pinned, errands)

    if not pinned.has(errand.group) { lineup = after_move(lineup, errand) }
  }

  lineup
}

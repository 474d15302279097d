// Works out the moves that turn the lineup on the street into the settled one.
import ./moves { Id, Move, ahead_of, followed, groups_of, has_no_repeats, obeyed, place_of }
import ./staying { Spot, are_pins_in_order, who_stays }

part proofs/plan

// The pinned groups may not be told to move. `bulks` has a number for each group on the street.
pub fn plan_moves(street: [Id], settled: [Id], pinned: [Id], bulks: [Int]) -> List<Move> {
  require bulks.size == street.size
  proved require has_no_repeats(street) and is_permutation(settled, street)
  proved require keeps_order(street, settled, pinned)
  claim followed(street, result) == settled
  claim every move in result { street.has(move.group) and not pinned.has(move.group) }

  claim every move in result { has_leader(street, move) }
  claim is_head_first(street, settled, result)

  // No other choice of who stays would leave fewer groups to move.
  claim every stays: List<Bool> {
    if could_stay(street, settled, pinned, stays) {
      result.size <= street.size - stays.count_of(true)
    }
  }

  spots = List.filled_by(street.size, at => {
    Spot { rank: place_of(settled, street[at]), is_pinned: pinned.has(street[at]), bulk: bulks[at] }
  })

  prove are_pins_in_order(spots)

  moves_around(street, settled, who_stays(spots))
}

// The group to fall in behind is another one that's on the street.
pub spec fn has_leader(street: [Id], move: Move) -> Bool {
  if move.behind is some(leader) { street.has(leader) and leader != move.group } else { true }
}

// Each move takes a group to its settled place, working from the head to the tail, and the groups
// that have no move are in the settled order already.
pub spec fn is_head_first(street: [Id], settled: [Id], moves: [Move]) -> Bool {
  opaque

  has_no_repeats(street)
    and has_no_repeats(settled)
    and is_permutation(settled, street)
    and (every move in moves {
      settled.has(move.group) and move.behind == ahead_of(settled, move.group)
    })
    and (every j in 0..moves.size {
      every i in 0..j {
        place_of(settled, moves[i].group) < place_of(settled, moves[j].group)
      }
    })
    and every j in 0..street.size {
      every i in 0..j {
        if not groups_of(moves).has(street[i]) and not groups_of(moves).has(street[j]) {
          place_of(settled, street[i]) < place_of(settled, street[j])
        }
      }
    }
}

// No move is in the plan twice.
pub proof fn moves_differ(street: [Id], settled: [Id], moves: [Move]) {
  require is_head_first(street, settled, moves)
  claim every at, move in moves { moves.find(move) == at }
}

// None of the pinned groups has passed another.
pub spec fn keeps_order(street: [Id], settled: [Id], pinned: [Id]) -> Bool {
  every j in 0..street.size {
    every i in 0..j {
      if pinned.has(street[i]) and pinned.has(street[j]) {
        place_of(settled, street[i]) < place_of(settled, street[j])
      }
    }
  }
}

pub spec fn could_stay(street: [Id], settled: [Id], pinned: [Id], stays: [Bool]) -> Bool {
  stays.size == street.size
    and (every i, id in street {
      if pinned.has(id) { stays[i] }
    })
    and every j in 0..street.size {
      every i in 0..j {
        if stays[i] and stays[j] { place_of(settled, street[i]) < place_of(settled, street[j]) }
      }
    }
}

// Going from the head to the tail means that each group is sent behind one that's already in place.
fn moves_around(street: [Id], settled: [Id], stays: [Bool]) -> List<Move> {
  proved require has_no_repeats(street) and is_permutation(settled, street)
  proved require stays.size == street.size and is_placed_up_to(street, street, settled, stays, 0)
  claim followed(street, result) == settled
  claim every move in result {
    street.has(move.group) and not stays[place_of(street, move.group)]
  }

  claim every move in result { has_leader(street, move) }
  claim is_head_first(street, settled, result)
  claim result.size == street.size - stays.count_of(true)

  var found = List<Move>()
  for at, group in settled {
    invariant found.size == at - settled[..at].count(id => stays_put(id, street, stays))
    invariant is_permutation(followed(street, found), street)
    invariant is_placed_up_to(followed(street, found), street, settled, stays, at)
    invariant every move in found {
      place_of(settled, move.group) < at and move.behind == ahead_of(settled, move.group)
    }

    invariant every j in 0..found.size {
      every i in 0..j {
        place_of(settled, found[i].group) < place_of(settled, found[j].group)
      }
    }

    invariant every i in 0..at {
      stays_put(settled[i], street, stays) or groups_of(found).has(settled[i])
    }

    spec current = followed(street, found)
    if stays[place_of(street, group)] { continue }
    move = Move { group, behind: if at == 0 { none } else { settled[at - 1] } }
    proof move_places_one_more(current, street, settled, stays, at, move)
    spec before = found
    found.push(move)

    // Without this, the search is a long one.
    prove groups_of(found) == groups_of(before) + [group]
  }

  proof stayers_are_counted(street, settled, stays)
  proof all_placed_is_settled(followed(street, found), street, settled, stays)
  found
}

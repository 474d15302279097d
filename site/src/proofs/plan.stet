// Why the moves end in the settled lineup. A group is placed if it stays put or has had its turn.
// The placed groups are always in the settled order among themselves, and in the end that's all.
part of plan

spec fn is_placed(group: Id, street: [Id], settled: [Id], stays: [Bool], turn: Int) -> Bool {
  place_of(settled, group) < turn or stays_put(group, street, stays)
}

spec fn stays_put(group: Id, street: [Id], stays: [Bool]) -> Bool {
  stays.get(place_of(street, group)) == true
}

spec fn is_placed_up_to(
  current: [Id],
  street: [Id],
  settled: [Id],
  stays: [Bool],
  turn: Int,
) -> Bool {
  every j in 0..current.size {
    every i in 0..j {
      if is_placed(current[i], street, settled, stays, turn)
          and is_placed(current[j], street, settled, stays, turn) {
        place_of(settled, current[i]) < place_of(settled, current[j])
      }
    }
  }
}

proof fn move_places_one_more(
  current: [Id],
  street: [Id],
  settled: [Id],
  stays: [Bool],
  turn: Int,
  move: Move,
) {
  require has_no_repeats(settled) and has_no_repeats(current) and is_permutation(current, settled)
  require 0 <= turn < settled.size and move.group == settled[turn]
  require if turn == 0 { move.behind is none } else { move.behind == settled[turn - 1] }
  require is_placed_up_to(current, street, settled, stays, turn)
  claim is_placed_up_to(obeyed(current, move), street, settled, stays, turn + 1)
  claim is_permutation(obeyed(current, move), current)
}

proof fn all_placed_is_settled(current: [Id], street: [Id], settled: [Id], stays: [Bool]) {
  require has_no_repeats(settled) and is_permutation(current, settled)
  require is_placed_up_to(current, street, settled, stays, settled.size)
  claim current == settled

  permutation_sorted(current, settled, (a, b) => place_of(settled, a) < place_of(settled, b))
}

proof fn stayers_are_counted(street: [Id], settled: [Id], stays: [Bool]) {
  require has_no_repeats(street) and is_permutation(settled, street) and stays.size == street.size
  claim settled.count(id => stays_put(id, street, stays)) == stays.count_of(true)

  prove every end in 0..=street.size {
    street[..end].count(id => stays_put(id, street, stays)) == stays[..end].count_of(true)
  }
}

// Steps for the proofs in placing.stet.
part of placing

// These groups are on the street, in this order.
spec fn is_part_of(street: [Id], groups: [Id]) -> Bool {
  every j in 0..groups.size {
    street.has(groups[j])
      and every i in 0..j { place_of(street, groups[i]) < place_of(street, groups[j]) }
  }
}

spec fn are_rising(found: [Berth]) -> Bool {
  every j in 0..found.size {
    every i in 0..j { found[i] < found[j] }
  }
}

pub proof fn leavers_are_counted(lineup: [Id], stays: [Bool], leaves: fn(Id) -> Bool) {
  require stays.size == lineup.size and every at, id in lineup { stays[at] != leaves(id) }
  claim lineup.count(leaves) == lineup.size - stays.count_of(true)

  prove every end in 0..=lineup.size {
    lineup[..end].count(leaves) == end - stays[..end].count_of(true)
  }
}

// Steps for the proofs in placing.stet.
part of placing

proof fn leavers_are_counted(lineup: [Id], stays: [Bool], leaves: fn(Id) -> Bool) {
  require stays.size == lineup.size and every at, id in lineup { stays[at] != leaves(id) }
  claim lineup.count(leaves) == lineup.size - stays.count_of(true)

  prove every end in 0..=lineup.size {
    lineup[..end].count(leaves) == end - stays[..end].count_of(true)
  }
}

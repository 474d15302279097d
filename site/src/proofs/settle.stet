// Steps for the proofs in settle.stet.
part of settle

// The groups that have no errand are in the same order as before.
spec fn only_moves(before: [Id], after: [Id], errands: [Move]) -> Bool {
  every j in 0..after.size {
    every i in 0..j {
      if not has_errand(errands, after[i]) and not has_errand(errands, after[j]) {
        place_of(before, after[i]) < place_of(before, after[j])
      }
    }
  }
}

spec fn has_errand(errands: [Move], id: Id) -> Bool {
  any errand in errands { errand.group == id }
}

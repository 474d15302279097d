fn queue(ranks: [Int], pinned: [Int] = []) -> List<Spot> {
  ranks.map(rank => Spot { rank, is_pinned: pinned.has(rank) })
}

expect who_stays([]).is_empty()
expect who_stays(queue([1, 2, 3])) == [true, true, true]
expect who_stays(queue([4, 1, 2, 3])) == [false, true, true, true]

test "the others go round a pinned group, though that takes more moves" {
  expect who_stays(queue([4, 1, 2, 3, 5], pinned: [4])) == [true, false, false, false, true]
}

test "of two swapped neighbors, the bulkier stays" {
  expect who_stays([Spot { rank: 2 }, Spot { rank: 1, bulk: 3 }]) == [false, true]
  expect who_stays([Spot { rank: 2, bulk: 3 }, Spot { rank: 1 }]) == [true, false]
}

// The size and the bulk of a set, or none if it couldn't stay.
fn score(spots: [Spot], stays: [Bool]) -> (Int, Int)? {
  var kept = List<Spot>()
  for at, spot in spots {
    if stays[at] {
      if kept.any(ahead => ahead.rank >= spot.rank) { return none }
      kept.push(spot)
    } else if spot.is_pinned {
      return none
    }
  }

  (kept.size, kept.sum(spot => spot.bulk))
}

test "the set that stays put is as good as the best of all sets" (drawn: List<(u8, u8)>) {
  spots = drawn[..min(drawn.size, 8)].map(((rank, more)) => {
    Spot { rank, is_pinned: more % 7 == 6, bulk: more % 3 }
  })

  var scores = List<(Int, Int)>()
  for bits in 0..(1 << spots.size) {
    stays = List.filled_by(spots.size, at => ((bits >> at) & 1) == 1)
    if score(spots, stays) is some(found) { scores.push(found) }
  }

  expect score(spots, who_stays(spots)) == scores.max()
}

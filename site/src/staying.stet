// Finds the largest set of groups that can stay put while the others move around them.

// One group in a queue. `rank` is its place in the order that's wanted, and `bulk` is how much
// trouble it is to move, which only breaks ties.
pub data Spot { rank: Int, is_pinned: Bool = false, bulk: Int = 0 }

// The best run of rising ranks that ends at some spot, and the spot before that one in the run.
data Run { length: Int, bulk: Int, previous: Size? }

// Groups that stay put can't pass each other, so they have to be in the wanted order already.
pub spec fn is_in_order(spots: [Spot], stays: [Bool]) -> Bool {
  stays.size == spots.size and every j in 0..spots.size {
    every i in 0..j {
      if stays[i] and stays[j] { spots[i].rank < spots[j].rank }
    }
  }
}

pub spec fn can_stay(spots: [Spot], stays: [Bool]) -> Bool {
  is_in_order(spots, stays) and every i, spot in spots {
    if spot.is_pinned { stays[i] }
  }
}

pub spec fn are_pins_in_order(spots: [Spot]) -> Bool {
  every j in 0..spots.size {
    every i in 0..j {
      if spots[i].is_pinned and spots[j].is_pinned { spots[i].rank < spots[j].rank }
    }
  }
}

// Says of each spot whether it stays. Of the largest sets, this picks the bulkiest.
pub fn who_stays(spots: [Spot]) -> List<Bool> {
  claim result.size == spots.size
  claim every i, spot in spots {
    if spot.is_pinned { result[i] }
  }

  claim if are_pins_in_order(spots) { can_stay(spots, result) }

  // No larger set could stay.
  claim every other: List<Bool> {
    if can_stay(spots, other) { other.count_of(true) <= result.count_of(true) }
  }

  allowed = List.filled_by(spots.size, at => agrees_with_pins(spots, at))
  var stays = longest_run(spots, allowed)
  for at, spot in spots {
    if spot.is_pinned { stays[at] = true }
  }

  stays
}

// Whether this spot is on the right side of every pinned one.
fn agrees_with_pins(spots: [Spot], at: Size) -> Bool {
  rank = spots[at].rank
  spots[..at].all(ahead => not ahead.is_pinned or ahead.rank < rank)
    and spots[at + 1..].all(behind => not behind.is_pinned or rank < behind.rank)
}

spec fn is_run(spots: [Spot], allowed: [Bool], chosen: [Bool]) -> Bool {
  is_in_order(spots, chosen) and allowed.size == spots.size and every i in 0..spots.size {
    if chosen[i] { allowed[i] }
  }
}

fn longest_run(spots: [Spot], allowed: [Bool]) -> List<Bool> {
  require allowed.size == spots.size
  claim is_run(spots, allowed, result)
  claim every other: List<Bool> {
    if is_run(spots, allowed, other) { other.count_of(true) <= result.count_of(true) }
  }

  runs = best_runs(spots, allowed)
  last = best_end(runs, at => allowed[at])
  spec longest = if last is some(at) { runs[at].length } else { 0 }
  prove every other: List<Bool> {
    if is_run(spots, allowed, other) { other.count_of(true) <= longest }
  } by {
    none_is_longer(spots, allowed, runs, other, spots.size)
  }

  var chosen = List.filled(spots.size, false), next = last
  while next is some(at) {
    invariant if next is some(end) {
      end < spots.size
        and allowed[end]
        and chosen.count_of(true) + runs[end].length == longest
        and every i in 0..spots.size {
          if chosen[i] { end < i and spots[end].rank < spots[i].rank }
        }
    } else {
      chosen.count_of(true) == longest
    }

    chosen[at] = true
    next = runs[at].previous
  }

  chosen
}

// The run at this spot extends an earlier one, and is longer than any that it could extend.
spec fn is_best_run(spots: [Spot], allowed: [Bool], runs: [Run], at: Int) -> Bool {
  0 <= at < runs.size <= spots.size
    and allowed.size == spots.size
    and runs[at].length >= 1
    and (every i in 0..at {
      if allowed[i] and spots[i].rank < spots[at].rank { runs[i].length < runs[at].length }
    })
    and if runs[at].previous is some(i) {
      i < at
        and allowed[i]
        and spots[i].rank < spots[at].rank
        and runs[at].length == runs[i].length + 1
    } else {
      runs[at].length == 1
    }
}

fn best_runs(spots: [Spot], allowed: [Bool]) -> List<Run> {
  require allowed.size == spots.size
  claim are_best_runs(spots, allowed, result)

  var runs = List<Run>()
  for at, spot in spots {
    // Each best run is built from the best runs that end before it.
    invariant runs.size == at and every i in 0..at { is_best_run(spots, allowed, runs, i) }

    previous = best_end(runs, i => allowed[i] and spots[i].rank < spot.rank)
    (length, bulk) = if previous is some(i) { (runs[i].length, runs[i].bulk) } else { (0, 0) }
    runs.push(Run { length: length + 1, bulk: bulk + spot.bulk, previous })
  }

  runs
}

// Where the best of the runs that `fits` accepts ends.
fn best_end(runs: [Run], fits: fn(Size) -> Bool) -> Size? {
  var best: Size? = none
  for at, run in runs {
    invariant if best is some(end) { end < at and fits(end) }
    invariant every i in 0..at {
      if fits(i) { best is some(end) and runs[i].length <= runs[end].length }
    }

    if not fits(at) { continue }
    if best is some(end) and not run.beats(runs[end]) { continue }
    best = at
  }

  best
}

fn Run.beats(self, other: Run) -> Bool {
  @length > other.length or (@length == other.length and @bulk > other.bulk)
}

spec fn are_best_runs(spots: [Spot], allowed: [Bool], runs: [Run]) -> Bool {
  runs.size == spots.size and every at in 0..spots.size { is_best_run(spots, allowed, runs, at) }
}

// The last spot that's chosen before `end`, or -1 if there's none.
spec fn last_chosen(chosen: [Bool], end: Int) -> Int {
  require 0 <= end <= chosen.size
  claim -1 <= result < end and (result < 0 or chosen[result])

  if end == 0 { -1 } else if chosen[end - 1] { end - 1 } else { last_chosen(chosen, end - 1) }
}

// No part of another run is longer than the best run that ends at the same spot.
proof fn none_is_longer(spots: [Spot], allowed: [Bool], runs: [Run], other: [Bool], end: Int) {
  require is_run(spots, allowed, other) and are_best_runs(spots, allowed, runs)
  require 0 <= end <= spots.size

  spec last = last_chosen(other, end)
  claim other[..end].count_of(true) <= if last < 0 { 0 } else { runs[last].length }

  if end > 0 { none_is_longer(spots, allowed, runs, other, end - 1) }
}

// Gives each of the plan's moves its runner and its number. A move keeps the number of its slip if
// that's still good, and otherwise gets one that has never been used.
import ./crew { RunnerId }
import ./ledger { Ledger, Meaning }
import ./moves { has_no_repeats, places_in }
import ./parade { Parade }
import ./settle { Settlement }
import ./slips { Numbered, Slip, slips_for }

// A move's number, and why it has it. One that was ticked off before it was handed out may have
// lost its number to another, if it was undone or cleared away for a while.
pub type Standing = made(Int?) | kept(Int) | new(Int)

// `can_toggle` says that it's the next move of its job, or has the job's last tick.
pub data Card { job: Size, runner: RunnerId, slip: Slip, standing: Standing, can_toggle: Bool }

pub fn Card.number(self) -> Int? {
  match @standing {
    :made(number) => number
    :kept(number) | :new(number) => number
  }
}

pub fn Card.to_make(self) -> Numbered? {
  if @standing is :kept(number) | :new(number) { Numbered { number, slip: @slip } } else { none }
}

// A card for each of the plan's moves, in its order.
pub fn cards_for(ledger: Ledger, morning: Parade, settled: Settlement) -> List<Card> {
  claim result.map(card => card.slip.move) == settled.moves
  claim if slips_for(morning.start, settled.moves) returns all {
    result.map(card => card.slip) == all
  }

  claim if morning.jobs(settled) returns jobs { result.map(card => card.job) == jobs }
  claim every at, card in result { (card.standing is :made(_)) == morning.made.has(at) }

  // Each job belongs whole to one runner, who hasn't been removed.
  claim every card in result {
    morning.crew.has(card.runner)
      and every other in result { other.job != card.job or other.runner == card.runner }
  }

  // A number that was handed out never names a different move, or goes to a second runner.
  claim every card in result { is_fair_to(ledger, morning, card) }
  claim every j, card in result {
    every i, other in result {
      if i != j and card.standing is :new(number) { other.number() != number }
    }
  }

  claim has_in_order(ledger, morning, result)

  all = slips_for(morning.start, settled.moves)
  jobs = morning.jobs(settled)
  runners = ledger.sharing.runners_for(morning.crew, morning.movers(settled))
  unticked = runners.map(runner => ledger.unticked(morning, runner))
  found = places_in(all).map(at => unticked[jobs[at]].find_where(it => it.numbered.slip == all[at]))
  is_kept = match_up(morning, jobs, found)
  fresh = places_in(all)
    .filter(at => not morning.made.has(at) and not is_kept[at])
    .sorted_by(at => jobs[at])
  numbers = lowest_unused(ledger.meanings.keys() + morning.ticked_numbers(), fresh.size)
  places_in(all).map(at => {
    standing: Standing = if morning.made.get(at) is some(tick) {
      is_lost = ledger.meanings.get(tick.number) is some(meaning) and meaning.slip != all[at]
      :made(if is_lost { none } else { tick.number })
    } else if is_kept[at] and found[at] is some(place) {
      :kept(unticked[jobs[at]][place].numbered.number)
    } else {
      :new(numbers[fresh.find(at) else panic("it's neither made nor kept")])
    }

    can_toggle = morning.can_tick(jobs, at) or morning.can_untick(jobs, at)
    Card { job: jobs[at], runner: runners[jobs[at]], slip: all[at], standing, can_toggle }
  })
}

pub spec fn is_fair_to(ledger: Ledger, morning: Parade, card: Card) -> Bool {
  match card.standing {
    :kept(number) => ledger.meanings.get(number) == Meaning { slip: card.slip, runner: card.runner }
    :new(number) => not ledger.meanings.has(number)
      and not morning.has_ticked(Numbered { number, slip: card.slip })
    :made(some(number)) =>
      not ledger.meanings.has(number) or ledger.meanings[number].slip == card.slip
    :made(none) => true
  }
}

// Each move that keeps its number is an unticked slip on its runner's last sheet, and comes after
// the others that are left of its job.
pub spec fn has_in_order(ledger: Ledger, morning: Parade, cards: [Card]) -> Bool {
  every j, card in cards {
    if card.standing is :kept(number) {
      unticked = ledger.outstanding(morning, card.runner)
      unticked.find_where(it => it.numbered.slip == card.slip) is some(place)
        and unticked[place].numbered.number == number
        and every i in 0..j {
          if cards[i].job == card.job and cards[i].standing is not :made(_) {
            unticked.find_where(it => it.numbered.slip == cards[i].slip) is some(earlier)
              and earlier < place
          }
        }
    }
  }
}

// Says which moves keep their numbers. `found` has each one's place on the sheet, if it's there.
fn match_up(morning: Parade, jobs: [Size], found: [Int?]) -> List<Bool> {
  require jobs.size == found.size
  claim result.size == found.size and is_matched(morning, jobs, found, result)

  var is_kept = List<Bool>()
  for at, place in found {
    invariant is_kept.size == at and is_matched(morning, jobs, found, is_kept)

    earlier = places_in(is_kept).filter(it => jobs[it] == jobs[at] and not morning.made.has(it))
    is_kept.push(
      not morning.made.has(at)
        and place is some(here)
        and earlier.all(it => is_kept[it] and found[it] is some(there) and there < here)
    )
  }

  is_kept
}

spec fn is_matched(morning: Parade, jobs: [Size], found: [Int?], is_kept: [Bool]) -> Bool {
  is_kept.size <= found.size <= jobs.size and every j in 0..is_kept.size {
    if is_kept[j] {
      found[j] is some(here) and every i in 0..j {
        if jobs[i] == jobs[j] and not morning.made.has(i) {
          found[i] is some(there) and there < here
        }
      }
    }
  }
}

fn lowest_unused(used: [Int], count: Size) -> List<Int> {
  claim result.size == count
    and has_no_repeats(result)
    and every number in result { not used.has(number) }

  taken = Set.of(used)
  var numbers = List<Int>(), next = 1
  while numbers.size < count {
    invariant every number in numbers { number < next and not used.has(number) }

    if not taken.has(next) { numbers.push(next) }
    next += 1
  }

  numbers
}

import random
import ./helpers { walkers }
import ./mornings { eventful_morning, shuffled_walkers }
import ./moves { after_moves }
import ./parade { Parade }
import ./sample
import ./slips { slips_for }

fn jobs_in(morning: Parade) -> List<List<Move>> {
  settled = morning.settlement()
  jobs = listed(jobs_for(morning.start, settled.lineup, settled.moves))
  jobs.map(job => job.map(at => settled.moves[at]))
}

// The groups that each job moves, such as "3 | 7 8".
fn summary(morning: Parade) -> Text {
  jobs_in(morning).map(job => job.map(move => "{move.group}").join(" ")).join(" | ")
}

expect summary(sample.morning()) == "3 | 7 8 10 13"
expect summary(walkers([1, 2, 3])) == "" and summary(walkers([])) == ""

expect summary(walkers([2, 1, 3, 5, 4, 6, 10, 11, 12, 13, 7, 8, 9, 14, 16, 15, 17, 20, 19, 18]))
  == "1 | 4 | 7 8 9 | 15 | 18 19"

test "moves that cross are one job, though they use no gap in common" {
  expect summary(walkers([2, 6, 3, 1, 4, 5, 7])) == "1 6"
}

test "a move that passes over the whole of another is a job of its own" {
  expect summary(walkers([1, 3, 4, 6, 5, 7, 8, 10, 9, 11, 12, 2])) == "2 | 5 | 9"
}

// The rule for jobs, as README.md words it.
pub fn model_jobs(morning: Parade) -> List<List<Move>> {
  settled = morning.settlement()
  var jobs = List<List<Move>>(), rest = copy settled.moves
  while not rest.is_empty() {
    var job: List<Move> = [rest.remove(0)]
    while rest.find_where(one => job.any(other => model_meets(morning, settled.moves, one, other)))
        is some(at) {
      job.push(rest.remove(at))
    }

    jobs.push(settled.moves.filter(move => job.has(move)))
  }

  jobs
}

fn model_meets(morning: Parade, planned: [Move], one: Move, other: Move) -> Bool {
  (a, b) = (model_gaps(morning, planned, one), model_gaps(morning, planned, other))
  a.any(gap => b.has(gap))
    or a.count(gap => b[0] < gap < b[1]) == 1
    or b.count(gap => a[0] < gap < a[1]) == 1
}

// Looks at the street just before the move and just after it. The lower gap is first.
fn model_gaps(morning: Parade, planned: [Move], move: Move) -> List<Int> {
  turn = planned.find(move) else panic("the move is planned")
  gaps = [turn, turn + 1].map(count => {
    street = after_moves(morning.start, planned[..count])
    Int(street[..place_of(street, move.group)].count(id => planned.all(it => it.group != id)))
  })

  gaps.sorted()
}

pub fn any_morning(seed: Int) -> Parade {
  var rng = random.new(seed)
  if seed % 2 == 0 { eventful_morning(seed) } else { shuffled_walkers(edit rng) }
}

test "moves are in one job just if they meet, directly or through others" {
  for seed in 0..400 {
    expect jobs_in(any_morning(seed)) == model_jobs(any_morning(seed))
  }
}

test "however the jobs are interleaved, each slip is true and the end is the settled lineup" {
  var reordered = 0
  for seed in 0..800 {
    morning = any_morning(seed)
    settled = morning.settlement()
    var rng = random.new(seed), jobs = jobs_in(morning), order = List<Move>()
    while not jobs.is_empty() {
      order.push(jobs[rng.below(jobs.size)].remove(0))
      jobs.retain(job => not job.is_empty())
    }

    written = slips_for(morning.start, settled.moves)
    expect slips_for(morning.start, order).all(slip => written.has(slip))
    expect after_moves(morning.start, order) == settled.lineup
    if order != settled.moves { reordered += 1 }
  }

  expect reordered > 150
}

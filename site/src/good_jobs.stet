// What the marshal can rely on while runners work on a parade's jobs at the same time.
import ./interleaving { ends_in_lineup, keeps_job_order, slip_stays_true }
import ./moves { Id, Move, followed }
import ./parade { Parade, Tick, are_in_turn, moves_at }
import ./plan { is_head_first, moves_differ }
import ./slips { is_true, slips_for }

part proofs/good_jobs

// These are some of the moves that are left, and each is its job's next when its turn comes.
pub spec fn could_follow(
  made: Map<Size, Tick>,
  planned: [Move],
  jobs: [Size],
  rest: [Move],
) -> Bool {
  are_in_turn(made, jobs) and every turn, move in rest {
    planned.find(move) is some(at)
      and not made.has(at)
      and not rest[..turn].has(move)
      and every earlier in 0..at {
        if jobs[earlier] == jobs[at] { made.has(earlier) or rest[..turn].has(planned[earlier]) }
      }
  }
}

// However the jobs are interleaved from here on, each slip's neighbors and count are true when its
// turn comes, and the moves give exactly the settled lineup.
pub proof fn jobs_can_interleave(morning: Parade, rest: [Move]) {
  claim if morning.settlement() returns settled
      and morning.jobs(settled) returns jobs
      and slips_for(morning.start, settled.moves) returns all
      and morning.street() returns street
      and could_follow(morning.made, settled.moves, jobs, rest) {
    (every turn, move in rest {
      every slip in all {
        if slip.move == move { is_true(slip, followed(street, rest[..turn])) }
      }
    })
      and if every at, move in settled.moves { morning.made.has(at) or rest.has(move) } {
        followed(street, rest) == settled.lineup
      }
  }

  if morning.settlement() returns settled
      and morning.jobs(settled) returns jobs
      and slips_for(morning.start, settled.moves) returns all
      and morning.street() returns street
      and could_follow(morning.made, settled.moves, jobs, rest) {
    (start, planned) = (morning.start, settled.moves)
    done = moves_at(planned, morning.made, planned.size)
    prove street == followed(start, done)
    ticks_keep_job_order(start, settled.lineup, planned, jobs, morning.made, planned.size)
    rest_keeps_job_order(planned, jobs, morning.made, done, rest)
    prove every turn in 0..=rest.size {
      followed(street, rest[..turn]) == followed(start, (done + rest)[..done.size + turn])
    }

    prove every turn, move in rest {
      every at, slip in all {
        if slip.move == move { is_true(slip, followed(street, rest[..turn])) }
      }
    } by {
      slip_stays_true(start, settled.lineup, planned, jobs, done + rest, done.size + turn, at, slip)
    }

    if every at, move in planned { morning.made.has(at) or rest.has(move) } {
      ends_in_lineup(start, settled.lineup, planned, jobs, done + rest)
    }
  }
}

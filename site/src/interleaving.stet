// Why the jobs can be worked on at the same time, whoever gets on faster.
import ./jobs { are_joined, gap_of, meet }
import ./moves {
  Id, Move, ahead_of, followed, groups_of, has_no_repeats, next_after, obeyed, place_of,
}
import ./plan { is_head_first }
import ./slips { Slip, is_true }

part proofs/interleaving

// These are some of the planned moves, and each comes after all the earlier ones of its job.
pub spec fn keeps_job_order(planned: [Move], jobs: [Size], order: [Move]) -> Bool {
  jobs.size == planned.size and every turn, move in order {
    planned.find(move) is some(at) and not order[..turn].has(move) and every earlier in 0..at {
      if jobs[earlier] == jobs[at] { order[..turn].has(planned[earlier]) }
    }
  }
}

// A slip that's true in the plan's order is true in any that keeps each job's.
pub proof fn slip_stays_true(
  start: [Id],
  lineup: [Id],
  planned: [Move],
  jobs: [Size],
  order: [Move],
  turn: Int,
  at: Int,
  slip: Slip,
) {
  require is_head_first(start, lineup, planned) and are_joined(start, lineup, planned, jobs)
  require keeps_job_order(planned, jobs, order)
  require 0 <= turn < order.size and 0 <= at < planned.size
  require order[turn] == planned[at] and slip.move == planned[at]
  require is_true(slip, followed(start, planned[..at]))
  claim is_true(slip, followed(start, order[..turn]))

  movers = groups_of(planned)
  plan_is_sound(start, lineup, planned)
  prove every k in 0..order.size { is_turn_of(start, lineup, movers, order, k) } by {
    job_order_is_fair(start, lineup, planned, jobs, order, k)
  }

  prove every k in 0..planned.size { is_turn_of(start, lineup, movers, planned, k) } by {
    plan_is_fair(start, lineup, planned, k)
  }

  // Either order leaves the street arranged by who has moved, and the slip can't tell them apart.
  fair_order_arranges(start, lineup, movers, order, turn)
  fair_order_arranges(start, lineup, movers, planned, at)
  slips_agree(
    start,
    lineup,
    movers,
    followed(start, planned[..at]),
    groups_of(planned[..at]),
    followed(start, order[..turn]),
    groups_of(order[..turn]),
    slip,
  )
}

// And once all the moves are made, they give exactly the settled lineup.
pub proof fn ends_in_lineup(
  start: [Id],
  lineup: [Id],
  planned: [Move],
  jobs: [Size],
  order: [Move],
) {
  require is_head_first(start, lineup, planned) and are_joined(start, lineup, planned, jobs)
  require keeps_job_order(planned, jobs, order) and every move in planned { order.has(move) }
  claim followed(start, order) == lineup

  movers = groups_of(planned)
  plan_is_sound(start, lineup, planned)
  prove every k in 0..order.size { is_turn_of(start, lineup, movers, order, k) } by {
    job_order_is_fair(start, lineup, planned, jobs, order, k)
  }

  fair_order_arranges(start, lineup, movers, order, order.size)
  all_moved_is_lineup(start, lineup, movers, followed(start, order), groups_of(order))
}

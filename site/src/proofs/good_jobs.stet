// The moves that were ticked off, and then any that could follow, keep each job's order.
part of good_jobs

proof fn ticks_keep_job_order(
  start: [Id],
  lineup: [Id],
  planned: [Move],
  jobs: [Size],
  made: Map<Size, Tick>,
  end: Size,
) {
  require is_head_first(start, lineup, planned) and jobs.size == planned.size
  require are_in_turn(made, jobs) and end <= planned.size
  claim keeps_job_order(planned, jobs, moves_at(planned, made, end))
  claim every at, move in planned {
    moves_at(planned, made, end).has(move) == (at < end and made.has(at))
  }

  moves_differ(start, lineup, planned)

  if end > 0 {
    ticks_keep_job_order(start, lineup, planned, jobs, made, end - 1)
  }
}

proof fn rest_keeps_job_order(
  planned: [Move],
  jobs: [Size],
  made: Map<Size, Tick>,
  done: [Move],
  rest: [Move],
) {
  require keeps_job_order(planned, jobs, done) and could_follow(made, planned, jobs, rest)
  require every at, move in planned { done.has(move) == made.has(at) }
  claim keeps_job_order(planned, jobs, done + rest)

  if rest.last() is some(last) {
    before = rest[..rest.size - 1]
    rest_keeps_job_order(planned, jobs, made, done, before)
  }
}

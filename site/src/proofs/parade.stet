// The moves that were ticked off, and then any that could follow, keep each job's order.
part of parade

proof fn ticks_keep_job_order(
  start: [Id],
  lineup: [Id],
  planned: [Move],
  jobs: [Size],
  made: Map<Size, Tick>,
  end: Size,
) {
  require is_head_first(start, lineup, planned) and jobs.size == planned.size
  require are_in_turn(made, jobs) and end <= planned.size
  claim keeps_job_order(planned, jobs, moves_at(planned, made, end))
  claim every at, move in planned {
    moves_at(planned, made, end).has(move) == (at < end and made.has(at))
  }

  moves_differ(start, lineup, planned)

  if end > 0 {
    ticks_keep_job_order(start, lineup, planned, jobs, made, end - 1)
    before = moves_at(planned, made, end - 1)
    if made.has(end - 1) { one_more_keeps_job_order(planned, jobs, before, end - 1) }
  }
}

proof fn one_more_keeps_job_order(planned: [Move], jobs: [Size], order: [Move], at: Int) {
  require keeps_job_order(planned, jobs, order) and 0 <= at < planned.size
  require planned.find(planned[at]) == at and not order.has(planned[at])
  require every earlier in 0..at {
    if jobs[earlier] == jobs[at] { order.has(planned[earlier]) }
  }

  claim keeps_job_order(planned, jobs, order + [planned[at]])

  prove every turn in 0..=order.size { (order + [planned[at]])[..turn] == order[..turn] }
}

proof fn rest_keeps_job_order(
  planned: [Move],
  jobs: [Size],
  made: Map<Size, Tick>,
  done: [Move],
  rest: [Move],
) {
  require keeps_job_order(planned, jobs, done) and could_follow(made, planned, jobs, rest)
  require every at, move in planned { done.has(move) == made.has(at) }
  claim keeps_job_order(planned, jobs, done + rest)

  if rest.last() is some(last) {
    before = rest[..rest.size - 1]
    prove every turn in 0..before.size { before[..turn] == rest[..turn] }
    rest_keeps_job_order(planned, jobs, made, done, before)
    one_more_keeps_job_order(planned, jobs, done + before, planned.find(last) else 0)
    prove done + rest == done + before + [last]
  }
}

proof fn goes_on_from(start: [Id], done: [Move], rest: [Move], turn: Int) {
  require 0 <= turn <= rest.size
  claim followed(followed(start, done), rest[..turn])
    == followed(start, (done + rest)[..done.size + turn])

  all = (done + rest)[..done.size + turn]
  followed_in_parts(start, all, done.size)
  prove all[..done.size] == done and all[done.size..] == rest[..turn]
}

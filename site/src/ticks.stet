// Ticking off the moves that the runners have made, and taking a tick back.
part of parade

// Whether this move is the next of its job.
pub fn Parade.can_tick(self, jobs: [Size], at: Size) -> Bool {
  require at < jobs.size
  claim result
    == (not @made.has(at) and every i in 0..at {
      if jobs[i] == jobs[at] { @made.has(i) }
    })

  not @made.has(at)
    and places_in(jobs).all(other => other >= at or jobs[other] != jobs[at] or @made.has(other))
}

// Whether this move has its job's last tick.
pub fn Parade.can_untick(self, jobs: [Size], at: Size) -> Bool {
  require at < jobs.size
  claim result
    == (@made.has(at) and every i in at + 1..jobs.size {
      if jobs[i] == jobs[at] { not @made.has(i) }
    })

  @made.has(at)
    and places_in(jobs).all(other => other <= at or jobs[other] != jobs[at] or not @made.has(other))
}

// Ticks off this slip, if it's still the next of a job. Another tab may have changed that.
pub fn Parade.tick_off(edit self, reported: Numbered) {
  // Nothing else changes, so neither do the jobs or who has them.
  claim identical(self, Parade { ..old self, made: @made })
  claim @settlement() == (old self).settlement()
  claim if (old self).settlement() returns settled
      and (old self).jobs(settled) returns jobs
      and slips_for(@start, settled.moves) returns all {
    every at in 0..jobs.size {
      @made.has(at)
        == ((old @made).has(at)
          or (all.find(reported.slip) == at and (old self).can_tick(jobs, at)))
    }
  }

  claim if (old self).settlement() returns settled and (old self).jobs(settled) returns jobs {
    if are_in_turn(old @made, jobs) { are_in_turn(@made, jobs) }
  }

  settled = @settlement()
  at = slips_for(@start, settled.moves).find(reported.slip) else return
  if not @can_tick(@jobs(settled), at) { return }
  @made[at] = Tick { number: reported.number, slip: reported.slip }
}

// Takes back this move's tick, if that's still the last of its job.
pub fn Parade.untick(edit self, move: Move) {
  claim identical(self, Parade { ..old self, made: @made })
  claim @settlement() == (old self).settlement()
  claim if (old self).settlement() returns settled and (old self).jobs(settled) returns jobs {
    every at in 0..jobs.size {
      @made.has(at)
        == ((old @made).has(at)
          and not (settled.moves.find(move) == at and (old self).can_untick(jobs, at)))
    }
  }

  claim if (old self).settlement() returns settled and (old self).jobs(settled) returns jobs {
    if are_in_turn(old @made, jobs) { are_in_turn(@made, jobs) }
  }

  settled = @settlement()
  at = settled.moves.find(move) else return
  if @can_untick(@jobs(settled), at) { @made.swap_remove(at) }
}

// In each job, the moves that are ticked off come first.
pub spec fn are_in_turn(made: Map<Size, Tick>, jobs: [Size]) -> Bool {
  every j in 0..jobs.size {
    every i in 0..j {
      if jobs[i] == jobs[j] and made.has(j) { made.has(i) }
    }
  }
}

// The numbers of all that has been ticked off under any plan, or crossed out.
pub fn Parade.ticked_numbers(self) -> List<Int> {
  claim every _, tick in @made { result.has(tick.number) }
  claim every it: Numbered {
    if @has_ticked(it) { result.has(it.number) }
  }

  @crossed_out.map(it => it.number) + (@made_earlier + @made.values()).map(tick => tick.number)
}

pub fn Parade.has_ticked(self, numbered: Numbered) -> Bool {
  wanted = Tick { number: numbered.number, slip: numbered.slip }
  @crossed_out.has(numbered) or @made_earlier.has(wanted) or @made.any((_, tick) => tick == wanted)
}

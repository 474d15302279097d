// Which runner has each job. Here a job is just the groups that it moves, in order.
import json { Json }
import ./crew { Crew, Holding, RunnerId }
import ./moves { Id }

// Like the sheets, this can't be undone.
pub type Sharing {
  // Who last had each group, leaving givings aside. It's none until the sharing is fixed.
  held: Map<Id, Holding>? = none,
  // How many sheets have been handed out.
  pub readonly turn: Int = 0,
}

pub Sharing is Json

pub fn Sharing.new() -> Sharing { Sharing {} }

pub fn Sharing.runners_for(self, crew: Crew, jobs: [List<Id>]) -> List<RunnerId> {
  // Each job has one runner, who hasn't been removed.
  claim result.size == jobs.size and every runner in result { crew.has(runner) }

  if @held is none {
    return deal(jobs.map(job => job.size), crew.runners.size).map(lot => crew.runners[lot].id)
  }

  var runners = List<RunnerId>()
  for job in jobs {
    runners.push(@own_runner(crew, job) else runners.last() else crew.runners[0].id)
  }

  runners
}

// The runner of the job's first group that has one.
fn Sharing.own_runner(self, crew: Crew, job: [Id]) -> RunnerId? {
  job.filter_map(group => @last_runner(crew, group)).first_where(runner => crew.has(runner))
}

fn Sharing.last_runner(self, crew: Crew, group: Id) -> RunnerId? {
  given = crew.given.get(group)
  held = (try @held).get(group) else return given?.runner
  if given is some(gift) and gift.turn >= held.turn { gift.runner } else { held.runner }
}

pub fn Sharing.runners(self) -> List<RunnerId> {
  (@held else return []).values().map(it => it.runner)
}

// Gives each job's lot, counting from 0. No lot has more moves than the busiest has to.
fn deal(sizes: [Size], lot_count: Size) -> List<Size> {
  require lot_count > 0
  claim result.size == sizes.size and every lot in result { lot < lot_count }

  var limit: Int = sizes.max() else 0
  loop {
    lots = fill_up(sizes, limit)
    if lots.all(lot => lot < lot_count) { return lots }
    limit += 1
  }
}

// Each lot takes as many jobs as the limit allows.
fn fill_up(sizes: [Size], limit: Int) -> List<Size> {
  var lots = List<Size>(), lot: Size = 0, load = 0
  for size in sizes {
    if load + size > limit { (lot, load) = (lot + 1, 0) }
    load += size
    lots.push(lot)
  }

  lots
}

// Keeps the jobs as they were dealt, unless the sharing is fixed already.
pub fn Sharing.fix(edit self, crew: Crew, jobs: [List<Id>]) {
  if @held is not none { return }
  var held = Map<Id, Holding>()
  for at, runner in @runners_for(crew, jobs) {
    for group in jobs[at] { held[group] = Holding { runner, turn: @turn } }
  }

  @held = held
}

// Records that a runner's sheet has these groups' moves.
pub fn Sharing.note_sheet(edit self, runner: RunnerId, groups: [Id]) {
  @turn += 1
  var held = @held else Map<Id, Holding>()
  for group in groups { held[group] = Holding { runner, turn: @turn } }
  @held = held
}

// Gives a runner the job that moves this group. The sharing has to have been fixed.
pub fn Sharing.give(self, edit crew: Crew, jobs: [List<Id>], group: Id, runner: RunnerId) {
  at = jobs.find_where(job => job.has(group)) else return
  if not crew.has(runner) { return }

  // The next job would go along with this one, if it had no runner of its own.
  if jobs.get(at + 1) is some(next) and @own_runner(crew, next) is none {
    former = @runners_for(crew, jobs)[at]
    for id in next { crew.given[id] = Holding { runner: former, turn: @turn } }
  }

  for id in jobs[at] { crew.given[id] = Holding { runner, turn: @turn } }
}

// Undo or Redo brings back `crew` in place of `present`, from when `since` sheets had been handed
// out. A later sheet may have had this job under another plan, without the moves that were made by
// then. If its runner has all the groups that are `left`, the whole job is given to him.
pub fn Sharing.keep_with_sheet(
  self,
  edit crew: Crew,
  present: Crew,
  since: Int,
  job: [Id],
  left: [Id],
) {
  held = @held else return
  runner =
    left.filter_map(id => held.get(id)).first_where(it => it.turn > since)?.runner else return
  if crew.has(runner) and left.all(id => @last_runner(present, id) == runner) {
    for id in job { crew.given[id] = Holding { runner, turn: @turn } }
  }
}

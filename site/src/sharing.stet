// Who has each job. That follows from who last got each of its groups: by the first deal or by a
// sheet, which are recorded here, or by a giving, which is in `Crew.given` so that Undo can take it
// back. Here a job is just the groups that it moves, in order.
import json { Json }
import ./crew { Assignment, Crew, RunnerId }
import ./moves { Id }
import ./parade { Parade }

// Like the sheets, this can't be undone.
pub type Sharing {
  // Who last got each group, leaving givings aside. It's none until the sharing is fixed.
  assigned: Map<Id, Assignment>? = none,
  // How many runners' sheets have been handed out. It tells which of two assignments came later.
  pub readonly sheet_count: Int = 0,
}

pub Sharing is Json {
  assigned as "held"
  sheet_count as "turn"
}

pub fn Sharing.new() -> Sharing { Sharing {} }

pub fn Sharing.runners_for(self, crew: Crew, jobs: [List<Id>]) -> List<RunnerId> {
  // Each job has one runner, who hasn't been removed.
  claim result.size == jobs.size and every runner in result { crew.has(runner) }

  if @assigned is none {
    return deal(jobs.map(job => job.size), crew.runners.size).map(lot => crew.runners[lot].id)
  }

  var runners = List<RunnerId>()
  for job in jobs {
    runners.push(@own_runner(crew, job) else runners.last() else crew.runners[0].id)
  }

  runners
}

// The runner of the job's first group that has one.
fn Sharing.own_runner(self, crew: Crew, job: [Id]) -> RunnerId? {
  job.filter_map(group => @last_runner(crew, group)).first_where(runner => crew.has(runner))
}

fn Sharing.last_runner(self, crew: Crew, group: Id) -> RunnerId? {
  given = crew.given.get(group)
  assigned = (try @assigned).get(group) else return given?.runner
  if given is some(gift) and gift.sheet_count >= assigned.sheet_count { return gift.runner }
  assigned.runner
}

pub fn Sharing.runners(self) -> List<RunnerId> {
  (@assigned else return []).values().map(it => it.runner)
}

// Gives each job's lot, counting from 0. No lot has more moves than the busiest has to.
fn deal(sizes: [Size], lot_count: Size) -> List<Size> {
  require lot_count > 0
  claim result.size == sizes.size and every lot in result { lot < lot_count }

  var limit: Int = sizes.max() else 0
  loop {
    lots = fill_up(sizes, limit)
    if lots.all(lot => lot < lot_count) { return lots }
    limit += 1
  }
}

// Each lot takes as many jobs as the limit allows.
fn fill_up(sizes: [Size], limit: Int) -> List<Size> {
  var lots = List<Size>(), lot: Size = 0, load = 0
  for size in sizes {
    if load + size > limit { (lot, load) = (lot + 1, 0) }
    load += size
    lots.push(lot)
  }

  lots
}

// Keeps the jobs as they were dealt, unless the sharing is fixed already.
pub fn Sharing.fix(edit self, crew: Crew, jobs: [List<Id>]) {
  if @assigned is not none { return }
  var assigned = Map<Id, Assignment>()
  for at, runner in @runners_for(crew, jobs) {
    assign(edit assigned, jobs[at], runner, @sheet_count)
  }

  @assigned = assigned
}

// Records that a runner's sheet has these groups' moves.
pub fn Sharing.note_sheet(edit self, runner: RunnerId, groups: [Id]) {
  @sheet_count += 1
  var assigned = @assigned else Map<Id, Assignment>()
  assign(edit assigned, groups, runner, @sheet_count)
  @assigned = assigned
}

// Gives a runner the job that moves this group. That fixes the sharing, and changes no other job.
pub fn Sharing.give(edit self, edit crew: Crew, jobs: [List<Id>], group: Id, runner: RunnerId) {
  @fix(crew, jobs)
  at = jobs.find_where(job => job.has(group)) else return
  if not crew.has(runner) { return }

  // The next job would go along with this one, if it had no runner of its own.
  if jobs.get(at + 1) is some(next) and @own_runner(crew, next) is none {
    former = @runners_for(crew, jobs)[at]
    assign(edit crew.given, next, former, @sheet_count)
  }

  assign(edit crew.given, jobs[at], runner, @sheet_count)
}

// Undo and Redo can't call a sheet back. So in the parade that they've `restored`, this gives each
// job to the runner who was sent it in the meantime. `sheet_count` is from when that parade was
// left, and `present` is the crew that it's about to replace.
pub fn Sharing.keep_sent_jobs(self, edit restored: Parade, present: Crew, sheet_count: Int) {
  // With no sheet since then, there's no need to work out the plan.
  if sheet_count == @sheet_count { return }
  settled = restored.settlement()
  to_move = restored.moves_left(settled.moves).map(move => move.group)
  jobs = restored.movers(settled)
  for job in jobs {
    // His sheet may be from another plan, whose job lacked the moves that had been made.
    left = job.filter(group => to_move.has(group))
    runner = @runner_sent_after(sheet_count, left) else continue
    has_them_all = left.all(group => @last_runner(present, group) == runner)
    if has_them_all and restored.crew.has(runner) {
      assign(edit restored.crew.given, job, runner, @sheet_count)
    }
  }
}

// Who was sent the first of these groups that has been on a later sheet than that.
fn Sharing.runner_sent_after(self, sheet_count: Int, groups: [Id]) -> RunnerId? {
  assigned = try @assigned
  groups.filter_map(id => assigned.get(id)).first_where(it => it.sheet_count > sheet_count)?.runner
}

fn assign(edit record: Map<Id, Assignment>, groups: [Id], runner: RunnerId, sheet_count: Int) {
  for group in groups { record[group] = Assignment { runner, sheet_count } }
}

// Divides a plan's moves into jobs, which different runners can work on at the same time.
import ./moves { Id, Move, place_of, places_in }

// The gap that a move leaves and the one that it enters. A gap is known by how many of the groups
// that stay put are ahead of it.
data Route { from: Int, to: Int }

fn Route.uses(self, gap: Int) -> Bool { gap == @from or gap == @to }

fn Route.spans(self, gap: Int) -> Bool { @from < gap < @to or @to < gap < @from }

fn Route.meets(self, other: Route) -> Bool {
  @uses(other.from) or @uses(other.to) or @spans(other.from) != @spans(other.to)
}

// Gives each move's job. They count from 0, in the order of their first moves.
pub fn jobs_for(start: [Id], lineup: [Id], planned: [Move]) -> List<Size> {
  movers = planned.map(move => move.group)
  (left, entered) = (gaps_in(start, movers), gaps_in(lineup, movers))
  firsts = join_up(List.filled_by(movers.size, at => Route { from: left[at], to: entered[at] }))
  firsts.map(first => places_in(firsts[..first]).count(at => firsts[at] == at))
}

// The gap that each of the movers stands in.
fn gaps_in(lineup: [Id], movers: [Id]) -> List<Int> {
  stays = lineup.map(id => not movers.has(id))
  movers.map(id => Int(stays[..place_of(lineup, id)].count(it => it)))
}

// Gives the first move of each move's job.
fn join_up(routes: [Route]) -> List<Size> {
  var jobs = List<Size>()
  for at, route in routes {
    var met = List<Size>()
    for earlier, job in jobs {
      if routes[earlier].meets(route) and not met.has(job) { met.push(job) }
    }

    joined = met.min() else at
    jobs = jobs.map(job => if met.has(job) { joined } else { job })
    jobs.push(joined)
  }

  jobs
}

// The places in the plan of each job's moves.
pub fn listed(jobs: [Size]) -> List<List<Size>> {
  places = places_in(jobs)
  List.filled_by(
    if jobs.max() is some(last) { last + 1 } else { 0 },
    job => places.filter(at => jobs[at] == job),
  )
}

// Divides a plan's moves into jobs, which different runners can work on at the same time.
import ./moves { Id, Move, groups_of, place_of, places_in }

// The gap that a move leaves and the one that it enters. A gap is known by how many of the groups
// that stay put are ahead of it.
data Route { from: Int, to: Int }

fn Route.uses(self, gap: Int) -> Bool { gap == @from or gap == @to }

fn Route.spans(self, gap: Int) -> Bool { @from < gap < @to or @to < gap < @from }

fn Route.meets(self, other: Route) -> Bool {
  @uses(other.from) or @uses(other.to) or @spans(other.from) != @spans(other.to)
}

pub spec fn gap_of(lineup: [Id], movers: [Id], group: Id) -> Int {
  opaque

  claim 0 <= result <= lineup.count(id => not movers.has(id))

  lineup[..place_of(lineup, group)].count(id => not movers.has(id))
}

// These groups' moves use the same gap, or one has just one of its gaps between the other's.
pub spec fn meet(start: [Id], lineup: [Id], movers: [Id], one: Id, other: Id) -> Bool {
  (a, b) = (gap_of(start, movers, one), gap_of(lineup, movers, one))
  (c, d) = (gap_of(start, movers, other), gap_of(lineup, movers, other))
  a == c or a == d or b == c or b == d or (min(c, d) < a < max(c, d)) != (min(c, d) < b < max(c, d))
}

// Moves that meet are in one job.
pub spec fn are_joined(start: [Id], lineup: [Id], planned: [Move], jobs: [Size]) -> Bool {
  jobs.size == planned.size and every j in 0..planned.size {
    every i in 0..j {
      if meet(start, lineup, groups_of(planned), planned[i].group, planned[j].group) {
        jobs[i] == jobs[j]
      }
    }
  }
}

// Gives each move's job. They count from 0, in the order of their first moves.
pub fn jobs_for(start: [Id], lineup: [Id], planned: [Move]) -> List<Size> {
  claim are_joined(start, lineup, planned, result)

  movers = planned.map(move => move.group)
  (left, entered) = (gaps_in(start, movers), gaps_in(lineup, movers))
  firsts = join_up(List.filled_by(movers.size, at => Route { from: left[at], to: entered[at] }))
  firsts.map(first => places_in(firsts[..first]).count(at => firsts[at] == at))
}

// The gap that each of the movers stands in.
fn gaps_in(lineup: [Id], movers: [Id]) -> List<Int> {
  claim result.size == movers.size
    and every at, id in movers { result[at] == gap_of(lineup, movers, id) }

  stays = lineup.map(id => not movers.has(id))
  movers.map(id => Int(stays[..place_of(lineup, id)].count(it => it)))
}

// Gives the first move of each move's job.
fn join_up(routes: [Route]) -> List<Size> {
  claim result.size == routes.size and every j in 0..routes.size {
    every i in 0..j {
      if routes[i].meets(routes[j]) { result[i] == result[j] }
    }
  }

  var jobs = List<Size>()
  for at, route in routes {
    invariant jobs.size == at and every j in 0..at {
      every i in 0..j {
        if routes[i].meets(routes[j]) { jobs[i] == jobs[j] }
      }
    }

    var met = List<Size>()
    for earlier, job in jobs {
      invariant every i in 0..earlier {
        if routes[i].meets(route) { met.has(jobs[i]) }
      }

      if routes[earlier].meets(route) and not met.has(job) { met.push(job) }
    }

    joined = met.min() else at
    jobs = jobs.map(job => if met.has(job) { joined } else { job })
    jobs.push(joined)
  }

  jobs
}

// The places in the plan of each job's moves.
pub fn listed(jobs: [Size]) -> List<List<Size>> {
  places = places_in(jobs)
  List.filled_by(
    if jobs.max() is some(last) { last + 1 } else { 0 },
    job => places.filter(at => jobs[at] == job),
  )
}

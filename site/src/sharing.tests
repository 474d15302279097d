import random

fn crew_of(count: Int) -> Crew {
  var crew = Crew()
  for number in 2..=count { crew.add("Runner {number}") }
  crew
}

const five_jobs: List<List<Id>> = [[1], [4], [7, 8, 9], [15], [18, 19]]

expect Sharing().runners_for(crew_of(1), five_jobs) == [1, 1, 1, 1, 1]
expect Sharing().runners_for(crew_of(2), five_jobs) == [1, 1, 1, 2, 2]
expect Sharing().runners_for(crew_of(each(3, 4, 12)), five_jobs) == [1, 1, 2, 3, 3]
expect Sharing().runners_for(crew_of(2), []).is_empty()

// Every way to deal the jobs in unbroken lots, from this lot on.
fn all_deals(job_count: Int, from: Size, lot_count: Size) -> List<List<Size>> {
  if job_count == 0 { return [[]] }
  var deals = List<List<Size>>()
  for lot in from..lot_count {
    for rest in all_deals(job_count - 1, lot, lot_count) { deals.push([lot] + rest) }
  }

  deals
}

fn busiest(sizes: [Size], lots: [Size]) -> Int {
  var loads = Map<Size, Int>()
  for at, lot in lots { loads.get_or_insert(lot, 0) += sizes[at] }
  loads.values().max() else 0
}

pub fn best_deal(sizes: [Size], lot_count: Size) -> List<Size> {
  deals = all_deals(sizes.size, 0, lot_count)
  deals.min_by(lots => (busiest(sizes, lots), lots)) else panic("there's a deal")
}

test "of the deals that spare the busiest most, it's the one that favors the earlier runners" {
  for seed in 0..500 {
    var rng = random.new(seed)
    sizes = List.filled_by(rng.below(8), _ => Size(rng.between(1, 6)))
    count = Size(rng.between(1, 5))
    expect deal(sizes, count) == best_deal(sizes, count)
  }
}

// Runners 1, 2 and 3 have groups 1 and 4, 7 to 9, and 15 to 19.
fn fixed() -> (Sharing, Crew) {
  var sharing = Sharing()
  sharing.fix(crew_of(3), five_jobs)
  (sharing, crew_of(3))
}

test "once the sharing is fixed, a job goes by its first group that has a runner" {
  var (sharing, crew) = fixed()
  crew.add("Newcomer")
  sharing.fix(crew, five_jobs)
  expect sharing.runners_for(crew, [[2], [3, 15, 7], [5], [6], [4, 18]]) == [1, 3, 3, 3, 1]
  sharing.note_sheet(4, [15])
  expect sharing.runners_for(crew, five_jobs) == [1, 1, 2, 4, 3]
}

test "a removed runner's groups have none" {
  var (sharing, crew) = fixed()
  crew.remove(1)
  expect sharing.runners_for(crew, [[1], [4, 18], [5]]) == [2, 3, 3]
}

test "a giving changes no other job, even one that had its runner from that one" {
  var (sharing, crew) = fixed()
  jobs: List<List<Id>> = [[7], [10], [11], [15, 1]]
  sharing.give(edit crew, jobs, 7, 1)
  expect sharing.runners_for(crew, jobs) == [1, 2, 2, 3]
  expect sharing.runners_for(crew, [[15], [1]]) == [3, 1]
}

test "the first giving fixes the sharing, so a new runner is dealt nothing" {
  var sharing = Sharing(), crew = crew_of(2)
  sharing.give(edit crew, five_jobs, 4, 2)
  crew.add("Newcomer")
  expect sharing.runners_for(crew, five_jobs) == [1, 2, 1, 2, 2]
}

test "of a giving and a sheet, the later counts" {
  var (sharing, crew) = fixed()
  sharing.give(edit crew, five_jobs, 8, 3)
  sharing.note_sheet(1, [7, 8, 9])
  expect sharing.runners_for(crew, five_jobs) == [1, 1, 1, 3, 3]
  sharing.give(edit crew, five_jobs, 9, 2)
  expect sharing.runners_for(crew, five_jobs) == [1, 1, 2, 3, 3]
}

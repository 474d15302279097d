// How the parades that older pages saved are read.
part of parade

pub Parade is Json {
  is_saved = true
  version = 2

  fn upgrade(take old: ParadeV1) -> Parade {
    var made = Map<Size, Tick>()
    for at in 0..old.done { made[at] = old.tick(old.done_earlier + at) }

    Parade {
      made,
      made_earlier: List.filled_by(old.done_earlier, turn => old.tick(turn)),
      serial: old.serial,
      printed: old.printed,
      start: old.start,
      rulings: old.rulings,
      crossed_out: old.crossed_out,
      retired_id: old.retired_id,
    }
  }
}

// A parade as it was saved while moves could only be made in the plan's order.
type ParadeV1 {
  serial: Int = 0,
  printed: Program,
  start: List<Id> = [],
  rulings: List<Ruling> = [],
  done: Size = 0,
  done_earlier: Size = 0,
  // By how many moves were made before each. A still older page only counted them.
  ticks: Map<Size, Numbered> = Map(),
  crossed_out: List<Numbered> = [],
  retired_id: Id = 0,
}
  // allow(slow-guard): A parade has a few hundred groups at most.
  claim every j in 0..@start.size {
    every i in 0..j { @start[i] != @start[j] }
  }
  claim every id in @start { @printed.has(id) }
  // Each tick took a tap, so no page has saved a larger count.
  claim @done <= 1_000_000 and @done_earlier <= 1_000_000

pub ParadeV1 is Json

fn ParadeV1.tick(self, turn: Size) -> Tick {
  ticked = @ticks.get(turn) else return Tick { number: turn + 1, slip: none }
  Tick { number: ticked.number, slip: ticked.slip }
}

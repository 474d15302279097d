// All that the page knows about one parade morning, and the plan that follows from it.
import json { Json }
import ./closing { loose_entries }
import ./crew { Crew }
import ./flags { names_as_trailing, trailing_in }
import ./jobs { are_joined, jobs_for, listed }
import ./late_entries { is_loose }
import ./moves { Id, Move, after_move, after_moves, followed, has_no_repeats, obeyed, places_in }
import ./plan { is_head_first }
import ./printed_order { has_excuse, is_as_printed }
import ./program { Group, Program, Role }
import ./rulings { Ruling, Verdict, is_accepted, is_pinned, verdict_on }
import ./settle { Settlement }
import ./slips { Numbered, Slip, slips_for }

part edits
part ticks
part older/parade
part proofs/parade

// A move that was ticked off, and the number that it had then. An older page kept no slips.
pub data Tick { number: Int, slip: Slip? }

// The plan is made from `start`, and ticking off a move only records it. So the instructions that
// the runners hold stay true for as long as nothing else changes.
pub type Parade {
  // Tells this parade from the others that have been started on the device.
  pub serial: Int = 0,
  pub readonly printed: Program,
  pub readonly start: List<Id> = [],
  pub readonly rulings: List<Ruling> = [],
  // This plan's moves that have been ticked off, by their places in it.
  pub readonly made: Map<Size, Tick> = Map(),
  // The moves that were made under earlier plans.
  pub readonly made_earlier: List<Tick> = [],
  // The slips on the runners' sheets that had been ticked off when the street was cleared.
  pub readonly crossed_out: List<Numbered> = [],
  // No new group gets this id or a lower one, since a sheet may still name a group that had it.
  pub readonly retired_id: Id = 0,
  pub crew: Crew = Crew(),
}
  // No group is on the street twice, whatever is tapped.
  // allow(slow-guard): A parade has a few hundred groups at most.
  claim every j in 0..@start.size {
    every i in 0..j { @start[i] != @start[j] }
  }
  claim every id in @start { @printed.has(id) }

pub Tick is Json

// The line that saves a Parade is in older/parade.stet, beside the format that it has to read.

pub fn Parade.new(take printed: Program) -> Parade { Parade { printed } }

pub fn Parade.settlement(self) -> Settlement {
  spec departures = @rulings.filter(ruling => ruling.verdict is not :corrected)

  // The plan takes account of the marshal's rulings, and of no others.
  claim every move in result.moves { not is_pinned(@printed, @rulings, move.group) }
  claim is_as_printed(@printed, result.lineup, id => {
    not has_excuse(@printed, @start, departures, result.blocked, id)
  })

  claim is_head_first(@start, result.lineup, result.moves)

  // Only its own escorts march behind the closing group, except for groups that its flag names.
  claim every j in 0..result.lineup.size {
    every i in 0..j {
      if @printed.closer == result.lineup[i] {
        @printed.float_of(result.lineup[j]) == result.lineup[i]
          or names_as_trailing(result.flags, result.lineup[j])
      }
    }
  }

  settle.settle(@printed, @start, departures_in(@rulings))
}

// The rulings that depart from the program. An open difference is already planned as a correction,
// so the plan is made from these alone, and ordering a move can't change it.
fn departures_in(given: [Ruling]) -> List<Ruling> {
  claim result == given.filter(ruling => ruling.verdict is not :corrected)
  claim every id: Id {
    if is_accepted(given, id) { is_accepted(result, id) }
  }

  given.filter(ruling => ruling.verdict is not :corrected)
}

// Those of the planned moves that have been ticked off, in the plan's order.
pub fn Parade.moves_made(self, planned: [Move]) -> List<Move> {
  claim result == moves_at(planned, @made, planned.size)

  var found = List<Move>()
  for at, move in planned {
    if @made.has(at) { found.push(move) }
  }

  found
}

pub spec fn moves_at(planned: [Move], made: Map<Size, Tick>, end: Size) -> [Move] {
  decreases end
  claim if end <= planned.size and every at in 0..end { made.has(at) } { result == planned[..end] }
  claim if made.is_empty() { result.size == 0 }

  if end == 0 or end > planned.size { return [] }
  moves_at(planned, made, end - 1) + if made.has(end - 1) { [planned[end - 1]] } else { [] }
}

pub fn Parade.moves_left(self, planned: [Move]) -> List<Move> {
  places_in(planned).filter(at => not @made.has(at)).map(at => planned[at])
}

// How the groups stand now, after the moves that have been ticked off.
pub fn Parade.street(self) -> List<Id> {
  claim is_permutation(result, @start)
  claim if @made.is_empty() { result == @start }
  claim if @settlement() returns settled { result == followed(@start, @moves_made(settled.moves)) }

  // Once the last move is ticked off, the street is the settled lineup.
  claim if @settlement() returns settled {
    if every at in 0..settled.moves.size { @made.has(at) } { result == settled.lineup }
  }

  if @made.is_empty() { return @start }
  after_moves(@start, @moves_made(@settlement().moves))
}

// The printed groups that aren't on the street.
pub fn Parade.absent(self) -> List<Id> {
  claim has_no_repeats(result) and every id in result { @printed.has(id) and not @start.has(id) }
  claim every group in @printed.groups {
    result.has(group.id) == not (group.is_late_entry or @start.has(group.id))
  }

  @printed.ids().filter(id => not @start.has(id) and not @printed.group(id).is_late_entry)
}

pub fn Parade.verdict(self, id: Id) -> Verdict? { verdict_on(@rulings, id) }

// What the plan would be after a ruling.
pub fn Parade.supposing(self, id: Id, verdict: Verdict?) -> Settlement {
  // A forecast is made from a plan in which the group really does stay.
  claim if @start.has(id) and verdict is some(:accepted) {
    every move in result.moves { move.group != id }
  }

  var changed = copy self
  changed.rule(id, verdict)
  changed.settlement()
}

// Each planned move's job.
pub fn Parade.jobs(self, settled: Settlement) -> List<Size> {
  claim are_joined(@start, settled.lineup, settled.moves, result)

  jobs_for(@start, settled.lineup, settled.moves)
}

// The groups that each job moves.
pub fn Parade.movers(self, settled: Settlement) -> List<List<Id>> {
  listed(@jobs(settled)).map(job => job.map(at => settled.moves[at].group))
}

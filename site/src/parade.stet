// All that the page knows about one parade morning, and the changes that the marshal can make.
import json { Json }
import ./closing { loose_entries }
import ./crew { Crew }
import ./flags { trailing_in }
import ./jobs { are_joined, jobs_for, listed }
import ./moves { Id, Move, after_move, after_moves, followed, has_no_repeats, obeyed, places_in }
import ./plan { is_head_first }
import ./printed_order { has_excuse, is_as_printed, is_loose, is_pinned }
import ./program { Group, Program, Role }
import ./rulings { Ruling, Verdict, is_accepted, verdict_on }
import ./settle { Settlement }
import ./slips { Numbered, Slip, slips_for }

part older/parade
part proofs/parade

// A move that was ticked off, and the number that it had then. An older page kept no slips.
pub data Tick { number: Int, slip: Slip? }

// The plan is made from `start`, and ticking off a move only records it. So the instructions that
// the runners hold stay true for as long as nothing else changes.
pub type Parade {
  // Tells this parade from the others that have been started on the device.
  pub serial: Int = 0,
  pub readonly printed: Program,
  pub readonly start: List<Id> = [],
  pub readonly rulings: List<Ruling> = [],
  // This plan's moves that have been ticked off, by their places in it.
  pub readonly made: Map<Size, Tick> = Map(),
  // The moves that were made under earlier plans.
  pub readonly made_earlier: List<Tick> = [],
  // The slips on the runners' sheets that had been ticked off when the street was cleared.
  pub readonly crossed_out: List<Numbered> = [],
  // No new group gets this id or a lower one, since a sheet may still name a group that had it.
  pub readonly retired_id: Id = 0,
  pub crew: Crew = Crew(),
}
  // No group is on the street twice, whatever is tapped.
  // allow(slow-guard): A parade has a few hundred groups at most.
  claim every j in 0..@start.size {
    every i in 0..j { @start[i] != @start[j] }
  }
  claim every id in @start { @printed.has(id) }

pub Tick is Json

// The line that saves a Parade is in older/parade.stet, beside the format that it has to read.

pub fn Parade.new(take printed: Program) -> Parade { Parade { printed } }

pub fn Parade.settlement(self) -> Settlement {
  spec departures = @rulings.filter(ruling => ruling.verdict is not :corrected)

  // The plan takes account of the marshal's rulings, and of no others.
  claim every move in result.moves { not is_pinned(@printed, @rulings, move.group) }
  claim is_as_printed(@printed, result.lineup, id => {
    not has_excuse(@printed, @start, departures, result.blocked, id)
  })

  claim is_head_first(@start, result.lineup, result.moves)

  // Only its own escorts march behind the closing group, or a flag shows.
  claim every j in 0..result.lineup.size {
    every i in 0..j {
      if @printed.closer == result.lineup[i] {
        @printed.float_of(result.lineup[j]) == result.lineup[i] or result.flags.size > 0
      }
    }
  }

  settle.settle(@printed, @start, exceptions(@rulings))
}

// The rulings that depart from the program. An open difference is already planned as a correction,
// so the plan is made from these alone, and ordering a move can't change it.
fn exceptions(given: [Ruling]) -> List<Ruling> {
  claim result == given.filter(ruling => ruling.verdict is not :corrected)
  claim every id: Id {
    if is_accepted(given, id) { is_accepted(result, id) }
  }

  given.filter(ruling => ruling.verdict is not :corrected)
}

// Those of the planned moves that have been ticked off, in the plan's order.
pub fn Parade.moves_made(self, planned: [Move]) -> List<Move> {
  claim result == moves_at(planned, @made, planned.size)

  var found = List<Move>()
  for at, move in planned {
    if @made.has(at) { found.push(move) }
  }

  found
}

pub spec fn moves_at(planned: [Move], made: Map<Size, Tick>, end: Size) -> [Move] {
  decreases end
  claim if end <= planned.size and every at in 0..end { made.has(at) } { result == planned[..end] }
  claim if made.is_empty() { result.size == 0 }

  if end == 0 or end > planned.size { return [] }
  moves_at(planned, made, end - 1) + if made.has(end - 1) { [planned[end - 1]] } else { [] }
}

pub fn Parade.moves_left(self, planned: [Move]) -> List<Move> {
  places_in(planned).filter(at => not @made.has(at)).map(at => planned[at])
}

// How the groups stand now, after the moves that have been ticked off.
pub fn Parade.street(self) -> List<Id> {
  claim is_permutation(result, @start)
  claim if @made.is_empty() { result == @start }
  claim if @settlement() returns settled { result == followed(@start, @moves_made(settled.moves)) }

  // Once the last move is ticked off, the street is the settled lineup.
  claim if @settlement() returns settled {
    if every at in 0..settled.moves.size { @made.has(at) } { result == settled.lineup }
  }

  if @made.is_empty() { return @start }
  after_moves(@start, @moves_made(@settlement().moves))
}

// The printed groups that aren't on the street.
pub fn Parade.absent(self) -> List<Id> {
  claim has_no_repeats(result) and every id in result { @printed.has(id) and not @start.has(id) }
  claim every group in @printed.groups {
    result.has(group.id) == not (group.is_late_entry or @start.has(group.id))
  }

  @printed.ids().filter(id => not @start.has(id) and not @printed.group(id).is_late_entry)
}

pub fn Parade.verdict(self, id: Id) -> Verdict? { verdict_on(@rulings, id) }

// Any change to the facts makes a new plan, which has to start from where the groups stand now.
fn Parade.catch_up(edit self) {
  claim @start == (old self).street() and @made.is_empty() and identical(@printed, old @printed)

  if @made.is_empty() { return }
  settled = @settlement()
  made = @moves_made(settled.moves)
  @start = after_moves(@start, made)
  @rulings.retain(it => it.verdict != :corrected or not made.any(move => move.group == it.group))

  // Groups have already walked on the strength of these floats staying out of order.
  for id in settled.blocked { @record(id, :accepted) }
  @made_earlier += @made.values()
  @made.clear()
}

fn Parade.record(edit self, id: Id, verdict: Verdict?) {
  claim identical(self, Parade { ..old self, rulings: @rulings })
  claim verdict_on(@rulings, id) == verdict
  claim every ruling in old @rulings { ruling.group == id or @rulings.has(ruling) }
  claim if keeps_plan(old @rulings, id, verdict) {
    exceptions(@rulings) == exceptions(old @rulings)
  }

  @rulings.retain(ruling => ruling.group != id)
  proof exceptions_are_kept(old @rulings, id)
  if verdict is some(given) { @rulings.push(Ruling { group: id, verdict: given }) }
}

// A late entry has no printed place to go back to, so wherever it stands starts out accepted.
fn Parade.forget_ruling(edit self, id: Id) {
  @record(id, if @printed.group(id).is_late_entry { :accepted } else { none })
}

// A group has just been seen in a new place. A late entry isn't accepted there if it would march
// behind the closing group, unless it's that group's escort.
fn Parade.open_ruling(edit self, id: Id) {
  claim identical(self, Parade { ..old self, rulings: @rulings })

  @forget_ruling(id)
  if @printed.closer is none or not @printed.group(id).is_late_entry { return }
  if trailing_in(@printed, @settlement().lineup).has(id) { @record(id, none) }
}

// With no closing group to go ahead of, they'd be sent back to their places in the program.
fn Parade.accept_loose_entries(edit self) {
  claim identical(self, Parade { ..old self, rulings: @rulings })
  claim every id in @start { not is_loose(@printed, @start, @rulings, id) }

  for id in loose_entries(@printed, @start, @rulings) { @record(id, :accepted) }
}

// Puts a group at the tail of the street.
pub fn Parade.arrive(edit self, id: Id) {
  claim if @printed.has(id) and not (old @start).has(id) {
    @made.is_empty() and @start == (old self).street() + [id]
  } else {
    identical(self, old self)
  }

  claim identical(@printed, old @printed)

  if @start.has(id) or not @printed.has(id) { return }
  @catch_up()
  @start.push(id)
  @open_ruling(id)
}

pub fn Parade.arrive_rest(edit self) {
  claim @street() == (old self).street() + (old self).absent()

  missing = @absent()
  for at, id in missing {
    invariant identical(@printed, old @printed)
    invariant if at == 0 {
      identical(self, old self)
    } else {
      @made.is_empty() and @start == (old self).street() + missing[..at]
    }

    @arrive(id)
  }
}

pub fn Parade.leave(edit self, id: Id) {
  claim @street() == (old self).street().filter(other => other != id) and not @start.has(id)
  claim if @printed.closer == id {
    every other in @start { not is_loose(@printed, @start, @rulings, other) }
  }

  @catch_up()
  @start.retain(other => other != id)
  @record(id, none)
  followers = @start.filter(group => @rulings.has(Ruling { group, verdict: :sent(id) }))
  for follower in followers { @forget_ruling(follower) }
  if @printed.closer == id { @accept_loose_entries() }
}

// Corrects where a group was tapped in. Its ruling was about the old place, so that goes.
pub fn Parade.found_at(edit self, place: Move) {
  claim @street() == obeyed((old self).street(), place)

  if not @start.has(place.group) { return }
  @catch_up()
  @start = after_move(@start, place)
  @open_ruling(place.group)
}

// The same parade, with nobody on the street and nothing decided. What the runners have done of
// the slips that they hold is still done.
pub fn Parade.cleared(self, issued: [Numbered]) -> Parade {
  crossed_out = issued.filter(it => @has_ticked(it))
  Parade { ..self, start: [], rulings: [], made: Map(), made_earlier: [], crossed_out }
}

// A verdict of none reopens the question.
pub fn Parade.rule(edit self, id: Id, verdict: Verdict?) {
  // A decision moves nobody, however many moves have been ticked off.
  claim @street() == (old self).street()

  // It's recorded, unless it would move an immovable float or names a group that isn't there.
  claim if @start.has(id)
      and (verdict is none | some(:accepted) or not @printed.is_immovable(id))
      and (verdict is not some(:sent(some(leader))) or @start.has(leader)) {
    @verdict(id) == verdict
  } else {
    identical(self, old self)
  }

  // Ordering a proposed move, or reopening it, changes neither the plan nor the ticks.
  claim if keeps_plan(old @rulings, id, verdict) { identical(@made, old @made) }
  claim if (old self).settlement() returns settled {
    if keeps_plan(old @rulings, id, verdict) { @settlement() == settled }
  }

  if not @start.has(id) { return }
  if @printed.is_immovable(id) and verdict is some(:corrected | :sent(_)) { return }
  if verdict is some(:sent(some(leader))) and not @start.has(leader) { return }

  if not keeps_plan(@rulings, id, verdict) { @catch_up() }
  @record(id, verdict)
}

// Going between an open difference and a correction leaves the runners' slips as they are.
fn keeps_plan(given: [Ruling], id: Id, verdict: Verdict?) -> Bool {
  verdict is none | some(:corrected)
    and given.all(ruling => ruling.group != id or ruling.verdict is :corrected)
}

// What the plan would be after a ruling.
pub fn Parade.supposing(self, id: Id, verdict: Verdict?) -> Settlement {
  // A forecast is made from a plan in which the group really does stay.
  claim if @start.has(id) and verdict is some(:accepted) {
    every move in result.moves { move.group != id }
  }

  var changed = copy self
  changed.rule(id, verdict)
  changed.settlement()
}

// Each planned move's job.
pub fn Parade.jobs(self, settled: Settlement) -> List<Size> {
  claim are_joined(@start, settled.lineup, settled.moves, result)

  jobs_for(@start, settled.lineup, settled.moves)
}

// The groups that each job moves.
pub fn Parade.movers(self, settled: Settlement) -> List<List<Id>> {
  listed(@jobs(settled)).map(job => job.map(at => settled.moves[at].group))
}

// Whether this move is the next of its job.
pub fn Parade.can_tick(self, jobs: [Size], at: Size) -> Bool {
  require at < jobs.size
  claim result
    == (not @made.has(at) and every i in 0..at {
      if jobs[i] == jobs[at] { @made.has(i) }
    })

  not @made.has(at)
    and places_in(jobs).all(other => other >= at or jobs[other] != jobs[at] or @made.has(other))
}

// Whether this move has its job's last tick.
pub fn Parade.can_untick(self, jobs: [Size], at: Size) -> Bool {
  require at < jobs.size
  claim result
    == (@made.has(at) and every i in at + 1..jobs.size {
      if jobs[i] == jobs[at] { not @made.has(i) }
    })

  @made.has(at)
    and places_in(jobs).all(other => other <= at or jobs[other] != jobs[at] or not @made.has(other))
}

// Ticks off this slip, if it's still the next of a job. Another tab may have changed that.
pub fn Parade.tick_off(edit self, reported: Numbered) {
  // Nothing else changes, so neither do the jobs or who has them.
  claim identical(self, Parade { ..old self, made: @made })
  claim @settlement() == (old self).settlement()
  claim if (old self).settlement() returns settled
      and (old self).jobs(settled) returns jobs
      and slips_for(@start, settled.moves) returns all {
    every at in 0..jobs.size {
      @made.has(at)
        == ((old @made).has(at)
          or (all.find(reported.slip) == at and (old self).can_tick(jobs, at)))
    }
  }

  claim if (old self).settlement() returns settled and (old self).jobs(settled) returns jobs {
    if are_in_turn(old @made, jobs) { are_in_turn(@made, jobs) }
  }

  settled = @settlement()
  at = slips_for(@start, settled.moves).find(reported.slip) else return
  if not @can_tick(@jobs(settled), at) { return }
  @made[at] = Tick { number: reported.number, slip: reported.slip }
}

// Takes back this move's tick, if that's still the last of its job.
pub fn Parade.untick(edit self, move: Move) {
  claim identical(self, Parade { ..old self, made: @made })
  claim @settlement() == (old self).settlement()
  claim if (old self).settlement() returns settled and (old self).jobs(settled) returns jobs {
    every at in 0..jobs.size {
      @made.has(at)
        == ((old @made).has(at)
          and not (settled.moves.find(move) == at and (old self).can_untick(jobs, at)))
    }
  }

  claim if (old self).settlement() returns settled and (old self).jobs(settled) returns jobs {
    if are_in_turn(old @made, jobs) { are_in_turn(@made, jobs) }
  }

  settled = @settlement()
  at = settled.moves.find(move) else return
  if @can_untick(@jobs(settled), at) { @made.swap_remove(at) }
}

// In each job, the moves that are ticked off come first.
pub spec fn are_in_turn(made: Map<Size, Tick>, jobs: [Size]) -> Bool {
  every j in 0..jobs.size {
    every i in 0..j {
      if jobs[i] == jobs[j] and made.has(j) { made.has(i) }
    }
  }
}

// The numbers of all that has been ticked off under any plan, or crossed out.
pub fn Parade.ticked_numbers(self) -> List<Int> {
  claim every _, tick in @made { result.has(tick.number) }
  claim every it: Numbered {
    if @has_ticked(it) { result.has(it.number) }
  }

  @crossed_out.map(it => it.number) + (@made_earlier + @made.values()).map(tick => tick.number)
}

pub fn Parade.has_ticked(self, numbered: Numbered) -> Bool {
  wanted = Tick { number: numbered.number, slip: numbered.slip }
  @crossed_out.has(numbered) or @made_earlier.has(wanted) or @made.any((_, tick) => tick == wanted)
}

// A late entry is only added because it has turned up, so it goes on the street too.
pub fn Parade.add_group(
  edit self,
  name: Str,
  role: Role,
  note: Str,
  is_late_entry: Bool,
) -> ignorable Id {
  tested claim @street().filter(id => (old self).printed.has(id)) == (old self).street()

  id = @printed.add(name, role, note: note, is_late_entry: is_late_entry, above: @retired_id)
  if is_late_entry { @arrive(id) }
  id
}

pub fn Parade.remove_group(edit self, id: Id) {
  claim @street() == (old self).street().filter(other => other != id)

  @leave(id)
  @retired_id = max(@retired_id, id)
  @printed.remove(id)
}

// For when this parade takes the other's place, as it does on Undo.
pub fn Parade.retire_ids_of(edit self, other: Parade) {
  @retired_id = max(@retired_id, max(other.retired_id, other.printed.ids().max() else 0))
}

pub fn Parade.reorder_program(edit self, move: Move) {
  claim @street() == (old self).street()

  @catch_up()
  @printed.reorder(move)
}

pub fn Parade.set_title(edit self, title: Str) {
  claim @street() == (old self).street()

  @printed.title = title
}

// Gives a printed group the mark that says it closes the parade, or takes the mark from it.
pub fn Parade.mark(edit self, id: Id, closes: Bool) {
  // Setting or removing the mark moves nobody, however many moves have been ticked off.
  claim @street() == (old self).street()

  claim if @printed.has(id) and not @printed.group(id).is_late_entry {
    (@printed.closer == id) == closes
  }

  // No late entry is left loose by a group that loses the mark.
  claim if old @printed.closer is some(closer) and @printed.closer != closer {
    every other in @start { not is_loose(@printed, @start, @rulings, other) }
  }

  if not @printed.has(id) or @printed.group(id).is_late_entry { return }
  if closes == (@printed.closer == id) { return }
  @catch_up()
  if @printed.closer is not none { @accept_loose_entries() }
  @printed.closer = if closes { id } else { none }
}

// Mending a name or a note makes no new plan, since that could differ from the slips that are out.
pub fn Parade.reword_group(edit self, id: Id, name: Str, note: Str) {
  tested claim @settlement() == (old self).settlement() and @street() == (old self).street()

  @printed.reword(id, name, note)
}

pub fn Parade.update_group(edit self, group: Group) {
  claim @street() == (old self).street()

  @catch_up()
  @printed.update(group)

  // A float that has broken down can't carry out the order that it was given.
  if @start.has(group.id)
      and @printed.is_immovable(group.id)
      and not is_accepted(@rulings, group.id) {
    @forget_ruling(group.id)
  }
}

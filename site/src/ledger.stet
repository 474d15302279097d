// What has been handed out for one parade, and how the present plan compares with it. Nothing
// that's in other people's hands can be taken back, so this is kept apart from the parade, and from
// Undo.
import json { Json }
import ./announcements { Announcement, announcement_for }
import ./crew { Runner, RunnerId, first_runner }
import ./lots { Card, Issued, Lot, Standing }
import ./moves { Id, Move, followed, has_no_repeats, places_in }
import ./parade { Parade, are_in_turn, could_follow, jobs_can_interleave }
import ./plan { moves_differ }
import ./program { Program }
import ./settle { Settlement }
import ./sharing { Sharing }
import ./slips { Numbered, Slip, slips_for }

part good_sheets
part older/ledger
part proofs/ledger

pub data Meaning { slip: Slip, runner: RunnerId }

// What a sheet called its runner, and the moves that were still to be made on it.
pub data Sheet { name: Text, slips: List<Issued> }

pub type Ledger {
  // The move that each number was handed out for, on any sheet, and who got it.
  pub readonly meanings: Map<Int, Meaning> = Map(),
  // Each runner's last sheet.
  pub readonly sheets: Map<RunnerId, Sheet> = Map(),
  // Who has each job.
  pub sharing: Sharing = Sharing(),
  // The announcer's last list.
  pub readonly list: Announcement? = none,
}
  claim every runner, sheet in @sheets {
    every issued in sheet.slips {
      @meanings.get(issued.numbered.number) == Meaning { slip: issued.numbered.slip, runner }
    }
  }

pub Meaning is Json
pub Sheet is Json

// The line that saves a Ledger is in older/ledger.stet, beside the formats that it has to read.

pub fn Ledger.new() -> Ledger { Ledger {} }

// The slips that the runners hold.
pub fn Ledger.held(self) -> List<Numbered> {
  @sheets.values().flat_map(sheet => sheet.slips.map(issued => issued.numbered))
}

pub fn Ledger.highest_runner(self) -> RunnerId {
  (@sheets.keys() + @sharing.runners()).max() else 0
}

// Whether this card has a number that another runner was given, as a move that he has made may.
pub fn Ledger.is_anothers(self, card: Card) -> Bool {
  card.number() is some(number) and @meanings.get(number) is some(it) and it.runner != card.runner
}

// A sheet has each of its runner's jobs whole, whatever is ticked off, unless others have done it
// all.
pub fn Ledger.is_all_anothers(self, job: [Card]) -> Bool { job.all(card => @is_anothers(card)) }

// A card for each of the plan's moves, in its order.
pub fn Ledger.cards(self, morning: Parade, settled: Settlement) -> List<Card> {
  claim result.map(card => card.slip.move) == settled.moves
  claim if slips_for(morning.start, settled.moves) returns all {
    result.map(card => card.slip) == all
  }

  claim if morning.jobs(settled) returns jobs { result.map(card => card.job) == jobs }
  claim every at, card in result { (card.standing is :made(_)) == morning.made.has(at) }

  // Each job belongs whole to one runner, who hasn't been removed.
  claim every card in result {
    morning.crew.has(card.runner)
      and every other in result { other.job != card.job or other.runner == card.runner }
  }

  // A number that was handed out never names a different move, or goes to a second runner.
  claim every card in result { @is_fair_to(morning, card) }
  claim every j, card in result {
    every i, other in result {
      if i != j and card.standing is :new(number) { other.number() != number }
    }
  }

  claim @has_in_order(morning, result)

  all = slips_for(morning.start, settled.moves)
  jobs = morning.jobs(settled)
  runners = @sharing.runners_for(morning.crew, morning.movers(settled))
  held = runners.map(runner => @unticked(morning, runner))
  found = places_in(all).map(at => held[jobs[at]].find_where(it => it.numbered.slip == all[at]))
  is_kept = match_up(morning, jobs, found)
  fresh = places_in(all)
    .filter(at => not morning.made.has(at) and not is_kept[at])
    .sorted_by(at => jobs[at])
  numbers = lowest_unused(@meanings.keys() + morning.ticked_numbers(), fresh.size)
  places_in(all).map(at => {
    standing: Standing = if morning.made.get(at) is some(tick) {
      is_lost = @meanings.get(tick.number) is some(meaning) and meaning.slip != all[at]
      :made(if is_lost { none } else { tick.number })
    } else if is_kept[at] and found[at] is some(place) {
      :kept(held[jobs[at]][place].numbered.number)
    } else {
      :new(numbers[fresh.find(at) else panic("it's neither made nor kept")])
    }

    can_toggle = morning.can_tick(jobs, at) or morning.can_untick(jobs, at)
    Card { job: jobs[at], runner: runners[jobs[at]], slip: all[at], standing, can_toggle }
  })
}

pub spec fn Ledger.is_fair_to(self, morning: Parade, card: Card) -> Bool {
  match card.standing {
    :kept(number) => @meanings.get(number) == Meaning { slip: card.slip, runner: card.runner }
    :new(number) =>
      not @meanings.has(number) and not morning.has_ticked(Numbered { number, slip: card.slip })
    :made(some(number)) => not @meanings.has(number) or @meanings[number].slip == card.slip
    :made(none) => true
  }
}

// Each move that keeps its number is an unticked slip on its runner's last sheet, and comes after
// the others that are left of its job.
pub spec fn Ledger.has_in_order(self, morning: Parade, cards: [Card]) -> Bool {
  every j, card in cards {
    if card.standing is :kept(number) {
      held = @held_by(morning, card.runner)
      held.find_where(it => it.numbered.slip == card.slip) is some(place)
        and held[place].numbered.number == number
        and every i in 0..j {
          if cards[i].job == card.job and cards[i].standing is not :made(_) {
            held.find_where(it => it.numbered.slip == cards[i].slip) is some(earlier)
              and earlier < place
          }
        }
    }
  }
}

// The unticked slips on a runner's last sheet.
pub spec fn Ledger.held_by(self, morning: Parade, runner: RunnerId) -> [Issued] {
  sheet = @sheets.get(runner) else return []
  sheet.slips.filter(issued => not morning.has_ticked(issued.numbered))
}

// Each runner's lot, and then those of the removed runners who have had a sheet.
pub fn Ledger.lots(self, morning: Parade, settled: Settlement) -> List<Lot> {
  @lots_from(morning, @cards(morning, settled))
}

fn Ledger.lots_from(self, morning: Parade, cards: [Card]) -> List<Lot> {
  claim every lot in result { @is_lot_of(morning, cards, lot) }
  claim every lot in result {
    lot.is_renumbered != @has_present_numbers(morning, lot.runner.id)
  }

  // No runner is left out who has a job or a void slip.
  claim every runner: RunnerId {
    if morning.crew.has(runner) or not @held_by(morning, runner).is_empty() {
      any lot in result { lot.runner.id == runner }
    }
  }

  var found = morning.crew.runners.map(runner => @lot(morning, cards, runner))
  for id, sheet in @sheets {
    invariant every runner: RunnerId {
      if morning.crew.has(runner)
          or not (_rest.has(runner) or @held_by(morning, runner).is_empty()) {
        any lot in found { lot.runner.id == runner }
      }
    }

    if morning.crew.has(id) { continue }
    name = morning.crew.removed.first_where(it => it.id == id)?.name else sheet.name
    found.push(@lot(morning, cards, Runner { id, name }))
  }

  found
}

// The lot has just its runner's cards, and his unticked slips that none of those keeps are void.
pub spec fn Ledger.is_lot_of(self, morning: Parade, cards: [Card], lot: Lot) -> Bool {
  (every card in lot.cards { cards.has(card) and card.runner == lot.runner.id })
    and (every card in cards { card.runner != lot.runner.id or lot.cards.has(card) })
    and (every issued in lot.void { @held_by(morning, lot.runner.id).has(issued) })
    and every issued in @held_by(morning, lot.runner.id) {
      lot.void.has(issued)
        != any card in lot.cards { card.standing == :kept(issued.numbered.number) }
    }
}

// Each number that's on one of his unticked slips is its group's now, unless that was deleted.
pub spec fn Ledger.has_present_numbers(self, morning: Parade, runner: RunnerId) -> Bool {
  every issued in @held_by(morning, runner) {
    every id, number in issued.group_numbers {
      if morning.printed.has(id) { morning.printed.number(id) == number }
    }
  }
}

fn Ledger.lot(self, morning: Parade, cards: [Card], runner: Runner) -> Lot {
  claim result.runner == runner and @is_lot_of(morning, cards, result)
  claim result.is_renumbered != @has_present_numbers(morning, runner.id)

  his = cards.filter(card => card.runner == runner.id)
  held = @unticked(morning, runner.id)
  void = held.filter(issued => {
    not his.any(card => card.standing == :kept(issued.numbered.number))
  })

  is_renumbered = held.any(issued => morning.printed.has_renumbered(issued.group_numbers))
  Lot { runner, cards: his.sorted_by(card => card.job), void, is_renumbered }
}

// He has crossed out the others. If one of those is needed again, it's a new move.
fn Ledger.unticked(self, morning: Parade, runner: RunnerId) -> List<Issued> {
  claim result == @held_by(morning, runner)

  sheet = @sheets.get(runner) else return []
  sheet.slips.filter(issued => not morning.has_ticked(issued.numbered))
}

// Says which moves keep their numbers. `found` has each one's place on the sheet, if it's there.
fn match_up(morning: Parade, jobs: [Size], found: [Int?]) -> List<Bool> {
  require jobs.size == found.size
  claim result.size == found.size and is_matched(morning, jobs, found, result)

  var is_kept = List<Bool>()
  for at, place in found {
    invariant is_kept.size == at and is_matched(morning, jobs, found, is_kept)

    earlier = places_in(is_kept).filter(it => jobs[it] == jobs[at] and not morning.made.has(it))
    is_kept.push(
      not morning.made.has(at)
        and place is some(here)
        and earlier.all(it => is_kept[it] and found[it] is some(there) and there < here)
    )
  }

  is_kept
}

spec fn is_matched(morning: Parade, jobs: [Size], found: [Int?], is_kept: [Bool]) -> Bool {
  is_kept.size <= found.size <= jobs.size and every j in 0..is_kept.size {
    if is_kept[j] {
      found[j] is some(here) and every i in 0..j {
        if jobs[i] == jobs[j] and not morning.made.has(i) {
          found[i] is some(there) and there < here
        }
      }
    }
  }
}

fn lowest_unused(used: [Int], count: Size) -> List<Int> {
  claim result.size == count
    and has_no_repeats(result)
    and every number in result { not used.has(number) }

  taken = Set.of(used)
  var numbers = List<Int>(), next = 1
  while numbers.size < count {
    invariant every number in numbers { number < next and not used.has(number) }

    if not taken.has(next) { numbers.push(next) }
    next += 1
  }

  numbers
}

// The lots that the runners' notice names.
pub fn Ledger.outdated(self, lots: [Lot]) -> List<Lot> {
  claim if result.is_empty() and not @sheets.is_empty() {
    every lot in lots {
      not lot.is_renumbered
        and lot.void.is_empty()
        and every card in lot.cards { card.standing is not :new(_) }
    }
  }

  if @sheets.is_empty() { [] } else { lots.filter(lot => lot.has_news()) }
}

pub fn Ledger.hand_out_sheet(
  edit self,
  morning: Parade,
  settled: Settlement,
  runner: RunnerId,
  is_on_paper: Bool = false,
) {
  // His sheet is what the page showed, and nobody else's changes.
  claim if (old self).lots(morning, settled) returns shown
      and shown.first_where(it => it.runner.id == runner) is some(lot)
      and lot.left() returns left {
    @sheets.get(runner) is some(sheet) and sheet.slips.map(issued => issued.numbered) == left
  }

  claim every other: RunnerId {
    other == runner or @sheets.get(other) == (old @sheets).get(other)
  }

  // No number changes its move or its runner.
  claim every number, meaning in old @meanings { @meanings.get(number) == meaning }

  cards = @cards(morning, settled)
  lot = @lots_from(morning, cards).first_where(it => it.runner.id == runner) else return
  prove every card in lot.cards { cards.has(card) and @is_fair_to(morning, card) }
  @sharing.fix(morning.crew, morning.movers(settled))
  on_sheet = lot.jobs().filter(job => not @is_all_anothers(job)).flat_map(job => job)
  @sharing.note_sheet(runner, on_sheet.map(card => card.slip.move.group))

  // A printed sheet shows the ticked moves too, struck through.
  for at, card in lot.cards {
    invariant identical(@sheets, old @sheets)
    invariant every number, meaning in old @meanings { @meanings.get(number) == meaning }
    invariant every i, it in lot.cards {
      if it.standing is :new(number) {
        if i < at {
          @meanings.get(number) == Meaning { slip: it.slip, runner }
        } else {
          not @meanings.has(number) or @meanings.get(number) == Meaning { slip: it.slip, runner }
        }
      }
    }

    number = card.number() else continue
    if not @meanings.has(number) { @meanings[number] = Meaning { slip: card.slip, runner } }
  }

  prove every card in lot.cards {
    if card.to_make() is some(it) {
      @meanings.get(it.number) == Meaning { slip: it.slip, runner }
    }
  }

  left = lot.left()
  prove every it in left {
    @meanings.get(it.number) == Meaning { slip: it.slip, runner }
  }

  slips = left.map(numbered => {
    Issued {
      numbered,
      label: morning.printed.label(numbered.slip.move.group),
      group_numbers: morning.printed.numbers(
        numbered.slip.groups_named(morning.printed, is_on_paper)
      ),
    }
  })

  @sheets[runner] = Sheet { name: lot.runner.name, slips }
}

pub fn Ledger.is_list_outdated(self, morning: Parade, settled: Settlement) -> Bool {
  // While no notice shows, each number on the last list is its group's now.
  claim if not result and @list is some(held) {
    every id, number in held.group_numbers { morning.printed.number(id) == number }
  }

  @list is some(held) and held != announcement_for(morning, settled)
}

pub fn Ledger.hand_out_list(edit self, morning: Parade, settled: Settlement) {
  claim identical(self, Ledger { ..old self, list: @list })

  // It records the number of every printed group, present or absent.
  claim @list is some(held) and every id in settled.lineup + morning.absent() {
    if morning.printed.has(id) { held.group_numbers.get(id) == morning.printed.number(id) }
  }

  @list = announcement_for(morning, settled)
}

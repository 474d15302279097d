// What has been handed out for one parade, and how the present plan compares with it. Nothing
// that's in other people's hands can be taken back, so this is kept apart from the parade, and from
// Undo.
import json { Json }
import ./announcements { Announcement, announcement_for }
import ./crew { Runner, RunnerId, first_runner }
import ./lots { Card, Issued, Lot, Standing }
import ./moves { Id, places_in }
import ./parade { Parade }
import ./settle { Settlement }
import ./sharing { Sharing }
import ./slips { Numbered, Slip, slips_for }

pub data Meaning { slip: Slip, runner: RunnerId }

// What a sheet called its runner, and the moves that were still to be made on it.
pub data Sheet { name: Text, slips: List<Issued> }

pub type Ledger {
  // The move that each number was handed out for, on any sheet, and who got it.
  pub readonly meanings: Map<Int, Meaning> = Map(),
  // Each runner's last sheet.
  pub readonly sheets: Map<RunnerId, Sheet> = Map(),
  sharing: Sharing = Sharing(),
  // The announcer's last list.
  pub readonly list: Announcement? = none,
}
  claim every runner, sheet in @sheets {
    every issued in sheet.slips {
      @meanings.get(issued.numbered.number) == Meaning { slip: issued.numbered.slip, runner }
    }
  }

pub Meaning is Json
pub Sheet is Json

pub Ledger is Json {
  is_saved = true
  version = 2

  fn upgrade(take old: LedgerV1) -> Ledger {
    var meanings = Map<Int, Meaning>(), sheets = Map<RunnerId, Sheet>(), sharing = Sharing()
    for number, slip in old.meanings {
      invariant every known, it in old.meanings {
        _rest.has(known) or meanings.get(known) == Meaning { slip: it, runner: first_runner }
      }

      meanings[number] = Meaning { slip, runner: first_runner }
    }

    if old.sheet is some(slips) {
      sheets[first_runner] = Sheet { name: "Runner 1", slips }
      sharing.note_sheet(first_runner, slips.map(issued => issued.numbered.slip.move.group))
    }

    Ledger { meanings, sheets, sharing, list: old.list }
  }
}

// A ledger as it was saved while the runners shared one sheet.
type LedgerV1 {
  meanings: Map<Int, Slip> = Map(),
  sheet: List<Issued>? = none,
  list: Announcement? = none,
}
  claim if @sheet is some(held) {
    every issued in held {
      @meanings.get(issued.numbered.number) == issued.numbered.slip
    }
  }

pub LedgerV1 is Json

pub fn Ledger.new() -> Ledger { Ledger {} }

// The slips that the runners hold.
pub fn Ledger.held(self) -> List<Numbered> {
  @sheets.values().flat_map(sheet => sheet.slips.map(issued => issued.numbered))
}

pub fn Ledger.highest_runner(self) -> RunnerId {
  (@sheets.keys() + @sharing.runners()).max() else 0
}

// Whether this card has a number that another runner was given, as a move that he has made may.
pub fn Ledger.is_anothers(self, card: Card) -> Bool {
  card.number() is some(number) and @meanings.get(number) is some(it) and it.runner != card.runner
}

// A card for each of the plan's moves, in its order.
pub fn Ledger.cards(self, morning: Parade, settled: Settlement) -> List<Card> {
  all = slips_for(morning.start, settled.moves)
  jobs = morning.jobs(settled)
  runners = @sharing.runners_for(morning.crew, morning.movers(settled))
  held = runners.map(runner => @unticked(morning, runner))
  found = places_in(all).map(at => held[jobs[at]].find_where(it => it.numbered.slip == all[at]))
  is_kept = match_up(morning, jobs, found)
  fresh = places_in(all)
    .filter(at => not morning.made.has(at) and not is_kept[at])
    .sorted_by(at => jobs[at])
  numbers = lowest_unused(@meanings.keys() + morning.ticks().map(tick => tick.number), fresh.size)
  places_in(all).map(at => {
    standing: Standing = if morning.made.get(at) is some(tick) {
      is_lost = @meanings.get(tick.number) is some(meaning) and meaning.slip != all[at]
      :made(if is_lost { none } else { tick.number })
    } else if is_kept[at] and found[at] is some(place) {
      :kept(held[jobs[at]][place].numbered.number)
    } else {
      :new(numbers[fresh.find(at) else panic("it's neither made nor kept")])
    }

    can_toggle = morning.can_tick(jobs, at) or morning.can_untick(jobs, at)
    Card { job: jobs[at], runner: runners[jobs[at]], slip: all[at], standing, can_toggle }
  })
}

// Each runner's lot, and then those of the removed runners who have void slips.
pub fn Ledger.lots(self, morning: Parade, settled: Settlement) -> List<Lot> {
  cards = @cards(morning, settled)
  removed = @sheets.keys().filter(id => not morning.crew.has(id)).map(id => {
    Runner {
      id,
      name: morning.crew.removed.first_where(it => it.id == id)?.name else @sheets[id].name,
    }
  })

  morning.crew.runners.map(runner => @lot(morning, cards, runner))
    + removed.map(runner => @lot(morning, cards, runner)).filter(lot => not lot.void.is_empty())
}

fn Ledger.lot(self, morning: Parade, cards: [Card], runner: Runner) -> Lot {
  his = cards.filter(card => card.runner == runner.id)
  void = @unticked(morning, runner.id).filter(issued => {
    not his.any(card => card.standing == :kept(issued.numbered.number))
  })

  Lot { runner, cards: his.sorted_by(card => card.job), void }
}

// He has crossed out the others. If one of those is needed again, it's a new move.
fn Ledger.unticked(self, morning: Parade, runner: RunnerId) -> List<Issued> {
  sheet = @sheets.get(runner) else return []
  sheet.slips.filter(issued => not morning.has_ticked(issued.numbered))
}

// Says which moves keep their numbers. `found` has each one's place on the sheet, if it's there.
fn match_up(morning: Parade, jobs: [Size], found: [Int?]) -> List<Bool> {
  var is_kept = List<Bool>()
  for at, place in found {
    earlier = places_in(is_kept).filter(it => jobs[it] == jobs[at] and not morning.made.has(it))
    is_kept.push(
      not morning.made.has(at)
        and place is some(here)
        and earlier.all(it => is_kept[it] and found[it] is some(there) and there < here)
    )
  }

  is_kept
}

fn lowest_unused(used: [Int], count: Size) -> List<Int> {
  taken = Set.of(used)
  var numbers = List<Int>(), next = 1
  while numbers.size < count {
    if not taken.has(next) { numbers.push(next) }
    next += 1
  }

  numbers
}

// The lots that the runners' notice names.
pub fn Ledger.outdated(self, lots: [Lot]) -> List<Lot> {
  if @sheets.is_empty() { [] } else { lots.filter(lot => lot.has_news()) }
}

pub fn Ledger.fix_sharing(edit self, morning: Parade, settled: Settlement) {
  @sharing.fix(morning.crew, morning.movers(settled))
}

// Gives a runner the job that moves this group. Call `fix_sharing` first.
pub fn Ledger.give(self, edit morning: Parade, group: Id, runner: RunnerId) {
  jobs = morning.movers(morning.settlement())
  @sharing.give(edit morning.crew, jobs, group, runner)
}

pub fn Ledger.hand_out_sheet(edit self, morning: Parade, settled: Settlement, runner: RunnerId) {
  lot = @lots(morning, settled).first_where(it => it.runner.id == runner) else return
  @fix_sharing(morning, settled)
  @sharing.note_sheet(runner, lot.left().map(it => it.slip.move.group))

  // A printed sheet shows the ticked moves too, struck through.
  for card in lot.cards {
    number = card.number() else continue
    if not @meanings.has(number) { @meanings[number] = Meaning { slip: card.slip, runner } }
  }

  slips = lot.left().map(numbered => {
    Issued { numbered, label: morning.printed.label(numbered.slip.move.group) }
  })

  @sheets[runner] = Sheet { name: lot.runner.name, slips }
}

pub fn Ledger.is_list_outdated(self, morning: Parade, settled: Settlement) -> Bool {
  @list is some(held) and held != announcement_for(morning, settled)
}

pub fn Ledger.hand_out_list(edit self, morning: Parade, settled: Settlement) {
  claim identical(self, Ledger { ..old self, list: @list })

  @list = announcement_for(morning, settled)
}

// The record of what has been handed out for one parade, and the code that adds to it. Nothing
// that's in other people's hands can be taken back, so this is kept apart from the parade, and from
// Undo.
import json { Json }
import ./announcements { Announcement, announcement_for }
import ./crew { RunnerId, first_runner }
import ./lots { lots_for, lots_from }
import ./moves { Id }
import ./numbering { Card, cards_for, is_fair_to }
import ./parade { Parade }
import ./program { Program }
import ./settle { Settlement }
import ./sharing { Sharing }
import ./slips { Numbered, Slip }

part older/ledger

pub data Meaning { slip: Slip, runner: RunnerId }

// A slip on a sheet.
pub data Issued {
  numbered: Numbered,
  // What the sheet called its group, which may have been deleted since.
  label: Text,
  // The number that it gave for each printed group that it names.
  group_numbers: Map<Id, Int> = Map(),
}

// What a sheet called its runner, and the moves that were still to be made on it.
pub data Sheet { name: Text, slips: List<Issued> }

pub type Ledger {
  // The move that each number was handed out for, on any sheet, and who got it.
  pub readonly meanings: Map<Int, Meaning> = Map(),
  // Each runner's last sheet.
  pub readonly sheets: Map<RunnerId, Sheet> = Map(),
  // Who has each job.
  pub sharing: Sharing = Sharing(),
  // The announcer's last list.
  pub readonly list: Announcement? = none,
}
  claim every runner, sheet in @sheets {
    every issued in sheet.slips {
      @meanings.get(issued.numbered.number) == Meaning { slip: issued.numbered.slip, runner }
    }
  }

pub Meaning is Json
pub Issued is Json
pub Sheet is Json

// The line that saves a Ledger is in older/ledger.stet, beside the formats that it has to read.

pub fn Ledger.new() -> Ledger { Ledger {} }

// The slips on the runners' last sheets, whether or not they're ticked off.
pub fn Ledger.issued_slips(self) -> List<Numbered> {
  @sheets.values().flat_map(sheet => sheet.slips.map(issued => issued.numbered))
}

pub fn Ledger.highest_runner(self) -> RunnerId {
  (@sheets.keys() + @sharing.runners()).max() else 0
}

// Whether this card has a number that another runner was given, as a move that he has made may.
pub fn Ledger.is_anothers(self, card: Card) -> Bool {
  card.number() is some(number) and @meanings.get(number) is some(it) and it.runner != card.runner
}

// A sheet has each of its runner's jobs whole, whatever is ticked off, unless others have done it
// all.
pub fn Ledger.is_all_anothers(self, job: [Card]) -> Bool { job.all(card => @is_anothers(card)) }

// The unticked slips on a runner's last sheet.
pub spec fn Ledger.outstanding(self, morning: Parade, runner: RunnerId) -> [Issued] {
  sheet = @sheets.get(runner) else return []
  sheet.slips.filter(issued => not morning.has_ticked(issued.numbered))
}

// He has crossed out the others. If one of those is needed again, it's a new move.
pub fn Ledger.unticked(self, morning: Parade, runner: RunnerId) -> List<Issued> {
  claim result == @outstanding(morning, runner)

  sheet = @sheets.get(runner) else return []
  sheet.slips.filter(issued => not morning.has_ticked(issued.numbered))
}

pub fn Ledger.hand_out_sheet(
  edit self,
  morning: Parade,
  settled: Settlement,
  runner: RunnerId,
  is_on_paper: Bool = false,
) {
  // His sheet is what the page showed, and nobody else's changes.
  claim if lots_for(old self, morning, settled) returns shown
      and shown.first_where(it => it.runner.id == runner) is some(lot)
      and lot.left() returns left {
    @sheets.get(runner) is some(sheet) and sheet.slips.map(issued => issued.numbered) == left
  }

  claim every other: RunnerId {
    other == runner or @sheets.get(other) == (old @sheets).get(other)
  }

  // No number changes its move or its runner.
  claim every number, meaning in old @meanings { @meanings.get(number) == meaning }

  cards = cards_for(self, morning, settled)
  lot = lots_from(self, morning, cards).first_where(it => it.runner.id == runner) else return
  prove every card in lot.cards { cards.has(card) and is_fair_to(self, morning, card) }
  @sharing.fix(morning.crew, morning.movers(settled))
  on_sheet = lot.jobs().filter(job => not @is_all_anothers(job)).flat_map(job => job)
  @sharing.note_sheet(runner, on_sheet.map(card => card.slip.move.group))

  // A printed sheet shows the ticked moves too, struck through.
  for at, card in lot.cards {
    invariant identical(@sheets, old @sheets)
    invariant every number, meaning in old @meanings { @meanings.get(number) == meaning }
    invariant every i, it in lot.cards {
      if it.standing is :new(number) {
        if i < at {
          @meanings.get(number) == Meaning { slip: it.slip, runner }
        } else {
          not @meanings.has(number) or @meanings.get(number) == Meaning { slip: it.slip, runner }
        }
      }
    }

    number = card.number() else continue
    if not @meanings.has(number) { @meanings[number] = Meaning { slip: card.slip, runner } }
  }

  prove every card in lot.cards {
    if card.to_make() is some(it) {
      @meanings.get(it.number) == Meaning { slip: it.slip, runner }
    }
  }

  left = lot.left()
  prove every it in left {
    @meanings.get(it.number) == Meaning { slip: it.slip, runner }
  }

  slips = left.map(numbered => {
    Issued {
      numbered,
      label: morning.printed.label(numbered.slip.move.group),
      group_numbers: morning.printed.numbers(
        numbered.slip.groups_named(morning.printed, is_on_paper)
      ),
    }
  })

  @sheets[runner] = Sheet { name: lot.runner.name, slips }
}

pub fn Ledger.hand_out_list(edit self, morning: Parade, settled: Settlement) {
  claim identical(self, Ledger { ..old self, list: @list })

  // It records the number of every printed group, present or absent.
  claim @list is some(list) and every id in settled.lineup + morning.absent() {
    if morning.printed.has(id) { list.group_numbers.get(id) == morning.printed.number(id) }
  }

  @list = announcement_for(morning, settled)
}

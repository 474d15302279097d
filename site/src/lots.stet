// The moves as one runner gets them: his jobs, with their numbers, and his void slips.
import ./crew { Runner, RunnerId }
import ./ledger { Issued, Ledger }
import ./numbering { Card, cards_for }
import ./parade { Parade }
import ./settle { Settlement }
import ./slips { Numbered }

pub data Lot {
  runner: Runner,
  // They're in listed order, so each job's are together.
  cards: List<Card>,
  void: List<Issued>,
  // An unticked slip on his last sheet gives a number that has changed.
  is_renumbered: Bool,
}

// Each runner's lot, and then those of the removed runners who have had a sheet.
pub fn lots_for(ledger: Ledger, morning: Parade, settled: Settlement) -> List<Lot> {
  lots_from(ledger, morning, cards_for(ledger, morning, settled))
}

pub fn lots_from(ledger: Ledger, morning: Parade, cards: [Card]) -> List<Lot> {
  claim every lot in result { is_lot_of(ledger, morning, cards, lot) }
  claim every lot in result {
    lot.is_renumbered != has_present_numbers(ledger, morning, lot.runner.id)
  }

  // No runner is left out who has a job or a void slip.
  claim every runner: RunnerId {
    if morning.crew.has(runner) or not ledger.outstanding(morning, runner).is_empty() {
      any lot in result { lot.runner.id == runner }
    }
  }

  var found = morning.crew.runners.map(runner => lot_for(ledger, morning, cards, runner))
  for id, sheet in ledger.sheets {
    invariant every runner: RunnerId {
      if morning.crew.has(runner)
          or not (_rest.has(runner) or ledger.outstanding(morning, runner).is_empty()) {
        any lot in found { lot.runner.id == runner }
      }
    }

    if morning.crew.has(id) { continue }
    name = morning.crew.removed.first_where(it => it.id == id)?.name else sheet.name
    found.push(lot_for(ledger, morning, cards, Runner { id, name }))
  }

  found
}

// The lot has just its runner's cards, and his unticked slips that none of those keeps are void.
pub spec fn is_lot_of(ledger: Ledger, morning: Parade, cards: [Card], lot: Lot) -> Bool {
  (every card in lot.cards { cards.has(card) and card.runner == lot.runner.id })
    and (every card in cards { card.runner != lot.runner.id or lot.cards.has(card) })
    and (every issued in lot.void { ledger.outstanding(morning, lot.runner.id).has(issued) })
    and every issued in ledger.outstanding(morning, lot.runner.id) {
      lot.void.has(issued)
        != any card in lot.cards { card.standing == :kept(issued.numbered.number) }
    }
}

// Each number that's on one of his unticked slips is its group's now, unless that was deleted.
pub spec fn has_present_numbers(ledger: Ledger, morning: Parade, runner: RunnerId) -> Bool {
  every issued in ledger.outstanding(morning, runner) {
    every id, number in issued.group_numbers {
      if morning.printed.has(id) { morning.printed.number(id) == number }
    }
  }
}

fn lot_for(ledger: Ledger, morning: Parade, cards: [Card], runner: Runner) -> Lot {
  claim result.runner == runner and is_lot_of(ledger, morning, cards, result)
  claim result.is_renumbered != has_present_numbers(ledger, morning, runner.id)

  his = cards.filter(card => card.runner == runner.id)
  unticked = ledger.unticked(morning, runner.id)
  void = unticked.filter(issued => {
    not his.any(card => card.standing == :kept(issued.numbered.number))
  })

  is_renumbered = unticked.any(issued => morning.printed.has_renumbered(issued.group_numbers))
  Lot { runner, cards: his.sorted_by(card => card.job), void, is_renumbered }
}

pub fn Lot.jobs(self) -> List<List<Card>> { @cards.group_by(card => card.job).values() }

pub fn Lot.left(self) -> List<Numbered> {
  claim every it in result {
    any card in @cards { card.to_make() == it }
  }

  claim every card in @cards {
    if card.to_make() is some(it) { result.has(it) }
  }

  @cards.filter_map(card => card.to_make())
}

pub fn Lot.needs_sheet(self) -> Bool { not (@left().is_empty() and @void.is_empty()) }

pub fn Lot.has_news(self) -> Bool {
  @is_renumbered or not @void.is_empty() or @cards.any(card => card.standing is :new(_))
}

// A sentence that names the void slips, if there are any.
pub fn Lot.void_warning(self) -> Text? {
  if @void.is_empty() { return none }
  named = @void.map(issued => "Move {issued.numbered.number} ({issued.label})")
  "Void, and not to be made: {named.join(", ")}."
}

// The same for the new moves.
pub fn Lot.new_warning(self) -> Text? {
  named =
    @cards.filter_map(card => if card.standing is :new(number) { "Move {number}" } else { none })
  if named.is_empty() { none } else { "New: {named.join(", ")}." }
}

// This lot as its runner's next sheet has it, if his earlier ones have `named` these void slips.
pub fn Lot.repeating(self, named: [Issued]) -> Lot {
  claim result.runner == @runner and result.cards == @cards

  // No void slip is dropped or made up.
  claim every issued in named + @void {
    any it in result.void { it.numbered.number == issued.numbered.number }
  }

  claim every issued in result.void { named.has(issued) or @void.has(issued) }

  // Each is named once, in order of number.
  claim every j in 0..result.void.size {
    every i in 0..j {
      result.void[i].numbered.number < result.void[j].numbered.number
    }
  }

  var void = List<Issued>()
  for issued in named + @void {
    invariant every j in 0..void.size {
      every i in 0..j { void[i].numbered.number != void[j].numbered.number }
    }

    if not void.any(it => it.numbered.number == issued.numbered.number) { void.push(issued) }
  }

  Lot { ..self, void: void.sorted_by(issued => issued.numbered.number) }
}

// With nothing new and nothing void, the cards that are left and the unticked slips pair off.
part of outdated

proof fn no_news_is_complete(ledger: Ledger, morning: Parade, cards: [Card], all: [Lot]) {
  require every i, card in cards {
    every j, other in cards { i == j or card.slip != other.slip }
  }

  require every at, card in cards { (card.standing is :made(_)) == morning.made.has(at) }
  require every card in cards {
    morning.crew.has(card.runner) and is_fair_to(ledger, morning, card)
  }

  require has_in_order(ledger, morning, cards)
  require every lot in all {
    is_lot_of(ledger, morning, cards, lot)
      and lot.void.is_empty()
      and every card in lot.cards { card.standing is not :new(_) }
  }

  require every runner: RunnerId {
    if morning.crew.has(runner) or not ledger.outstanding(morning, runner).is_empty() {
      any lot in all { lot.runner.id == runner }
    }
  }

  claim has_just(ledger, morning, cards)

  prove every card in cards { card.standing is not :new(_) }
  prove every card in cards {
    if card.standing is :kept(_) {
      any issued in ledger.outstanding(morning, card.runner) { issued.numbered.slip == card.slip }
    }
  }

  prove every runner: RunnerId {
    every issued in ledger.outstanding(morning, runner) {
      ledger.meanings.get(issued.numbered.number) == Meaning { slip: issued.numbered.slip, runner }
    }
  }

  prove every runner: RunnerId {
    every issued in ledger.outstanding(morning, runner) {
      any card in cards {
        card.runner == runner
          and card.standing == :kept(issued.numbered.number)
          and card.slip == issued.numbered.slip
      }
    }
  }
}

proof fn sheets_could_follow(
  ledger: Ledger,
  morning: Parade,
  cards: [Card],
  planned: [Move],
  jobs: [Size],
  order: [Move],
) {
  require planned.size == cards.size and jobs.size == cards.size
  require every at, card in cards {
    planned[at] == card.slip.move and jobs[at] == card.job and planned.find(planned[at]) == at
  }

  require every at, card in cards { (card.standing is :made(_)) == morning.made.has(at) }
  require has_in_order(ledger, morning, cards) and has_just(ledger, morning, cards)
  require are_in_turn(morning.made, jobs) and is_worked_through(ledger, morning, order)
  claim could_follow(morning.made, planned, jobs, order)
  claim every at, move in planned { morning.made.has(at) or order.has(move) }

  prove every turn, move in order { order.find(move) == turn }
  prove every move in order { planned.find(move) is some(at) and not morning.made.has(at) }
}

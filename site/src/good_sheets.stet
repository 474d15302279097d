// What the marshal can rely on while no runners' notice shows.
part of outdated

// Once a sheet is out, and while no notice shows, each move that's left is on exactly one runner's
// last sheet, and those sheets have no other unticked slip.
pub proof fn sheets_are_complete(ledger: Ledger, morning: Parade) {
  claim if morning.settlement() returns settled
      and cards_for(ledger, morning, settled) returns cards
      and lots_from(ledger, morning, cards) returns all
      and outdated_lots(ledger, all) returns named
      and named.is_empty()
      and not ledger.sheets.is_empty() {
    has_just(ledger, morning, cards)
  }

  if morning.settlement() returns settled
      and cards_for(ledger, morning, settled) returns cards
      and lots_from(ledger, morning, cards) returns all
      and outdated_lots(ledger, all) returns named
      and named.is_empty()
      and not ledger.sheets.is_empty() {
    moves_differ(morning.start, settled.lineup, settled.moves)
    no_news_is_complete(ledger, morning, cards, all)
  }
}

// While no notice shows, the group numbers on every runner's unticked slips are the page's.
pub proof fn numbers_are_current(ledger: Ledger, morning: Parade, runner: RunnerId) {
  claim if morning.settlement() returns settled
      and cards_for(ledger, morning, settled) returns cards
      and lots_from(ledger, morning, cards) returns all
      and outdated_lots(ledger, all) returns named
      and named.is_empty() {
    has_present_numbers(ledger, morning, runner)
  }
}

pub spec fn has_just(ledger: Ledger, morning: Parade, cards: [Card]) -> Bool {
  (every at, card in cards { morning.made.has(at) or card.standing is :kept(_) })
    and every runner: RunnerId {
      unticked = ledger.outstanding(morning, runner)
      (every at, card in cards {
        (any issued in unticked { issued.numbered.slip == card.slip })
          == (runner == card.runner and not morning.made.has(at))
      })
        and every issued in unticked {
          any card in cards { card.slip == issued.numbered.slip }
        }
    }
}

// These are the moves on the unticked slips, each once, and each sheet's are in its order.
pub spec fn is_worked_through(ledger: Ledger, morning: Parade, order: [Move]) -> Bool {
  (every turn, move in order {
    not order[..turn].has(move) and any runner: RunnerId {
      any issued in ledger.outstanding(morning, runner) { issued.numbered.slip.move == move }
    }
  })
    and every runner: RunnerId {
      unticked = ledger.outstanding(morning, runner)
      every j, issued in unticked {
        order.find(issued.numbered.slip.move) is some(turn)
          and every i in 0..j { order[..turn].has(unticked[i].numbered.slip.move) }
      }
    }
}

// While no notice shows, runners who work through their last sheets make exactly the settled
// lineup, whoever gets on faster.
pub proof fn sheets_are_good(ledger: Ledger, morning: Parade, order: [Move]) {
  claim if morning.settlement() returns settled
      and cards_for(ledger, morning, settled) returns cards
      and lots_from(ledger, morning, cards) returns all
      and outdated_lots(ledger, all) returns named
      and named.is_empty()
      and not ledger.sheets.is_empty()
      and morning.street() returns street
      and morning.jobs(settled) returns jobs
      and are_in_turn(morning.made, jobs)
      and is_worked_through(ledger, morning, order) {
    followed(street, order) == settled.lineup
  }

  if morning.settlement() returns settled
      and cards_for(ledger, morning, settled) returns cards
      and lots_from(ledger, morning, cards) returns all
      and outdated_lots(ledger, all) returns named
      and named.is_empty()
      and not ledger.sheets.is_empty()
      and morning.jobs(settled) returns jobs
      and are_in_turn(morning.made, jobs)
      and is_worked_through(ledger, morning, order) {
    moves_differ(morning.start, settled.lineup, settled.moves)
    sheets_are_complete(ledger, morning)
    sheets_could_follow(ledger, morning, cards, settled.moves, jobs, order)
    jobs_can_interleave(morning, order)
  }
}

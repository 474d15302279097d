// Whether what was handed out is out of date, which the two notices on every tab then say.
import ./announcements { announcement_for }
import ./crew { RunnerId }
import ./good_jobs { could_follow, jobs_can_interleave }
import ./ledger { Ledger, Meaning }
import ./lots { Lot, has_present_numbers, is_lot_of, lots_from }
import ./moves { Move, followed }
import ./numbering { Card, cards_for, has_in_order, is_fair_to }
import ./parade { Parade, are_in_turn }
import ./plan { moves_differ }
import ./settle { Settlement }

part good_sheets
part proofs/good_sheets

// The lots that the runners' notice names.
pub fn outdated_lots(ledger: Ledger, lots: [Lot]) -> List<Lot> {
  claim if result.is_empty() and not ledger.sheets.is_empty() {
    every lot in lots {
      not lot.is_renumbered
        and lot.void.is_empty()
        and every card in lot.cards { card.standing is not :new(_) }
    }
  }

  if ledger.sheets.is_empty() { [] } else { lots.filter(lot => lot.has_news()) }
}

pub fn is_list_outdated(ledger: Ledger, morning: Parade, settled: Settlement) -> Bool {
  // While no notice shows, each number on the last list is its group's now.
  claim if not result and ledger.list is some(list) {
    every id, number in list.group_numbers { morning.printed.number(id) == number }
  }

  ledger.list is some(list) and list != announcement_for(morning, settled)
}

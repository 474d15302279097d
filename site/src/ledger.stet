// What has been handed out for one parade, and how the present plan compares with it. Nothing
// that's in other people's hands can be taken back, so this is kept apart from the parade, and from
// Undo.
import json { Json }
import ./announcements { Announcement, announcement_for }
import ./moves { followed, followed_in_parts }
import ./parade { Parade }
import ./settle { Settlement }
import ./slips { Numbered, Slip, slips_for }

// A slip on a sheet, and what the sheet called its group, which may have been deleted since.
pub data Issued { numbered: Numbered, label: Text }

pub type Ledger {
  // The move that each number was handed out for, on any sheet.
  pub readonly meanings: Map<Int, Slip> = Map(),
  // The moves that were still to be made on the runners' last sheet.
  pub readonly sheet: List<Issued>? = none,
  // The announcer's last list.
  pub readonly list: Announcement? = none,
}
  claim if @sheet is some(held) {
    every issued in held {
      @meanings.get(issued.numbered.number) == issued.numbered.slip
    }
  }

pub Issued is Json
pub Ledger is Json

pub fn Ledger.new() -> Ledger { Ledger {} }

// A move that was ticked off before it was handed out may have lost its number to another, if it
// was undone or cleared away for a while.
pub data Card { number: Int?, slip: Slip }

// The plan's slips, which are `made`, `kept` and `new` in that order, and those that it has
// dropped.
pub data Orders { made: List<Card>, kept: List<Numbered>, new: List<Numbered>, void: List<Issued> }

pub fn Orders.left(self) -> List<Numbered> { @kept + @new }

// All of the plan's slips, as the page lists them.
pub fn Orders.cards(self) -> List<Card> {
  @made + @left().map(it => Card { number: it.number, slip: it.slip })
}

// A sentence that names the void slips, if there are any.
pub fn Orders.void_warning(self) -> Text? {
  if @void.is_empty() { return none }
  named = @void.map(issued => "Move {issued.numbered.number} ({issued.label})")
  "Void, and not to be made: {named.join(", ")}."
}

// The slips that the runners hold.
pub fn Ledger.held(self) -> List<Numbered> {
  (@sheet else return []).map(issued => issued.numbered)
}

pub fn Ledger.orders(self, morning: Parade, settled: Settlement) -> Orders {
  // The slips are the plan's moves, in its order.
  spec cut = min(morning.made.size, settled.moves.size)
  claim result.made.map(card => card.slip.move) == settled.moves[..cut]
  claim (result.kept + result.new).map(it => it.slip.move) == settled.moves[cut..]

  // A number that was handed out never names a different move.
  claim every it in result.kept { @meanings.get(it.number) == it.slip }
  claim every it in result.new { not @meanings.has(it.number) and not morning.has_ticked(it) }
  claim every card in result.made {
    if card.number is some(number) and @meanings.has(number) { @meanings[number] == card.slip }
  }

  // With nothing void, the runners' unticked slips are the ones that were kept.
  claim if result.void.is_empty() { result.kept == @unticked(morning).map(it => it.numbered) }

  all = slips_for(morning.start, settled.moves)
  done = min(morning.made.size, all.size)
  to_make = all[done..]
  (kept, void) = match_up(@unticked(morning), to_make)
  made = List.filled_by(done, at => {
    number = morning.made[at].number
    is_lost = @meanings.get(number) is some(meaning) and meaning != all[at]
    Card { number: if is_lost { none } else { number }, slip: all[at] }
  })

  first = max(@meanings.keys().max() else 0, morning.ticks().map(it => it.number).max() else 0) + 1
  new = List.filled_by(to_make.size - kept.size, at => {
    Numbered { number: first + at, slip: to_make[kept.size + at] }
  })

  Orders { made, kept, new, void }
}

// The runners have crossed out the others. If one of those is needed again, it's a new move.
fn Ledger.unticked(self, morning: Parade) -> List<Issued> {
  held = @sheet else return []
  held.filter(issued => not morning.has_ticked(issued.numbered))
}

// Divides the slips that the runners hold into the ones that the plan begins with, and the rest.
fn match_up(held: [Issued], to_make: [Slip]) -> (List<Numbered>, List<Issued>) {
  claim result.0.size <= to_make.size and result.0.map(it => it.slip) == to_make[..result.0.size]
  claim every it in result.0 {
    any issued in held { issued.numbered == it }
  }

  claim if result.1.is_empty() { result.0 == held.map(issued => issued.numbered) }

  var kept = List<Numbered>(), void = List<Issued>()
  for issued in held {
    if to_make.get(kept.size) == issued.numbered.slip {
      kept.push(issued.numbered)
    } else {
      void.push(issued)
    }
  }

  (kept, void)
}

pub fn Ledger.is_sheet_outdated(self, orders: Orders) -> Bool {
  @sheet is not none and not (orders.void.is_empty() and orders.new.is_empty())
}

// While no notice shows, following the unticked slips on the runners' last sheet, in order, gives
// exactly the settled lineup.
pub proof fn sheet_is_good(ledger: Ledger, morning: Parade) {
  claim if ledger.sheet is some(held)
      and morning.settlement() returns settled
      and ledger.orders(morning, settled) returns orders
      and not ledger.is_sheet_outdated(orders) {
    unticked = held.filter(issued => not morning.has_ticked(issued.numbered))
    followed(morning.street(), unticked.map(issued => issued.numbered.slip.move)) == settled.lineup
  }

  if morning.settlement() returns settled {
    followed_in_parts(morning.start, settled.moves, min(morning.made.size, settled.moves.size))
  }
}

pub fn Ledger.hand_out_sheet(edit self, morning: Parade, settled: Settlement) {
  // The sheet is what the page showed, and no number loses its meaning.
  claim if (old self).orders(morning, settled) returns shown {
    @sheet is some(held) and held.map(issued => issued.numbered) == shown.kept + shown.new
  }

  claim every number, slip in old @meanings { @meanings.get(number) == slip }

  orders = @orders(morning, settled)
  for it in orders.new { @meanings[it.number] = it.slip }

  // A printed sheet shows these too, struck through.
  for made in orders.made {
    if made.number is some(number) and not @meanings.has(number) { @meanings[number] = made.slip }
  }

  @sheet = orders.left().map(numbered => {
    Issued { numbered, label: morning.printed.label(numbered.slip.move.group) }
  })
}

pub fn Ledger.is_list_outdated(self, morning: Parade, settled: Settlement) -> Bool {
  @list is some(held) and held != announcement_for(morning, settled)
}

pub fn Ledger.hand_out_list(edit self, morning: Parade, settled: Settlement) {
  claim identical(self, Ledger { ..old self, list: @list })

  @list = announcement_for(morning, settled)
}

// What has been handed out for one parade, and how the present plan compares with it. Nothing
// that's in other people's hands can be taken back, so this is kept apart from the parade, and from
// Undo.
import json { Json }
import ./announcements { Announcement, announcement_for }
import ./jobs { listed }
import ./moves { places_in }
import ./parade { Parade }
import ./settle { Settlement }
import ./slips { Numbered, Slip, slips_for }

// A slip on a sheet, and what the sheet called its group, which may have been deleted since.
pub data Issued { numbered: Numbered, label: Text }

pub type Ledger {
  // The move that each number was handed out for, on any sheet.
  pub readonly meanings: Map<Int, Slip> = Map(),
  // The moves that were still to be made on the runners' last sheet.
  pub readonly sheet: List<Issued>? = none,
  // The announcer's last list.
  pub readonly list: Announcement? = none,
}
  claim if @sheet is some(held) {
    every issued in held {
      @meanings.get(issued.numbered.number) == issued.numbered.slip
    }
  }

pub Issued is Json
pub Ledger is Json

pub fn Ledger.new() -> Ledger { Ledger {} }

// A move's number, and why it has it. One that was ticked off before it was handed out may have
// lost its number to another, if it was undone or cleared away for a while.
pub type Standing = made(Int?) | kept(Int) | new(Int)

// `can_toggle` says that it's the next move of its job, or has the job's last tick.
pub data Card { job: Size, slip: Slip, standing: Standing, can_toggle: Bool }

pub fn Card.number(self) -> Int? {
  match @standing {
    :made(number) => number
    :kept(number) | :new(number) => number
  }
}

pub fn Card.to_make(self) -> Numbered? {
  if @standing is :kept(number) | :new(number) { Numbered { number, slip: @slip } } else { none }
}

// A card for each of the plan's moves, in its order, and the slips that it has dropped.
pub data Orders { cards: List<Card>, void: List<Issued> }

pub fn Orders.jobs(self) -> List<List<Card>> {
  listed(@cards.map(card => card.job)).map(job => job.map(at => @cards[at]))
}

pub fn Orders.left(self) -> List<Numbered> {
  @jobs().flat_map(job => job.filter_map(card => card.to_make()))
}

pub fn Orders.new_numbers(self) -> List<Int> {
  @cards.filter_map(card => if card.standing is :new(number) { number } else { none }).sorted()
}

// A sentence that names the void slips, if there are any.
pub fn Orders.void_warning(self) -> Text? {
  if @void.is_empty() { return none }
  named = @void.map(issued => "Move {issued.numbered.number} ({issued.label})")
  "Void, and not to be made: {named.join(", ")}."
}

// The slips that the runners hold.
pub fn Ledger.held(self) -> List<Numbered> {
  (@sheet else return []).map(issued => issued.numbered)
}

pub fn Ledger.orders(self, morning: Parade, settled: Settlement) -> Orders {
  all = slips_for(morning.start, settled.moves)
  jobs = morning.jobs(settled)
  held = @unticked(morning)
  found = all.map(slip => held.find_where(issued => issued.numbered.slip == slip))
  is_kept = match_up(morning, jobs, found)
  fresh =
    listed(jobs).flat_map(job => job.filter(at => not morning.made.has(at) and not is_kept[at]))
  numbers = lowest_unused(@meanings.keys() + morning.ticks().map(tick => tick.number), fresh.size)
  cards = places_in(all).map(at => {
    standing: Standing = if morning.made.get(at) is some(tick) {
      is_lost = @meanings.get(tick.number) is some(meaning) and meaning != all[at]
      :made(if is_lost { none } else { tick.number })
    } else if is_kept[at] and found[at] is some(place) {
      :kept(held[place].numbered.number)
    } else {
      :new(numbers[fresh.find(at) else panic("every move is listed")])
    }

    can_toggle = morning.can_tick(jobs, at) or morning.can_untick(jobs, at)
    Card { job: jobs[at], slip: all[at], standing, can_toggle }
  })

  void =
    held.filter(issued => not cards.any(card => card.standing == :kept(issued.numbered.number)))
  Orders { cards, void }
}

// The runners have crossed out the others. If one of those is needed again, it's a new move.
fn Ledger.unticked(self, morning: Parade) -> List<Issued> {
  held = @sheet else return []
  held.filter(issued => not morning.has_ticked(issued.numbered))
}

// Says which moves keep their numbers. `found` has each one's place on the sheet, if it's there.
fn match_up(morning: Parade, jobs: [Size], found: [Int?]) -> List<Bool> {
  var is_kept = List<Bool>()
  for at, place in found {
    earlier = places_in(is_kept).filter(it => jobs[it] == jobs[at] and not morning.made.has(it))
    is_kept.push(
      not morning.made.has(at)
        and place is some(here)
        and earlier.all(it => is_kept[it] and found[it] is some(there) and there < here)
    )
  }

  is_kept
}

fn lowest_unused(used: [Int], count: Size) -> List<Int> {
  taken = Set.of(used)
  var numbers = List<Int>(), next = 1
  while numbers.size < count {
    if not taken.has(next) { numbers.push(next) }
    next += 1
  }

  numbers
}

pub fn Ledger.is_sheet_outdated(self, orders: Orders) -> Bool {
  @sheet is not none and not (orders.void.is_empty() and orders.new_numbers().is_empty())
}

pub fn Ledger.hand_out_sheet(edit self, morning: Parade, settled: Settlement) {
  // The sheet is what the page showed, and no number loses its meaning.
  claim if (old self).orders(morning, settled) returns shown {
    @sheet is some(held) and held.map(issued => issued.numbered) == shown.left()
  }

  claim every number, slip in old @meanings { @meanings.get(number) == slip }

  // A printed sheet shows the ticked moves too, struck through.
  orders = @orders(morning, settled)
  for card in orders.cards {
    if card.number() is some(number) and not @meanings.has(number) { @meanings[number] = card.slip }
  }

  @sheet = orders.left().map(numbered => {
    Issued { numbered, label: morning.printed.label(numbered.slip.move.group) }
  })
}

pub fn Ledger.is_list_outdated(self, morning: Parade, settled: Settlement) -> Bool {
  @list is some(held) and held != announcement_for(morning, settled)
}

pub fn Ledger.hand_out_list(edit self, morning: Parade, settled: Settlement) {
  claim identical(self, Ledger { ..old self, list: @list })

  @list = announcement_for(morning, settled)
}

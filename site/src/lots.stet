// The moves as one runner gets them: his jobs, with their numbers, and his void slips.
import json { Json }
import ./crew { Runner, RunnerId }
import ./moves { Id }
import ./program { Program }
import ./slips { Numbered, Slip }

// A slip on a sheet.
pub data Issued {
  numbered: Numbered,
  // What the sheet called its group, which may have been deleted since.
  label: Text,
  // The number that it gave for each printed group that it names.
  group_numbers: Map<Id, Int> = Map(),
}

pub Issued is Json

// A move's number, and why it has it. One that was ticked off before it was handed out may have
// lost its number to another, if it was undone or cleared away for a while.
pub type Standing = made(Int?) | kept(Int) | new(Int)

// `can_toggle` says that it's the next move of its job, or has the job's last tick.
pub data Card { job: Size, runner: RunnerId, slip: Slip, standing: Standing, can_toggle: Bool }

pub fn Card.number(self) -> Int? {
  match @standing {
    :made(number) => number
    :kept(number) | :new(number) => number
  }
}

pub fn Card.to_make(self) -> Numbered? {
  if @standing is :kept(number) | :new(number) { Numbered { number, slip: @slip } } else { none }
}

pub data Lot {
  runner: Runner,
  // They're in listed order, so each job's are together.
  cards: List<Card>,
  void: List<Issued>,
  // An unticked slip on his last sheet gives a number that has changed.
  is_renumbered: Bool,
}

pub fn Lot.jobs(self) -> List<List<Card>> { @cards.group_by(card => card.job).values() }

pub fn Lot.left(self) -> List<Numbered> {
  claim every it in result {
    any card in @cards { card.to_make() == it }
  }

  claim every card in @cards {
    if card.to_make() is some(it) { result.has(it) }
  }

  @cards.filter_map(card => card.to_make())
}

pub fn Lot.needs_sheet(self) -> Bool { not (@left().is_empty() and @void.is_empty()) }

pub fn Lot.has_news(self) -> Bool {
  @is_renumbered or not @void.is_empty() or @cards.any(card => card.standing is :new(_))
}

// A sentence that names the void slips, if there are any.
pub fn Lot.void_warning(self) -> Text? {
  if @void.is_empty() { return none }
  named = @void.map(issued => "Move {issued.numbered.number} ({issued.label})")
  "Void, and not to be made: {named.join(", ")}."
}

// The same for the new moves.
pub fn Lot.new_warning(self) -> Text? {
  named =
    @cards.filter_map(card => if card.standing is :new(number) { "Move {number}" } else { none })
  if named.is_empty() { none } else { "New: {named.join(", ")}." }
}

pub const any_order = "Jobs may be done in any order. Within a job, keep to the order."

pub fn Lot.message(self, printed: Program) -> Text {
  if @left().is_empty() {
    return "{printed.title}: no moves are left for {@runner.name}"
  }

  var text = "{printed.title}: moves for {@runner.name}\n{any_order}"
  for job in @jobs() {
    left = job.filter_map(card => card.to_make())
    if left.is_empty() { continue }
    text += "\n\n——— A job of {left.size.with_noun("move", "moves")} ———"
    for it in left {
      text += "\n\nMove {it.number}: {printed.label(it.slip.move.group)}"
      text += "\n{it.slip.where_to_find(printed)}\n{it.slip.where_to_go(printed)}"
    }
  }

  text
}

// This lot as its runner's next sheet has it, if his earlier ones have `named` these void slips.
pub fn Lot.repeating(self, named: [Issued]) -> Lot {
  claim result.runner == @runner and result.cards == @cards

  // No void slip is dropped or made up.
  claim every issued in named + @void {
    any it in result.void { it.numbered.number == issued.numbered.number }
  }

  claim every issued in result.void { named.has(issued) or @void.has(issued) }

  // Each is named once, in order of number.
  claim every j in 0..result.void.size {
    every i in 0..j {
      result.void[i].numbered.number < result.void[j].numbered.number
    }
  }

  var void = List<Issued>()
  for issued in named + @void {
    invariant every j in 0..void.size {
      every i in 0..j { void[i].numbered.number != void[j].numbered.number }
    }

    if not void.any(it => it.numbered.number == issued.numbered.number) { void.push(issued) }
  }

  Lot { ..self, void: void.sorted_by(issued => issued.numbered.number) }
}

import random
import ./helpers { parade_of, tick_first }
import ./lots { Lot }
import ./mornings { eventful_morning }
import ./moves { Move }
import ./outdated { is_list_outdated, outdated_lots }
import ./sample

// The first runner's lot.
fn lot_of(ledger: Ledger, morning: Parade) -> Lot { lots_of(ledger, morning)[0] }

fn lots_of(ledger: Ledger, morning: Parade) -> List<Lot> {
  lots_for(ledger, morning, morning.settlement())
}

fn hand_out(edit ledger: Ledger, morning: Parade) {
  ledger.hand_out_sheet(morning, morning.settlement(), first_runner)
}

fn tick(ledger: Ledger, edit morning: Parade) {
  morning.tick_off(lot_of(ledger, morning).left()[0])
}

fn summary(ledger: Ledger, morning: Parade) -> Text {
  lot = lot_of(ledger, morning)
  made = lot.cards
    .filter(it => it.standing is :made(_))
    .map(it => if it.number() is some(number) { "{number}" } else { "?" })
  left = lot.left().map(it => "{it.number}")
  void = lot.void.map(it => "{it.numbered.number}")
  "made {made.join(" ")}, left {left.join(" ")}, void {void.join(" ")}"
}

// The sample, with its five moves handed out.
fn under_way() -> (Ledger, Parade) {
  var ledger = Ledger()
  hand_out(edit ledger, sample.morning())
  (ledger, sample.morning())
}

test "ticking off a new move before it's handed out doesn't renumber the next" {
  var (ledger, morning) = under_way()
  tick(ledger, edit morning)
  morning.arrive(12)
  for _ in 0..4 { tick(ledger, edit morning) }
  expect summary(ledger, morning) == "made 2 3 4 6, left 7, void 5"
}

test "a move that was ticked off and has to be made again is new" {
  var (ledger, morning) = under_way()
  tick(ledger, edit morning)
  morning.found_at(Move { group: 3, behind: 1 })
  expect summary(ledger, morning) == "made , left 6 2 3 4 5, void "
  tick(ledger, edit morning)
  expect summary(ledger, morning) == "made 6, left 2 3 4 5, void "
}

test "once a job's first move is made again, the rest of its old slips are good" {
  var (ledger, morning) = under_way()
  for _ in 0..2 { tick(ledger, edit morning) }
  morning.found_at(Move { group: 7, behind: 9 })
  expect summary(ledger, morning) == "made , left 6 7 8 9, void 3 4 5"
  tick(ledger, edit morning)
  expect summary(ledger, morning) == "made 6, left 3 4 5, void "
}

test "a slip that was ticked off isn't void because the street is cleared and tapped in again" {
  var (ledger, morning) = under_way()
  for _ in 0..2 { tick(ledger, edit morning) }
  street = morning.street()
  morning = morning.cleared(ledger.issued_slips())
  expect summary(ledger, morning) == "made , left , void 3 4 5"
  for id in street { morning.arrive(id) }
  expect summary(ledger, morning) == "made , left 3 4 5, void "
}

test "until a sheet is handed out, clearing the street starts the numbers again" {
  var ledger = Ledger(), morning = sample.morning()
  tick(ledger, edit morning)
  morning = morning.cleared(ledger.issued_slips())
  for id in sample.morning().start { morning.arrive(id) }
  hand_out(edit ledger, morning)
  expect summary(ledger, morning) == "made , left 1 2 3 4 5, void "
}

test "a tick that comes back doesn't pass for another move that was handed out under its number" {
  var ledger = Ledger(), before = parade_of("WWW", [2, 1, 3])
  tick(ledger, edit before)
  hand_out(edit ledger, parade_of("WWW", [1, 3, 2]))
  expect summary(ledger, before) == "made ?, left , void 1"
}

test "moves that an older page ticked off keep their numbers" {
  var ledger = Ledger(), morning = sample.morning()
  tick_first(edit morning, 2)
  hand_out(edit ledger, morning)
  expect summary(ledger, morning) == "made 1 2, left 3 4 5, void "
}

test "the announcer's list is out of date if only a cue or only an absence differs" {
  var ledger = Ledger(), morning = parade_of("WWWW", [2, 1])
  morning.rule(2, :accepted)
  ledger.hand_out_list(morning, morning.settlement())
  match each("cue", "cue and number", "absence", "absence and number") {
    "cue" => {
      morning.rule(2, none)
      morning.rule(1, :sent(2))
    }
    "cue and number" => morning.reorder_program(Move { group: 2, behind: none })
    "absence" => morning.remove_group(4)
    else => morning.remove_group(3)
  }

  expect morning.settlement().lineup == [2, 1]
  expect is_list_outdated(ledger, morning, morning.settlement())
}

test "ticking off, ordering a proposed move and mending a name raise no notice" {
  for seed in 0..300 {
    var ledger = Ledger(), morning = eventful_morning(seed), rng = random.new(seed)
    hand_out(edit ledger, morning)
    ledger.hand_out_list(morning, morning.settlement())
    while lot_of(ledger, morning).left().first() is some(next) {
      id = next.slip.move.group
      if morning.verdict(id) is none and rng.chance(0.5) { morning.rule(id, :corrected) }
      morning.reword_group(id, "Mended", "Mended too")
      morning.tick_off(next)
      expect outdated_lots(ledger, lots_of(ledger, morning)).is_empty()
      expect not is_list_outdated(ledger, morning, morning.settlement())
    }
  }
}

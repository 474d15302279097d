import random
import ./helpers { parade_of, tick_first }
import ./jobs { model_jobs }
import ./mornings { apply, eventful_morning, random_event, random_start, shuffled_walkers }
import ./moves { Move, after_moves }
import ./sample

// The first runner's lot.
fn lot_of(ledger: Ledger, morning: Parade) -> Lot { lots_of(ledger, morning)[0] }

fn lots_of(ledger: Ledger, morning: Parade) -> List<Lot> {
  ledger.lots(morning, morning.settlement())
}

fn hand_out(edit ledger: Ledger, morning: Parade) {
  ledger.hand_out_sheet(morning, morning.settlement(), first_runner)
}

fn tick(ledger: Ledger, edit morning: Parade) {
  morning.tick_off(lot_of(ledger, morning).left()[0])
}

fn made_in(lot: Lot) -> List<Card> { lot.cards.filter(card => card.standing is :made(_)) }

fn numbered(card: Card) -> Numbered? { Numbered { number: try card.number(), slip: card.slip } }

fn summary(ledger: Ledger, morning: Parade) -> Text {
  lot = lot_of(ledger, morning)
  made = made_in(lot).map(it => if it.number() is some(number) { "{number}" } else { "?" })
  left = lot.left().map(it => "{it.number}")
  void = lot.void.map(it => "{it.numbered.number}")
  "made {made.join(" ")}, left {left.join(" ")}, void {void.join(" ")}"
}

// The sample, with its five moves handed out.
fn under_way() -> (Ledger, Parade) {
  var ledger = Ledger()
  hand_out(edit ledger, sample.morning())
  (ledger, sample.morning())
}

test "ticking off a new move before it's handed out doesn't renumber the next" {
  var (ledger, morning) = under_way()
  tick(ledger, edit morning)
  morning.arrive(12)
  for _ in 0..4 { tick(ledger, edit morning) }
  expect summary(ledger, morning) == "made 2 3 4 6, left 7, void 5"
}

test "a move that was ticked off and has to be made again is new" {
  var (ledger, morning) = under_way()
  tick(ledger, edit morning)
  morning.found_at(Move { group: 3, behind: 1 })
  expect summary(ledger, morning) == "made , left 6 2 3 4 5, void "
  tick(ledger, edit morning)
  expect summary(ledger, morning) == "made 6, left 2 3 4 5, void "
}

test "once a job's first move is made again, the rest of its old slips are good" {
  var (ledger, morning) = under_way()
  for _ in 0..2 { tick(ledger, edit morning) }
  morning.found_at(Move { group: 7, behind: 9 })
  expect summary(ledger, morning) == "made , left 6 7 8 9, void 3 4 5"
  tick(ledger, edit morning)
  expect summary(ledger, morning) == "made 6, left 3 4 5, void "
}

test "a slip that was ticked off isn't void because the street is cleared and tapped in again" {
  var (ledger, morning) = under_way()
  for _ in 0..2 { tick(ledger, edit morning) }
  street = morning.street()
  morning = morning.cleared(ledger.held())
  expect summary(ledger, morning) == "made , left , void 3 4 5"
  for id in street { morning.arrive(id) }
  expect summary(ledger, morning) == "made , left 3 4 5, void "
}

test "until a sheet is handed out, clearing the street starts the numbers again" {
  var ledger = Ledger(), morning = sample.morning()
  tick(ledger, edit morning)
  morning = morning.cleared(ledger.held())
  for id in sample.morning().start { morning.arrive(id) }
  hand_out(edit ledger, morning)
  expect summary(ledger, morning) == "made , left 1 2 3 4 5, void "
}

test "a tick that comes back doesn't pass for another move that was handed out under its number" {
  var ledger = Ledger(), before = parade_of("WWW", [2, 1, 3])
  tick(ledger, edit before)
  hand_out(edit ledger, parade_of("WWW", [1, 3, 2]))
  expect summary(ledger, before) == "made ?, left , void 1"
}

test "moves that an older page ticked off keep their numbers" {
  var ledger = Ledger(), morning = sample.morning()
  tick_first(edit morning, 2)
  hand_out(edit ledger, morning)
  expect summary(ledger, morning) == "made 1 2, left 3 4 5, void "
}

// The ticket's rule, as it's worded.
data Model { sheet: List<Numbered>? = none, ever: List<Numbered> = [] }

// A state that Undo can go back to, with the ticks that led to it.
data State { morning: Parade, ticked: List<Numbered> = [] }

fn Model.left(self, state: State) -> List<Numbered> {
  morning = state.morning
  planned = morning.settlement().moves
  all = slips_for(morning.start, planned)
  var found = List<Numbered>(), number = 0
  for job in model_jobs(morning) {
    var rest = @sheet else List<Numbered>()
    for slip in all.filter(it => job.has(it.move) and morning.moves_left(planned).has(it.move)) {
      if rest.find_where(it => it.slip == slip and not state.ticked.has(it)) is some(at) {
        found.push(rest[at])
        rest.remove_range(0, at + 1)
        continue
      }

      rest.clear()
      number += 1
      while (@ever + state.ticked).any(it => it.number == number) { number += 1 }
      found.push(Numbered { number, slip })
    }
  }

  found
}

fn check_against(model: Model, ledger: Ledger, state: State) {
  (morning, left) = (state.morning, model.left(state))
  orders = lot_of(ledger, morning)
  is_outdated = not ledger.outdated([orders]).is_empty()
  unticked = (model.sheet else List<Numbered>()).filter(it => not state.ticked.has(it))
  expect orders.left() == left
  expect orders.void.map(it => it.numbered) == unticked.filter(it => not left.has(it))
  expect is_outdated == (model.sheet is not none and Set.of(unticked) != Set.of(left))

  // Neither harm happens, and no two slips on the page have the same number.
  shown = orders.cards.filter_map(numbered)
  expect shown.all(
    it => (shown + model.ever).all(other => it.number != other.number or it == other)
  )
  expect Set.of(shown).size == shown.size
  if model.sheet is not none and not is_outdated {
    expect after_moves(morning.street(), unticked.map(it => it.slip.move))
      == morning.settlement().lineup
  }
}

test "the numbers follow the rule, through any events, clearing and going back" {
  set_time_limit(2m)
  for seed in 0..300 {
    var rng = random.new(seed), ledger = Ledger(), model = Model {}
    var state = State {
      morning: if seed % 2 == 0 { random_start(edit rng) } else { shuffled_walkers(edit rng) },
    }

    var past: List<State> = [state]
    for _ in 0..40 {
      match rng.below(20) {
        0..=3 => {
          left = model.left(state)
          model.ever += left + made_in(lot_of(ledger, state.morning)).filter_map(numbered)
          model.sheet = left
          hand_out(edit ledger, state.morning)
          expect model.left(state) == left
        }
        4..=6 => state = past[rng.below(past.size)]
        7 => state = State {
          morning: state.morning.cleared(ledger.held()),
          ticked: state.ticked.filter(it => model.sheet?.has(it) else false),
        }
        else => match random_event(state.morning, edit rng) {
          :ticked(at) => {
            move = state.morning.settlement().moves[at]
            reported =
              model.left(state).first_where(it => it.slip.move == move) else panic("no slip")
            state.ticked.push(reported)
            state.morning.tick_off(reported)
          }
          :unticked(at) => {
            move = state.morning.settlement().moves[at]
            last = state.ticked.find_last_where(it => it.slip.move == move) else panic("no tick")
            _ = state.ticked.remove(last)
            state.morning.untick(move)
          }
          event => apply(edit state.morning, event)
        }
      }

      past.push(state)
      check_against(model, ledger, state)
    }

    expect json.decode<Ledger>(json.encode(ledger)) == ledger
  }
}

test "the announcer's list is out of date if only a cue or only an absence differs" {
  var ledger = Ledger(), morning = parade_of("WWWW", [2, 1])
  morning.rule(2, :accepted)
  ledger.hand_out_list(morning, morning.settlement())
  match each("cue", "absence") {
    "cue" => morning.reorder_program(Move { group: 2, behind: none })
    else => morning.remove_group(3)
  }

  expect morning.settlement().lineup == [2, 1]
  expect ledger.is_list_outdated(morning, morning.settlement())
}

test "ticking off, ordering a proposed move and mending a name raise no notice" {
  for seed in 0..300 {
    var ledger = Ledger(), morning = eventful_morning(seed), rng = random.new(seed)
    hand_out(edit ledger, morning)
    ledger.hand_out_list(morning, morning.settlement())
    while lot_of(ledger, morning).left().first() is some(next) {
      id = next.slip.move.group
      if morning.verdict(id) is none and rng.chance(0.5) { morning.rule(id, :corrected) }
      morning.reword_group(id, "Mended", "Mended too")
      morning.tick_off(next)
      expect ledger.outdated(lots_of(ledger, morning)).is_empty()
      expect not ledger.is_list_outdated(morning, morning.settlement())
    }
  }
}

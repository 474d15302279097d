// Makes mornings at random: any program, any street, and anything that the page lets happen next.
import random { Rng }
import ./helpers { walkers }
import ./ledger { Ledger }
import ./moves { Id, move_to, places_in }
import ./numbering { cards_for }
import ./parade { Parade }
import ./program { Group, Program, Role }
import ./rulings { Verdict }
import ./slips { Numbered, slips_for }

pub type Event =
  | arrives(id: Id)
  | rest_arrive
  | leaves(id: Id)
  | found_at(id: Id, place: Int)
  | ruled(id: Id, verdict: Verdict?)
  | ticked(at: Size)
  | unticked(at: Size)
  | added(name: Text, role: Role, is_late_entry: Bool)
  | breaks_down(float: Id)
  | edited(id: Id, role: Role)
  | renamed(id: Id, name: Text)
  | reprinted(id: Id, place: Int)
  | deleted(id: Id)
  | marked(id: Id, closes: Bool)

pub fn apply(edit morning: Parade, event: Event) {
  match event {
    :arrives(id) => morning.arrive(id)
    :rest_arrive => morning.arrive_rest()
    :leaves(id) => morning.leave(id)
    :found_at(id, place) => morning.found_at(move_to(morning.street(), id, place))
    :ruled(id, verdict) => morning.rule(id, verdict)
    :ticked(at) => morning.tick_off(Numbered {
      number: cards_for(Ledger(), morning, morning.settlement())[at].number() else panic("lost"),
      slip: slips_for(morning.start, morning.settlement().moves)[at],
    })
    :unticked(at) => morning.untick(morning.settlement().moves[at])
    :added(name, role, is_late_entry) => morning.add_group(name, role, "", is_late_entry)
    :breaks_down(id) => apply(edit morning, :edited(id, :float(true)))
    :edited(id, role) => morning.update_group(Group { ..morning.printed.group(id), role })
    :renamed(id, name) => morning.reword_group(id, name, "")
    :reprinted(id, place) => morning.reorder_program(move_to(morning.printed.ids(), id, place))
    :deleted(id) => morning.remove_group(id)
    :marked(id, closes) => morning.mark(id, closes)
  }
}

// A program, and the street as it's first tapped in.
pub fn random_start(edit rng: Rng) -> Parade {
  printed = random_program(edit rng)
  var street = printed.ids()
  for _ in 0..rng.below(street.size + 1) {
    id = street.remove(rng.below(street.size))
    if rng.chance(0.8) { street.insert(rng.below(street.size + 1), id) }
  }

  var made = Parade(printed)
  for id in street { made.arrive(id) }
  if rng.chance(0.3) and random_closer(printed, edit rng) is some(id) { made.mark(id, true) }
  made
}

// A longer street on which most groups have strayed only a little, so that it has several jobs.
pub fn shuffled_walkers(edit rng: Rng) -> Parade {
  var street = List.filled_by(rng.between(12, 22), at => Int(at) + 1)
  for _ in 0..rng.between(3, 8) {
    from = rng.below(street.size)
    id = street.remove(from)
    reach = if rng.chance(0.8) { 2 } else { street.size }
    if rng.chance(0.9) {
      street.insert(rng.between(max(from - reach, 0), min(from + reach, street.size)), id)
    }
  }

  walkers(street)
}

// A morning that's well under way.
pub fn eventful_morning(seed: Int) -> Parade {
  var rng = random.new(seed)
  var made = random_start(edit rng)
  for _ in 0..rng.below(20) { apply(edit made, random_event(made, edit rng)) }
  made
}

// A morning whose closing group is on the street, and on which many late entries have turned up.
pub fn crowded_morning(seed: Int) -> Parade {
  var rng = random.new(seed)
  loop {
    var morning = random_start(edit rng)
    for _ in 0..rng.between(3, 20) {
      var event = random_event(morning, edit rng)
      while rng.chance(0.8) and event is not :added(_, _, true) {
        event = random_event(morning, edit rng)
      }

      apply(edit morning, event)
    }

    if morning.printed.closer is some(closer) and morning.start.has(closer) { return morning }
  }
}

// The late entries that belong ahead of the closing group, in the Program tab's order.
pub fn entries_due(morning: Parade) -> List<Id> {
  if not morning.start.any(id => morning.printed.closer == id) { return [] }
  morning.printed.ids().filter(id => {
    morning.start.has(id)
      and morning.printed.group(id).is_late_entry
      and morning.verdict(id) is none | some(:corrected)
  })
}

// The ids aren't in the printed order, so code that takes one for the other is caught.
fn random_program(edit rng: Rng) -> Program {
  var made = Program("Test parade")
  for at in 0..rng.between(2, 14) {
    role = random_role(floats_in(made), edit rng)
    id = made.add("Group {at + 1}", role)
    place = if role is :escort(float) and rng.chance(0.8) {
      made.place(float) + rng.below(2)
    } else {
      rng.below(at + 1)
    }

    made.reorder(move_to(made.ids(), id, place))
  }

  made
}

fn random_closer(printed: Program, edit rng: Rng) -> Id? {
  numbered = printed.ids().filter(id => printed.number(id) is not none)
  if rng.chance(0.6) { numbered.last() } else { rng.choice(numbered) }
}

fn floats_in(printed: Program) -> List<Id> {
  printed.ids().filter(id => printed.group(id).role is :float(_))
}

fn random_role(floats: [Id], edit rng: Rng) -> Role {
  match rng.below(4) {
    0 => :band
    1 => :float(rng.chance(0.5))
    2 => if rng.choice(floats) is some(float) { :escort(float) } else { :walkers }
    else => :walkers
  }
}

pub fn random_event(morning: Parade, edit rng: Rng) -> Event {
  loop {
    if try_event(morning, edit rng) is some(event) { return event }
  }
}

// This is none if the kind of event that it picks can't happen now.
fn try_event(morning: Parade, edit rng: Rng) -> Event? {
  (printed, street) = (morning.printed, morning.start)
  floats = floats_in(printed)
  movable = street.filter(id => not printed.is_immovable(id))
  settled = morning.settlement()
  to_move = morning.moves_left(settled.moves).map(move => move.group)
  jobs = morning.jobs(settled)
  name = "Newcomer {rng.below(1_000_000)}"
  match rng.below(31) {
    0 => :arrives(try rng.choice(morning.absent()))
    1 => if morning.absent().is_empty() { none } else { :rest_arrive }
    2 => :leaves(try rng.choice(street))
    3 => random_shift(morning.street(), edit rng).map(((id, place)) => Event.found_at(id, place))
    4 => :added(name, random_role(floats, edit rng), false)
    5 | 6 => :added(name, random_role(floats, edit rng), true)
    7 | 8 => :breaks_down(try rng.choice(movable.filter(id => floats.has(id))))
    9 => {
      id = try rng.choice(printed.ids())
      role = random_role(floats.filter(float => float != id), edit rng)
      if role == printed.group(id).role { none } else { :edited(id, role) }
    }
    10 => random_shift(printed.ids(), edit rng).map(((id, place)) => Event.reprinted(id, place))
    11 => :deleted(try rng.choice(printed.ids()))
    12 | 13 => :ruled(try rng.choice(to_move), :accepted)
    14 => :ruled(try rng.choice(street.filter(id => printed.is_immovable(id))), :accepted)
    15 => :ruled(try rng.choice(to_move), :corrected)
    16 => :ruled((try rng.choice(morning.rulings)).group, none)
    17..=19 => {
      id = try rng.choice(movable)
      :ruled(id, :sent(move_to(street, id, rng.below(street.size)).behind))
    }
    20 => :unticked(try rng.choice(places_in(jobs).filter(at => morning.can_untick(jobs, at))))
    21 => :renamed(try rng.choice(printed.ids()), name)
    22 | 23 => random_closer(printed, edit rng).map(id => Event.marked(id, printed.closer != id))
    else => :ticked(try rng.choice(places_in(jobs).filter(at => morning.can_tick(jobs, at))))
  }
}

// One of these groups, and a place that it isn't in.
fn random_shift(lineup: [Id], edit rng: Rng) -> (Id, Int)? {
  id = try rng.choice(lineup)
  place = rng.below(lineup.size)
  if lineup[place] == id { none } else { (id, place) }
}

// The runners' instructions. Each describes the street as it will be when that move's turn comes.
import json { Json }
import ./moves { Id, Move, after_move, ahead_of, followed, next_after, obeyed, place_of }
import ./program { Program }

pub data Slip {
  move: Move,
  // The group's neighbors before the move.
  ahead: Id?,
  behind: Id?,
  // How many groups it passes toward the tail, which is negative if it goes forward.
  distance: Int,
}

// A slip, and the number that the marshal and the runners know it by.
pub data Numbered { number: Int, slip: Slip }

pub Slip is Json
pub Numbered is Json

// The slip's neighbors and count are right, if its move is made on this street.
pub spec fn is_true(slip: Slip, street: [Id]) -> Bool {
  group = slip.move.group
  slip.ahead == ahead_of(street, group)
    and slip.behind == next_after(street, group)
    and place_of(obeyed(street, slip.move), group) == place_of(street, group) + slip.distance
}

pub fn slips_for(start: [Id], planned: [Move]) -> List<Slip> {
  // There's one slip for each move, in the same order.
  claim result.map(slip => slip.move) == planned
  claim every at, slip in result { is_true(slip, followed(start, planned[..at])) }

  var street: List<Id> = start, found = List<Slip>()
  for at, move in planned {
    invariant street == followed(start, planned[..at]) and found.size == at

    next = after_move(street, move)
    found.push(Slip {
      move,
      ahead: ahead_of(street, move.group),
      behind: next_after(street, move.group),
      distance: Int(place_of(next, move.group)) - place_of(street, move.group),
    })

    street = next
  }

  found
}

// The groups that the slip names. At either end of the street it names no neighbor, and on paper an
// escort's tag names its float.
pub fn Slip.groups_named(self, printed: Program, is_on_paper: Bool) -> List<Id> {
  var named: List<Id> = [@move.group]
  if (@ahead, @behind) is (some(ahead), some(behind)) { named += [ahead, behind] }
  if @move.behind is some(leader) { named.push(leader) }
  if is_on_paper and printed.float_of(@move.group) is some(float) { named.push(float) }
  named
}

pub fn Slip.where_to_find(self, printed: Program) -> Text {
  ahead = @ahead else return "Find them at the head of the parade."
  behind = @behind else return "Find them at the tail of the parade."
  "Find them between {printed.label(ahead)} and {printed.label(behind)}."
}

pub fn Slip.where_to_go(self, printed: Program) -> Text {
  way = if @distance < 0 { "forward" } else { "back" }
  goal = if @move.behind is some(id) {
    "directly behind {printed.label(id)}"
  } else {
    "the very front"
  }

  "Take them {way} past {@distance.abs().with_noun("group", "groups")}, to {goal}."
}

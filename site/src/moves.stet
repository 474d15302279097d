// A lineup is a list of ids, with the head of the parade first. This is what a move does to one.
import json { Json }

pub type Id = Int

// The group pulls out and falls in directly behind another, or at the head if `behind` is none.
pub data Move { group: Id, behind: Id? }

pub Move is Json

pub spec fn has_no_repeats(lineup: [Id]) -> Bool {
  every j in 0..lineup.size {
    every i in 0..j { lineup[i] != lineup[j] }
  }
}

pub spec fn groups_of(moves: [Move]) -> [Id] { moves.map(move => move.group) }

// How many groups are ahead of this one. All of them are ahead of one that isn't there.
pub fn place_of(lineup: [Id], group: Id) -> Size { lineup.find(group) else lineup.size }

pub fn ahead_of(lineup: [Id], group: Id) -> Id? { lineup.get(Int(try lineup.find(group)) - 1) }

pub fn next_after(lineup: [Id], group: Id) -> Id? { lineup.get((try lineup.find(group)) + 1) }

pub fn places_in<T>(items: [T]) -> List<Size> {
  claim result.size == items.size and every at, place in result { place == at }

  List.filled_by(items.size, at => Size(at))
}

// The move that leaves a group with this many others ahead of it.
pub fn move_to(lineup: [Id], group: Id, place: Int) -> Move {
  Move { group, behind: lineup.filter(id => id != group).get(place - 1) }
}

// A move that names a group that isn't there changes nothing.
pub fn after_move(lineup: [Id], move: Move) -> List<Id> {
  claim result == obeyed(lineup, move)
  claim is_permutation(result, lineup)

  from = lineup.find(move.group) else return lineup
  var moved: List<Id> = lineup
  _ = moved.remove(from)
  to = if move.behind is some(leader) { (moved.find(leader) else return lineup) + 1 } else { 0 }
  moved.insert(to, move.group)
  moved
}

pub fn after_moves(lineup: [Id], moves: [Move]) -> List<Id> {
  claim result == followed(lineup, moves)

  // At no point along the way is a group lost or doubled.
  claim is_permutation(result, lineup)

  var current: List<Id> = lineup
  for move in moves { current = after_move(current, move) }

  current
}

// What the people on the street do with one instruction.
pub spec fn obeyed(lineup: [Id], move: Move) -> [Id] {
  from = lineup.find(move.group) else return lineup
  others = lineup.without(from)
  leader = move.behind else return [move.group] + others
  at = others.find(leader) else return lineup
  others[..at + 1] + [move.group] + others[at + 1..]
}

pub spec fn followed(lineup: [Id], moves: [Move]) -> [Id] {
  claim result.size == lineup.size

  last = moves.last() else return lineup
  obeyed(followed(lineup, moves[..moves.size - 1]), last)
}

expect after_move([1, 2, 3, 4], Move { group: 1, behind: 3 }) == [2, 3, 1, 4]
expect after_move([1, 2, 3, 4], Move { group: 4, behind: 1 }) == [1, 4, 2, 3]
expect after_move([1, 2, 3, 4], Move { group: 3, behind: none }) == [3, 1, 2, 4]
expect after_move([1, 2], Move { group: 1, behind: each(1, 9) }) == [1, 2]
expect ahead_of([5, 6], 6) == 5 and ahead_of([5, 6], each(5, 7)) is none
expect next_after([5, 6], 5) == 6 and next_after([5, 6], each(6, 7)) is none
